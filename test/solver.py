"""Finds the copies of a pattern among some stars.

It shares no method with the program. It builds up groups of stars whose distances could fit, and
then fits the pattern to each group by least squares. If some pose puts every star within the
tolerance, the best fit's root mean square error is within it too, so no copy gets past.
"""
import cmath
import math

from picture import lines_in


def mean(values, weights):
    return sum(value * weight for value, weight in zip(values, weights)) / sum(weights)


def best_pose(pattern, stars, weights, low=0, high=math.inf):
    """Returns the best turn, shift and scale from `low` to `high`, as a function of a star."""
    own_middle, middle = mean(pattern, weights), mean(stars, weights)
    own = [star - own_middle for star in pattern]
    seen = [star - middle for star in stars]
    turn = mean([b * a.conjugate() for a, b in zip(own, seen)], weights)
    scale = abs(turn) / mean([abs(a) ** 2 for a in own], weights)
    turn = cmath.rect(min(max(scale, low), high), cmath.phase(turn))
    return lambda star: (star - own_middle) * turn + middle


def errors_of_best_fit(pattern, stars, weights, low=0, high=math.inf):
    place = best_pose(pattern, stars, weights, low, high)
    return [abs(place(own) - star) for own, star in zip(pattern, stars)]


def root_mean_square(errors, weights):
    return mean([error**2 for error in errors], weights) ** 0.5


def best_fit(pattern, stars):
    """Returns the root mean square error of the best turn, scale and shift."""
    weights = [1] * len(stars)
    return root_mean_square(errors_of_best_fit(pattern, stars, weights), weights)


def fits(pattern, stars, low, high, tolerance):
    """Whether some pose puts every star within the tolerance, and not just their mean.

    It shifts weight to the worst stars (Lawson's method) until it has such a pose, or until even the
    mean is too large, which shows that there's none.
    """
    weights = [1] * len(stars)
    for _ in range(10_000):
        errors = errors_of_best_fit(pattern, stars, weights, low, high)
        if max(errors) <= tolerance:
            return True
        if root_mean_square(errors, weights) > tolerance:
            return False
        weights = [weight * error / mean(errors, weights) for weight, error in zip(weights, errors)]
    raise AssertionError(f"too close to call: {stars}")


def copies(pattern, sky, low, high, tolerance, chosen=()):
    """Yields the copies that start with `chosen`, at a scale from `low` to `high`."""
    if len(chosen) == len(pattern):
        if best_fit(pattern, chosen) <= tolerance:
            yield chosen
        return
    for star in sky:
        least, most = low, high
        for own, other in zip(pattern, chosen):
            length = abs(pattern[len(chosen)] - own)
            least = max(least, (abs(star - other) - 2 * tolerance) / length)
            most = min(most, (abs(star - other) + 2 * tolerance) / length)
        if least <= most and star not in chosen:
            yield from copies(pattern, sky, least, most, tolerance, chosen + (star,))


def is_flipped(card, figure):
    """Whether the ends of a figure's lines are more like the card's mirror image than the card."""
    own, seen = ([end for line in lines_in(each) for end in line] for each in (card, figure))
    return best_fit([star.conjugate() for star in own], seen) < best_fit(own, seen)
