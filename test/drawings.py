"""Files of patterns that are hard on the program, for solve.py and mirror.py."""

# These fit their own stars in several ways.
regular = "Square & <co>: 0,0 1,0 1,1 0,1 0,0\nBelt: 0,0 1,0 2,0\n"

# These are symmetric but for one star.
lopsided = "House: 0,0 4,0 4,4 0,4 0,0 1.5,1.8\nSword: 0,0 5,0 10,0 / 5,0 3.5,1\n"

shapes = ["0,0 3,1 6,0 4,-3 8,4", "0,0 -3.6,-0.5 2.5,-1.5 5.7,0.1 3.7,2.6 5,3.7", "0,0 2,0 5,0 1,3"]


def with_random_strokes(stars, rng):
    """Returns a drawing of the stars in strokes of any length, some of which go back to a star."""
    words = rng.sample(stars, len(stars))
    for _ in range(rng.randrange(3)):
        words.insert(rng.randrange(len(words) + 1), rng.choice(stars))
    lifts = rng.choice([0.2, 0.5, 1])
    return " ".join(word + " /" * (rng.random() < lifts) for word in words)


def random_drawings(count, rng):
    return "".join(
        f"Shape {index}: {with_random_strokes(shape.split(), rng)}\n"
        for index, shape in enumerate(rng.sample(shapes, count))
    )
