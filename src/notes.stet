// The notes under the cards, which say how to search the sky or how to read the key.
import markup
import ./chart { View }
import ./ink { Spot, Theme, label }
import ./puzzle { Puzzle }
import ./sky { Hidden }

pub fn lines_for(puzzle: Puzzle, view: View) -> List<Text> {
  decoys = puzzle.sky.hidden.sum(hidden => hidden.decoys.size)
  match view {
    :sky => sky_lines(puzzle, decoys)
    :key => key_lines(puzzle, decoys)
  }
}

fn sky_lines(puzzle: Puzzle, decoys: Int) -> List<Text> {
  rules = puzzle.rules
  var lines: List<Text> = ["Each pattern is in the sky exactly once. It may be turned"]
  mirroring = if rules.may_mirror { "and it may be" } else { "but it is never" }
  lines.push("and resized, {mirroring} mirrored.")
  sizes = "from {rules.min_size} to {rules.max_size}"
  if puzzle.uses_atlas() {
    lines.push("Start with its bright stars, which are bright in the sky too.")
    lines.push("Its size, between its farthest stars, is {sizes}.")
  } else {
    lines.push("Start with its two bright stars, which are bright in the sky too.")
    lines.push("Its size, the distance between them, is {sizes}.")
  }

  lines.push("A star is in place if it is within {rules.tolerance} of where it belongs.")
  if decoys > 0 {
    lines.push("Beware of {decoys.with_noun("decoy", "decoys")}! A decoy has one star that is")
    lines.push("out of place by more than {rules.miss}.")
  }

  lines
}

fn key_lines(puzzle: Puzzle, decoys: Int) -> List<Text> {
  var lines: List<Text> = ["Solid lines join the real constellations."]
  if decoys > 0 {
    lines.push("Dotted lines join the decoys. A small empty ring shows")
    lines.push("where each decoy's stray star should have been.")
  }

  if puzzle.sky.hidden.any(has_dotted_ring) {
    lines.push("A dotted ring marks a decoy's star that is on no line.")
  }

  lines
}

fn has_dotted_ring(hidden: Hidden) -> Bool {
  not hidden.decoys.is_empty() and not hidden.pattern.lone_stars().is_empty()
}

pub fn draw(lines: [Text], first: Spot, spacing: Int, theme: Theme) -> List<Html> {
  List.filled_by(lines.size, i => label(lines[i], first.moved(0, spacing * i), 18, theme.text))
}
