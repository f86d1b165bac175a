// The command: reads its options and any supplied patterns, and saves a sky and its key.
import cli
import io
import random
import system
import ./chart { View }
import ./ink { Theme }
import ./invent { StarCount }
import ./maker { Made, Obstacle, Order }
import ./pattern { Pattern }
import ./pattern_file
import ./puzzle { Puzzle }
import ./rules { Length, Rules, max_stars, star_gap, usual_rules }
import ./sheet

// Hides star patterns in a sky of near misses, and saves sky.svg and key.svg.
// Each line of PATTERNS is a name and a drawing, as in "Kite: 0,0 2,3 0,4 -1,3 0,0".
// Its stars may instead be right ascension, declination and magnitude, as in 5h36.2m,-1d12m,1.7.
// The sky is 1000 units wide. A pattern's size is the distance between its farthest stars.
data Options {
  file: cli.File?,
  out: cli.File,  // the folder to save in
  seed: u64?,  // repeat an earlier puzzle (default: a new one)
  pick: List<Text>,  // hide only the patterns in PATTERNS with these names
  invent: Size?,  // how many patterns to make up (default 3, or 0 with PATTERNS)
  stars: StarCount = 5,  // stars in each made-up pattern
  decoys: Size = 2,  // near misses for each pattern
  field: Size = 40,  // stars that belong to no pattern or decoy
  min_size: Length = usual_rules.min_size,  // the smallest that a pattern may be
  max_size: Length = usual_rules.max_size,  // the largest that a pattern may be
  tolerance: Length = usual_rules.tolerance,  // how far a star may be from its place
  miss: Length = usual_rules.miss,  // a decoy's stray star is off by more than this
  mirror: Bool,  // a pattern may also be flipped over, unless it's from an atlas
  theme: Theme = :night,  // paper is black on white, for printing
}
  where min_size < max_size, "--min-size has to be less than --max-size",
    miss >= 6 * tolerance, "--miss has to be at least 6 times --tolerance",
    miss >= star_gap, "--miss has to be at least 16, to be visible",
    pick.is_empty() or file is not none, "--pick needs a file of patterns to pick from"

Options is cli.Cli {
  file as "PATTERNS", out as "-o --out FOLDER", pick as "--pick NAME", theme as "--theme"
}

type Failure = impossible(Text) | bad_input(Text) | not_saved(Text)

fn main() -> u8 {
  options = cli.read<Options>("constellation") catch e { return cli.report(e) }
  run(options) catch failure {
    return match failure {
      :impossible(message) => report(1, message)
      :bad_input(message) => report(2, message)
      :not_saved(message) => report(3, message)
    }
  }

  0
}

fn report(exit_code: u8, message: Str) -> u8 {
  io.report(exit_code, "constellation: {system.unquoted_line(message)}")
}

fn run(options: Options) {
  // A refused order saves nothing.
  claim before save(_, _, _) { make returned _ }
  claim before draw(_, _, _, _) { save never called }
  claim never uses files except [io.read_text, save]

  // What's drawn is the puzzle that was made, from all the patterns that were read and picked.
  claim before pick(patterns, names) { names == options.pick and read_patterns returned patterns }
  claim before make(_, patterns, _) { options.file is none or pick returned patterns }
  claim before draw(puzzle, _, _, _) {
    any make returned made { made.puzzle == puzzle }
  }

  supplied = if options.file is some(file) {
    pick(read_patterns(file), options.pick)
  } else {
    List<Pattern>()
  }

  // A fresh seed is short, so that it's easy to copy from a printed sheet.
  seed = options.seed else u64(Random.below(1_000_000))
  made = make(options, supplied, seed)
  sky = draw(made.puzzle, :sky, seed, options.theme)
  key = draw(made.puzzle, :key, seed, options.theme)
  save(options, sky, key) catch io.Error(e) { fail Failure.not_saved("{e.unquoted()}") }

  Console.print(summary(made, seed))
  Console.print("Saved sky.svg and key.svg in {options.out.text()}")
}

fn read_patterns(file: cli.File) -> List<Pattern> {
  // The parser gets the file's whole text, and all that it finds is returned.
  claim before pattern_file.parse(given) { io.read_text returned given }
  claim if succeeds { pattern_file.parse returned result }

  text = io.read_text(file.path()) catch e { fail Failure.bad_input("{e.unquoted()}") }
  patterns = pattern_file.parse(text) catch e {
    fail Failure.bad_input("{file.text()}, line {e.number}: {e.problem.message}")
  }

  if patterns.is_empty() { fail Failure.bad_input("{file.text()} has no patterns") }
  patterns
}

fn pick(patterns: [Pattern], names: [Text]) -> List<Pattern> {
  claim succeeds == every name in names {
    any pattern in patterns { pattern.name == name }
  }

  claim if succeeds and names.is_empty() { result == patterns }

  // The named patterns are kept once each, unchanged and in the file's order.
  claim if succeeds and not names.is_empty() {
    result == patterns.filter(pattern => names.has(pattern.name))
  }

  if names.is_empty() { return patterns }
  for name in names {
    if not patterns.any(pattern => pattern.name == name) {
      known = patterns.map(pattern => "\"{pattern.name}\"").join(", ")
      fail Failure.bad_input("no pattern is named \"{name}\": the file has {known}")
    }
  }

  patterns.filter(pattern => names.has(pattern.name))
}

spec fn follows(puzzle: Puzzle, options: Options) -> Bool {
  puzzle.rules.min_size == options.min_size
    and puzzle.rules.max_size == options.max_size
    and puzzle.rules.tolerance == options.tolerance
    and puzzle.rules.miss == options.miss
    and puzzle.rules.may_mirror == options.mirror
    and puzzle.sky.field.size == options.field
    and every hidden in puzzle.sky.hidden { hidden.decoys.size == options.decoys }
}

fn make(options: Options, take patterns: List<Pattern>, seed: u64) -> Made uses nothing {
  // The puzzle is made and checked by the options on the command line.
  claim if succeeds { follows(result.puzzle, options) }

  // The supplied patterns come first, unchanged and in their order.
  claim if succeeds {
    result.puzzle.sky.hidden.size >= (old patterns).size
      and every i, pattern in old patterns { result.puzzle.sky.hidden[i].pattern == pattern }
  }

  Options { min_size, max_size, tolerance, miss, decoys, field, .. } = options
  rules = Rules { min_size, max_size, tolerance, miss, may_mirror: options.mirror }
  count = options.invent else (if patterns.is_empty() { 3 } else { 0 })
  if count == 0 and patterns.is_empty() {
    fail Failure.bad_input("there's nothing to hide: name a file of patterns, or raise --invent")
  }

  if count > max_stars / options.stars {
    fail Failure.impossible("the sky can't hold that many stars: lower --invent or --stars")
  }

  var rng = random.new(seed)
  invent.add_patterns(edit patterns, count, options.stars, rules, edit rng) catch e {
    fail Failure.impossible(
      "could invent only {e.invented} of {count} shapes that differ and fit the sizes: "
        + "try fewer, a different --stars or larger sizes"
    )
  }

  maker.make(Order { patterns, decoys, field, rules }, rng) catch obstacle {
    fail Failure.impossible("{explain(obstacle)} (seed {seed})")
  }
}

fn explain(obstacle: Obstacle) -> Text {
  match obstacle {
    :no_room(name) =>
      "found no place for {name} with its stars inside the sky and over {star_gap} apart: "
        + "try other sizes, or fewer patterns"
    :no_room_for_decoy(name) => "found no place for a decoy that clearly misses {name}: "
      + "try other sizes, fewer decoys or a different --miss"
    :clash(planted, repeated) =>
      "every place tried for {planted} made an extra copy of {repeated}: "
        + "try fewer patterns or decoys, less similar patterns or a smaller --tolerance"
    :field_is_full(stars) => "only {stars} field stars fit without crowding or accidental copies: "
      + "try a smaller --field or --tolerance, or patterns with more stars"
  }
}

fn draw(puzzle: Puzzle, view: View, seed: u64, theme: Theme) -> Text {
  sheet.svg(puzzle, view, seed, theme) catch blurred {
    fail Failure.impossible(
      "two stars of {blurred.pattern} would blur together on its card: "
        + "try fewer patterns, or fewer stars"
    )
  }
}

fn save(options: Options, sky: Str, key: Str) {
  folder = options.out.path()
  sky_path: Path = "{folder}/sky.svg"
  key_path: Path = "{folder}/key.svg"
  sky_draft: Path = "{folder}/.sky.draft"
  key_draft: Path = "{folder}/.key.draft"
  io.make_folders(folder)
  for path in [sky_path, key_path, sky_draft, key_draft] {
    if options.file is some(file) and io.is_same_file(file.path(), path) {
      fail Failure.bad_input("saving would overwrite {file.text()}")
    }
  }

  // Two runs take turns, so that one's sky can't end up with the other's key.
  _lock = io.lock("{folder}/")

  // Both are written before either is replaced, so that a full disk spares the earlier puzzle.
  {
    write_draft(sky_path, sky, sky_draft)
    write_draft(key_path, key, key_draft)
  } catch e {
    io.remove(sky_draft)
    fail e
  }

  // The old key goes first, so that a run that's cut short can't leave it beside the new sky.
  io.remove(key_path)
  io.rename(sky_draft, sky_path)
  io.rename(key_draft, key_path)
}

fn write_draft(path: Path, text: Str, draft: Path) {
  // A rename would replace even a file that's read-only.
  if io.exists(path) { _ = io.open_to_write(path) }

  io.remove(draft)  // A run that was cut short may have left one.
  io.stage(path, text, at: draft)
}

fn summary(made: Made, seed: u64) -> Text {
  hidden = made.puzzle.sky.hidden
  patterns = hidden.size.with_noun("pattern", "patterns")
  decoys = hidden.sum(each => each.decoys.size).with_noun("decoy", "decoys")
  var text = """
    Seed {seed}: hid {patterns} and {decoys} among {made.puzzle.stars.size} stars.
    Removed {made.removed.with_noun("star", "stars")} to break up accidental copies.
    """
  for each in hidden {
    if each.pattern.atlas is some(atlas) {
      text.add("\n{each.pattern.name} spans {atlas.span} degrees.")
    }
  }

  text
}
