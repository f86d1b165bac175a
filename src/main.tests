// These tests run the real main on a simulated machine. So do those in known_orders.tests,
// refusals.tests and saving.tests, which share what's pub here.
import server/scenarios { read_file, run_command }

pub const kite = "Kite: 0,0 14,7 20,0 12,-5 0,0\n"
pub const hook = "Hook: 0,0 0,6 2,8 5,7 3,4\n"
pub const pleiades = "Pleiades: 0,0 / -3.6,-0.5 / 2.5,-1.5 / 5.7,0.1 / 3.7,2.6 / 5,3.7\n"
pub const bull = "Bull and eye: 0,0 3,1 6,0 4,-3 / 8,4\n"
pub const retraced_bull = "Bull and eye: 4,-3 / 0,0 3,1 6,0 4,-3 / 8,4 8,4\n"
pub const retraced_cross = "Cross: 0,6 0,3 -4,2 0,3 4,4 0,3 0,-5 0,3 0,6\n"

const atlas_file: [u8] = embed "../patterns/atlas.txt"
pub const atlas = atlas_file.utf8_lossy()

// Runs the scene on a machine that has the command, and these files.
pub fn with_files(files: [(Str, [u8])], scene: fn()) {
  scenarios.run(main, autostart: false, files: files, scene)
}

pub fn saved(path: Str) -> Text { read_file(path) else panic("it wasn't saved") }

// Returns the place and size of each star in a card, or in a page's chart.
pub fn stars_in(svg: Str) -> List<Text> {
  var stars = List<Text>()
  for line in svg.cut_text(`class="card"`).0.lines() {
    if line.cut_text(`class="star" `).1 is some(rest) { stars.push(rest.cut_text(" fill").0) }
  }

  stars
}

// Options

test "the help mentions --mirror" with scenarios {
  with_files([], () => { expect run_command("--help").stdout.contains("--mirror") })
}

test "invents patterns, alone or beside supplied ones" with scenarios {
  (arguments, cards) = each(("", 3), ("--invent 1", 1), ("kite.txt --invent 1", 2))
  with_files([("kite.txt", kite)], () => {
    expect run_command("-o out --seed 1 {arguments}").exit_code == 0
    expect saved("out/sky.svg").count(`class="card"`) == cards
  })
}

test "picking makes the puzzle that a file of just those lines does" with scenarios {
  with_files([("all.txt", "{pleiades}{bull}{kite}"), ("two.txt", "{pleiades}{kite}")], () => {
    order = "-o out --seed 1 --invent 1 --field 5"
    outcome = run_command("{order} two.txt")
    pictures = (saved("out/sky.svg"), saved("out/key.svg"))
    expect run_command("{order} --pick Kite --pick Pleiades --pick Kite all.txt") == outcome
    expect (saved("out/sky.svg"), saved("out/key.svg")) == pictures
  })
}

// Seeds

fn stars_for(arguments: Str) -> List<Text> {
  expect run_command("-o out {arguments}").exit_code == 0
  stars_in(saved("out/sky.svg"))
}

test "the printed seed makes the same puzzle again" with scenarios {
  mirror = each("", "--mirror")
  with_files([], () => {
    first = run_command("-o first {mirror}")
    seed = first.stdout.cut(':').0.trim_prefix("Seed ")
    expect run_command("-o again --seed {seed} {mirror}").exit_code == 0
    expect saved("again/sky.svg") == saved("first/sky.svg")
    expect saved("again/key.svg") == saved("first/key.svg")
  })
}

test "each seed has its own sky, and a run without one gets a new one" with scenarios {
  (first, second) = each(("--seed 1", "--seed 2"), ("--seed 1", "--seed 4294967297"), ("", ""))
  with_files([], () => { expect stars_for(first) != stars_for(second) })
}

test "the theme doesn't change the puzzle" with scenarios {
  with_files([], () => {
    expect stars_for("--seed 1 --theme paper") == stars_for("--seed 1")
  })
}

// The pen's lines

const ring_note = "A dotted ring marks a decoy's star that is on no line."

fn count_dotted_rings(svg: Str) -> Int {
  groups = svg.split_text("<g ").map(group => group.cut_text("</g>").0)
  groups
    .filter(group => group.contains("dasharray") and not group.contains(`dasharray="none"`))
    .sum(group => group.count("<circle"))
}

test "the key rings each decoy's stars that are on no line, and says so" with scenarios {
  (drawing, arguments, rings) = each(
    (pleiades, "--seed 1", 12),
    (bull, "--seed 2 --decoys 3 --theme paper", 3),
    (retraced_bull, "--seed 3", 2),
    (pleiades, "--seed 1 --decoys 0", 0),
    (kite, "--seed 1", 0),
  )
  with_files([("p.txt", drawing)], () => {
    expect run_command("-o out {arguments} p.txt").exit_code == 0
    expect count_dotted_rings(saved("out/key.svg")) == rings
    expect saved("out/key.svg").replace("&#39;", "'").contains(ring_note) == (rings > 0)
    expect count_dotted_rings(saved("out/sky.svg")) == 0
  })
}

test "going back along a line makes the pictures that lifting the pen does" with scenarios {
  lifted_cross = "Cross: 0,6 0,3 -4,2 / 0,3 4,4 / 0,3 0,-5"
  with_files([("back.txt", retraced_cross), ("lifted.txt", lifted_cross)], () => {
    for way in ["back", "lifted"] {
      expect run_command("-o {way} --seed 1 --theme paper --decoys 4 {way}.txt").exit_code == 0
    }

    expect saved("back/key.svg").count("<line") == saved("lifted/key.svg").count("<line")
    expect saved("back/key.svg") == saved("lifted/key.svg")
    expect saved("back/sky.svg") == saved("lifted/sky.svg")
  })
}
