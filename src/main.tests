// These tests run the real main on a simulated machine.
import codec
import sha256
import server/scenarios { CommandResult, read_file, run_command }

pub const kite = "Kite: 0,0 14,7 20,0 12,-5 0,0\n"
pub const hook = "Hook: 0,0 0,6 2,8 5,7 3,4\n"

// Runs the scene on a machine that has the command, and these files.
pub fn with_files(files: [(Str, [u8])], scene: fn()) {
  scenarios.run(main, autostart: false, files: files, scene)
}

fn with_tool(scene: fn()) {
  with_files([("kite.txt", kite), ("atlas.txt", atlas_file)], scene)
}

pub fn saved(path: Str) -> Text { read_file(path) else panic("it wasn't saved") }

fn stars_for(arguments: Str) -> List<Text> {
  expect run_command("-o out {arguments}").exit_code == 0
  stars_in(saved("out/sky.svg"))
}

// Returns the place and size of each star in the chart.
fn stars_in(sky: Str) -> List<Text> {
  var stars = List<Text>()
  for line in sky.cut_text(`class="card"`).0.lines() {
    if line.cut_text(`class="star" `).1 is some(rest) { stars.push(rest.cut_text(" fill").0) }
  }

  stars
}

test "saves a sky and a key for a supplied pattern" with scenarios {
  with_tool(() => {
    stdout = """
      Seed 5: hid 1 pattern and 2 decoys among 12 stars.
      Removed 0 stars to break up accidental copies.
      Saved sky.svg and key.svg in new/night\n
      """
    expect run_command("kite.txt -o new/night --seed 5 --field 0") == CommandResult { stdout }
    expect saved("new/night/sky.svg").count(`class="answer"`) == 0
    expect saved("new/night/key.svg").count(`class="answer"`) == 1
    expect saved("new/night/key.svg").count(`class="decoy"`) == 2
  })
}

test "a pattern's name may have a colon, and slashes" with scenarios {
  (name, drawing) =
    each(("Week 2: The Hook", "0,0 0,6 2,8 5,7 3,4"), ("Week 2: Hook/Crook", "0,0/0,6/2,8/5,7/3,4"))
  with_tool(() => {
    scenarios.write_file("p.txt", "{name}: {drawing}\n")
    stdout = """
      Seed 1: hid 1 pattern and 2 decoys among 15 stars.
      Removed 0 stars to break up accidental copies.
      Saved sky.svg and key.svg in out\n
      """
    expect run_command("-o out --seed 1 --field 0 p.txt") == CommandResult { stdout }
    expect saved("out/sky.svg").contains(">{name}<")
  })
}

test "invents patterns, alone or beside supplied ones" with scenarios {
  (arguments, cards) = each(("", 3), ("--invent 1", 1), ("kite.txt --invent 1", 2))
  with_tool(() => {
    expect run_command("-o out --seed 1 {arguments}").exit_code == 0
    expect saved("out/sky.svg").count(`class="card"`) == cards
  })
}

test "the printed seed makes the same puzzle again" with scenarios {
  mirror = each("", "--mirror")
  with_tool(() => {
    first = run_command("-o first {mirror}")
    seed = first.stdout.cut(':').0.trim_prefix("Seed ")
    expect run_command("-o again --seed {seed} {mirror}").exit_code == 0
    expect saved("again/sky.svg") == saved("first/sky.svg")
    expect saved("again/key.svg") == saved("first/key.svg")
  })
}

test "each seed has its own sky, and a run without one gets a new one" with scenarios {
  (first, second) = each(("--seed 1", "--seed 2"), ("--seed 1", "--seed 4294967297"), ("", ""))
  with_tool(() => { expect stars_for(first) != stars_for(second) })
}

test "the theme doesn't change the puzzle" with scenarios {
  with_tool(() => {
    expect stars_for("--seed 1 --theme paper") == stars_for("--seed 1")
  })
}

// If this has to change, the number on a sheet that's already printed no longer makes its key.
test "a seed makes the puzzle that it always has" with scenarios {
  with_tool(() => {
    digest = codec.hex(sha256.sha256(stars_for("--seed 1").join("\n")))
    expect digest == "dcf88fc7401ddf1b4c412916bde56f43215fe5d54b0c294698383052bfd8b3d3"
  })
}

const pleiades = "Pleiades: 0,0 / -3.6,-0.5 / 2.5,-1.5 / 5.7,0.1 / 3.7,2.6 / 5,3.7\n"
const bull = "Bull and eye: 0,0 3,1 6,0 4,-3 / 8,4\n"
const retraced_bull = "Bull and eye: 4,-3 / 0,0 3,1 6,0 4,-3 / 8,4 8,4\n"
const retraced_cross = "Cross: 0,6 0,3 -4,2 0,3 4,4 0,3 0,-5 0,3 0,6\n"
const northern: [u8] = embed "../patterns/northern.txt"
const ring_note = "A dotted ring marks a decoy's star that is on no line."

fn count_dotted_rings(svg: Str) -> Int {
  groups = svg.split_text("<g ").map(group => group.cut_text("</g>").0)
  groups
    .filter(group => group.contains("dasharray") and not group.contains(`dasharray="none"`))
    .sum(group => group.count("<circle"))
}

test "the key rings each decoy's stars that are on no line, and says so" with scenarios {
  (drawing, arguments, rings) = each(
    (pleiades, "--seed 1", 12),
    (bull, "--seed 2 --decoys 3 --theme paper", 3),
    (retraced_bull, "--seed 3", 2),
    (pleiades, "--seed 1 --decoys 0", 0),
    (kite, "--seed 1", 0),
  )
  with_tool(() => {
    scenarios.write_file("p.txt", drawing)
    expect run_command("-o out {arguments} p.txt").exit_code == 0
    expect count_dotted_rings(saved("out/key.svg")) == rings
    expect saved("out/key.svg").replace("&#39;", "'").contains(ring_note) == (rings > 0)
    expect count_dotted_rings(saved("out/sky.svg")) == 0
  })
}

test "going back along a line makes the pictures that lifting the pen does" with scenarios {
  with_tool(() => {
    scenarios.write_file("back.txt", retraced_cross)
    scenarios.write_file("lifted.txt", "Cross: 0,6 0,3 -4,2 / 0,3 4,4 / 0,3 0,-5")
    for way in ["back", "lifted"] {
      expect run_command("-o {way} --seed 1 --theme paper --decoys 4 {way}.txt").exit_code == 0
    }

    expect saved("back/key.svg").count("<line") == saved("lifted/key.svg").count("<line")
    expect saved("back/key.svg") == saved("lifted/key.svg")
    expect saved("back/sky.svg") == saved("lifted/sky.svg")
  })
}

// `digest` is the start of the hash of the sky's stars.
data Printed { arguments: Text, hid: Text, removed: Text = "0 stars", digest: Text }

// As with the usual order, sheets that are already printed depend on these.
const printed: List<Printed> = [
  Printed {
    arguments: "--seed 1 pleiades.txt",
    hid: "Seed 1: hid 1 pattern and 2 decoys among 58 stars.",
    digest: "1b9aa3333120c462",
  },
  Printed {
    arguments: "--seed 2 --decoys 3 --theme paper bull.txt",
    hid: "Seed 2: hid 1 pattern and 3 decoys among 60 stars.",
    removed: "1 star",
    digest: "93ffe3d9f6dfd980",
  },
  Printed {
    arguments: "--seed 3 retraced.txt",
    hid: "Seed 3: hid 1 pattern and 2 decoys among 55 stars.",
    digest: "2eaf761b706b115a",
  },
  Printed {
    arguments: "--seed 1 --decoys 0 pleiades.txt",
    hid: "Seed 1: hid 1 pattern and 0 decoys among 46 stars.",
    digest: "ea7b9295d0701fe7",
  },
  Printed {
    arguments: "--seed 1 northern.txt",
    hid: "Seed 1: hid 3 patterns and 6 decoys among 85 stars.",
    digest: "a91f5020f50d3ec3",
  },
  Printed {
    arguments: "--seed 5 --invent 6",
    hid: "Seed 5: hid 6 patterns and 12 decoys among 130 stars.",
    removed: "29 stars",
    digest: "b5009fad21e18c19",
  },
  Printed {
    arguments: "--seed 5",
    hid: "Seed 5: hid 3 patterns and 6 decoys among 85 stars.",
    removed: "1 star",
    digest: "d442fc1baad2d73f",
  },
  Printed {
    arguments: "--seed 224",
    hid: "Seed 224: hid 3 patterns and 6 decoys among 85 stars.",
    removed: "2 stars",
    digest: "f3593a33d234ab99",
  },
  Printed {
    arguments: "--seed 1 --theme paper --decoys 4 cross.txt",
    hid: "Seed 1: hid 1 pattern and 4 decoys among 65 stars.",
    removed: "1 star",
    digest: "8c4e7ff47e9a34d9",
  },
  Printed {
    arguments: "--seed 276 --stars 3 --invent 2 --miss 60 --field 0",
    hid: "Seed 276: hid 2 patterns and 4 decoys among 18 stars.",
    digest: "cd5722eb38b9697e",
  },
]

test "other orders make the skies that they always have, and print the same" with scenarios {
  set_time_limit(120s)
  order = each(printed)
  with_tool(() => {
    scenarios.write_file("pleiades.txt", pleiades)
    scenarios.write_file("bull.txt", bull)
    scenarios.write_file("retraced.txt", retraced_bull)
    scenarios.write_file("northern.txt", northern)
    scenarios.write_file("cross.txt", retraced_cross)
    stdout = """
      {order.hid}
      Removed {order.removed} to break up accidental copies.
      Saved sky.svg and key.svg in out\n
      """
    expect run_command("-o out {order.arguments}") == CommandResult { stdout }
    digest = codec.hex(sha256.sha256(stars_in(saved("out/sky.svg")).join("\n")))
    expect digest.starts_with(order.digest)
  })
}

const mirrored: List<Printed> = [
  Printed {
    arguments: "--seed 1 --mirror --field 0",
    hid: "Seed 1: hid 3 patterns and 6 decoys among 45 stars.",
    digest: "16efae21a34da639",
  },
  Printed {
    arguments: "--seed 2 --field 0 --theme paper --mirror hook.txt",
    hid: "Seed 2: hid 1 pattern and 2 decoys among 15 stars.",
    digest: "303b1bd9f42f33bf",
  },
  Printed {
    arguments: "--mirror --seed 3 --pick Hook --invent 1 --stars 6 --decoys 0 --field 0 two.txt",
    hid: "Seed 3: hid 2 patterns and 0 decoys among 11 stars.",
    digest: "cdd409c48c30bf5a",
  },
]

fn cards_in(svg: Str) -> List<Text> {
  copy svg.split_text(`class="card"`).map(card => "{card.cut_text("</svg>").0}")[1..]
}

test "a mirrored sheet has its own note, the usual cards and a sky that its seed repeats"
    with scenarios {
  order = each(mirrored)
  with_tool(() => {
    scenarios.write_file("hook.txt", hook)
    scenarios.write_file("two.txt", "Flag: 0,0 0,7 5,6 1,4\n{hook}")
    stdout = """
      {order.hid}
      Removed {order.removed} to break up accidental copies.
      Saved sky.svg and key.svg in out\n
      """
    expect run_command("-o out {order.arguments}") == CommandResult { stdout }
    expect run_command("-o plain {order.arguments.replace("--mirror ", "")}").exit_code == 0

    (sky, plain) = (saved("out/sky.svg"), saved("plain/sky.svg"))
    expect sky.contains(">and resized, and it may be mirrored.<") and not sky.contains("never")
    expect plain.contains(">and resized, but it is never mirrored.<")
    expect cards_in(sky) == cards_in(plain) and cards_in(saved("out/key.svg")) == cards_in(plain)
    expect codec.hex(sha256.sha256(stars_in(sky).join("\n"))).starts_with(order.digest)
  })
}

test "the help mentions --mirror" with scenarios {
  with_tool(() => { expect run_command("--help").stdout.contains("--mirror") })
}

const atlas_file: [u8] = embed "../patterns/atlas.txt"
pub const atlas = atlas_file.utf8_lossy()

// Returns the shipped file's lines for these patterns, in this order.
fn atlas_lines(names: [Str]) -> Text {
  lines = (atlas_file.utf8() else panic("it's text")).lines()
  names.flat_map(name => lines.filter(line => line.starts_with("{name}:"))).join("\n")
}

// `radii` has those of each card's stars.
data AtlasOrder {
  file: Text,
  arguments: Text,
  hid: Text,
  removed: Int,
  spans: List<(Text, Text)>,
  radii: Text,
}

const atlas_orders: List<AtlasOrder> = [
  AtlasOrder {
    file: atlas,
    arguments: "--theme paper --pick Leo --pick Orion --pick Cassiopeia --pick Leo",
    hid: "3 patterns and 6 decoys among 103 stars",
    removed: 0,
    spans: [("Orion", "18.6"), ("Cassiopeia", "13.3"), ("Leo", "30.5")],
    radii: "5445444 45533 323525343",
  },
  AtlasOrder {
    file: atlas_lines(["Great Square", "Southern Cross", "Lyra"]),
    arguments: "",
    hid: "3 patterns and 6 decoys among 79 stars",
    removed: 5,
    spans: [("Great Square", "20.6"), ("Southern Cross", "6.0"), ("Lyra", "7.5")],
    radii: "3553 5453 52252",
  },
  AtlasOrder {
    file: "Kite: 0,0 2,3 0,4 -1,3 0,0\n"
      + "Belt and Sword: 5h32m00.4s,-0d17m57s,2.2 5h36m13s,-1d12m07s,1.7 5h40m46s,-1d56m34s,1.8 "
      + "/ 5h36m13s,-1d12m07s 5h35m26s,-5d54m36s,2.8\n",
    arguments: "--invent 1",
    hid: "3 patterns and 6 decoys among 79 stars",
    removed: 7,
    spans: [("Belt and Sword", "5.7")],
    radii: "5454 4553 44455",
  },
  AtlasOrder {
    file: "Winter Triangle: 6h45m,-16d42m,-1.5 7.655h,5.22d,0.4 5h55.2m,+7d24m,0.5 "
      + "6.75h,-16.7d,-1.50\n"
      + "Round the Pole: 1h,+80d,4 7h,+84d,4 12h,+78d,4 17h,+86d,4 20h,+72d,4\n",
    arguments: "--decoys 1 --field 20",
    hid: "2 patterns and 2 decoys among 36 stars",
    removed: 26,
    spans: [("Winter Triangle", "27.1"), ("Round the Pole", "26.1")],
    radii: "555 55222",
  },
]

fn radii_in(svg: Str) -> Text {
  stars_in(svg)
    .filter_map(star => star.cut_text(" r=").1.map(rest => rest.replace("\"", "")))
    .join("")
}

test "hides atlas patterns, marks their stars and prints their spans" with scenarios {
  set_time_limit(120s)
  order = each(atlas_orders)
  with_tool(() => {
    scenarios.write_file("p.txt", order.file)
    stdout = """
      Seed 1: hid {order.hid}.
      Removed {order.removed} stars to break up accidental copies.
      {order.spans.map(((name, span)) => "{name} spans {span} degrees.").join("\n")}
      Saved sky.svg and key.svg in out\n
      """
    expect run_command("-o out --seed 1 {order.arguments} p.txt") == CommandResult { stdout }

    cards = saved("out/sky.svg")
      .split_text(`class="card"`)
      .map(card => radii_in(card.cut_text("</svg>").0))
    expect cards[1..].join(" ") == order.radii
  })
}

test "Cassiopeia fits among nine cards, and Orion among eight" with scenarios {
  (name, invented, hid, span) = each(
    ("Cassiopeia", 8, "9 patterns and 0 decoys among 45 stars", "13.3"),
    ("Orion", 7, "8 patterns and 0 decoys among 42 stars", "18.6"),
  )
  with_tool(() => {
    stdout = """
      Seed 1: hid {hid}.
      Removed 0 stars to break up accidental copies.
      {name} spans {span} degrees.
      Saved sky.svg and key.svg in out\n
      """
    order = "--seed 1 --pick {name} --invent {invented} --decoys 0 --field 0"
    expect run_command("-o out {order} atlas.txt") == CommandResult { stdout }
  })
}

test "picking makes the puzzle that a file of just those lines does" with scenarios {
  with_tool(() => {
    scenarios.write_file("all.txt", pleiades + bull + kite)
    scenarios.write_file("two.txt", pleiades + kite)
    order = "-o out --seed 1 --invent 1 --field 5"
    outcome = run_command("{order} two.txt")
    pictures = (saved("out/sky.svg"), saved("out/key.svg"))
    expect run_command("{order} --pick Kite --pick Pleiades --pick Kite all.txt") == outcome
    expect (saved("out/sky.svg"), saved("out/key.svg")) == pictures
  })
}
