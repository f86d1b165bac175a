// Orders whose printed lines and skies are known. If one of these skies has to change, the number
// on a sheet that's already printed no longer makes its key.
import codec
import sha256
import server/scenarios { CommandResult, run_command }
import ./main {
  atlas, bull, hook, kite, pleiades, retraced_bull, retraced_cross, saved, stars_in, with_files,
}

data KnownOrder {
  patterns: Text? = none,  // the text of its file of patterns
  seed: Int,
  options: Text = "",
  folder: Text = "out",
  hid: Text,
  removed: Text = "0 stars",
  spans: List<(Text, Text)> = [],
  digest: Text,  // the start of the hash of the sky's stars
}

fn KnownOrder.run(self) -> CommandResult {
  file = if @patterns is none { "" } else { "p.txt" }
  run_command("-o {@folder} --seed {@seed} {@options} {file}")
}

fn KnownOrder.printed(self) -> Text {
  spans = @spans.map(((name, span)) => "{name} spans {span} degrees.\n").join("")
  """
    Seed {@seed}: hid {@hid}.
    Removed {@removed} to break up accidental copies.
    {spans}Saved sky.svg and key.svg in {@folder}\n
    """
}

// Checks what the order prints and the stars that it hides, and then passes on its sky and its key.
fn KnownOrder.check_then(self, check_more: fn(Str, Str)) {
  with_files([("p.txt", @patterns else "")], () => {
    expect @run() == CommandResult { stdout: @printed() }
    sky = saved("{@folder}/sky.svg")
    expect codec.hex(sha256.sha256(stars_in(sky).join("\n"))).starts_with(@digest)
    check_more(sky, saved("{@folder}/key.svg"))
  })
}

fn KnownOrder.check(self) {
  @check_then((_, _) => {})
}

fn cards_in(svg: Str) -> List<Text> {
  copy svg.split_text(`class="card"`).map(card => "{card.cut_text("</svg>").0}")[1..]
}

// Invented patterns

test "a seed makes the puzzle that it always has" with scenarios {
  set_time_limit(120s)
  order = each(
    KnownOrder {
      seed: 1,
      hid: "3 patterns and 6 decoys among 85 stars",
      removed: "1 star",
      digest: "dcf88fc7401ddf1b4c412916bde56f43215fe5d54b0c294698383052bfd8b3d3",
    },
    KnownOrder {
      seed: 5,
      hid: "3 patterns and 6 decoys among 85 stars",
      removed: "1 star",
      digest: "d442fc1baad2d73f",
    },
    KnownOrder {
      seed: 224,
      hid: "3 patterns and 6 decoys among 85 stars",
      removed: "2 stars",
      digest: "f3593a33d234ab99",
    },
    KnownOrder {
      seed: 5,
      options: "--invent 6",
      hid: "6 patterns and 12 decoys among 130 stars",
      removed: "29 stars",
      digest: "b5009fad21e18c19",
    },
    KnownOrder {
      seed: 276,
      options: "--stars 3 --invent 2 --miss 60 --field 0",
      hid: "2 patterns and 4 decoys among 18 stars",
      digest: "cd5722eb38b9697e",
    },
  )
  order.check()
}

// Drawn patterns

test "saves a sky and a key for a supplied pattern" with scenarios {
  order = KnownOrder {
    patterns: kite,
    seed: 5,
    options: "--field 0",
    folder: "new/night",
    hid: "1 pattern and 2 decoys among 12 stars",
    digest: "48d65203ead63030",
  }

  order.check_then((sky, key) => {
    expect sky.count(`class="answer"`) == 0
    expect key.count(`class="answer"`) == 1 and key.count(`class="decoy"`) == 2
  })
}

test "a pattern's name may have a colon, and slashes" with scenarios {
  (name, drawing) =
    each(("Week 2: The Hook", "0,0 0,6 2,8 5,7 3,4"), ("Week 2: Hook/Crook", "0,0/0,6/2,8/5,7/3,4"))
  order = KnownOrder {
    patterns: "{name}: {drawing}\n",
    seed: 1,
    options: "--field 0",
    hid: "1 pattern and 2 decoys among 15 stars",
    digest: "0f4e5d351a6fcdae",
  }

  order.check_then((sky, _) => { expect sky.contains(">{name}<") })
}

test "a file may have a byte order mark, comments and Windows line ends" with scenarios {
  KnownOrder {
    patterns: "\u{feff}# Tonight\r\n\r\nKite: 0,0 2,3 0,4 -1,3 0,0\r\nHook: 0,0 0,6 2,8 5,7 3,4\r\n",
    seed: 4,
    options: "--decoys 1 --field 0",
    folder: "club/night",
    hid: "2 patterns and 2 decoys among 18 stars",
    digest: "4d12eeb65742e2ad",
  }.check()
}

test "two stars may be just over 9 apart on their card" with scenarios {
  KnownOrder {
    patterns: "Double: 0,0 100,0 50,30 52.1,30\n",
    seed: 1,
    options: "--min-size 900 --max-size 1000 --decoys 0 --field 0",
    hid: "1 pattern and 0 decoys among 4 stars",
    digest: "28c2b3003f87351e",
  }.check()
}

const northern: [u8] = embed "../patterns/northern.txt"

test "a drawing makes the puzzle that it always has" with scenarios {
  set_time_limit(120s)
  order = each(
    KnownOrder {
      patterns: pleiades,
      seed: 1,
      hid: "1 pattern and 2 decoys among 58 stars",
      digest: "1b9aa3333120c462",
    },
    KnownOrder {
      patterns: pleiades,
      seed: 1,
      options: "--decoys 0",
      hid: "1 pattern and 0 decoys among 46 stars",
      digest: "ea7b9295d0701fe7",
    },
    KnownOrder {
      patterns: bull,
      seed: 2,
      options: "--decoys 3 --theme paper",
      hid: "1 pattern and 3 decoys among 60 stars",
      removed: "1 star",
      digest: "93ffe3d9f6dfd980",
    },
    KnownOrder {
      patterns: retraced_bull,
      seed: 3,
      hid: "1 pattern and 2 decoys among 55 stars",
      digest: "2eaf761b706b115a",
    },
    KnownOrder {
      patterns: retraced_cross,
      seed: 1,
      options: "--theme paper --decoys 4",
      hid: "1 pattern and 4 decoys among 65 stars",
      removed: "1 star",
      digest: "8c4e7ff47e9a34d9",
    },
    KnownOrder {
      patterns: northern.utf8_lossy(),
      seed: 1,
      hid: "3 patterns and 6 decoys among 85 stars",
      digest: "a91f5020f50d3ec3",
    },
  )
  order.check()
}

// Atlas patterns

// Returns the shipped file's lines for these patterns, in this order.
fn atlas_lines(names: [Str]) -> Text {
  names.flat_map(name => atlas.lines().filter(line => line.starts_with("{name}:"))).join("\n")
}

const kite_and_sword = "Kite: 0,0 2,3 0,4 -1,3 0,0\n"
  + "Belt and Sword: 5h32m00.4s,-0d17m57s,2.2 5h36m13s,-1d12m07s,1.7 5h40m46s,-1d56m34s,1.8 "
  + "/ 5h36m13s,-1d12m07s 5h35m26s,-5d54m36s,2.8\n"

const triangle_and_pole = "Winter Triangle: 6h45m,-16d42m,-1.5 7.655h,5.22d,0.4 5h55.2m,+7d24m,0.5 "
  + "6.75h,-16.7d,-1.50\n"
  + "Round the Pole: 1h,+80d,4 7h,+84d,4 12h,+78d,4 17h,+86d,4 20h,+72d,4\n"

fn radii_in(card: Str) -> Text {
  stars_in(card)
    .filter_map(star => star.cut_text(" r=").1.map(rest => rest.replace("\"", "")))
    .join("")
}

test "hides atlas patterns, marks their stars and prints their spans" with scenarios {
  set_time_limit(120s)
  (order, radii_by_card) = each(
    (
      KnownOrder {
        patterns: atlas,
        seed: 1,
        options: "--theme paper --pick Leo --pick Orion --pick Cassiopeia --pick Leo",
        hid: "3 patterns and 6 decoys among 103 stars",
        spans: [("Orion", "18.6"), ("Cassiopeia", "13.3"), ("Leo", "30.5")],
        digest: "a926a0a620ebea6f",
      },
      "5445444 45533 323525343",
    ),
    (
      KnownOrder {
        patterns: atlas_lines(["Great Square", "Southern Cross", "Lyra"]),
        seed: 1,
        hid: "3 patterns and 6 decoys among 79 stars",
        removed: "5 stars",
        spans: [("Great Square", "20.6"), ("Southern Cross", "6.0"), ("Lyra", "7.5")],
        digest: "a8c72ceef4f816ca",
      },
      "3553 5453 52252",
    ),
    (
      KnownOrder {
        patterns: kite_and_sword,
        seed: 1,
        options: "--invent 1",
        hid: "3 patterns and 6 decoys among 79 stars",
        removed: "7 stars",
        spans: [("Belt and Sword", "5.7")],
        digest: "4c6df380a45d8773",
      },
      "5454 4553 44455",
    ),
    (
      KnownOrder {
        patterns: triangle_and_pole,
        seed: 1,
        options: "--decoys 1 --field 20",
        hid: "2 patterns and 2 decoys among 36 stars",
        removed: "26 stars",
        spans: [("Winter Triangle", "27.1"), ("Round the Pole", "26.1")],
        digest: "66875f644271550c",
      },
      "555 55222",
    ),
  )
  order.check_then((sky, _) => {
    expect cards_in(sky).map(card => radii_in(card)).join(" ") == radii_by_card
  })
}

test "Cassiopeia fits among nine cards, and Orion among eight or eleven" with scenarios {
  order = each(
    KnownOrder {
      patterns: atlas,
      seed: 1,
      options: "--pick Cassiopeia --invent 8 --decoys 0 --field 0",
      hid: "9 patterns and 0 decoys among 45 stars",
      spans: [("Cassiopeia", "13.3")],
      digest: "157a29dc16d7c69f",
    },
    KnownOrder {
      patterns: atlas,
      seed: 1,
      options: "--pick Orion --invent 7 --decoys 0 --field 0",
      hid: "8 patterns and 0 decoys among 42 stars",
      spans: [("Orion", "18.6")],
      digest: "67da162ff6f76f02",
    },
    KnownOrder {
      patterns: atlas_lines(["Orion"]),
      seed: 1,
      options: "--invent 10 --decoys 0 --field 0",
      hid: "11 patterns and 0 decoys among 57 stars",
      spans: [("Orion", "18.6")],
      digest: "1b22bb7ab714c3d2",
    },
  )
  order.check()
}

// Mirrored sheets

test "a mirrored sheet has its own note, the usual cards and a sky that its seed repeats"
    with scenarios {
  order = each(
    KnownOrder {
      seed: 1,
      options: "--mirror --field 0",
      hid: "3 patterns and 6 decoys among 45 stars",
      digest: "16efae21a34da639",
    },
    KnownOrder {
      patterns: hook,
      seed: 2,
      options: "--field 0 --theme paper --mirror",
      hid: "1 pattern and 2 decoys among 15 stars",
      digest: "303b1bd9f42f33bf",
    },
    KnownOrder {
      patterns: "Flag: 0,0 0,7 5,6 1,4\n{hook}",
      seed: 3,
      options: "--mirror --pick Hook --invent 1 --stars 6 --decoys 0 --field 0",
      hid: "2 patterns and 0 decoys among 11 stars",
      digest: "cdd409c48c30bf5a",
    },
  )
  unmirrored = KnownOrder {
    ..order,
    options: order.options.replace("--mirror", ""),
    folder: "plain",
  }

  order.check_then((sky, key) => {
    expect unmirrored.run().exit_code == 0
    plain = saved("plain/sky.svg")
    expect sky.contains(">and resized, and it may be mirrored.<") and not sky.contains("never")
    expect plain.contains(">and resized, but it is never mirrored.<")
    expect cards_in(sky) == cards_in(plain) and cards_in(key) == cards_in(plain)
  })
}
