// The orders that the command refuses, and the reasons that it gives.
import server/scenarios { read_file, run_command }
import ./main { atlas, hook, kite, with_files }
import ./rules { star_gap }

const two_kites = "{kite}Another {kite}"

// `patterns` is the text of p.txt, if the arguments name it.
fn expect_refusal(exit_code: Int, reason: Str, arguments: Str, patterns: Str = "") {
  with_files([("p.txt", patterns)], () => {
    outcome = run_command("-o out --seed 1 {arguments}")
    expect outcome.exit_code == exit_code and outcome.stdout == ""
    expect outcome.stderr.contains(reason)
    expect read_file("out/sky.svg") is none and read_file("out/key.svg") is none
  })
}

test "a wrong option exits with 2" with scenarios {
  (arguments, reason) = each(
    ("missing.txt", "missing.txt: no such file"),
    ("--pick Kite", "--pick needs a file of patterns"),
    ("--invent 0", "there's nothing to hide"),
    ("--mirror=yes", "--mirror"),
    ("--stars 2", "--stars"),
    ("--tolerance 0", "--tolerance"),
    ("--max-size 1001", "--max-size"),
    ("--min-size 320", "--min-size has to be less than --max-size"),
    ("--tolerance 6", "--miss has to be at least 6 times --tolerance"),
    ("--tolerance 1 --miss 15", "--miss has to be at least {star_gap}"),
  )
  expect_refusal(2, reason, arguments)
}

test "a wrong file of patterns exits with 2, even if the wrong line isn't picked" with scenarios {
  (patterns, arguments, reason) = each(
    ("# Nothing yet", "", "p.txt has no patterns"),
    ("{kite}Pair: 0,0 1,1", "", "p.txt, line 2: a pattern needs at least three different stars"),
    ("{kite}Pair: 0,0 1,1", "--pick Kite", "p.txt, line 2"),
    (
      "Kite: 0,0 2,3 0,4 -1,3 0,0\nSlip: 5h60m,+7d,1 6h30m,+2d,2 5h,-3d,3\n",
      "--pick Kite",
      "line 2: an angle's minutes have to be under 60",
    ),
    (
      "Slip: 6h,+7d,1 6h30m,+2d,2 5h,-3d,3 6h00m,7d,1.1\n",
      "",
      "line 1: a star is named again with a different magnitude",
    ),
    (
      "Too Wide: 0h,0d,1 3h,+20d,2 6h01m,0d,3\n",
      "",
      "line 1: the stars span more than 90.0 degrees",
    ),
    (
      "{hook}Belt: 5h,1d,2 6h,2d,2 7h,0d,2 Kite: 0,0 2,3 0,4 -1,3\n",
      "",
      "line 2: each pattern needs a line of its own",
    ),
    (
      "{hook}A: 0,0/1,0/0,2 B: 0,0 1,0 0,3\n",
      "--field 0",
      "line 2: each pattern needs a line of its own",
    ),
    ("Belt: 1h,0d,1 2h,0d,1 1h,5d,1 Kite: 0,0 2,3 0,x\n", "", "two numbers"),
  )
  expect_refusal(2, reason, "p.txt {arguments}", patterns)
}

test "picking a name that the file doesn't have exits with 2" with scenarios {
  (patterns, arguments, reason) = each(
    (two_kites, "--pick Kite --pick kite", `"kite": the file has "Kite", "Another Kite"`),
    (two_kites, "--pick Another", `no pattern is named "Another"`),
    (atlas, "--pick Cygnus", "Lyra"),
  )
  expect_refusal(2, reason, "p.txt {arguments}", patterns)
}

test "an unknown name gets all of the file's names, however many there are" with scenarios {
  names = List.filled_by(500, i => "Constellation no. {i}")
  patterns = names.map(name => "{name}: 0,0 1,0 0,2").join("\n")
  with_files([("p.txt", patterns)], () => {
    outcome = run_command("-o out --pick Cygnus p.txt")
    expect outcome.exit_code == 2
    expect names.all(name => outcome.stderr.contains("\"{name}\""))
  })
}

test "an order that's too large exits with 1" with scenarios {
  (arguments, reason) = each(
    ("--stars 1000000", "the sky can't hold that many stars"),
    ("--invent 99999999999", "the sky can't hold that many stars"),
    ("--stars 3 --invent 500", "of 500 shapes that differ and fit the sizes"),
    ("--mirror --invent 100000", "lower --invent"),
    ("--stars 3 --invent 1 --field 500", "field stars fit without"),
  )
  expect_refusal(1, reason, arguments)
}

test "a pattern that can't be hidden, or shown on its card, exits with 1" with scenarios {
  (patterns, arguments, reason) = each(
    (kite, "--min-size 10 --max-size 20", "found no place for Kite"),
    (kite, "--miss 400", "found no place for a decoy that clearly misses Kite"),
    (two_kites, "", "every place tried for Kite made an extra copy of Another Kite"),
    ("{kite}Part: 0,0 14,7 20,0\n", "", "extra copy of Part"),
    (
      "Double: 0,0 100,0 50,30 51.9,30\n",
      "--min-size 900 --max-size 1000 --decoys 0 --field 0",
      "Double would blur",
    ),
    (atlas, "--pick Orion --invent 8 --decoys 0 --field 0", "Orion would blur"),
    (
      "Twins: 0h,0d,1 0h,0.43d,1 1h20m,+1d,3\n",
      "--min-size 800 --max-size 900 --decoys 0 --field 0",
      "Twins would blur",
    ),
  )
  expect_refusal(1, reason, "p.txt {arguments}", patterns)
}

test "a double star is refused only if its card is too small to show both" with scenarios {
  order = "p.txt -o out --seed 1 --min-size 500 --max-size 1000 --decoys 0 --field 0"
  with_files([("p.txt", "Double: 0,0 0,100 1.9,99 / 0,0 30,40")], () => {
    outcome = run_command("{order} --invent 2")
    expect outcome.exit_code == 1 and read_file("out/sky.svg") is none
    expect outcome.stderr.contains("two stars of Double would blur together on its card")
    expect run_command(order).exit_code == 0
  })
}
