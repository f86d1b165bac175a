import random
import ./maker { Order }
import ./pattern { Pattern }
import ./rules { usual_rules }
import ./samples { from_atlas, hidden_kite, kite }
import ./sky { Hidden, Sky }

fn sheet_for(name: Str, view: View) -> Text {
  sheet_with(Pattern(name, kite().stars, []) else panic("it's valid"), view)
}

fn sheet_with(pattern: Pattern, view: View) -> Text {
  puzzle = Puzzle(Sky { hidden: [Hidden { ..hidden_kite(), pattern }] }, usual_rules)
  svg(puzzle else panic("it's fair"), view, 42, :night)
}

test "the sheet states the seed, the sizes and the tolerance" {
  sheet = sheet_for("Kite", :sky)
  expect sheet.contains(each("Sky no. 42 · 4 stars", "from 160 to 320", "within 4 of", ">Kite<"))
}

fn atlas_sheet(view: View) -> Text {
  sheet_with(from_atlas(kite(), [:dim, :bright, :bright, :modest]), view)
}

test "both pictures have a span and a legend only if there's an atlas pattern" {
  view = each(View.all)
  part =
    each(">18.6° across<", `class="legend"`, "cards with degrees", "under 1.5", "3.5 or fainter")
  expect atlas_sheet(view).contains(part) and not sheet_for("Kite", view).contains(part)
}

test "with an atlas pattern, the notes don't say that the bright stars give the size" {
  sheet = atlas_sheet(:sky)
  expect sheet.contains(">Start with its bright stars, which are bright in the sky too.<")
  expect sheet.contains(">Its size, between its farthest stars, is from 160 to 320.<")
  expect not sheet.contains(each("two bright stars", "between them"))
}

test "a sheet with no decoys doesn't mention them" {
  expect not sheet_for("Kite", each(View.all)).contains("decoy")
}

test "two skies for one order differ only in their charts" {
  order = Order { patterns: [kite()], decoys: 2, field: 5, rules: usual_rules }
  pages = [1, 2].map(seed => {
    puzzle = maker.make(order, random.new(seed)).puzzle
    svg(puzzle, :sky, 42, :night).replace(chart.draw(puzzle, :sky, :night).xml(), "")
  })

  expect pages[0] == pages[1]
}

test "a name can't add markup, or a character that XML forbids" {
  sheet = sheet_for("<b>Cats & dogs\u{1}", :sky)
  expect sheet.contains("Cats &amp; dogs\u{fffd}") and not sheet.contains("<b>")
}

test "an ordinary name is drawn at full size" {
  expect sheet_for("The Wandering Umbrella", :sky).contains(`x="49" y="34" font-size="22"`)
}
