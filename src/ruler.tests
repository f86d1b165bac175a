import ./rules { usual_rules }

test "the ruler's bars are as long as the stated sizes" {
  ruler = draw(Rules { ..usual_rules, min_size: 100, max_size: 700 }, :night)
  expect ruler.text().contains(each(">smallest 100<", `x1="165" y1="1132" x2="265" y2="1132"`))
  expect ruler.text().contains(each(">largest 700<", `x1="165" y1="1162" x2="865" y2="1162"`))
}
