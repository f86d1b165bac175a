test "an hour is 15 degrees, and the later parts may be left off" {
  (text, degrees) = each(("6h", 90.0), ("6.5h", 97.5), ("6h30m", 97.5), ("06h00m30s", 90.125))
  expect parse_right_ascension(text).degrees() == degrees
}

test "a declination's sign covers the whole angle" {
  (text, degrees) = each(("-0d30m", -0.5), ("-1d07m30s", -1.125), ("+7d15m", 7.25), ("7.25d", 7.25))
  expect parse_declination(text).degrees() == degrees
}

test "an angle is the same however it's written" (steps: u32) {
  // That's up to 24 hours or degrees, in millionths.
  total = Int(steps) % 24_000_000
  minutes = total % 1_000_000 * 60
  seconds = minutes % 1_000_000 * 60
  forms: List<Text> = [
    "{millionths(total)}h",
    "{total / 1_000_000}h{millionths(minutes)}000m",
    "0{total / 1_000_000}h{minutes / 1_000_000}m{millionths(seconds)}s",
  ]
  ascensions = forms.map(form => parse_right_ascension(form))
  declinations = forms.map(form => parse_declination("-" + form.replace("h", "d")))
  expect Set.of(ascensions).size == 1 and Set.of(declinations).size == 1
  expect (ascensions[0].degrees() - F64(total) * 15e-6).abs() < 1e-12
  expect (declinations[0].degrees() + F64(total) * 1e-6).abs() < 1e-12
}

fn millionths(count: Int) -> Text { "{count / 1_000_000}.{(count % 1_000_000).zero_pad(6)}" }

test "zero has no sign, and no decimal is too small to count" {
  expect parse_declination(each("-0d", "+0d00m", "-0.000d")) == parse_declination("0d")
  expect parse_declination("-0d00m00.1s") != parse_declination("0d00m00.1s")
  expect parse_declination("7.000000000000000000000001d") != parse_declination("7d")
}

test "the ends of the ranges are allowed" {
  expect parse_declination(each("90d", "-90d00m00.0s", "+90.0d")).degrees().abs() == 90.0
  expect parse_right_ascension(each("23h59m59.9s", "23.99999999999999999999h")).degrees() > 359.99
}

test "a right ascension that's out of range is refused" {
  (text, problem) = each(
    ("24h", Problem.too_many_hours),
    ("99999999999999999999h", Problem.too_many_hours),
    ("5h60m", Problem.too_many_minutes),
    ("5h00m60.0s", Problem.too_many_seconds),
  )
  expect parse_right_ascension(text) fails problem
}

test "a declination that's out of range is refused" {
  text = each("91d", "-90.1d", "90d01m", "90d00m00.00000000000000000001s")
  expect parse_declination(text) fails :past_a_pole
  expect parse_declination("7d60m") fails :too_many_minutes
  expect parse_declination("7d00m60s") fails :too_many_seconds
}

test "a malformed angle is refused" {
  text = each(
    "",
    "5",
    "h",
    "5h30",
    "5h30s",
    "30m",
    "5.5h30m",
    "5h3.0m1s",
    "5h-3m",
    "5h1m1s1s",
    "1e1h",
    "5.h",
    ".5h",
    "5.1.2h",
    "+-5h",
    "--5h",
  )
  expect parse_right_ascension(text) fails :bad_ascension
  expect parse_declination(text.replace("h", "d")) fails :bad_declination
}

test "a right ascension has hours and no sign, and a declination has degrees" {
  expect parse_right_ascension(each("5d", "-5h", "+5h")) fails :bad_ascension
  expect parse_declination("5h") fails :bad_declination
}
