// Reads the angles in a star atlas, such as 5h32m00.4s and -1.94d.
import ./problem { Problem }

// An exact number of seconds of arc, so that two ways to write one angle are equal. The decimals
// are digits with no zero at the end, and zero isn't negative.
pub type Angle { is_negative: Bool, seconds: Int, decimals: Text }

// `seconds` is how many seconds of arc there are in one. No whole number of them is over `most`.
table Unit  | letter: Str | seconds: Int | most: Int | too_many: Problem {
  hour      | "h"         | 54_000       | 23        | :too_many_hours
  minute    | "m"         | 900          | 59        | :too_many_minutes
  second    | "s"         | 15           | 59        | :too_many_seconds
  degree    | "d"         | 3600         | 90        | :past_a_pole
  arcminute | "m"         | 60           | 59        | :too_many_minutes
  arcsecond | "s"         | 1            | 59        | :too_many_seconds
}

const right_angle = Angle { is_negative: false, seconds: 90 * 3600, decimals: "" }

pub fn parse_right_ascension(text: Str) -> Angle {
  parse_parts(text, [:hour, :minute, :second]) else fail Problem.bad_ascension
}

pub fn parse_declination(text: Str) -> Angle {
  unsigned = text.strip_prefix("-") else text.trim_prefix("+")
  size = parse_parts(unsigned, [:degree, :arcminute, :arcsecond]) else fail Problem.bad_declination
  if size.seconds >= right_angle.seconds and size != right_angle { fail Problem.past_a_pole }

  is_zero = size.seconds == 0 and size.decimals.is_empty()
  Angle { ..size, is_negative: text.starts_with("-") and not is_zero }
}

// Returns none if the text is malformed, and fails if a part is out of range.
fn parse_parts(text: Str, units: [Unit]) -> Angle? {
  var rest = text, seconds = 0
  for unit in units {
    (number, some(after)) = rest.cut_text(unit.letter) else return none
    (digits, fraction) = number.cut('.')
    if not is_digits(digits) { return none }
    if fraction is some(places) and not (is_digits(places) and after.is_empty()) { return none }

    count = digits.to_int() else fail unit.too_many
    if count > unit.most { fail unit.too_many }
    (carried, decimals) = multiply_fraction(fraction else "", unit.seconds)
    seconds += count * unit.seconds + carried
    if after.is_empty() { return Angle { is_negative: false, seconds, decimals } }
    rest = after
  }

  none
}

fn is_digits(text: Str) -> Bool {
  not text.is_empty() and text.bytes.all(byte => byte.is_digit())
}

// Multiplies the digits after a decimal point, and returns the product's whole part and decimals.
fn multiply_fraction(digits: Str, factor: Int) -> (Int, Text) {
  var carry = 0, product = List<Int>()
  for digit in reverse digits.bytes {
    carry += Int(digit - '0') * factor
    if carry % 10 != 0 or not product.is_empty() { product.push(carry % 10) }
    carry /= 10
  }

  (carry, product.reversed().map(digit => "{digit}").join(""))
}

pub fn Angle.degrees(self) -> F64 {
  seconds = "{@seconds}.{@decimals}".to_float() else panic("they're digits")
  (if @is_negative { -seconds } else { seconds }) / 3600.0
}
