// Reads, compares and rounds exact decimal numbers, and prints them as money.
import ./wording { as_money }

// It's `sign` times 0.DIGITS times 10 to the power of `point`. The digits have no zero at either
// end, and zero has no digits, so each number has one form, however long or small it is.
pub type Number { sign: Int, point: i128, digits: Text }
  claim -1 <= @sign <= 1 and every byte in @digits.bytes { byte.is_digit() }

// Reads digits, with an optional minus and an optional point between digits.
pub fn from_text(text: Str) -> Number? { times_ten_to(text, 0) }

// Reads a number that the JSON parser has accepted, which may also have an exponent.
pub fn from_json(written: Str) -> Number? {
  at = written.find_in(exponent_marks) else return from_text(written)
  exponent = written[at + 1..]

  // No text has enough digits to tell an exponent that overflows from the last one that doesn't.
  farthest = if exponent.starts_with("-") { Int.min_value() } else { Int.max_value() }
  times_ten_to(written[..at], exponent.to_int() else farthest)
}

const exponent_marks = ascii_set("eE")

fn times_ten_to(text: Str, exponent: Int) -> Number? {
  (whole, fraction) = text.trim_prefix("-").cut('.')
  if not is_digits(whole) or not is_digits(fraction else "0") { return none }

  from_digits(text.starts_with("-"), whole + (fraction else ""), i128(exponent) + whole.size)
}

pub fn from_cents(cents: i128) -> Number {
  written = cents.text()
  digits = written.trim_prefix("-")
  from_digits(cents < 0, digits, digits.size - 2)
}

// The point comes after that many of the digits.
fn from_digits(is_negative: Bool, digits: Str, point: i128) -> Number {
  proved require every byte in digits.bytes { byte.is_digit() }

  leading_zeros = digits.skip(0, "0")
  if leading_zeros == digits.size { return Number { sign: 0, point: 0, digits: "" } }

  Number {
    sign: if is_negative { -1 } else { 1 },
    point: point - leading_zeros,
    digits: digits.trim_chars("0"),
  }
}

fn is_digits(text: Str) -> Bool { text.size > 0 and text.bytes.all(byte => byte.is_digit()) }

pub table Relation | written: Str {
  above            | "above"
  below            | "below"
  equal            | "is"
}

pub fn Number.relation_to(self, other: Number) -> Relation {
  if self == other { return :equal }
  if @sign != other.sign {
    return if @sign > other.sign { :above } else { :below }
  }

  is_farther = if @point == other.point { @digits > other.digits } else { @point > other.point }
  if is_farther == (@sign > 0) { :above } else { :below }
}

// A record's number has to be less than 10^15 away from zero, though it may round to that.
const most_whole_digits = 15
pub const most_cents = 100_000_000_000_000_000
pub type Cents = Int where -most_cents <= it <= most_cents

// Rounds halves away from zero. Returns none if the number is too large for a record to have.
pub fn Number.cents(self) -> Cents? {
  claim never panics

  if @point > most_whole_digits { return none }
  if @point < -2 { return 0 }

  // Only the first digit after the cents decides which way they're rounded.
  var thousandths = 0
  for at in 0..Int(@point) + 3 {
    invariant 0 <= thousandths < 10.power(at)

    thousandths = thousandths * 10 + if at < @digits.size { @digits[at] - '0' } else { 0 }
  }

  @sign * ((thousandths + 5) / 10)
}

// Gives "-$1,234.50". A total can be too large for an Int.
pub fn money(cents: i128, sign: Str) -> Text {
  claim result == as_money(cents, sign)

  minus = if cents < 0 { "-" } else { "" }
  whole = (cents / 100).abs().text().with_commas()
  "{minus}{sign}{whole}.{Int(cents % 100).abs().zero_pad(2)}"
}
