// Generates numbers as a record could spell them, and works out their values in big integers. It
// uses no code of the program.
import big { Integer }

// With few digits to choose from, ties, carries and equal numbers are common.
table Digit | text: Str {
  zero      | "0"
  one       | "1"
  four      | "4"
  five      | "5"
  nine      | "9"
}

type Digits = List<Digit> where it.size <= 20
type Exponent = Int where -25 <= it <= 25

pub data Numeral { is_negative: Bool, whole: Digits, fraction: Digits, exponent: Exponent? }

fn spelled(digits: [Digit]) -> Text { digits.map(digit => digit.text).join("") }

fn integer(digits: Str) -> Integer { Integer.parse_decimal(digits) else panic("those are digits") }

// The number as text would have it, with any leading zeros, and without its exponent.
pub fn Numeral.text(self) -> Text { @with_whole("0{spelled(@whole)}") }

pub fn Numeral.json(self) -> Text {
  exponent = @exponent.map(n => if n % 2 == 0 { "e{n}" } else if n > 0 { "E+0{n}" } else { "E{n}" })
  @with_whole(integer("0{spelled(@whole)}").decimal()) + (exponent else "")
}

fn Numeral.with_whole(self, whole: Str) -> Text {
  point = if @fraction.is_empty() { "" } else { "." }
  "{if @is_negative { "-" } else { "" }}{whole}{point}{spelled(@fraction)}"
}

pub fn Numeral.without_exponent(self) -> Numeral { Numeral { ..self, exponent: none } }

// An exact value, in units of 10^-50.
pub data Exact { units: Integer }

fn ten_to(power: Int) -> Integer { Integer.from_int(10).pow(power) }

pub fn Numeral.exact(self) -> Exact {
  digits = integer("0{spelled(@whole)}{spelled(@fraction)}")
  size = digits.mul(ten_to(50 - @fraction.size + (@exponent else 0)))
  Exact { units: if @is_negative { size.neg() } else { size } }
}

pub fn Exact.is_too_large(self) -> Bool { @units.abs().compare(ten_to(65)) >= 0 }

pub fn Exact.compare(self, other: Exact) -> Int { @units.compare(other.units).sign() }

pub fn of_cents(cents: Integer) -> Exact { Exact { units: cents.mul(ten_to(48)) } }

pub fn Exact.cents(self) -> Integer {
  halves = @units.abs().add(ten_to(47).mul_int(5))
  division = halves.div_rem_floor(ten_to(48)) else panic("that isn't zero")
  division.quotient.mul_int(@units.sign())
}

pub fn as_money(cents: Integer, sign: Str) -> Text {
  digits = cents.abs().decimal().pad_start(3, '0')
  var text = "{if cents.sign() < 0 { "-" } else { "" }}{sign}"
  for at, digit in digits.bytes {
    left = digits.size - at
    if left == 2 { text.add(".") } else if at > 0 and left % 3 == 2 { text.add(",") }
    text.push_char(Char(digit))
  }

  text
}
