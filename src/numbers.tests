import big
import ./decimals { Numeral }

fn printed(read: Number?) -> Text {
  number = read else return "not a number"
  money(number.cents() else return "too large", "")
}

test "halves are rounded away from zero, and zero has no minus" {
  for (written, expected) in [
    ("1.005", "1.01"),
    ("1.00499999999999999999999", "1.00"),
    ("-2.675", "-2.68"),
    ("0.005", "0.01"),
    ("-0.005", "-0.01"),
    ("-0.004", "0.00"),
    ("0.0005", "0.00"),
    ("-0", "0.00"),
    ("999.995", "1,000.00"),
  ] {
    expect printed(from_text(written)) == expected
    expect printed(from_json(written)) == expected
  }
}

test "text is a number only if it's plain digits" {
  text = each(
    "",
    "-",
    ".",
    "1,200",
    "$5",
    "+5",
    "--5",
    "5-",
    ".5",
    "5.",
    "-.5",
    "1.2.3",
    "1.-2",
    "1e3",
    "1 0",
    "1_0",
    "- 5",
    "−5",
    "٥",
    "0x10",
    "NaN",
  )
  expect from_text(text) is none
}

test "a number is too large from 10^15 on, before it's rounded" {
  expect printed(from_json(each("1000000000000000", "-1e15", "0.1e16", "1e400"))) == "too large"
  expect printed(from_text("-999999999999999.995")) == "-1,000,000,000,000,000.00"
  expect printed(from_text("0000000000000000007.5")) == "7.50"
}

test "an exponent may have any size" {
  huge = each("9223372036854775807", "9223372036854775808", "9".repeat(40))
  expect printed(from_json("0.001e{huge}")) == "too large"
  expect printed(from_json("100e-{huge}")) == "0.00"
  expect printed(from_json("0e+{huge}")) == "0.00"
  expect printed(from_json("1e{"0".repeat(40)}2")) == "100.00"
}

test "a sign goes between the minus and the digits" {
  expect money(-123450, "$") == "-$1,234.50"
  expect money(i128(most_cents) * 1000 + 7, "kr.") == "kr.1,000,000,000,000,000,000.07"
}

fn expected_money(numeral: Numeral) -> Text {
  exact = numeral.exact()
  if exact.is_too_large() { "too large" } else { decimals.as_money(exact.cents(), "") }
}

test "rounding matches big integers" (numeral: Numeral) {
  expect printed(from_json(numeral.json())) == expected_money(numeral)
  expect printed(from_text(numeral.text())) == expected_money(numeral.without_exponent())
}

fn order(a: Number?, b: Number?) -> Int? {
  match (try a).relation_to(try b) {
    :above => 1
    :equal => 0
    :below => -1
  }
}

test "numbers are compared by their exact values" {
  // Each row is above the one before it, and its numbers are equal.
  rising: List<Text> = [
    "-1e400",
    "-10 -1e1",
    "-9.99",
    "-1e-99999999999999999999",
    "0 -0 0.00 -0e7",
    "1e-99999999999999999999",
    "0.004",
    "0.1",
    "0.10000000000000000000000001",
    "2.5 2.50 25e-1",
    "25",
  ]
  for row, numbers in rising {
    for other_row, others in rising {
      for a in numbers.words() {
        for b in others.words() {
          expect order(from_json(a), from_json(b)) == (row - other_row).sign()
        }
      }
    }
  }
}

test "comparing matches big integers" (a: Numeral, other: Numeral, cents: Int) {
  // Numbers that differ in only one part are the hardest to tell apart.
  for numeral in [
    other,
    a,
    Numeral { ..a, fraction: other.fraction },
    Numeral { ..a, whole: other.whole },
  ] {
    b = numeral.without_exponent()
    expect order(from_json(a.json()), from_text(b.text())) == a.exact().compare(b.exact())
    expect order(from_cents(cents), from_text(b.text()))
      == decimals.of_cents(big.Integer.from_int(cents)).compare(b.exact())
  }

  expect from_cents(cents) == from_text(money(cents, "").replace(",", ""))
}
