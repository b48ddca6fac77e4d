// Shows that a reader can trust a letter's figures, and the wording that they choose.
import ./reasons { View }
import ./required { has_values }
import ./steps { Comparison, Sign }
import ./template { Branches, Field }
import ./values { Name, Value, meaning }
import ./wording { as_money, cents_of, shown, tally_text }

// The cents that a reader sees in a figure such as "-1,234.50".
spec fn as_read(figure: [u8]) -> Int {
  unsigned = figure[Int(figure.starts_with("-"))..]
  if unsigned.size < 4 or unsigned[unsigned.size - 3] != '.' { return 0 }

  whole = unsigned[..unsigned.size - 3].filter(byte => byte != ',')
  cents = 100 * value_of_digits(whole, 10) + value_of_digits(unsigned[unsigned.size - 2..], 10)
  if figure.starts_with("-") { -cents } else { cents }
}

// Someone who adds up the amounts as they're printed gets the total as it's printed.
pub proof fn a_total_is_the_sum_of_its_printed_amounts(items: [Value], name: Name) {
  claim as_read(tally_text(items, :total(name), none))
    == items.sum(item => as_read(shown(item.follow(name.steps), :money(""))))

  money_reads_back(wording.tallied(items, :total(name)))
  prove every item in items {
    as_read(shown(item.follow(name.steps), :money(""))) == cents_of(item.follow(name.steps))
  } by {
    // Each amount reads back as its own cents, just as the total does.
    money_reads_back(cents_of(item.follow(name.steps)))
  }
}

proof fn money_reads_back(cents: Int) {
  claim as_read(as_money(cents, "")) == cents

  size = if cents < 0 { -cents } else { cents }
  decimal_without_commas(size / 100)
  int_reads_back(size % 100, 2)
}

// Whatever its sign, an amount has just the digits that it would have with none.
pub proof fn a_sign_adds_no_digit(cents: Int, sign: Sign) {
  claim digits_in(as_money(cents, sign)) == digits_in(as_money(cents, ""))
}

spec fn digits_in(figure: [u8]) -> [u8] { figure.filter(byte => '0' <= byte <= '9') }

// A missing balance never tells anyone that they owe nothing, whichever way the question is put.
// It's the only problem that's given, so neither part was examined.
pub proof fn a_missing_value_chooses_no_wording(
  field: Field,
  comparison: Comparison,
  branches: Branches,
  view: View,
) {
  require meaning(view.scopes, field.name) is :missing
  claim not has_values(:compare(field, comparison, branches), view.scopes)
  claim reasons.reasons(:compare(field, comparison, branches), view)
    == [:field(view.title(field.name), :missing, field.place)]
}
