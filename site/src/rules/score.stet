// Scores are exact decimals, so two that look equal are equal, and the gate can never part them.

// A place on the test's scale. The gate can stand at any of them.
pub type Cutoff = Decimal(6)

pub type Score = Cutoff where -1_000_000 <= it <= 1_000_000

// A number with every digit that it was written with, which may be more than a float holds. It's
// 0.`digits` times ten to the `power`, with no spare zeros, so its spelling makes no difference.
// `power` is none if it's beyond an Int.
pub type Exact { is_negative: Bool = false, digits: Text = "", power: Int? = 0 }

// Reads a number as a person or a spreadsheet writes it, and rounds it to six decimal places.
pub fn read(typed: Str) -> Cutoff? {
  Cutoff.from_float(try (try plain_spelling(typed)).to_float(), :half_even)
}

pub fn read_score(typed: Str) -> Score? { Score.of(try read(typed)) }

// This also allows for a point between thousands, as in "1.250,5", which `read` refuses.
pub fn may_be_number(typed: Str) -> Bool {
  is_grouped = may_mark_thousands(typed.trim().cut(',').0.replace(".", ","))
  read(if is_grouped { typed.replace(".", "") } else { typed }) is not none
}

// This is for a number that `read` accepts.
pub fn read_exact(typed: Str) -> Exact {
  plain = plain_spelling(typed) else panic("it has been read")
  (mantissa, exponent) = plain.cut('e')
  unsigned = mantissa.replace("-", "").replace("+", "")
  digits = unsigned.replace(".", "")
  first = digits.bytes.find_where(digit => digit != '0') else return Exact {}
  last = digits.bytes.find_last_where(digit => digit != '0') else panic("it has a first")
  point = unsigned.find('.') else unsigned.size
  Exact {
    is_negative: mantissa.starts_with("-"),
    digits: digits[first..=last],
    power: (exponent else "0").to_int()?.checked_add(point - first),
  }
}

fn plain_spelling(typed: Str) -> Text? {
  plain = typed.trim().replace("−", "-").lower_ascii()
  if may_mark_thousands(plain) { none } else { plain.replace(",", ".") }
}

// "1,250" is over a thousand in London and under two in Paris, so it's safer not to guess.
fn may_mark_thousands(typed: Str) -> Bool {
  (whole, some(rest)) = typed.cut(',') else return false
  rest.size == 3 and whole.to_int() != some(0)
}

// Writes a number without the zeros at the end of its fraction.
pub fn text(value: Cutoff) -> Text {
  var written = "{value}"
  while written.ends_with("0") { written.truncate(written.size - 1) }
  written.strip_suffix(".") else written
}
