// Scores are exact decimals, so two that look equal are equal, and the gate can never part them.

// A place on the test's scale. The gate can stand at any of them.
pub type Cutoff = Decimal(6)

pub type Score = Cutoff where -1_000_000 <= it <= 1_000_000

// Reads a number as a person or a spreadsheet writes it, and rounds it to six decimal places.
pub fn read(typed: Str) -> Cutoff? {
  plain = typed.trim().replace("−", "-")
  if may_mark_thousands(plain) { return none }
  Cutoff.from_float(try plain.replace(",", ".").to_float(), :half_even)
}

pub fn read_score(typed: Str) -> Score? { Score.of(try read(typed)) }

// "1,250" is over a thousand in London and under two in Paris, so it's safer not to guess.
fn may_mark_thousands(typed: Str) -> Bool {
  (whole, some(rest)) = typed.cut(',') else return false
  rest.size == 3 and whole.to_int() != some(0)
}

// Writes a number without the zeros at the end of its fraction.
pub fn text(value: Cutoff) -> Text {
  var written = "{value}"
  while written.ends_with("0") { written.truncate(written.size - 1) }
  written.strip_suffix(".") else written
}

pub fn to_float(value: Cutoff) -> F64 { F64(value.units) / 1_000_000.0 }
