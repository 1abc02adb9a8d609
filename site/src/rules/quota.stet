// How many pebbles to keep: reading the number, and explaining a pan that has fewer.
import ./wording { pebbles }

pub const needed = "Enter a whole number from 0 up, such as 20 or 1,000. The gate hasn’t moved."

// A number that's too large for a Size is read as the largest, which keeps everything just the
// same.
pub fn read(typed: Str) -> Size? {
  number = typed.trim()
  if number.has(',') and not marks_thousands(number) { return none }
  number.replace(",", "").bytes.parse_size_clamped()
}

// Any other comma may be a decimal one, as in "2,5" or "0,125".
fn marks_thousands(number: Str) -> Bool {
  groups = number.split(',').list()
  1 <= groups[0].size <= 3
    and not number.starts_with("0")
    and groups[1..].all(group => group.size == 3)
}

// The heaps may be mixed, so this isn't told which pebbles are gold. Nor does it give the size of a
// tie, which could tell repeated pyrite from a nugget.
pub fn shortfall(wanted: Int, kept: Int, total: Int) -> Text? {
  claim (result is none) == (kept == wanted)

  if kept == wanted { return none }
  if kept == total {
    return "The pan has {pebbles(kept)}, which is all there is to wash."
  }

  "The pan has {pebbles(kept)}, not {wanted.with_commas()}. More would split a tie, and equal scores travel together."
}
