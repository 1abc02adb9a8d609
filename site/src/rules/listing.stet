// Examples as text, one to a line: an optional name, a score, and the true answer. It can be typed,
// pasted from a spreadsheet, or read from a CSV file. How each line is read is in line.stet.
import csv

import ./examples { Example, max_pebbles, too_many }
import ./line { Entry, Fault, Line, Row, entry_from }
import ./rounding { Rounded, has_false_tie }
import ./score

pub data Listing { examples: List<Example>, has_false_tie: Bool }

// `may_be_heading` is for the first line that isn't blank, when it was refused as an example.
pub data BadLine { number: Int, fault: Fault, may_be_heading: Bool = false }

pub fn BadLine.message(self) -> Text {
  reason = match @fault {
    :bad_shape => "Write a score and an answer, with a name before them if you like."
    :bad_quote => "A double quote is the trouble. If a name begins with one, put the whole name in quotes, on one line, and double each quote inside it. "
      + `For "Big" nugget, write """Big"" nugget". A score or an answer needs none.`
    :doubtful_comma => "A comma between two digits could be part of the score. Write a score such as 1250 or 0.75, and put a space after the comma that ends a name."
    :doubtful_tabs =>
      "The tabs at its end could be a blank score and answer. Fill those in, or remove the tabs."
    :misplaced_score =>
      "This heading has the score in the wrong column. The order is name, score, answer."
    :bad_score(cell) =>
      "“{cell}” isn’t a score. Write one such as 72 or 0.85, within a million of zero."
    :bad_answer(cell) => "“{cell}” isn’t an answer. Write gold or pyrite."
    :missing_answer => "“” isn’t an answer. Write gold or pyrite."
    :over_limit => too_many
  }

  "Line {@number}: {reason}"
}

// One bad line fails the whole list, since leaving it out would quietly change every figure. With
// `has_heading`, the first line that isn't blank is the heading, whatever it looks like.
pub fn read(text: Str, has_heading: Bool = false) -> Listing {
  claim if succeeds { result.examples.size <= max_pebbles }

  var batch = Batch {}, has_begun = false
  lines = lines_of(text)
  for index, written in lines {
    (number, is_first, line) = (index + 1, not has_begun, Line(written))
    row = line.row(lines[index + 1..])
    if row.is_blank() { continue }
    has_begun = true
    if is_first and (has_heading or row.looks_like_heading()) {
      if line.misplaces_score(text) { fail BadLine { number, fault: :misplaced_score } }
    } else {
      batch.add(row) catch fault { fail BadLine { number, fault, may_be_heading: is_first } }
    }
  }

  Listing { examples: batch.examples, has_false_tie: has_false_tie(batch.scores) }
}

// The examples that have been read so far, and how each one's score was rounded.
data Batch { examples: List<Example> = [], scores: List<Rounded> = [] }

fn Batch.add(edit self, row: Row) {
  cells = match row {
    :cells(cells) => cells
    :doubtful(fault) => fail fault
  }

  if @examples.size == max_pebbles { fail Fault.over_limit }
  Entry { example, rounded } = entry_from(cells)
  @examples.push(example)
  @scores.push(rounded)
}

// Spreadsheets may begin a file with a byte-order mark, and end its lines in any of three ways.
fn lines_of(text: Str) -> List<Text> {
  unmarked = text.strip_prefix("\u{feff}") else text
  with_plain_line_ends(unmarked).lines().map(line => Text(line))
}

pub fn with_plain_line_ends(text: Str) -> Text { text.replace("\r\n", "\n").replace("\r", "\n") }

pub fn write(examples: [Example]) -> Text {
  var sheet = csv.Writer.for_people(',', line_ending: :lf)
  sheet.write_row(["name", "score", "answer"])
  for example in examples {
    sheet.write_row([
      example.name,
      score.text(example.score),
      if example.is_gold { "gold" } else { "pyrite" },
    ])
  }

  sheet.take_text()
}
