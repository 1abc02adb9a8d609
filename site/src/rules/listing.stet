// Examples as text, one to a line: an optional name, a score, and the true answer. It can be typed,
// pasted from a spreadsheet, or read from a CSV file.
import csv

import ./examples { Example, max_pebbles, too_many }
import ./rounding { Rounded, has_false_tie }
import ./score

pub data Listing { examples: List<Example>, has_false_tie: Bool }

pub type Fault =
  | bad_shape
  | bad_quote
  | doubtful_comma
  | doubtful_tabs
  | misplaced_score
  | bad_score(Text)
  | bad_answer(Text)
  | over_limit

// `may_be_heading` is for the first line that isn't blank, when it was refused as an example.
pub data BadLine { number: Int, fault: Fault, may_be_heading: Bool = false }

pub fn BadLine.message(self) -> Text {
  reason = match @fault {
    :bad_shape => "Write a score and an answer, with a name before them if you like."
    :bad_quote => "A double quote is the trouble. If a name begins with one, put the whole name in quotes, on one line, and double each quote inside it. "
      + `For "Big" nugget, write """Big"" nugget". A score or an answer needs none.`
    :doubtful_comma => "A comma between two digits could be part of the score. Write a score such as 1250 or 0.75, and put a space after the comma that ends a name."
    :doubtful_tabs =>
      "The tabs at its end could be a blank score and answer. Fill those in, or remove the tabs."
    :misplaced_score =>
      "This heading has the score in the wrong column. The order is name, score, answer."
    :bad_score(cell) =>
      "“{cell}” isn’t a score. Write one such as 72 or 0.85, within a million of zero."
    :bad_answer(cell) => "“{cell}” isn’t an answer. Write gold or pyrite."
    :over_limit => too_many
  }

  "Line {@number}: {reason}"
}

// One bad line fails the whole list, since leaving it out would quietly change every figure. With
// `has_heading`, the first line that isn't blank is the heading, whatever it looks like.
pub fn read(text: Str, has_heading: Bool = false) -> Listing {
  claim if succeeds { result.examples.size <= max_pebbles }

  var found = List<Example>(), scores = List<Rounded>(), has_begun = false
  lines = lines_of(text)
  for index, line in lines {
    (number, is_first) = (index + 1, not has_begun)
    cells = cells_of(line, lines[index + 1..]) catch fault {
      if not (is_first and has_heading) { fail BadLine { number, fault, may_be_heading: is_first } }
      titles_of(line, text)
    }

    if cells.all(cell => cell.is_empty()) { continue }
    has_begun = true
    if is_first and (has_heading or is_heading(cells)) {
      if misplaces_score(titles_of(line, text)) { fail BadLine { number, fault: :misplaced_score } }
      continue
    }

    if found.size == max_pebbles { fail BadLine { number, fault: :over_limit } }
    example = example_from(cells) catch fault {
      fail BadLine { number, fault, may_be_heading: is_first }
    }

    exact = score.read_exact(cells[cells.size - 2])
    scores.push(Rounded { from: exact, to: example.score, is_gold: example.is_gold })
    found.push(example)
  }

  Listing { examples: found, has_false_tie: has_false_tie(scores) }
}

// Spreadsheets may begin a file with a byte-order mark, and end its lines in any of three ways.
fn lines_of(text: Str) -> List<Text> {
  unmarked = text.strip_prefix("\u{feff}") else text
  with_plain_line_ends(unmarked).lines().map(line => Text(line))
}

pub fn with_plain_line_ends(text: Str) -> Text { text.replace("\r\n", "\n").replace("\r", "\n") }

fn cells_of(line: Str, later_lines: [Text]) -> List<Text> {
  if name_runs_on(line, later_lines) { fail Fault.bad_quote }
  if hidden_gap(line) is some(fault) { fail fault }
  split_line(line)
}

// A line that has no separator is split at its spaces.
fn split_line(line: Str) -> List<Text> {
  trimmed = line.trim()
  separator = separator_of(trimmed) else return words_of(trimmed)
  cells = split_as_csv(trimmed, separator) else fail Fault.bad_quote
  if separator == ',' and may_split_a_score(cells) { fail Fault.doubtful_comma }
  cells.map(cell => Text(cell.trim()))
}

// Any title may have a comma in it, so a heading is split as the list's last example is, if it can
// be. It may have a stray quote too.
fn titles_of(heading: Str, list: Str) -> List<Text> {
  trimmed = heading.trim()
  own = separator_of(trimmed) else return words_of(trimmed)
  separator = if separator_of(list.trim()) is some(last) and trimmed.has(last) { last } else { own }
  split_as_csv(trimmed, separator) else trimmed.split(separator).list().map(title => Text(title))
}

// A quote is plain text in a cell that doesn't begin with one. Only a quote can make this fail.
fn split_as_csv(line: Str, separator: csv.Separator) -> List<Text>? {
  repaired = csv.repair(line, separator, csv.Leniency { quotes: :allow_bare })
  rows = csv.rows(repaired, separator) catch _ { return none }
  rows.first()
}

// A spreadsheet puts quotes around a name that has a line break. Its lines could pass for examples
// of their own, the last with a name that ends in a quote.
fn name_runs_on(line: Str, later_lines: [Text]) -> Bool {
  line.trim().starts_with(`"`)
    and has_odd_quote(line)
    and later_lines.first_where(later => has_odd_quote(later)) is some(last)
    and separator_of(last.trim()) is not none
}

fn has_odd_quote(line: Str) -> Bool { line.bytes.count(byte => byte == '"') % 2 == 1 }

// A name or a score may have a comma in it, but an answer can't, so a line's last separator is the
// real one.
fn separator_of(line: Str) -> csv.Separator? {
  match try line.bytes.last_where(byte => byte is ',' | ';' | '\t') {
    ',' => ','
    ';' => ';'
    else => '\t'
  }
}

// Whoever types "1,250, gold" puts a space by the commas that separate, so the first may not be
// one.
fn may_split_a_score(cells: [Text]) -> Bool {
  [left, right, answer] = cells else return false
  (some(before), some(after)) = (left.bytes.last(), right.bytes.first()) else return false
  before.is_digit() and after.is_digit() and (right.ends_with(" ") or answer.starts_with(" "))
}

// In a row from a spreadsheet, a tab may be all that's left of the answer. Without it, a name of 17
// and a score of 0 would pass for an example, as would a score of 4,1 or a name such as "Ring 18
// gold". Any number of blank columns may come first.
fn hidden_gap(line: Str) -> Fault? {
  cells = line.split('\t').list()
  first = try cells.find_where(cell => not cell.is_blank())
  last = try cells.find_last_where(cell => not cell.is_blank())

  // A note after the blank can get the line split at its commas. In a quoted name, tabs are text.
  may_have_note = separator_of(line.trim()) != some('\t') and not line.trim().starts_with(`"`)
  for at in first..min(first + 2, cells.size - 1) {
    is_hidden = cells[at + 1].is_blank() and (at == last or may_have_note)
    if is_hidden and score.may_be_number(cells[at].replace(`"`, "")) { return :bad_answer("") }
  }

  may_be_name = first == last and last + 2 < cells.size
  if may_be_name and passes_for_example(cells[last]) { :doubtful_tabs } else { none }
}

fn passes_for_example(cell: Str) -> Bool {
  _ = example_from(split_line(cell)) catch _ { return false }
  true
}

fn words_of(line: Str) -> List<Text> {
  words = line.words().list().map(word => Text(word))
  if words.size <= 3 { return words }
  [words[..words.size - 2].join(" "), words[words.size - 2], words[words.size - 1]]
}

// A line with a digit may be an example that has a slip in it, so it can't be passed over.
fn is_heading(cells: [Text]) -> Bool {
  2 <= cells.size <= 3
    and cells.all(cell => not without_note(cell).bytes.any(byte => byte.is_digit()))
    and answer_for(cells[cells.size - 1]) is none
}

// Columns go by their order, so under such a heading something else would be washed as the score.
fn misplaces_score(titles: [Text]) -> Bool {
  says_score = titles.map(title => title.lower_ascii().contains("score"))
  says_score.has(true) and says_score is not [.., true, _]
}

// A column's title may end in a note, as "Score (0-100)" does.
fn without_note(title: Str) -> Str {
  if not title.ends_with(")") { return title }
  var depth = 0
  for at, byte in reverse title.bytes {
    if byte == ')' { depth += 1 }
    if byte == '(' { depth -= 1 }
    if depth == 0 { return title[..at] }
  }

  title
}

fn example_from(cells: [Text]) -> Example {
  if not 2 <= cells.size <= 3 { fail Fault.bad_shape }
  (typed_score, answer) = (cells[cells.size - 2], cells[cells.size - 1])
  Example {
    name: if cells.size == 3 { csv.unescape_formula(cells[0]) } else { "" },
    score: score.read_score(typed_score) else fail Fault.bad_score(typed_score),
    is_gold: answer_for(answer) else fail Fault.bad_answer(answer),
  }
}

fn answer_for(cell: Str) -> Bool? {
  match cell.lower_ascii() {
    "gold" | "yes" | "y" | "true" | "positive" | "1" => true
    "pyrite" | "no" | "n" | "false" | "negative" | "0" => false
    else => none
  }
}

pub fn write(examples: [Example]) -> Text {
  var sheet = csv.Writer.for_people(',', line_ending: :lf)
  sheet.write_row(["name", "score", "answer"])
  for example in examples {
    sheet.write_row([
      example.name,
      score.text(example.score),
      if example.is_gold { "gold" } else { "pyrite" },
    ])
  }

  sheet.take_text()
}
