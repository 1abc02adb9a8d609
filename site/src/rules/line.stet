// One line of a list: how its text comes apart into cells, and what those cells say.
import csv

import ./examples { Example }
import ./rounding { Rounded }
import ./score

pub type Fault =
  | bad_shape
  | bad_quote
  | doubtful_comma
  | doubtful_tabs
  | misplaced_score
  | bad_score(Text)
  | bad_answer(Text)
  | missing_answer
  | over_limit

// A line that has no separator is split at its spaces.
pub type Line { text: Str, trimmed: Str, separator: csv.Separator? }

// A line is `doubtful` if it can't be split, or if its cells may not be the ones that were meant.
pub type Row = cells(List<Text>) | doubtful(Fault)

// An example, and how its score was rounded.
pub data Entry { example: Example, rounded: Rounded }

// From text to cells.

pub fn Line.new(text: Str) -> Line {
  trimmed = text.trim()
  Line { text, trimmed, separator: last_separator(trimmed) }
}

// A name or a score may have a comma in it, but an answer can't, so a line's last separator is the
// real one.
fn last_separator(text: Str) -> csv.Separator? {
  match try text.bytes.last_where(byte => byte is ',' | ';' | '\t') {
    ',' => ','
    ';' => ';'
    else => '\t'
  }
}

pub fn Line.row(self, later_lines: [Text]) -> Row {
  if @name_runs_on(later_lines) { return :doubtful(:bad_quote) }
  columns = @columns()
  if @lacks_answer(columns) { return :doubtful(:missing_answer) }
  if may_be_only_a_name(columns) { return :doubtful(:doubtful_tabs) }
  cells = @cells() catch fault { return :doubtful(fault) }
  :cells(cells)
}

pub fn Row.is_blank(self) -> Bool { self is :cells(cells) and cells.all(cell => cell.is_empty()) }

fn Line.cells(self) -> List<Text> {
  parts = @split(:allow_bare) else fail Fault.bad_quote
  if @separator == some(',') and may_split_a_score(parts) { fail Fault.doubtful_comma }
  parts.map(part => Text(part.trim()))
}

// Only a quote can make this fail. With :allow_bare, one is plain text in a cell that doesn't begin
// with one, and with :off it's plain text anywhere.
fn Line.split(self, quotes: csv.QuoteMode) -> List<Text>? {
  separator = @separator else return words_of(@trimmed)
  repaired = csv.repair(@trimmed, separator, csv.Leniency { quotes })
  rows = csv.rows(repaired, separator) catch _ { return none }
  rows.first()
}

// All but the last two words are the name.
fn words_of(text: Str) -> List<Text> {
  words = text.words().list().map(word => Text(word))
  if words.size <= 3 { return words }
  [words[..words.size - 2].join(" "), words[words.size - 2], words[words.size - 1]]
}

// The lines that would pass for an example that nobody meant.

// A spreadsheet puts quotes around a name that has a line break. Its lines could pass for examples
// of their own, the last with a name that ends in a quote.
fn Line.name_runs_on(self, later_lines: [Text]) -> Bool {
  @begins_with_quote()
    and has_odd_quote(@text)
    and later_lines.first_where(later => has_odd_quote(later)) is some(last)
    and Line(last).separator is not none
}

fn Line.begins_with_quote(self) -> Bool { @trimmed.starts_with(`"`) }

fn has_odd_quote(text: Str) -> Bool { text.bytes.count(byte => byte == '"') % 2 == 1 }

// What the line had in each column, if it was pasted from a spreadsheet. This leaves out the blank
// columns at its start. Those at its end are kept, since a tab may be all that's left of an answer.
fn Line.columns(self) -> List<Str> {
  if not @text.has('\t') { return [] }
  columns = @text.split('\t').list()
  first = columns.find_where(column => not column.is_blank()) else return []
  columns[first..]
}

// Without its blank answer, a score of 4,1 would pass for an example, and so would a name of 17
// with a score of 0.
fn Line.lacks_answer(self, columns: [Str]) -> Bool {
  if columns.is_empty() { return false }
  after_name = columns[1..]
  @begins_with_lone_score(columns) or @begins_with_lone_score(after_name)
}

fn Line.begins_with_lone_score(self, columns: [Str]) -> Bool {
  [typed_score, answer, ..] = columns else return false
  answer.is_blank()
    and (are_blank(columns[2..]) or @may_be_split_at_a_note())
    and score.may_be_number(typed_score.replace(`"`, ""))
}

// A note beyond the blank answer can get the line split at the note's commas, and not at its tabs.
// In a quoted name, tabs are just text.
fn Line.may_be_split_at_a_note(self) -> Bool {
  @separator != some('\t') and not @begins_with_quote()
}

// "Ring 18 gold" would pass for an example, but before two blank columns it may be just a name.
fn may_be_only_a_name(columns: [Str]) -> Bool {
  [name, _, _, ..] = columns else return false
  are_blank(columns[1..]) and passes_for_example(name)
}

fn are_blank(columns: [Str]) -> Bool { columns.all(column => column.is_blank()) }

fn passes_for_example(text: Str) -> Bool {
  _ = entry_from(Line(text).cells()) catch _ { return false }
  true
}

// Whoever types "1,250, gold" puts a space by the commas that separate, so the first may not be
// one.
fn may_split_a_score(parts: [Text]) -> Bool {
  [left, right, answer] = parts else return false
  (some(before), some(after)) = (left.bytes.last(), right.bytes.first()) else return false
  before.is_digit() and after.is_digit() and (right.ends_with(" ") or answer.starts_with(" "))
}

// From cells to a heading.

// A line with a digit may be an example that has a slip in it, so it can't be passed over.
pub fn Row.looks_like_heading(self) -> Bool {
  :cells(cells) = self else return false
  2 <= cells.size <= 3
    and cells.all(cell => not without_note(cell).bytes.any(byte => byte.is_digit()))
    and answer_for(cells[cells.size - 1]) is none
}

// A column's title may end in a note, as "Score (0-100)" does.
fn without_note(title: Str) -> Str {
  if not title.ends_with(")") { return title }
  var depth = 0
  for at, byte in reverse title.bytes {
    if byte == ')' { depth += 1 }
    if byte == '(' { depth -= 1 }
    if depth == 0 { return title[..at] }
  }

  title
}

// Columns go by their order, so under such a heading something else would be washed as the score.
pub fn Line.misplaces_score(self, list: Str) -> Bool {
  says_score = @titles(list).map(title => title.lower_ascii().contains("score"))
  says_score.has(true) and says_score is not [.., true, _]
}

// Any title may have a comma in it, so a heading is split as the list's last example is, if it can
// be. It may have a stray quote too.
fn Line.titles(self, list: Str) -> List<Text> {
  usual = last_separator(list.trim())
  has_usual = usual is some(separator) and @trimmed.has(separator)
  heading = if has_usual { Line { ..self, separator: usual } } else { self }
  heading.split(:allow_bare) else heading.split(:off) else panic("its quotes are plain text")
}

// From cells to an example.

pub fn entry_from(cells: [Text]) -> Entry {
  (name, typed_score, answer) = match cells {
    [typed_score, answer] => ("", typed_score, answer)
    [name, typed_score, answer] => (csv.unescape_formula(name), typed_score, answer)
    else => fail Fault.bad_shape
  }

  rounded = score.read_score(typed_score) else fail Fault.bad_score(typed_score)
  if answer.is_empty() { fail Fault.missing_answer }
  is_gold = answer_for(answer) else fail Fault.bad_answer(answer)
  Entry {
    example: Example { name, score: rounded, is_gold },
    rounded: Rounded { from: score.read_exact(typed_score), to: rounded, is_gold },
  }
}

fn answer_for(cell: Str) -> Bool? {
  match cell.lower_ascii() {
    "gold" | "yes" | "y" | "true" | "positive" | "1" => true
    "pyrite" | "no" | "n" | "false" | "negative" | "0" => false
    else => none
  }
}
