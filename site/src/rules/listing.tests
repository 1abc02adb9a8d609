import ./score { Score }

const ring = Example { name: "Old ring", score: 0.75, is_gold: true }

fn summary(list: Str) -> List<Text> {
  read(list).examples.map(it => "{it.name}|{score.text(it.score)}|{it.is_gold}")
}

fn refusal(list: Str) -> Text {
  _ = read(list) catch bad { return bad.message() }
  "It wasn't refused."
}

// Lines and lists.

test "a line can be typed, pasted from a spreadsheet, or saved by one" {
  line = each(
    "Old ring, 0.75, gold",
    "Old ring 0.75 YES",
    "Old ring\t0,75\t1",
    "Old ring;0,75;TRUE",
    `"Old ring",.75,positive`,
  )
  expect read(line).examples == [ring]
}

test "a name is optional, and may have a comma in it" {
  expect read("-3 pyrite\nCap, bent\t4\tno\n,5,0").examples == [
    Example { score: -3.0, is_gold: false },
    Example { name: "Cap, bent", score: 4.0, is_gold: false },
    Example { score: 5.0, is_gold: false },
  ]
}

test "a name may be a number" {
  expect read(each("17,92,gold", "17, 92, gold", "17, 92,gold", "17;92; gold")).examples
    == [Example { name: "17", score: 92.0, is_gold: true }]
}

test "a heading, blank lines and a byte-order mark are passed over" {
  expect read("\u{feff}\r\nItem,Reading,Truth\r\n,,\r\nOld ring,0.75,gold\r\n").examples == [ring]
  expect read("").examples.is_empty()
}

test "a bad line is named, even if it's the first" {
  expect read("high, gold") fails BadLine {
    number: 1,
    fault: :bad_score("high"),
    may_be_heading: true,
  }

  expect read("5, glod") fails BadLine {
    number: 1,
    fault: :bad_answer("glod"),
    may_be_heading: true,
  }

  expect read("5, gold\n\n7") fails BadLine { number: 3, fault: :bad_shape, may_be_heading: false }
  expect read("5, gold\nscore, answer") fails BadLine { number: 2, .. }
  expect read("a, b, 5, gold") fails BadLine { number: 1, fault: :bad_shape, may_be_heading: true }
  expect read("2000000, gold") fails BadLine { fault: :bad_score(_), .. }
}

test "a list can't be longer than the sluice holds" {
  expect read("5, gold\n".repeat(2000)).examples.size == 2000
  expect read("5, gold\n".repeat(2001)) fails BadLine {
    number: 2001,
    fault: :over_limit,
    may_be_heading: false,
  }
}

// Scores.

test "a score with a comma in it isn't split into a name and a smaller score" {
  expect read(each("1,250, gold", "0,75, gold", "Ring 0,75, gold")) fails BadLine { number: 1, .. }
}

test "however a score is written, it's read as it was meant or else refused" {
  spellings: List<(Str, Score)> = [
    ("0,75", 0.75), ("-12,5", -12.5), ("1,250", 1250.0), ("1,250.5", 1250.5), ("1.250,5", 1250.5),
    ("1,000,000", 1_000_000.0), ("2,5e3", 2500.0), ("−7.5", -7.5),
  ]

  (written, meant) = spellings[each(0..8)]

  // A bare comma is left out, since "1,250,gold" is just how a CSV file has a name of 1.
  gap = each(", ", " ,", " , ", ";", "; ", "\t", " ")
  line = each("", "Ring ", "Ring{gap}", "17{gap}") + "{written}{gap}{each("gold", "1")}"
  examples = read(line).examples catch _ {
    expect written.contains(",") or line.starts_with("Ring ")
    return
  }

  expect examples.map(it => it.score) == [meant]
}

test "a list has a false tie just when rounding joins a gold score to a different pyrite score" {
  // Each is a spelling, its value in ten-millionths, and that rounded to millionths.
  scores = [
    ("1", 10_000_000, 1_000_000), ("1.00", 10_000_000, 1_000_000),
    ("0.9999999", 9_999_999, 1_000_000), ("0.9999994", 9_999_994, 999_999),
    ("0.999999", 9_999_990, 999_999),
  ]
  picks = [each(0..10), each(0..10), each(0..10)]
  list = picks.map(pick => "Pebble 7, {scores[pick / 2].0}, {pick % 2}").join("\n")
  gold = picks.filter(pick => pick % 2 == 1).map(pick => scores[pick / 2])
  pyrite = picks.filter(pick => pick % 2 == 0).map(pick => scores[pick / 2])
  expect read(list).has_false_tie == gold.any(a => pyrite.any(b => a.1 != b.1 and a.2 == b.2))
}

// Headings, and first lines that aren't.

fn has_digit_outside_brackets(line: Str) -> Bool {
  var depth = 0
  for byte in line.bytes {
    if byte == '(' { depth += 1 }
    if byte == ')' and depth > 0 { depth -= 1 }
    if byte.is_digit() and depth == 0 { return true }
  }

  false
}

test "a heading may have notes in brackets, with numbers in them" {
  heading = each(
    "Name, Test score, True answer",
    "Score (0-100)\tGold? (1/0)",
    "No;Reading;Truth",
    "a) Score (log(x) 1-5),b) Truth",
  )
  expect read("{heading}\nOld ring,0.75,gold").examples == [ring]
}

test "a first line with a slip in it is named, and isn't taken for a heading" {
  line = each(
    "Wedding ring, 92 gold",
    "Wedding ring, 92, gold;",
    "Cap, bent 4 no",
    "Ring, 92%, Gold.",
    "Ring,\u{a0}92,\u{a0}gold",
  )
  expect read("{line}\nCap, 60, pyrite") fails BadLine { number: 1, .. }
}

test "no slip of the keys makes an example vanish, on whichever line it is" {
  line =
    each("Ring, 92, gold", "Ring 92 y", "Old ring (big)\t0,75\t1", `"Ring";"-12";"no"`, "41,pyrite")

  // A key is added or replaces another, or one is left out.
  key = each("", ",", ";", "\t", " ", "\u{a0}", ".", "(", ")", `"`, "x")
  for at in 0..=line.size {
    for rest in at..=min(at + 1, line.size) {
      slipped = "{line[..at]}{key}{line[rest..]}"
      for list in ["{slipped}\n5 no", "5 no\n{slipped}"] {
        examples = read(list).examples catch _ { continue }
        expect examples.size == 2
      }
    }
  }
}

test "a bracket that closes nothing doesn't make a first line's score into a note" {
  expect read("Ring, (big) 92 gold)\n5 no") fails BadLine { number: 1, .. }
}

test "no line with a digit outside brackets is left out, however its brackets fall" {
  var lines: List<Text> = [""]
  for _ in 0..6 {
    lines = lines.flat_map(line => ["(", ")", "1", ","].map(key => "{line}{key}"))
    for line in lines.filter(it => has_digit_outside_brackets(it)) {
      examples = read("{line}\n5 no").examples catch _ { continue }
      expect (line, examples.size) == (line, 2)
    }
  }
}

test "a line that's said to be the heading is the only one left out" (line: Text) {
  heading = "x{line.replace("\n", "").replace("\r", "")}x"
  if heading.lower_ascii().contains("score") { return }
  expect read("\n{heading}\nOld ring,0.75,gold", has_heading: true).examples == [ring]
  expect read("\n{heading}\n\nname,score,answer", has_heading: true) fails BadLine {
    number: 4,
    may_be_heading: false,
    ..,
  }
}

test "a heading doesn't count toward the most that the sluice holds" {
  expect read("Test 1,Passed\n" + "5, gold\n".repeat(2000), has_heading: true).examples.size == 2000
}

// The score's column in a heading.

test "a column that's titled as the score is the one that's washed, or the list is refused" {
  title = each("score", "SCORE", "Y_Score", "Test scores (0-1)")
  separator = each(",", ", ", ";", "\t")

  // These are every order of three columns and of two, by their places in the rows below.
  order = each("012", "021", "102", "120", "201", "210", "12", "21")
  rows: List<List<Text>> = [["id", title, "truth"], ["17", "1", "0"], ["18", "0", "1"]]
  lines = rows.map(row => order.bytes.map(place => row[place - '0']).join(separator))
  blank_lines = each(0, 2)
  list = "\n".repeat(blank_lines) + lines.join("\n")
  if order[order.size - 2] != '1' {
    expect refusal(list).starts_with("Line {blank_lines + 1}: ")
    expect refusal(list).ends_with("The order is name, score, answer.")
  } else if order.ends_with("2") {
    expect read(list).examples.map(it => it.score) == [1.0, 0.0]
  } else {
    expect read(list) fails BadLine { fault: :bad_answer("17"), .. }
  }
}

test "a heading is let be if no title says score, or if the right one does too" {
  heading = each("reading,id,answer", "Scorer,Score,Answer", "name;score;Scored as gold?")
  expect read("{heading}\nOld ring,0.75,gold").examples == [ring]
}

test "a line that's said to be the heading has to have the score in its place too" {
  heading =
    each("Score 1,id,truth", "Scores", `Score,5" id,truth`, "Score 1,2nd id, truth", "a,Score,c,d")
  expect read("{heading}\n0.9,17,gold", has_heading: true) fails BadLine {
    number: 1,
    fault: :misplaced_score,
    may_be_heading: false,
  }
}

test "a title may have another separator in it, which doesn't move the score's column" {
  truth = each("Gold (yes, no)", "Gold (yes; no)", "1 = gold, 0 = pyrite", "Gold; or else, pyrite")
  separator = each(",", ";", "\t")

  // A spreadsheet only quotes a cell that has its own separator in it.
  title = if truth.contains(separator) { `"` + truth + `"` } else { truth }
  (right, wrong) = (["id", "score", title], ["score", "id", title])
  row = ["17", "0.9", "gold"].join(separator)
  expect read("{right.join(separator)}\n{row}\n", has_heading: true).examples.size == 1
  expect read("{wrong.join(separator)}\n{row}\n") fails BadLine { number: 1, .. }
  expect read("{wrong.join(separator)}\n{row}\n", has_heading: true) fails BadLine {
    fault: :misplaced_score,
    ..,
  }
}

// Tabs and blank cells.

// The row has up to two blank columns on each side, and may have no column for names.
fn pasted_row(name: Str?, typed_score: Str, answer: Str) -> Text {
  var cells: List<Text> = [typed_score, answer]
  if name is some(given) { cells.insert(0, given) }
  quote = each("", `"`)
  written = cells.map(cell => if cell.is_blank() { cell } else { quote + cell + quote })
  "\t".repeat(each(0..=2)) + written.join("\t") + "\t".repeat(each(0..=2))
}

test "a pasted row with no answer is named, though its name and score look like an example" {
  expect read("id\tscore\tanswer\n101\t7\t1\n102\t0\t\n103\t3\t0") fails BadLine {
    number: 3,
    fault: :missing_answer,
    may_be_heading: false,
  }
}

test "a row with no answer is named, whether it has a decimal comma or blank columns before it" {
  list = each(
    "score\tanswer\n8,4\tyes\n4,1\t\n5,2\tno",
    "score\tanswer\n8,4\tyes\n6,0\t\n5,2\tno",
    "\tid\tscore\tanswer\n\t16\t3\tgold\n\t17\t0\t\n\t19\t2\tpyrite",
    "\tid\tscore\tanswer\n\t16\t3\tgold\n\t18\t1\t\n\t19\t2\tpyrite",
    "\t\tid\tscore\tanswer\n\t\t16\t3\tgold\n\t\t17\t0\t\n\t\t19\t2\tpyrite",
  )
  expect read(list) fails BadLine { number: 3, fault: :missing_answer, may_be_heading: false }
}

test "a line whose tabs can't mean a missing answer is an example, and so is one with no tab" {
  expect summary("16\t3\t1\t\n17\t0\t0\t") == ["16|3|true", "17|0|false"]
  expect summary("\t17\t0\n\t5\t1") == ["|17|false", "|5|true"]
  expect summary("4,1\n6,0") == ["|4|true", "|6|false"]
  expect summary("Ring, 92, gold\t") == ["Ring|92|true"]
  expect summary("name,score (0-9),answer\t\t\n,,\t\t\n6.9,1\t\n0.125,0\t\n4, 1\t")
    == ["|6.9|true", "|0.125|false", "|4|true"]
}

test "a blank column that's pasted after the answers does no harm" {
  expect read("Old ring\t0.75\t1\t").examples == [ring]
  expect read("0.75\tgold\t").examples == [Example { ..ring, name: "" }]
}

test "a name that looks like an example, before two blank cells, is refused for its tabs" {
  expect refusal("Ring 18 gold\t\t")
    == "Line 1: The tabs at its end could be a blank score and answer. Fill those in, or remove the tabs."
}

test "a sheet's cells are read from their own columns, whichever of them are blank" {
  (name, typed_score, answer) =
    (each("", "Ring", "17", "1"), each("", "0", "1"), each("", "0", "1"))
  separator = each("\t", ",", ";")
  list = "5 no\n" + [name, typed_score, answer].join(separator) + each("", "\n")
  if name + typed_score + answer == "" {
    expect read(list).examples.size == 1
  } else if typed_score == "" or answer == "" {
    expect read(list) fails BadLine { number: 2, .. }
  } else {
    at: Score = if typed_score == "1" { 1.0 } else { 0.0 }
    expect read(list).examples[1..] == [Example { name, score: at, is_gold: answer == "1" }]
  }
}

test "wherever a row sits in its sheet, it's refused if its answer is blank" {
  name: Str? = each(none, "", "Ring", "17", "4,1", "Ring 18 gold", "Lot;7;1", "Cap, 5, no")
  typed_score = each("", "0", "1", "7", "4,1", "-6,0", "−0,1", "0.5", "1.250,0", "2000000,1")
  row = pasted_row(name, typed_score, each("", " "))
  if row.is_blank() { return }
  expect read("5 no\n{row}\n6 no") fails BadLine { number: 2, .. }
  expect read(row) fails BadLine { number: 1, .. }
}

test "a note beyond a blank answer doesn't pass for the row's score and answer" {
  row = pasted_row(each(none, "", "Ring", "17"), each("0", "4,1"), "")
  expect read(row + each("\tretest, 3, no", "\t;1\t")) fails BadLine { number: 1, .. }
  expect read("17\t\t0") fails BadLine { fault: :bad_score(""), .. }
}

test "wherever a row sits in its sheet, it's washed as its cells say, unless it may lack an answer" {
  name: Str? = each(none, "", "Ring", "17", "4,1", "Ring 18 gold")
  (typed_score, at) = each(("0", "0"), ("1", "1"), ("4,1", "4.1"), ("-0.5", "-0.5"))
  answer = each("0", "1", "no", "gold")
  row = pasted_row(name, typed_score, answer)

  // Its score and answer could just as well be a name and a score.
  if (name else "") == "" and answer is "0" | "1" and row.ends_with("\t") {
    expect read(row) fails BadLine { number: 1, .. }
  } else {
    expect summary(row) == ["{name else ""}|{at}|{answer is "1" | "gold"}"]
  }
}

// Quotes.

// What a cell in quotes stands for, if every quote inside it is doubled.
fn unquoted(cell: Str) -> Text? {
  inside = try (try cell.strip_prefix(`"`)).strip_suffix(`"`)
  if inside.replace(`""`, "").contains(`"`) { none } else { inside.replace(`""`, `"`) }
}

test "however a name's quotes fall, it's read as typed or as in a CSV file, or they're blamed" {
  (gap, stray) = each((",", ";"), (", ", "\t"), (";", ","), ("\t", ","))
  var typed: List<Text> = [""]
  for _ in 0..6 {
    typed = typed.flat_map(name => [`"`, "a", " ", stray].map(key => "{name}{key}"))
    for name in typed.filter(it => it == it.trim()) {
      list = "5 no\n{name}{gap}40{gap}gold"
      match if name.starts_with(`"`) { unquoted(name) } else { name } {
        some(meant) => {
          expect (name, summary(list)[1]) == (name, "{meant.trim()}|40|true")
        }
        none => {
          expect (name, refusal(list).starts_with("Line 2: A double quote")) == (name, true)
        }
      }
    }
  }
}

test "a quoted name that has a line break is refused, and isn't read as two lines" {
  first_line = each("Old", "Big old", "Lot 7 1", "Lot, 7, 1")
  list = "\"{first_line}\n{each("", "in a box 5 no\n")}ring\"{each(",40,gold", "\t40\tgold")}"
  expect refusal(list).starts_with("Line 1: A double quote")
}

test "a line that's split at its spaces keeps its quotes" {
  expect summary("\"Old ring\" 40 gold\n\"Big 5 no\n\"Cap\",6,no\n18\" chain 7 no")
    == [`"Old ring"|40|true`, `"Big|5|false`, "Cap|6|false", `18" chain|7|false`]
}

// Writing a list.

test "what's written reads back the same" (rows: List<(Text, Score, Bool)>) {
  // A field on the page holds one line, and its name is trimmed.
  written = rows.map(((name, at, is_gold)) => {
    Example { name: name.replace("\n", " ").replace("\r", " ").trim(), score: at, is_gold }
  })

  expect read(write(written)).examples == written
}

test "a name that has tabs in it reads back, and isn't taken for a row with no answer" {
  written = [Example { name: each("Ring\t5\t\tbent", "5\t\tbent"), score: 3.0, is_gold: true }]
  expect read(write(written)).examples == written
}

test "a name that a spreadsheet would run is made safe, and comes back unchanged" {
  written = [
    Example { name: each("=1+1", "@home", `a "b", c;d`, "-x"), score: -2.5, is_gold: true },
  ]
  expect read(write(written)).examples == written
  expect not write(written).contains("\n=")
}
