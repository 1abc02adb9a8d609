test "a number is read as people write it" {
  expect read(" 42 ") == some(42.0)
  expect read("0.29") == some(0.29)
  expect read(".5") == some(0.5)
  expect read("−3.5") == some(-3.5)
  expect read("0,75") == some(0.75)
  expect read("2.5e-3") == some(0.0025)
  expect read("0.87342189") == some(0.873422)
}

test "anything else is refused" {
  expect read(each("", "gold", "1.2.3", "nan", "inf", "1e300", "5 5")) is none
}

test "a comma that could be marking thousands is refused" {
  expect read("1,250") is none
  expect read("0,125") == some(0.125)
}

test "a number is written without spare zeros" {
  expect [text(100.0), text(0.0), text(-0.05), text(12.000001)]
    == ["100", "0", "-0.05", "12.000001"]
}

test "a score reads back as it was written" (value: Score) {
  expect read(text(value)) == some(value)
}

test "two numbers are exactly equal just when they're the same number, however they're spelled" {
  numbers: List<List<Str>> = [
    ["0", "-0", "+0.000", "0e9", ".0e-99999999999999999999"],
    ["0.5", ".50", "0,5", "+00.5", "5e-1", "50E-2", "0.05e+1", " 0.5 "],
    ["-0.5", "−.5", "-5.e-1"],
    ["5", "5.", "5.0", "0.5e01"],
    ["50", "5e1", "050.0"],
    ["50.5", "505e-1"],
    ["55"],
    ["0.50000000000000000001"],
    ["1e-400", "0.1e-399"],
    ["1e-401"],
    ["1e-9223372036854775808"],
    ["0.01e-9223372036854775808"],
  ]

  for i, spellings in numbers {
    for j, others in numbers {
      for a in spellings {
        expect read(a) is not none
        expect others.all(b => (read_exact(a) == read_exact(b)) == (i == j))
      }
    }
  }
}
