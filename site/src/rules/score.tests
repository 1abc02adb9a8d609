test "a number is read as people write it" {
  expect read(" 42 ") == some(42.0)
  expect read("0.29") == some(0.29)
  expect read(".5") == some(0.5)
  expect read("−3.5") == some(-3.5)
  expect read("0,75") == some(0.75)
  expect read("2.5e-3") == some(0.0025)
  expect read("0.87342189") == some(0.873422)
}

test "anything else is refused" {
  expect read(each("", "gold", "1.2.3", "nan", "inf", "1e300", "5 5")) is none
}

test "a comma that could be marking thousands is refused" {
  expect read("1,250") is none
  expect read("0,125") == some(0.125)
}

test "a number is written without spare zeros" {
  expect [text(100.0), text(0.0), text(-0.05), text(12.000001)]
    == ["100", "0", "-0.05", "12.000001"]
}

test "a score reads back as it was written" (value: Score) {
  expect read(text(value)) == some(value)
}
