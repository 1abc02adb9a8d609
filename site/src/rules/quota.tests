test "a whole number is read with or without its commas" (number: Size) {
  expect read("{number}") == some(number) and read(number.with_commas()) == some(number)
}

test "spaces round a number and zeros before it make no difference" {
  expect read(each(" 20 ", "020")) == some(20)
}

test "no number is too large" {
  expect read(each("9".repeat(40), "1" + ",000".repeat(20))) == some(Size.largest())
}

test "anything else is refused" {
  expect read(each("", "2.5", "-1", "ten", "+5", "1.000", "1e3", "1 000", "5%")) is none
}

test "a comma that isn't marking thousands is refused" {
  expect read(each("2,5", "0,125", "1,00", "1,0000", "1000,000", ",100", "100,", ",", "1,,000"))
    is none
}

test "a pan that has fewer than were asked for is explained" {
  expect shortfall(4, 4, 22) is none and shortfall(22, 22, 22) is none
  expect shortfall(2, 1, 22)
    == "The pan has 1 pebble, not 2. More would split a tie, and equal scores travel together."
  expect shortfall(5000, 1000, 1000) == "The pan has 1,000 pebbles, which is all there is to wash."
}
