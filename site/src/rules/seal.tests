// This is CRC-32's published check value.
expect seal("123456789") == "9.123456789cbf43926"
expect unseal("9.123456789cbf43926") == some("123456789".bytes)

test "nothing else passes for a seal" {
  text = each("", ".", "0.", "-8.", "9", "09.123456789cbf43926", "9.123456789CBF43926")
  expect unseal(text) is none
}

// A browser writes a character such as "é" as several.
test "a seal is broken by a character that's dropped, added or spelled out" (body: Text) {
  sealed = seal(body)
  for at in 0..sealed.size {
    (before, after) = (sealed.bytes[..at], sealed.bytes[at..])
    expect unseal(concat([before, after[1..]])) is none
    expect unseal(concat([before, "0", after])) is none
    expect unseal(concat([before, "%C3%A9", after[1..]])) is none
  }
}
