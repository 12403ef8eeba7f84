test "case, leading zeros and surrounding spaces don't matter" {
  expect Tag.read(each("RED-42", "red-042", " Red-0042 "))?.text() == "RED-42"
}

test "another lot or number is another tag" {
  expect Tag.read(each("BLUE-42", "RED-420", "RED4-2")) is some(tag) and Tag.read("RED-42") != tag
}

test "a tag needs a lot and a number" {
  text = each("", "42", "RED", "RED-", "-42", "RED--42", "RED-+4", "R D-4", "RÖD-4", "A-1000000000")
  expect Tag.read(text) is none
}

// Tags are stored as their text.
test "a tag reads back from its text" (lot: u32, number: Number) {
  expect Tag.read("{Int(lot).hex(1)}-{number}") is some(tag) and Tag.read("{tag}") == tag
}
