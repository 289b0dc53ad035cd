test "each limit allows exactly as many characters as NOTES.md says" {
  expect Name.of("é".repeat(200)) is not none and Name.of("e".repeat(201)) is none
  expect Heading.of("é".repeat(2000)) is not none and Heading.of("e".repeat(2001)) is none
  expect Code.of("e".repeat(64)) is not none and Code.of("e".repeat(65)) is none
  expect PathCode.of("e".repeat(64)) is not none and PathCode.of("e".repeat(65)) is none
}

test "a code has only ASCII characters that can be seen" {
  text = each("", "a b", "a\t", "é")
  expect Code.of(text) is none and PathCode.of(text) is none
}
