test "a name can't break out of a header or a path" {
  expect Name.of("Garden_2-small.jpg") is not none
  expect Name.of(each("", "a b", `a"b`, "a\r\nBcc: x", "a/b", "..", "--a", "café")) is none
  expect Name.of("a".repeat(127)) is not none and Name.of("a".repeat(128)) is none
}

test "a media type can't break out of a header" {
  expect MediaType.of("text/csv; charset=utf-8") is not none
  expect MediaType.of(each("", "a/b\r\nc", "a/b; charset=c\r\nd", "a/b; c=d")) is none
}
