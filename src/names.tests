test "a name can't break out of a header or a path" {
  expect Name.of("Garden_2-small.jpg") is not none
  expect Name.of(each("", "a b", `a"b`, "a\r\nBcc: x", "a/b", "..", "--a", "café")) is none
  expect Name.of("a".repeat(127)) is not none and Name.of("a".repeat(128)) is none
}

test "a media type keeps only its charset" {
  expect parse_media_type("Image/SVG+XML") == "image/svg+xml"
  expect parse_media_type(`text/csv ; header=present;Charset="UTF-8"`) == "text/csv; charset=utf-8"
  expect parse_media_type(
    each(
      "",
      "png",
      "image/",
      "a/b/c",
      "multipart/mixed",
      "Message/rfc822",
      "a/b; charset=",
      "a/b\r\nc",
    )
  ) is none
}
