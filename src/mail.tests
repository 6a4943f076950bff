import codec
import extra/mime

// Encodes a file as a sending program would.
pub fn base64_lines(contents: [u8]) -> Text {
  var lines = ""
  for line in codec.base64(contents).bytes.chunks(76) { lines.add("{line.utf8_lossy()}\r\n") }
  lines
}

test "the encoded size is that of real base64, at and around each line's end" {
  for size in 0..400 {
    expect encoded_size(size) == base64_lines(List.filled(size, u8(7))).size
  }

  expect encoded_size(57) == 78 and encoded_size(58) == 84
  expect encoded_size(10_000_000) == 13_684_214
}

test "a mail reader gets the links and the file back" (contents: List<u8>) {
  between = boundary("0123")
  message =
    "Content-Type: multipart/mixed; boundary=\"{between}\"\r\n\r\n--{between}\r\n\r\nHello\r\n"
      + links_head(between)
      + link_line("map", "https://news.example/map")
      + attachment_head(between, "image/png", "fete.png")
      + base64_lines(contents)
      + closing(between)

  (parsed, problems) = mime.parse(message, mime.Limits {})
  expect problems.is_empty() and parsed.parts.size == 3
  expect parsed.parts[1].text_strict() == "map: https://news.example/map"
  expect parsed.parts[2].headers.file_name() == "fete.png"
  expect parsed.parts[2].decoded_body_strict() == contents
}
