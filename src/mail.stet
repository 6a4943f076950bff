// The exact form of an issue's mail, which is one multipart/mixed message:
//
//     the sending program's headers
//     the opening (opening.stet), or with no text, the sending program's own
//     links_head, and a link_line for each link            (only if there are links)
//     attachment_head, and the file in base64              (for each attachment)
//     closing
//
// Manifests carry these texts, so that what's sent is what was counted.
import ./names { MediaType, Name }

// A line of 76 characters, which is the longest that MIME allows, holds this many bytes.
pub const bytes_per_line = 57

// The size of a file in base64, with CR LF after each line, including the last.
pub fn encoded_size(file_bytes: Size) -> Int {
  claim result == size_line_by_line(file_bytes)

  proof lines_add_up(file_bytes)
  4 * file_bytes.ceil_div(3) + 2 * file_bytes.ceil_div(bytes_per_line)
}

// RFC 2045 in its own terms: each three bytes, or fewer at the end, become four characters.
pub spec fn size_line_by_line(file_bytes: Int) -> Int {
  if file_bytes <= 0 { return 0 }
  characters = (file_bytes + 2) / 3 * 4
  if characters <= 76 {
    characters + 2
  } else {
    76 + 2 + size_line_by_line(file_bytes - 76 / 4 * 3)
  }
}

proof fn lines_add_up(file_bytes: Int) {
  require file_bytes >= 0
  claim size_line_by_line(file_bytes) == 4 * ((file_bytes + 2) / 3) + 2 * ((file_bytes + 56) / 57)

  if file_bytes > 57 { lines_add_up(file_bytes - 57) }
}

// Neither base64 nor quoted-printable text can contain "=_".
pub fn boundary(issue_id: Str) -> Text { "=_{issue_id}" }

pub fn attachment_head(boundary: Str, media_type: MediaType, file_name: Name) -> Text {
  claim is_attachment_head(result, boundary, media_type, file_name)

  part_head(boundary, media_type, "base64", "attachment; filename=\"{file_name}\"")
}

pub spec fn is_attachment_head(text: [u8], boundary: [u8], media_type: [u8], name: [u8]) -> Bool {
  text
    == "--".bytes
      + boundary
      + "\r\nContent-Type: ".bytes
      + media_type
      + "\r\nContent-Transfer-Encoding: base64".bytes
      + "\r\nContent-Disposition: attachment; filename=\"".bytes
      + name
      + "\"\r\n\r\n".bytes
}

pub fn links_head(boundary: Str) -> Text {
  part_head(boundary, "text/plain; charset=us-ascii", "7bit", "inline")
}

pub fn link_line(asset: Str, url: Str) -> Text {
  claim is_link_line(result, asset, url)

  "{asset}: {url}\r\n"
}

pub spec fn is_link_line(text: [u8], asset: [u8], url: [u8]) -> Bool {
  text == asset + ": ".bytes + url + "\r\n".bytes
}

pub fn closing(boundary: Str) -> Text { "--{boundary}--\r\n" }

fn part_head(boundary: Str, media_type: Str, encoding: Str, disposition: Str) -> Text {
  "--{boundary}\r\n"
    + "Content-Type: {media_type}\r\n"
    + "Content-Transfer-Encoding: {encoding}\r\n"
    + "Content-Disposition: {disposition}\r\n"
    + "\r\n"
}
