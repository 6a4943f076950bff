// The opening of an issue's mail: its subject, its MIME headers and the part that has its text.
import codec
import ./mail
import ./state { IssueText, Subject }

// A word that holds this many bytes has 64 characters, so it fits on a line after "Subject: ".
const bytes_per_word = 39

// This leaves room for the "=" that ends a broken line, within MIME's 76.
const max_line_size = 75

pub fn encode(issue_id: Str, text: IssueText) -> Text {
  boundary = mail.boundary(issue_id)
  "Subject: {encode_subject(text.subject)}\r\n"
    + "MIME-Version: 1.0\r\n"
    + "Content-Type: multipart/mixed; boundary=\"{boundary}\"\r\n"
    + "\r\n"
    + "--{boundary}\r\n"
    + first_part(issue_id, text)
}

fn first_part(issue_id: Str, text: IssueText) -> Text {
  plain = text_part("text/plain", text.plain)
  html = text.html else return plain
  boundary = "=_alt{issue_id}"
  "Content-Type: multipart/alternative; boundary=\"{boundary}\"\r\n"
    + "\r\n"
    + "--{boundary}\r\n"
    + plain
    + "--{boundary}\r\n"
    + text_part("text/html", html)
    + mail.closing(boundary)
}

fn text_part(media_type: Str, body: Str) -> Text {
  "Content-Type: {media_type}; charset=utf-8\r\n"
    + "Content-Transfer-Encoding: quoted-printable\r\n"
    + "\r\n"
    + "{quoted_printable(body)}\r\n"
}

// A mail reader would decode what follows "=?", and drop a space at either end.
fn encode_subject(subject: Subject) -> Text {
  claim stays_in_its_header(result)

  if subject.is_ascii()
      and not (subject.contains("=?") or subject.starts_with(" ") or subject.ends_with(" ")) {
    return subject
  }

  var words = "", rest = subject[..]
  while not rest.is_empty() {
    if not words.is_empty() { words.add("\r\n ") }
    word = rest.first_bytes(bytes_per_word)
    words.add("=?utf-8?B?{codec.base64(word)}?=")
    rest = rest[word.size..]
  }

  words
}

// A header goes on for as long as each new line begins with a space.
spec fn stays_in_its_header(value: [u8]) -> Bool {
  every at in 0..value.size {
    match value[at] {
      '\r' => value.get(at + 1) == '\n'
      '\n' => value.get(at + 1) == ' '
      else => 32 <= value[at] <= 126
    }
  }
}

// Both of the mail's boundaries begin with "=_".
spec fn has_no_boundary(text: [u8]) -> Bool {
  every at in 0..text.size {
    if text[at] == '=' { at + 1 < text.size and text[at + 1] != '_' }
  }
}

fn quoted_printable(text: [u8]) -> Text {
  claim has_no_boundary(result)

  var encoded = "", line_size = 0
  for at, byte in text {
    if byte == '\n' {
      encoded.add("\r\n")
      line_size = 0
    } else if not starts_with_line_break(text[at..]) {
      piece = encode_byte(byte, text[at + 1..])
      if line_size + piece.size > max_line_size {
        encoded.add("=\r\n")
        line_size = 0
      }

      encoded.add(piece)
      line_size += piece.size
    }
  }

  encoded
}

// Relays may drop a space from the end of a line, so one that's there is encoded.
fn encode_byte(byte: u8, rest: [u8]) -> Text {
  ends_line = rest.is_empty() or starts_with_line_break(rest)
  if (33 <= byte <= 126 and byte != '=') or (byte == ' ' and not ends_line) {
    "{Char(byte)}"
  } else {
    "={Int(byte).hex(2).upper_ascii()}"
  }
}

fn starts_with_line_break(text: [u8]) -> Bool { text.starts_with("\n") or text.starts_with("\r\n") }
