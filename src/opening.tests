import extra/mime
import ./state { Body, Subject }

const id = "0123456789abcdef0123456789abcdef"
const dear_reader = "Dear reader,\nSee you at the fête.\n"

test "a plain text is the first part" {
  opening = encode(id, IssueText { subject: "Week 1", plain: dear_reader })
  expect opening.size == 285
    and opening
      == """
        Subject: Week 1
        MIME-Version: 1.0
        Content-Type: multipart/mixed; boundary="=_{id}"

        --=_{id}
        Content-Type: text/plain; charset=utf-8
        Content-Transfer-Encoding: quoted-printable

        Dear reader,
        See you at the f=C3=AAte.


        """.replace("\n", "\r\n")
}

test "with HTML, the first part has two alternatives" {
  text = IssueText { subject: "Week 1", plain: dear_reader, html: `<p class="a">Hi</p>` }
  opening = encode(id, text)
  expect opening.size == 609
    and opening
      == """
        Subject: Week 1
        MIME-Version: 1.0
        Content-Type: multipart/mixed; boundary="=_{id}"

        --=_{id}
        Content-Type: multipart/alternative; boundary="=_alt{id}"

        --=_alt{id}
        Content-Type: text/plain; charset=utf-8
        Content-Transfer-Encoding: quoted-printable

        Dear reader,
        See you at the f=C3=AAte.

        --=_alt{id}
        Content-Type: text/html; charset=utf-8
        Content-Transfer-Encoding: quoted-printable

        <p class=3D"a">Hi</p>
        --=_alt{id}--

        """.replace("\n", "\r\n")
}

test "a line is broken before whatever would take it past 75 characters" {
  for (letters, ending, encoded) in [
    (75, "", ""),
    (75, "\r\nb", "\r\nb"),
    (75, "a", "=\r\na"),
    (73, "é", "=\r\n=C3=A9"),
    (72, "é", "=C3=\r\n=A9"),
    (74, " b", " =\r\nb"),
    (74, " ", "=\r\n=20"),
  ] {
    expect quoted_printable("a".repeat(letters) + ending) == "a".repeat(letters) + encoded
  }
}

expect quoted_printable("1+1=2 \r\n\tx\ry ") == "1+1=3D2=20\r\n=09x=0Dy=20"
expect quoted_printable("!~\u{7f}\u{0}  \n \r\r\n\n\r") == "!~=7F=00 =20\r\n =0D\r\n\r\n=0D"
expect quoted_printable("--=_{id}") == "--=3D_{id}"

test "a subject is encoded unless a mail reader would show it as it is" {
  for subject in ["Week 1", "a  = ?b?=", "a".repeat(200)] {
    expect encode_subject(subject) == subject
  }

  expect encode_subject("Fête") == "=?utf-8?B?RsOqdGU=?="
  expect encode_subject("a=?b") == "=?utf-8?B?YT0/Yg==?="
  expect encode_subject(" Hi") == "=?utf-8?B?IEhp?="
  expect encode_subject("Hi ") == "=?utf-8?B?SGkg?="
}

test "a subject keeps a first U+FEFF" {
  expect encode_subject("\u{feff}") == "=?utf-8?B?77u/?="
  for subject in ["\u{feff}", "\u{feff}\u{feff}a"] {
    expect_read_back(IssueText { subject, plain: "a" })
  }
}

test "a word has as many whole characters as fit in 39 bytes" {
  nineteen = "w6nDqcOpw6nDqcOpw6nDqcOpw6nDqcOpw6nDqcOpw6nDqcOpw6"
  expect encode_subject("é".repeat(20)) == "=?utf-8?B?{nineteen}k=?=\r\n =?utf-8?B?w6k=?="
  expect encode_subject("é".repeat(19) + "ab") == "=?utf-8?B?{nineteen}lh?=\r\n =?utf-8?B?Yg==?="
}

fn expect_read_back(text: IssueText) {
  message = encode(id, text) + mail.closing(mail.boundary(id))
  for line in message.split_text("\r\n") {
    expect line.bytes.all(c => 32 <= c <= 126) and not line.ends_with(" ")
    expect line.size <= 76 or line == "Subject: {text.subject}" or line.starts_with("Content-Type")
  }

  (parsed, problems) = mime.parse(message, mime.Limits {})
  expect problems.is_empty() and parsed.parts.size == 1
  expect parsed.headers.fields().map(it => "{it.name}")
    == ["Subject", "MIME-Version", "Content-Type"]

  // This parser takes a first U+FEFF for a byte order mark. Python's, in test/, keeps it.
  expect parsed.headers.get_text("subject") == text.subject.trim_prefix("\u{feff}")
  if text.html is some(html) {
    expect parsed.parts[0].parts.map(body_of) == [with_cr_lf(text.plain), with_cr_lf(html)]
  } else {
    expect body_of(parsed.parts[0]) == with_cr_lf(text.plain)
  }
}

fn body_of(part: mime.Part) -> List<u8> { part.decoded_body_strict() }

fn with_cr_lf(text: Str) -> List<u8> {
  text.replace("\r\n", "\n").replace("\n", "\r\n").into_bytes()
}

test "a mail reader gets any text back, and nothing else" (text: IssueText) {
  expect_read_back(text)
}

// Random characters seldom spell these.
table Snippet    | text: Str {
  space          | " "
  equals         | "="
  word           | "=?utf-8?B?SGk=?="
  header         | "Bcc: x@example.com"
  boundary       | "--=_0123456789abcdef0123456789abcdef"
  inner_boundary | "--=_alt0123456789abcdef0123456789abcdef"
  dashes         | "--"
  accent         | "é"
  emoji          | "🎉"
  next_line      | "\u{85}\u{2028}"
  cr             | "\r"
  lf             | "\n"
  tab            | "\t"
}

type Snippets = List<Snippet> where 1 <= it.size <= 40

test "the same holds of a text that looks like parts of a mail" (
  subject: Snippets,
  body: Snippets,
) {
  one_line =
    subject.filter(it => it is not :cr | :lf | :tab).first_items(5).map(it => it.text).join("")
  plain = body.map(it => it.text).join("")
  expect_read_back(IssueText {
    subject: if one_line.is_empty() { " " } else { one_line },
    plain,
    html: each(none, Body.of(plain)),
  })
}
