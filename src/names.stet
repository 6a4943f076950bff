// Names and media types. Both are copied into mail headers as they are, so their types allow
// nothing that would need quoting or encoding there.

const name_chars = ascii_set_where(c => c.is_letter() or c.is_digit() or c is '.' | '_' | '-')
const type_chars = ascii_set_where(c => name_chars.has(c) or c is '+' | '!' | '#' | '$' | '&' | '^')

// The name of an asset or a file.
pub type Name = Text where is_word(it, name_chars)

// A type and a subtype, with at most a charset after them, as in "text/plain; charset=utf-8".
pub type MediaType = Text where is_media_type(it)

fn is_word(text: Str, allowed: AsciiSet) -> Bool {
  first = text.get(0) else return false
  text.size <= 127
    and (first.is_letter() or first.is_digit())
    and text.bytes.all(c => allowed.has(c))
}

fn is_media_type(text: Str) -> Bool {
  (essence, charset) = text.cut_text("; charset=")
  (kind, after_slash) = essence.cut('/')
  subtype = after_slash else return false

  // MIME doesn't allow base64 for these two.
  if kind is "multipart" | "message" { return false }
  if charset is some(name) and not is_word(name, name_chars) { return false }
  is_word(kind, type_chars) and is_word(subtype, type_chars)
}
