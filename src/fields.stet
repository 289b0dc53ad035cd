// The kinds of value that requests may hold. Each is tested as its request is read.
import unicode
import server/owned

// A list's `after` and `limit`, from the query string.
pub type Paging = owned.Wanted<100>

// The name of a library or an account.
pub type Name = Text
  where it.char_count() <= 200 and not unicode.trim(it).is_empty(),
    "must have 1 to 200 characters, and not be blank"

// A work's title or its author, as a catalog record gives it.
pub type Heading = Text
  where it.char_count() <= 2000 and not unicode.trim(it).is_empty(),
    "must have 1 to 2000 characters, and not be blank"

// A tray or a record's number. Codes are compared exactly, so a stray space or an invisible
// character is refused, and can't make one thing look like two.
pub type Code = Text where is_code(it), "must have 1 to 64 ASCII characters, with no spaces"

fn is_code(text: Str) -> Bool {
  1 <= text.size <= 64 and text.bytes.all(byte => byte is '!'..='~')
}

// A barcode or a reader, which is looked up by a URL's path. The server refuses a path with any
// part that could be taken for "." or "..", so such a code could be saved but never found.
pub type PathCode = Text
  where is_code(it) and not has_loose_dot(it),
    "must have 1 to 64 ASCII characters, with no spaces, and a letter or a digit before any dot"

fn has_loose_dot(text: Str) -> Bool {
  var is_in_word = false
  for byte in text.bytes {
    if byte == '.' and not is_in_word { return true }
    is_in_word = byte.is_letter() or byte.is_digit()
  }

  false
}
