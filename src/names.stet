// The names of layers and fields. They're stored and looked up in NFC, so that a Korean name means
// the same thing from every keyboard.
import error
import unicode

// Returns the form in which to store a new name. It fails with 400, about the request's `field`,
// unless that's a name that can go in a path.
pub fn checked(name: Str, field: Str) -> Text {
  normal = unicode.nfc(name)
  if not 1 <= normal.char_count() <= 60 or not normal.chars.all(is_allowed) {
    problem = error.bad_request("must be 1 to 60 letters, digits, - or _", code: "bad_name")
    fail error.with_field(problem, field)
  }

  normal
}

fn is_allowed(char: Char) -> Bool {
  unicode.is_letter(char)
    or unicode.is_digit(char)
    or unicode.category(char) is :nonspacing_mark | :spacing_mark
    or char is '-' | '_'
}

expect checked(unicode.nfd("높임말"), "name") == "높임말"

expect checked(each("", "a/b", "..", "a b", "a".repeat(61)), "name") fails error.Error {
  status: 400,
  ..,
}
