// A pasted code can hold a character that nobody sees, and so pass for another carton's. This isn't
// a `where` on CartonCode, since an older book may have such a code and still has to open.
import calls
import unicode

// A kind of pallet's name follows the same rules, so `field` says which this is.
pub fn check(code: Str, was: Str?, field: Literal = "code") {
  if not is_allowed(code, was) {
    fail calls.invalid("This {field} has a hidden character. Type it by hand.", field: field)
  }
}

// `was` is the carton's saved code, or none for a new carton. What `trim` takes off is what's
// ignored when two cartons' codes are compared.
pub fn is_allowed(code: Str, was: Str?) -> Bool {
  trimmed = unicode.trim(code)
  if was is some(saved) and unicode.trim(saved) == trimmed { return true }
  not trimmed.chars.any(is_hidden)
}

fn is_hidden(c: Char) -> Bool {
  unicode.category(c) is :control or unicode.is_default_ignorable(c) or (c.is_space() and c != ' ')
}
