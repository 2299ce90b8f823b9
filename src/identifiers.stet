// An identifier is a carton's code or a kind of pallet's name. A pasted one can hold a character
// that nobody sees, and so pass for another. This isn't a `where` on their types, since an older
// book may have such a code and still has to open.
import calls
import unicode

// `field` is the form's field that it was typed in, which the refusal names.
pub fn check(typed: Str, was: Str?, field: Literal) {
  if not is_allowed(typed, was) {
    fail calls.invalid("This {field} has a hidden character. Type it by hand.", field: field)
  }
}

// `was` is the saved identifier, or none for a new carton or kind. What `trim` takes off is what's
// ignored when two identifiers are compared.
pub fn is_allowed(typed: Str, was: Str?) -> Bool {
  trimmed = unicode.trim(typed)
  if was is some(saved) and unicode.trim(saved) == trimmed { return true }
  not trimmed.chars.any(is_hidden)
}

fn is_hidden(c: Char) -> Bool {
  unicode.category(c) is :control or unicode.is_default_ignorable(c) or (c.is_space() and c != ' ')
}
