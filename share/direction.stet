// What a person typed has to read in its own direction, and leave the words and numbers around it
// in order. Otherwise a browser draws "400 × 300 × 250" backwards after an Arabic or Hebrew name.
// site/catalogs/en.json does the same for the messages of Stet's own that quote typed text.

const first_strong_isolate = "\u{2068}"
const pop_isolate = "\u{2069}"

// For typed text that goes into a string. This adds hidden characters, which a code that's copied
// from the screen mustn't have, so markup uses the view `Typed` in its place.
pub fn isolated(typed: Str) -> Text {
  if not typed.chars.any(can_reorder) { return Text(typed) }
  "{first_strong_isolate}{contained(typed)}{pop_isolate}"
}

// A name or a reason may have any character, including those that would end an isolate around it
// early, or leave it open. This gives text that does neither.
pub fn contained(typed: Str) -> Text {
  var text = "", open = 0
  for c in typed.chars {
    if c is '\u{2066}'..='\u{2068}' { open += 1 }
    if c == '\u{2069}' {
      if open == 0 { continue }
      open -= 1
    }

    text.push_char(if ends_paragraph(c) { ' ' } else { c })
  }

  text + pop_isolate.repeat(open)
}

fn ends_paragraph(c: Char) -> Bool {
  c is '\n' | '\r' | '\u{1C}'..='\u{1E}' | '\u{85}' | '\u{2029}'
}

// These are the ranges that Unicode keeps for right-to-left scripts, and then its direction marks.
fn can_reorder(c: Char) -> Bool {
  c is '\u{590}'..='\u{8FF}' | '\u{FB1D}'..='\u{FDFF}' | '\u{FE70}'..='\u{FEFF}'
    or c is '\u{10800}'..='\u{10FFF}' | '\u{1E800}'..='\u{1EFFF}'
    or c is '\u{200F}' | '\u{202A}'..='\u{202E}' | '\u{2066}'..='\u{2069}'
}

expect isolated("TÉ-12 “茶”") == "TÉ-12 “茶”" and isolated("") == ""
expect isolated("\u{5EA}\u{5D4}!") == "\u{2068}\u{5EA}\u{5D4}!\u{2069}"

expect contained("a\u{2069}b\u{2067}c\u{2069}\u{2066}d\ne")
  == "ab\u{2067}c\u{2069}\u{2066}d e\u{2069}"
