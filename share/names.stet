// What a farm may be called, and when two names are the same.
import unicode

// Two names have the same key if they differ only in case, or by characters that don't show.
pub fn key(name: Str) -> Text { unicode.name_key(as_seen(name)) }

// Leaves out what doesn't show, including the spaces that a page would run together.
pub fn as_seen(name: Str) -> Text {
  var seen = ""
  for c in name.chars {
    if c.is_space() or c == blank_braille {
      seen.push(' ')
    } else if not is_hidden(c) {
      seen.push_char(c)
    }
  }

  unicode.words(seen).join(" ")
}

const blank_braille = '\u{2800}'

// The range has the marks for annotations and embedded objects, which a browser doesn't draw.
fn is_hidden(c: Char) -> Bool {
  unicode.is_default_ignorable(c) or is_control(c) or c is '\u{fff9}'..='\u{fffc}'
}

fn is_control(c: Char) -> Bool { unicode.category(c) is :control }

// Says why a new farm can't have this name, if it can't.
pub fn problem(name: Str) -> Text? {
  shown = as_seen(name)
  if shown.is_empty() { return "A farm's name has only characters that don't show." }
  for c in name.chars {
    if disturbance(c) is some(what) { return "The name {shown} has {what}." }
  }

  none
}

// Joiners and the plain marks of direction are allowed, since Urdu and Gurmukhi are typed with
// them.
fn disturbance(c: Char) -> Str? {
  match c {
    '\n'..='\r' | '\u{85}' | '\u{2028}' | '\u{2029}' => "a line break"
    '\u{202a}'..='\u{202e}' | '\u{2066}'..='\u{2069}' =>
      "a character that changes the direction of text"
    else => if is_control(c) { "a control character" } else { none }
  }
}
