// The names of trainees, stations and roles.
import error
import unicode

// Any name that may have been saved. A new one also has to pass the rules below. They aren't part
// of this type, because names that earlier releases saved may break them, and have to go on
// working.
pub type Name = Text
  where it.size <= 100, "is too long", not unicode.trim(it).is_empty(), "can't be blank"

// Names are the same if their keys are. A key has just the words that a reader sees, in one case.
pub fn key(name: Str) -> Text {
  var seen = ""
  for c in name.chars {
    if c == blank_braille { seen.push(' ') } else if not is_invisible(c) { seen.push_char(c) }
  }

  unicode.name_key(unicode.words(seen).join(" "))
}

// Unicode calls this a symbol, but it's drawn as a space.
const blank_braille: Char = '\u{2800}'

// The ranges are the marks for annotations and for laying out hieroglyphs, which Unicode doesn't
// list as ignorable.
fn is_invisible(c: Char) -> Bool {
  unicode.is_default_ignorable(c) or c is '\u{fff9}'..='\u{fffb}' | '\u{13430}'..='\u{1343f}'
}

fn is_control(c: Char) -> Bool {
  unicode.category(c) is :control | :line_separator | :paragraph_separator
}

pub fn is_readable(name: Str) -> Bool {
  not key(name).is_empty() and not name.chars.any(is_control)
}

// For a new station's roles. `has_distinct_names` in station.stet says why there are two tests.
pub fn are_distinct(all: [Text]) -> Bool { Set.of(all.map(name => key(name))).size == all.size }

// Refuses the request with a 400 that names this field, unless the name is readable.
pub fn check_readable(field: Str, name: Str) {
  if is_readable(name) { return }
  refusal = error.bad_request("needs something visible, and no control characters")
  fail error.with_field(refusal, field)
}
