// What a new name may have in it. An older one is kept as it is, so this isn't part of UserName.
import json
import unicode
import ../share/sameness
import ./state { UserName }

// A name that only looks blank gets the same message as an empty one. A `where` can't name a
// constant for its message, so this reads it from the type, as the program is built.
const name_needed = reason_for_empty_name()

fn reason_for_empty_name() -> Text {
  _ = json.decode<UserName>(`""`) catch refusal { return refusal.reason }
  panic("a name can't be empty")
}

// Returns what to tell someone whose new name won't do, or none if it will.
pub fn fault_in(name: Str) -> Text? {
  if sameness.looks_blank(name) { return name_needed }
  for character in name.chars {
    if disruption(character) is some(kind) { return "A name can't have {kind}." }
  }

  none
}

// Each of these can change how the name, or what follows it, is laid out.
fn disruption(character: Char) -> Str? {
  match character {
    '\n'..='\r' | '\u{85}' | '\u{2028}' | '\u{2029}' => "a line break"
    '\u{61c}' | '\u{200e}' | '\u{200f}' | '\u{202a}'..='\u{202e}' | '\u{2066}'..='\u{2069}' =>
      "a mark that changes the direction of writing"
    _ if unicode.category(character) is :control => "a control character"
    else => none
  }
}
