// What a new name may have in it. An older one is kept as it is, so this isn't part of UserName.
import unicode
import ../share/sameness

// Returns what to tell someone whose new name won't do, or none if it will.
pub fn fault_in(name: Str) -> Text? {
  if sameness.is_blank(name) { return "Enter a name of up to 30 characters." }
  for character in name.chars {
    if disruption(character) is some(kind) { return "A name can't have {kind}." }
  }

  none
}

// Each of these can change how the name, or what follows it, is laid out.
fn disruption(character: Char) -> Str? {
  match character {
    '\n'..='\r' | '\u{85}' | '\u{2028}' | '\u{2029}' => "a line break"
    '\u{61c}' | '\u{200e}' | '\u{200f}' | '\u{202a}'..='\u{202e}' | '\u{2066}'..='\u{2069}' =>
      "a mark that changes the direction of writing"
    _ if unicode.category(character) is :control => "a control character"
    else => none
  }
}
