// When two topics, two starters or two guests' names count as the same.
import unicode

// Returns a key that's equal for texts that read the same, whatever their capitals, their kinds
// and runs of spaces, or their invisible marks.
pub fn key(text: Str) -> Text {
  var visible = ""
  for character in text.chars {
    if not is_invisible(character) { visible.push_char(character) }
  }

  unicode.name_key(unicode.words(visible).join(" "))
}

// Joiners and tags aren't drawn either, but they change the letters or the emoji beside them.
fn is_invisible(character: Char) -> Bool {
  unicode.is_default_ignorable(character)
    and character is not '\u{200c}' | '\u{200d}' | '\u{e0020}'..='\u{e007f}'
}
