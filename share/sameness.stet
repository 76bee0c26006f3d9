// When two topics, two starters or two guests' names count as the same, and when one is blank.
import unicode

// Returns a key that's equal for texts that read the same, whatever their capitals, their kinds
// and runs of spaces, or their invisible marks.
pub fn key(text: Str) -> Text {
  characters = text.chars.list()
  var visible = ""
  for position, character in characters {
    if character == blank_braille {
      visible.push(' ')
    } else if not is_invisible(character) or shapes_emoji(characters, position) {
      visible.push_char(character)
    }
  }

  unicode.name_key(unicode.words(visible).join(" "))
}

// Unlike `Str.is_blank`, this is true of any text with nothing visible.
pub fn looks_blank(text: Str) -> Bool { key(text).is_empty() }

const blank_braille: Char = '\u{2800}'

// The last few mark annotations and objects. Unicode doesn't call them ignorable, but they aren't
// drawn.
fn is_invisible(character: Char) -> Bool {
  unicode.is_default_ignorable(character)
    or (unicode.category(character) is :control and not character.is_space())
    or character is '\u{fff9}'..='\u{fffc}'
}

// ## Emoji

// Whether this mark changes which emoji is drawn. A variation selector only changes its style.
fn shapes_emoji(characters: [Char], position: Size) -> Bool {
  require position < characters.size

  match characters[position] {
    '\u{200d}' => ends_with_picture(characters[..position])
      and characters.get(position + 1) is some(next)
      and is_picture(next)
    '\u{e0020}'..='\u{e007f}' => is_in_flag(characters, position)
    else => false
  }
}

// A picture may be followed by a variation selector or a skin tone.
fn ends_with_picture(characters: [Char]) -> Bool {
  last = characters.last_where(it => it is not '\u{fe0f}' | '\u{1f3fb}'..='\u{1f3ff}')
  last is some(character) and is_picture(character)
}

// The first and last code of each range.
const pictures = ranges_of("Extended_Pictographic")

fn ranges_of(property: Str) -> List<(Int, Int)> {
  codes = unicode.property_ranges(property) else panic("Unicode has that property")
  codes.chunks(2).map(range => (range[0], range[1]))
}

fn is_picture(character: Char) -> Bool {
  pictures.any(((first, last)) => first <= Int(character) <= last)
}

// England's, Scotland's and Wales's are the only emoji that are spelled with tags.
const flags: [Str] = [
  "🏴\u{e0067}\u{e0062}\u{e0065}\u{e006e}\u{e0067}\u{e007f}",
  "🏴\u{e0067}\u{e0062}\u{e0073}\u{e0063}\u{e0074}\u{e007f}",
  "🏴\u{e0067}\u{e0062}\u{e0077}\u{e006c}\u{e0073}\u{e007f}",
]

fn is_in_flag(characters: [Char], position: Size) -> Bool {
  require position < characters.size

  start = characters[..position].find_last_where(it => it == '🏴') else return false
  flags.any(flag => {
    end = start + flag.char_count()
    position < end <= characters.size and characters[start..end] == flag.chars.list()
  })
}
