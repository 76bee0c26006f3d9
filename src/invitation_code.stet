// The codes that let people into a party. They're read aloud and typed on phones.

// With no vowels a code can't spell anything, and I and O can't be taken for digits.
const letters = "BCDFGHJKLMNPQRSTVWXZ"

// Returns a code such as KWZP-BRTM. There are 25 billion.
pub fn draw() -> Text {
  var code = ""
  for position in 0..8 {
    if position == 4 { code.push('-') }
    code.push(letters[Random.below(letters.size)])
  }

  code
}

// Forgives small letters, spaces and a missing hyphen.
pub fn tidy(typed: Str) -> Text {
  var code = ""
  for letter in typed.upper_ascii().bytes {
    if letter is not 'A'..='Z' { continue }
    if code.size == 4 { code.push('-') }
    code.push(letter)
  }

  code
}

expect tidy(each("KWZP-BRTM", "kwzpbrtm", " kwzp brtm ")) == "KWZP-BRTM"
expect tidy("") == ""
