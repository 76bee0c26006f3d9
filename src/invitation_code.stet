// The codes that let people into a party. They're read aloud and typed on phones.

// With no vowels a code can't spell anything, and I and O can't be taken for digits.
const letters = "BCDFGHJKLMNPQRSTVWXZ"

// Returns a code such as KWZP-BRTM-DXLF. Nothing limits how often one is tried, so it takes twelve
// letters to keep a guesser out.
pub fn draw() -> Text {
  var code = ""
  for _ in 0..12 { code.push(letters[Random.below(letters.size)]) }
  tidy(code)
}

// Forgives small letters, spaces and missing hyphens.
pub fn tidy(typed: Str) -> Text {
  var code = ""
  for letter in typed.upper_ascii().bytes {
    if letter is not 'A'..='Z' { continue }
    if code.size % 5 == 4 { code.push('-') }
    code.push(letter)
  }

  code
}

expect tidy(each("KWZP-BRTM-DXLF", "kwzpbrtmdxlf", " kwzp brtm dxlf ")) == "KWZP-BRTM-DXLF"

// An older party may have a code of eight letters.
expect tidy(each("KWZP-BRTM", "kwzpbrtm", " kwzp brtm ")) == "KWZP-BRTM"
expect tidy("") == ""
