import ../share/limits { max_name_length }

// Every character that has one of these Unicode properties.
pub fn all_with(properties: [Str]) -> List<Char> {
  var found = List<Char>()
  for property in properties {
    ranges = unicode.property_ranges(property) else panic("Unicode has that property")
    for range in ranges.chunks(2) {
      for code in range[0]..=range[1] { found.push(Char(code)) }
    }
  }

  found
}

test "a name is refused for just the characters that are controls, break a line or set a direction" {
  refused = Set.of(all_with(["Cc", "Zl", "Zp", "Bidi_Control"]))
  for character in all_with(["L", "M", "N", "P", "S", "Z", "Cc", "Cf"]) {
    expect (character, fault_in("B{character}o") is not none) == (character, refused.has(character))
  }
}

test "a name that has only invisible marks and spaces is refused as blank" {
  for mark in all_with(["Default_Ignorable_Code_Point", "Cc", "White_Space"]) {
    expect (mark, fault_in("{mark} {mark}")) == (mark, "Enter a name of up to 30 characters.")
  }
}

test "the message for a blank name gives the real limit" {
  expect fault_in("") == "Enter a name of up to {max_name_length} characters."
}
