test "a word keeps the characters that change how it's drawn" {
  word = each("می\u{200c}رود", "葛\u{e0100}城", "Müller", "m²", "DL\u{2014}2")
  expect normalized(word) == word and normalized("\u{feff}{word}\u{200b}") == word
}

test "line breaks and characters that are unsafe to print are kept" {
  expect normalized("é\r\n\t\u{85}\u{2028}\u{202e}") == "é\r\n\t\u{85}\u{2028}\u{202e}"
}

test "five other dashes are a plain hyphen, and the rest stay different" {
  ranges = unicode.property_ranges("Dash") else panic("Dash is a property")
  for range in ranges.chunks(2) {
    for code in range[0]..=range[1] {
      dash = Char.of(u32(code)) else panic("{code} is a character")
      is_hyphen = code is 0x2010 | 0x2011 | 0x2012 | 0x2013 | 0x2212
      expect normalized("DL{dash}2") == if is_hyphen { "DL-2" } else { "DL{dash}2" }
    }
  }
}
