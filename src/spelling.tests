test "a word keeps the characters that change how it's drawn" {
  word = each("می\u{200c}رود", "葛\u{e0100}城", "Müller", "m²", "DL–2")
  expect normalized(word) == word and normalized("\u{feff}{word}\u{200b}") == word
}

test "line breaks and characters that are unsafe to print are kept" {
  expect normalized("é\r\n\t\u{85}\u{2028}\u{202e}") == "é\r\n\t\u{85}\u{2028}\u{202e}"
}
