// Gives text one spelling, so that names and tags that read the same are equal.
import unicode

// Turns each kind of space or hyphen into a plain one, drops invisible characters, and joins
// accents to their letters. It keeps line breaks and anything else that's unsafe to print, for the
// caller to judge.
pub fn normalized(text: Str) -> Text {
  if text.is_ascii() { return text }

  var visible = "", follows_ascii = true
  for written in text.chars {
    if is_invisible(written) and (follows_ascii or not shapes_letters(written)) { continue }
    c = plain_form(written)
    visible.push_char(c)
    follows_ascii = Int(c) < 128
  }

  unicode.nfc(visible)
}

fn plain_form(c: Char) -> Char {
  // The hyphen, the non-breaking hyphen, the figure dash, the en dash and the minus sign.
  if Int(c) is 0x2010..=0x2013 | 0x2212 { return '-' }
  if unicode.category(c) is :space_separator { ' ' } else { c }
}

fn is_invisible(c: Char) -> Bool {
  unicode.is_default_ignorable(c) and not c.is_unsafe_to_print()
}

// Joiners and variation selectors are part of a word's spelling in scripts such as Persian.
fn shapes_letters(c: Char) -> Bool {
  Int(c) is 0x200c | 0x200d | 0x180b..=0x180f | 0xfe00..=0xfe0f | 0xe0100..=0xe01ef
}

// A control character can't be shown, so two texts that had one could look alike in the report.
pub fn is_printable(text: Str) -> Bool { not text.chars.any(c => c.is_unsafe_to_print()) }
