// Tests of the character at a position in a text, which may be before its start or past its end.
import unicode

pub const digits = ascii_set("0123456789")
pub const letters = ascii_set_where(c => c is 'a'..='z' | 'A'..='Z')
const word_chars = ascii_set_where(c => c is 'a'..='z' | 'A'..='Z' | '0'..='9')

pub fn is_in(text: [u8], at: Int, set: AsciiSet) -> Bool {
  text.get(at) is some(byte) and set.has(byte)
}

// Only ASCII counts, so a value can start right after a word in Chinese, or after an underscore.
pub fn is_in_word(text: [u8], at: Int) -> Bool { is_in(text, at, word_chars) }

// This is stricter than `is_in_word`, so that the unit m isn't found in mères or m_count.
pub fn word_goes_on(text: [u8], at: Size) -> Bool {
  text.decode_char(at) is some((next, _)) and (next is '_' | '0'..='9' or unicode.is_letter(next))
}

pub fn starts_char(byte: u8) -> Bool { byte is not 0x80..=0xbf }

pub fn ends_in_letter(text: [u8]) -> Bool {
  last = text.find_last_where(starts_char) else return false
  text.decode_char(last) is some((char, _)) and unicode.is_letter(char)
}

// The characters that end a path or an address. Outside ASCII, any space or punctuation does.
pub data Delimiters { ascii: AsciiSet, has_unspaced_letters: Bool }

pub fn Delimiters.is_at(self, text: [u8], at: Size) -> Bool {
  (char, size) = text.decode_char(at) else return false
  if size == 1 { return @ascii.has(text[at]) }

  char.is_space()
    or unicode.is_punctuation_or_symbol(char)
    or (@has_unspaced_letters and is_written_unspaced(char))
}

// Returns the position of the next delimiter, or else the end of the text.
pub fn Delimiters.find_from(self, text: [u8], start: Size) -> Size {
  var end = start
  while end < text.size and not @is_at(text, end) { end += 1 }
  end
}

// These languages put no space between a path and the next word. The wide characters are those of
// Chinese, Japanese and Korean.
fn is_written_unspaced(char: Char) -> Bool {
  unicode.char_width(char) == 2 or unicode.script(char) is :thai | :lao | :khmer | :myanmar
}
