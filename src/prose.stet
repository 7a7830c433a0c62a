// Steps through a draft's text by byte offsets.
import unicode

// Word processors put in no-break spaces, and a draft may be wrapped anywhere. A blank line isn't
// passed.
pub fn after_spaces(text: Str, at: Int) -> Int {
  var end = at
  for c in text[at..].chars {
    if not c.is_space() or (c == '\n' and text[at..end].has('\n')) { break }
    end += c.utf8_size()
  }

  end
}

// The same, but it goes on into the next paragraph.
pub fn after_spaces_and_blank_lines(text: [u8], at: Int) -> Int {
  var end = at
  while text.decode_char(end) is some((c, size)) and c.is_space() { end += size }
  end
}

// The digits, the letters or the one other character at this offset. It's empty at the text's end.
pub fn token_at(text: Str, at: Int) -> Str {
  digits = unicode.split_prefix_where(text[at..], c => c.is_digit()).0
  if not digits.is_empty() { return digits }
  letters = unicode.split_prefix_where(text[at..], unicode.is_letter).0
  if letters.is_empty() { text[at..].first_chars(1) } else { letters }
}

pub fn is_number(token: Str) -> Bool { token.get(0) is some('0'..='9') }
pub fn is_word(token: Str) -> Bool { token.char_list().any(unicode.is_letter) }
