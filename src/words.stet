// Splits text into the words that are compared. Case and punctuation don't count, except where they
// change a word or a number: "we're" isn't "were", and "1.5" isn't "15".
import unicode
import ./letters

pub data Token {
  key: Text,    // what's compared
  shown: Text,  // as it's written
  start: Int,   // the index of its first character
  last: Int,    // and of its last
  follows_ellipsis: Bool,
}

pub fn Token.is_lower_case(self) -> Bool { letters.starts_in_lower_case(@shown) }

fn is_word_char(c: Char) -> Bool {
  unicode.is_letter(c)
    or unicode.category(c) is :decimal_number | :letter_number | :other_number | :nonspacing_mark
      | :spacing_mark
}

// A symbol that's read aloud is a word by itself. Markdown starts each line of a quotation with ">
// ".
fn is_spoken_symbol(chars: [Char], at: Int) -> Bool {
  c = chars[at]
  if c is '<' | '>' | '~' {
    next = if chars.get(at + 1) == ' ' and chars.get(at - 1) != '\n' { at + 2 } else { at + 1 }
    return chars.get(next) is some('0'..='9')
  }

  c is '%' | '‰' | '°' | '&' | '+' | '=' | '§' | '±' | '≤' | '≥' | '≈'
    or unicode.category(c) == :currency_symbol
}

fn is_hyphen(c: Char) -> Bool { c is '-' | '\u{2010}' | '\u{2011}' | '\u{ad}' }

// Whether a line ends in the middle of a word or a compound. The "pre-" of "pre- and post-season"
// is whole. `following` are the words of the lines after it.
fn is_hyphenated(line: Str, following: [Str]) -> Bool {
  is_hanging = following.first_items(2) is ["and" | "or" | "to", compound]
    and compound.char_list().any(is_hyphen)
  line.char_list().last_items(2) is [before, last]
    and is_word_char(before)
    and is_hyphen(last)
    and not is_hanging
}

// For each line, whether its last word goes on in the next one that has any text.
pub fn run_ons(lines: [Str]) -> List<Bool> {
  var found = List.filled(lines.size, false), following = List<Str>()
  for index, line in reverse lines {
    found[index] = is_hyphenated(line, following)
    following = line.words().list() + following
    following.truncate(2)
  }

  found
}

// What the character at this index adds to a word's key, or none if it's between words. A hyphen
// adds nothing but holds a word together, so "licensed" isn't found in "non-licensed".
fn part_of_key(chars: [Char], at: Int) -> Text? {
  c = chars[at]
  if is_word_char(c) { return "{c}" }
  (before, after) = (chars.get(at - 1) else ' ', chars.get(at + 1) else ' ')
  if after.is_digit() {
    is_dash = is_hyphen(c) or c is '–' | '−'
    if before.is_digit() and is_dash { return "-" }
    if before.is_digit() and c is '.' | ',' | ':' | '/' | '·' { return "{c}" }
    starts_a_word = before.is_space() or before is '(' | '[' | '"' | '“' | '‘' | '\''
    if starts_a_word and (is_dash or c == '.') {
      return if c == '.' { "." } else { "-" }
    }
  }

  if not (is_word_char(before) and is_word_char(after)) { return none }
  if chars[at..].first_items(5) is ['[', 's', 'i', 'c', ']'] { return none }
  if c is '\'' | '’' { "'" } else if is_hyphen(c) or c is '[' | ']' { "" } else { none }
}

// Whether the punctuation between two words marks an omission: "…", "...", ". . ." or "* * *".
fn is_ellipsis(between: [Char]) -> Bool {
  if between.size < 3 { return between.has('…') }
  text = between.map(c => if c.is_space() { " " } else { "{c}" }).join("")
  between.has('…')
    or text.replace(" ", "").contains("...")
    or text.contains("* * *")
    or text.contains(" *** ")
}

pub fn tokens_of(chars: [Char]) -> List<Token> {
  var tokens = List<Token>(), at = 0, previous_end = 0
  while at < chars.size {
    start = at
    var key = "", shown = ""
    while at < chars.size and part_of_key(chars, at) is some(part) {
      key.add(part)
      shown.push_char(chars[at])
      at += 1
    }

    if at == start {
      at += 1
      if not is_spoken_symbol(chars, start) { continue }
      key.push_char(chars[start])
      shown.push_char(chars[start])
    }

    // "[sic]" is a comment on the words, and not one of them.
    if key == "sic" and chars.get(start - 1) == '[' { continue }
    tokens.push(Token {
      key: if key.bytes.is_ascii() {
        key.lower_ascii()
      } else {
        unicode.nfc(unicode.fold_full(key))
      },
      shown,
      start,
      last: at - 1,
      follows_ellipsis: is_ellipsis(chars[previous_end..start]),
    })

    previous_end = at
  }

  tokens
}
