// Reads a piece of a draft as prose: its words, and where its sentences end.
import unicode
import ./dates
import ./vocabulary { mid_sentence_abbreviations }

// With this many words in lower case after a quotation, its sentence says something of its own.
pub const min_prose_words = 3

const punctuation = ascii_set(" \t\r\n.,;:()[]*_|-")

// Just the runs of letters, in lower case.
pub fn words_in(text: Str) -> List<Text> {
  unicode
    .split_where(text, c => not unicode.is_letter(c))
    .filter(word => not word.is_empty())
    .map(word => word.lower_ascii())
}

// The words and numbers as they're written, without the punctuation between them.
pub fn bare_words(text: Str) -> List<Str> {
  text.split_in(punctuation).flat_map(unicode.words).filter(word => word is not "–" | "—")
}

// Whether a sentence or a paragraph ends in this text.
pub fn has_a_sentence_end(text: Str) -> Bool {
  lines = text.split('\n').list()
  if lines.size > 2 and lines[1..lines.size - 1].any(line => line.is_blank()) { return true }
  unicode.words(dates.without_dates(text)).any(word => {
    word.bytes.last() is some('.' | '?' | '!')
      and not mid_sentence_abbreviations.has(word.trim_chars(punctuation).lower_ascii())
  })
}

// Whether the text's last bracket is an opening one.
pub fn ends_in_brackets(text: Str) -> Bool {
  text.bytes.find_last_where(b => b is '(' | '[' | ')' | ']') is some(at) and text[at] is '(' | '['
}
