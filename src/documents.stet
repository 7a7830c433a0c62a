// Recognizes where a draft names some document other than the transcript.
import unicode
import ./dates
import ./letters { starts_with_capital }
import ./prose { is_word, token_at }
import ./sentences { words_in }
import ./vocabulary { hearing_words, neutral_abbreviations, transcript_names }

// How many words after "of" may go to name a document.
const max_name_words = 4

const kinds: List<Str> = [
  "affidavit", "annex", "appendix", "article", "award", "brief", "bundle", "counter-memorial",
  "declaration", "deposition", "exhibit", "judgment", "letter", "log", "logbook", "memorial",
  "regulation", "rejoinder", "reply", "report", "rule", "section", "statement", "submission",
  "submissions", "tab",
]

const short_kinds: List<Str> = ["art.", "dep.", "depo.", "ex.", "exh."]

// Whether the word after this text is the second of "Deposition Transcript" or "Dep. Tr."
fn names_a_deposition(before: Str, word: Str) -> Bool {
  name = word.lower_ascii()
  if not (transcript_names.has(name) or name == "tr.") { return false }
  (rest, gap) = unicode.split_suffix_where(before, c => c.is_space())
  start = unicode.split_suffix_where(rest.trim_suffix("."), unicode.is_letter).0.size
  rest[start..].lower_ascii() is "deposition" | "depo." | "dep." and gap.count("\n") < 2
}

// Whether the word at this offset says that the hearing's transcript is meant.
pub fn means_the_transcript(text: Str, at: Int) -> Bool {
  word = token_at(text, at)
  hearing_words.has(word.lower_ascii()) and not names_a_deposition(text[..at], word)
}

// What follows the last word that means the transcript.
fn since_the_transcript(text: Str) -> Str {
  var at = 0, start = 0
  while at < text.size {
    end = at + token_at(text, at).size
    if means_the_transcript(text, at) { start = end }
    at = end
  }

  text[start..]
}

// Whether there are words here, and none of them says that the transcript is meant.
pub fn names_another(text: Str) -> Bool {
  not words_in(text).is_empty() and since_the_transcript(text).size == text.size
}

fn starts_with_a_kind(text: Str) -> Bool {
  (kinds + short_kinds).any(kind => {
    text.bytes.first_items(kind.size).equals_no_case_ascii(kind)
      and (kind.ends_with(".") or not is_word(token_at(text, kind.size)))
  })
}

// Whether a kind of document is named here, with its capital, and the transcript isn't named since.
pub fn names_a_kind_last(text: Str) -> Bool {
  rest = since_the_transcript(text)
  var at = 0
  while at < rest.size {
    word = token_at(rest, at)
    if starts_with_capital(word) and starts_with_a_kind(rest[at..]) { return true }
    at += word.size
  }

  false
}

// Whether a full stop after this text would end an abbreviation, as in "Decl." and "et al."
fn ends_in_an_abbreviation(text: Str) -> Bool {
  (before, word) =
    unicode.split_suffix_where(text, c => unicode.is_letter(c) or c is '-' | '\'' | '’')
  if word == "al" {
    rest = unicode.split_suffix_where(before, c => c.is_space()).0
    return unicode.split_suffix_where(rest, unicode.is_letter).1 == "et"
  }

  // It may have parts, as "Ass'n." and "ex-Capt." do.
  parts = unicode.split_where(word, c => not unicode.is_letter(c))
  last = parts.last() else return false
  parts.any(starts_with_capital)
    and parts.sum(part => part.char_count()) >= 2
    and not (last.is_empty() or neutral_abbreviations.has(last.lower_ascii()))
}

// Whether there's an abbreviation here, and nothing says that the transcript is meant.
pub fn abbreviates_another(text: Str) -> Bool {
  if not (text.has('.') and names_another(text)) { return false }
  dates.without_dates(text).cut_last('.').0.split('.').any(ends_in_an_abbreviation)
}

// As "C-12", "4" and "B" do.
fn designates(word: Str) -> Bool {
  word.bytes.all(b => b is 'A'..='Z' | '0'..='9' | '-')
    and (word.size == 1 or word.bytes.any(b => b.is_digit()))
}

// Where the kind of document is, if the text ends with one as "Exhibit C-12, " and "Report at " do.
// One in lower case may be any noun, as in "she made that statement at 4:3".
pub fn named_at_end(text: Str, may_be_lower_case: Bool) -> Int? {
  var rest = text
  loop {
    trimmed = unicode.split_suffix_where(rest, c => c.is_space() or c is ',' | '(' | '[').0
    if rest[trimmed.size..].count("\n") > 1 { return none }
    (before, word) =
      unicode.split_suffix_where(trimmed, c => not c.is_space() and c is not '(' | '[')
    name = word.lower_ascii()
    if kinds.has(name) or short_kinds.has(name) {
      return if may_be_lower_case or starts_with_capital(word) { before.size } else { none }
    }

    if not (word == "at" or designates(word) or names_a_deposition(before, word)) { return none }
    rest = before
  }
}

// Whether the text has the name of a kind of document, with its capital.
pub fn has_a_kind(text: Str) -> Bool {
  unicode.words(text).any(word => {
    named_at_end(word.trim_end_chars(ascii_set(")]:")), false) is not none
  })
}

// Where the name ends, if the text starts as " of her statement" does.
pub fn named_at_start(text: Str) -> Int? {
  after = try text.trim_start().strip_prefix("of")
  phrase = unicode.split_prefix_where(after, c => unicode.is_letter(c) or c is ' ' | '\n' | '-').0
  name = phrase.words().list().first_items(max_name_words).join(" ")
  if not (after.get(0) is some(' ' | '\n') and names_another(name)) { return none }
  text.size - after.size + phrase.trim_end().size
}

test "a document is named just before its place, or after it" {
  expect named_at_end(each("an Exhibit C-12, ", "an Ex. 4 at ", "an Annex B ("), false) == 3
  expect named_at_end(each("Report. At ", "Log, p. 7, ", "Log; ", "Log\n\n", "log at "), false)
    == none
  expect named_at_start(" of her log, and") == 11
  expect named_at_start(each(" of the transcript", " of Day 2", " often", " of 9")) == none
}
