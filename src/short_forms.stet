// Finds where a draft says "Id." or "Ibid.", and what goes with each.
import unicode
import ./brackets { Clause }
import ./dates
import ./day_names
import ./letters { last_char, starts_in_lower_case }
import ./prose { after_spaces, is_number, is_word, token_at }
import ./references

pub type Rest =
  | alone(ends_sentence: Bool)  // its full stop may be the sentence's too
  | place                       // as in "Id. at 4:3"
  | own_day                     // as in "Ibid., Day 2, 4:3", which refers back to nothing
  | unclear

// The word is `written` at the byte offset `start`. The `rest` starts at `end`, after any comma or
// "at".
pub data ShortForm { start: Int, written: Text, end: Int, rest: Rest }

pub fn ShortForm.word_end(self) -> Int { @start + @written.size }

// What one that's alone becomes, to cite this place.
pub fn ShortForm.with_place(self, place: Str) -> Text {
  link = if @written is "Id." | "id." { " at" } else { "," }
  "{@written}{link} {place}{if @rest is :alone(true) { "." } else { "" }}"
}

// How a citation refers back to the one before it.
pub type Referral =
  | by_word(ShortForm)
  | further_place  // it has no word of its own, as the 2:4 of "(Id. at 2:2, 2:4)" hasn't

const spellings: List<Str> = ["Id.", "id.", "Ibid.", "ibid."]
const emphasis = ascii_set("*_")
const joiners = ascii_set("*_-/")

fn ends_in_a_word(text: Str) -> Bool {
  last_char(text) is some(c) and (c.is_digit() or unicode.is_letter(c))
}

// It's no part of a longer word, such as "said.", "vessel-id." or "id.example".
fn word_at(text: Str, at: Int) -> Text? {
  if text[at] is not 'I' | 'i' { return none }
  word = try spellings.first_where(word => text[at..].starts_with(word))
  before = text[..if at > 0 and joiners.has(text[at - 1]) { at - 1 } else { at }]
  next = token_at(text, at + word.size)
  if ends_in_a_word(before) or (is_word(next) and next != "at") { none } else { copy word }
}

// Whether a sentence ends with the word from `start` to `end`. It goes on if punctuation or a word
// in lower case comes next. But a quotation may open the next sentence, and a sign the next line.
fn ends_sentence(draft: Str, text: Str, start: Int, end: Int) -> Bool {
  next = after_spaces(text, end)
  token = token_at(text, next)
  if token == "\"" {
    starts_its_line =
      text[..start].trim_end_chars(ascii_set(" \t*_")).bytes.last() is none | some('\n')
    return not (starts_its_line or starts_in_lower_case(draft[next + token_at(draft, next).size..]))
  }

  if is_word(token) { return not starts_in_lower_case(token) }
  token is "" | "\n" or is_number(token) or (token != "(" and text[end..next].has('\n'))
}

// "At" may start the next sentence, unless just a place follows, as in "Id. At 4:3."
fn is_at(text: Str, at: Int, is_bracketed: Bool) -> Bool {
  word = token_at(text, at)
  if word != "At" { return word == "at" }
  place =
    unicode.split_prefix_where(text[after_spaces(text, at + word.size)..], c => not c.is_space()).0
  is_bracketed or (is_number(place) and place.bytes.last() is some('.' | ';'))
}

// What's at this offset, if it's a day or a place. A number alone is a page if it `follows_at`, or
// if it can't be a count.
fn rest_at(text: Str, at: Int, follows_at: Bool) -> Rest? {
  if day_names.name_at(text, day_names.after_links(text, at)) is some(day) {
    lacks_a_place = token_at(text, day.end) is "" | "." | ";" | ")" | "]"
    return if lacks_a_place { :unclear } else { :own_day }
  }

  token = token_at(text, at)
  if token.is_blank() { return none }
  if references.reference_from(text, at) is not none { return :place }
  if not is_number(token) { return none }
  may_count = is_word(token_at(text, after_spaces(text, at + token.size)))
  is_a_date = dates.after_any_date(text, at) is not none
  if is_a_date or (may_count and not follows_at) { :unclear } else { :place }
}

// Whether a place that starts at `at`, with no comma or "at", can't be the start of something else.
fn follows_closely(text: Str, end: Int, at: Int) -> Bool {
  place = day_names.name_at(text, at).map(day => day_names.after_links(text, day.end)) else at
  token = token_at(text, place)
  if token.is_blank() { return false }
  is_a_place = references.reference_from(text, place) is not none
  if is_word(token) { return is_a_place and starts_in_lower_case(token) }
  (is_a_place or (place > at and is_number(token))) and not text[end..at].has('\n')
}

fn form_at(draft: Str, text: Str, start: Int, clauses: [Clause]) -> ShortForm? {
  written = try word_at(text, start)
  end = text.skip(start + written.size, emphasis)
  is_bracketed = brackets.clause_at(clauses, start) is not none
  var at = after_spaces(text, end)
  has_comma = text.get(at) == ','
  if has_comma { at = after_spaces(text, text.skip(at + 1, emphasis)) }
  has_at = is_at(text, at, is_bracketed)
  if has_at { at = after_spaces(text, at + "at".size) }
  if (has_comma or has_at or is_bracketed or follows_closely(text, end, at))
      and rest_at(text, at, has_at) is some(rest) {
    return ShortForm { start, written, end: at, rest }
  }

  if has_at { return ShortForm { start, written, end: at, rest: :unclear } }
  rest: Rest = :alone(not is_bracketed and ends_sentence(draft, text, start, end))
  ShortForm { start, written, end, rest }
}

// `text` is the draft with its quotations blanked out, and `clauses` are what it has in brackets.
pub fn find_forms(draft: Str, text: Str, clauses: [Clause]) -> List<ShortForm> {
  var found = List<ShortForm>()
  for at in 0..text.size {
    if form_at(draft, text, at, clauses) is some(form) { found.push(form) }
  }

  found
}

// The text with "Tr." in place of each short form that may lead to a place, so that the place is
// read just as it is after "Tr." One that's alone keeps its full stop only where a sentence ends.
// Every other byte stays where it was.
pub fn masked(text: Str, forms: [ShortForm]) -> Text {
  var done = ""
  for form in forms {
    size = form.end - form.start
    mask = match form.rest {
      :place | :unclear => "Tr."

      // With its comma, "Ibid., Day 2" doesn't read as the end of a sentence.
      :own_day if not text[form.start..form.end].has(',') => "Tr."
      :own_day => continue
      :alone(true) => form.written
      :alone(false) => form.written.trim_suffix(".")
    }

    done.add(text[done.size..form.start])
    done.add(mask.pad_end(size))
  }

  done + text[done.size..]
}
