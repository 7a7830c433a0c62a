// Finds how far a citation really goes, where that's further than the part that can be read.
import unicode
import ./dates
import ./prose { after_spaces, is_number, is_word, token_at }
import ./references { Reference }
import ./vocabulary { line_words, lines_in_full, plural_labels, volume_words }

// How many signs and small words may come between two parts of a citation.
const max_links = 4

const part_words: List<Str> = ["para", "paras", "paragraph", "paragraphs", "col", "n", "fn"]
const range_links: List<Str> = ["-", "--", "–", "—", "‑", "to", "through", "thru", "until"]
const link_words: List<Str> = ["and", "or", "at", "of", "on", "from", "et", "first", "last"]
const last_words: List<Str> = ["f", "ff", "seq", "onward", "onwards", "end", "am", "pm"]
const closers: List<Str> = [")", "]", ";"]
const stops: List<Str> = ["", "\n", ".", "?", "!", "|", "\"", "'", "’"]

// These follow a citation as often as a plural follows a number.
const not_plurals: List<Str> = [
  "is", "as", "was", "has", "does", "his", "this", "thus", "says", "shows", "reads", "states",
  "records", "confirms", "contains", "makes", "gives", "appears", "suggests", "onwards", "lines",
  "pages",
]

fn is_link_word(token: Str) -> Bool { link_words.has(token) or range_links.has(token) }

pub fn is_range_link(between: Str) -> Bool {
  not between.has('\n') and range_links.has(unicode.trim(between))
}

// Whether the number here counts something, as in "to 5 delegates".
fn is_a_count(text: Str, at: Int) -> Bool {
  end = at + token_at(text, at).size
  word = token_at(text, after_spaces(text, end))
  word.ends_with("s") and word == word.lower_ascii() and not not_plurals.has(word)
}

// A citation that has been followed as far as `end`. It has no `reference` if it starts with just
// "Id."
data Trail { text: Str, reference: Reference?, is_bracketed: Bool, end: Int }

fn Trail.lacks_a_line(self) -> Bool { @reference?.cited is some(:pages(_, _)) }

// Whether another reference, after these links, is part of this one and not the next citation.
fn Trail.takes_in_reference(self, links: [Text]) -> Bool {
  if links.size > 0 and links.all(link => range_links.has(link)) { return true }
  is_volume = @lacks_a_line() and @reference?.style is some(:numeric)
  is_close = match links.join(" ")[..] {
    "" | "," | "at" | "and" => true
    ", at" => is_volume
    else => false
  }

  has_gone_on = @reference is some(reference) and @end > reference.end()
  is_close and (has_gone_on or (@lacks_a_line() and not @is_bracketed))
}

// Whether the number at this offset belongs to the sentence, and not to the citation.
fn Trail.is_prose(self, at: Int, links: [Text]) -> Bool {
  number = token_at(@text, at)
  is_year_or_ordinal = number.parse_digits(10) is some(1900..=2099)
    or token_at(@text, at + number.size) is "st" | "nd" | "rd" | "th"
  may_count = not @is_bracketed or not links.any(link => range_links.has(link))
  dates.after_any_date(@text, at) is not none
    or (is_year_or_ordinal and not @lacks_a_line())
    or (may_count and is_a_count(@text, at))
}

// The end of a part that's attached with no space, as in "4a", "4/3", "4.3" or "(4:3-)".
fn Trail.attached_part(self) -> Int? {
  token = token_at(@text, @end)
  after = @end + token.size
  if is_number(token) or is_word(token) { return after }
  if closers.has(token) or token == "\"" or after_spaces(@text, @end) > @end { return none }
  next = token_at(@text, after)
  if is_number(next) {
    return dates.after_date(@text, after) else (after + next.size)
  }

  if token is ":" | "/" and is_word(next) { return after + next.size }
  if token is ":" | "/" | "-" | "–" and closers.has(next) { after } else { none }
}

// The end of a part that follows after spaces and links, as in "4 at line 3" or "2:2 to 3".
fn Trail.linked_part(self) -> Int? {
  var at = @end, links = List<Text>(), is_closed = false
  while links.size <= max_links {
    start = after_spaces(@text, at)
    token = token_at(@text, start)
    word = token.lower_ascii()
    if stops.has(token) { return none }

    // Outside brackets, a new line or a wide space starts the next item of a list or a table.
    gap = @text[at..start]
    is_set_apart = gap.has('\n') or gap.has('\t') or (gap.char_count() > 1 and is_number(token))
    if is_set_apart and links.is_empty() and not @is_bracketed and not is_word(token) {
      return none
    }

    if references.reference_from(@text, start) is some(other) {
      is_part = not other.is_certainly_a_time(@text) and @takes_in_reference(links)
      return if is_part and not (is_set_apart and links.is_empty()) { other.end() } else { none }
    }

    at = start + token.size
    if is_number(token) {
      return if is_closed or @is_prose(start, links) { none } else { at }
    }

    if last_words.has(token) and not is_closed { return at }
    if line_words.has(word) or part_words.has(word) {
      if lines_in_full.has(word) and @lacks_a_line() and not is_closed { return at }
      is_closed = false
      if @text.get(at) == '.' { at += 1 }
    } else if closers.has(token) {
      // A page's lines may come after its bracket, as in "(Tr. 3), lines 3-4".
      if not @lacks_a_line() { return none }
      is_closed = true
    } else if is_word(token) and not is_link_word(token) {
      return none
    }

    links.push(word)
  }

  none
}

// Whether the end of a range may as well be a count, as in "4:3 - 10 boats" or "line 3 to 5 boats".
fn may_end_in_a_count(text: Str, reference: Reference) -> Bool {
  words = unicode.words(reference.written)
  [link, last] = words.last_items(2) else return false
  is_link_word(link)
    and not words.any(word => plural_labels.has(word.lower_ascii()))
    and is_a_count(text, reference.end() - last.size)
}

// Where the citation that starts with this reference ends.
pub fn end_of(text: Str, reference: Reference, is_bracketed: Bool) -> Int {
  if may_end_in_a_count(text, reference) {
    noun = after_spaces(text, reference.end())
    return noun + token_at(text, noun).size
  }

  followed(Trail { text, reference, is_bracketed, end: reference.end() }, reference.start)
}

// The same, for an "Id." with no place, which fills the bytes from `start` to `end`.
pub fn end_of_word(text: Str, start: Int, end: Int, is_bracketed: Bool) -> Int {
  followed(Trail { text, reference: none, is_bracketed, end }, start)
}

fn followed(take trail: Trail, start: Int) -> Int {
  text = trail.text
  while (trail.attached_part() else trail.linked_part()) is some(end) { trail.end = end }
  so_far = text[start..trail.end]
  is_open = so_far.count("(") + so_far.count("[") > so_far.count(")") + so_far.count("]")
  if is_open and text.get(trail.end) is some(')' | ']') { trail.end + 1 } else { trail.end }
}

// Where the lines that are given before a page start, as in "lines 3-4 of page 3". They're looked
// for from the offset `from`.
pub fn lines_before(text: Str, from: Int, page: Int) -> Int? {
  var at = from, start: Int? = none, has_number = false
  while at < page {
    token = token_at(text, at)
    if line_words.has(token.lower_ascii()) {
      (start, has_number) = (at, false)
    } else if is_number(token) {
      has_number = true
    } else if token == "." {
      if has_number { start = none }  // It ends a sentence, and not "ll."
    } else if not (token.is_blank() or token == "," or is_link_word(token)) {
      start = none
    }

    at += token.size
  }

  if has_number { start } else { none }
}

// Whether the text has a number that's no part of a date or a time, and isn't a day's or a
// volume's.
pub fn has_a_loose_number(text: Str) -> Bool {
  var at = 0, last_word = ""
  while at < text.size {
    token = token_at(text, at)
    if dates.after_any_date(text, at) is some(end) {
      at = end
    } else if references.reference_from(text, at) is some(time) and time.is_certainly_a_time(text) {
      at = time.end()
    } else {
      if is_number(token) and not volume_words.has(last_word) { return true }
      if is_number(token) or is_word(token) { last_word = token.lower_ascii() }
      at += token.size
    }
  }

  false
}
