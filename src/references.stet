// Reads the citations that a drafter has written, and writes corrected ones in the same style.
import unicode
import ./citation { Citation, Place }
import ./dates
import ./day_names { DayName }
import ./prose { after_spaces_and_blank_lines }
import ./short_forms { Referral }
import ./vocabulary { line_labels, page_labels, transcript_labels }

pub type Cited = lines(Citation) | pages(first: Int, last: Int)

// What a citation points to. If it names no `day`, that may be in any day's copy.
pub data Target { cited: Cited, day: Int? = none }

pub table Style | page: Str | line: Str | lines: Str {
  numeric       | ""        | ""        | ""
  slashed       | ""        | ""        | ""
  worded        | "page"    | "line"    | "lines"
  abbreviated   | "p."      | "l."      | "ll."
}

// A citation in a draft, which is `written` at the byte offset `start`.
pub data Reference {
  cited: Cited,
  style: Style,
  start: Int,
  written: Text,
  day: DayName? = none,
  referral: Referral? = none,  // if it refers back, its day is an earlier citation's
}

pub fn Reference.end(self) -> Int { @start + @written.size }

pub fn Reference.target(self) -> Target { Target { cited: @cited, day: @day?.number } }

// Where it starts, with its "Id." or its day if it has one.
pub fn Reference.opening(self) -> Int {
  match @referral {
    some(:by_word(form)) => form.start
    some(:further_place) => @start
    none => @day?.start else @start
  }
}

// Whether it might as well be a time of day, as 10:30 or 10:30-11:15 might.
pub fn Reference.looks_like_a_time(self) -> Bool {
  @written.replace("–", "-").replace(" to ", "-").split('-').all(part => {
    part.trim().cut(':') is (hour, some(minute))
      and minute.size == 2
      and hour.parse_digits(10) is some(0..=24)
  })
}

// The text that should stand in its place, for it to cite these lines.
pub fn Reference.rewritten(self, right: Citation) -> Text {
  if @referral is some(:by_word(form)) and form.rest is :alone(_) {
    return form.with_place(right.text())
  }

  dash = if @written.contains("–") { "–" } else { "-" }
  if @style == :numeric { return right.text().replace("-", dash) }
  if @style == :slashed { return right.text().replace("-", dash).replace(":", "/") }
  (first, last, style) = (right.first, right.last, @style)
  text = if first == last {
    "{style.page} {first.page}, {style.line} {first.line}"
  } else if first.page == last.page {
    "{style.page} {first.page}, {style.lines} {first.line}{dash}{last.line}"
  } else {
    "{style.page} {first.page}, {style.line} {first.line} to {style.page} {last.page}, {style.line} {last.line}"
  }

  if @written.starts_with("P") { "P{text[1..]}" } else { text }
}

const digits = ascii_set_where(c => c is '0'..='9')
const dashes: List<Text> = ["--", "-", "–", "—"]
const range_words: List<Text> = dashes + ["to", "through"]
const lead_labels: List<Text> = transcript_labels + page_labels
const commas: List<Text> = [","]
const ands: List<Text> = ["and"]

// Each of these readers takes an offset, and returns what it read and the offset after it.
fn number_at(text: [u8], at: Int) -> (Int, Int)? {
  end = text.skip(at, digits)
  (try text[at..end].parse_digits(10), end)
}

fn word_at(text: [u8], at: Int, choices: [Text]) -> Int? {
  start = after_spaces_and_blank_lines(text, at)
  word =
    try choices.first_where(word => text[start..].first_items(word.size).equals_no_case_ascii(word))
  start + word.size
}

fn number_after(text: [u8], at: Int, choices: [Text]) -> (Int, Int)? {
  number_at(text, after_spaces_and_blank_lines(text, try word_at(text, at, choices)))
}

fn is_date(text: Str, at: Int) -> Bool {
  dates.after_date(text, after_spaces_and_blank_lines(text, at)) is not none
}

fn numeric_place(text: [u8], at: Int, separator: u8 = ':') -> (Place, Int)? {
  (page, after_page) = try number_at(text, at)
  if text.get(after_page) != separator { return none }
  (line, end) = try number_at(text, after_page + 1)
  (Place { page, line }, end)
}

fn worded_place(text: [u8], at: Int) -> (Place, Int)? {
  (page, after_page) = try number_after(text, at, page_labels)
  (line, end) =
    try number_after(text, word_at(text, after_page, commas) else after_page, line_labels)
  (Place { page, line }, end)
}

// The citation that starts with `first`, which ends at `at`. A range may follow.
fn lines_from(first: Place, text: Str, at: Int, style: Style) -> (Cited, Int) {
  is_in_words = style is :worded | :abbreviated
  separator: u8 = if style == :slashed { '/' } else { ':' }
  if word_at(text, at, range_words) is some(after_dash) and not is_date(text, after_dash) {
    rest = after_spaces_and_blank_lines(text, after_dash)

    // On a line of its own, a dash starts the next item of a list.
    is_on_one_line = not text[at..after_dash].has('\n')
    if is_on_one_line
        and (numeric_place(text, rest, separator) else worded_place(text, rest))
          is some((last, end)) {
      return (:lines(Citation { first, last }), end)
    }

    is_range = is_on_one_line and (is_in_words or word_at(text, at, dashes) is not none)
    if is_range
        and (number_at(text, rest) else number_after(text, rest, line_labels))
          is some((line, end)) {
      return (:lines(Citation { first, last: Place { page: first.page, line } }), end)
    }
  }

  if is_in_words
      and word_at(text, at, ands) is some(after_and)
      and not is_date(text, after_and)
      and number_after(text, at, ands) is some((line, end))
      and line - 1 == first.line {
    return (:lines(Citation { first, last: Place { page: first.page, line } }), end)
  }

  (:lines(Citation { first, last: first }), at)
}

// "12" or "12-13", as pages with no lines.
fn pages_at(text: Str, at: Int) -> (Cited, Int)? {
  (first, after_first) = try number_at(text, at)
  if text.get(after_first) == ':' and number_at(text, after_first + 1) is not none { return none }
  line = text.bytes[..after_first + text[after_first..].find_or_end('\n')]
  (last, end) = number_after(line, after_first, range_words) else (first, after_first)
  if is_date(text, at) or is_date(text, text[..end].trim_end_chars(digits).size) { return none }
  (:pages(first, last), end)
}

fn reference_at(draft: Str, at: Int) -> Reference? {
  text = draft.bytes
  style: Style = if text[at..].first_items(4).equals_no_case_ascii("page") {
    :worded
  } else {
    :abbreviated
  }

  if numeric_place(text, at) is some((first, after)) {
    (cited, end) = lines_from(first, draft, after, :numeric)
    return Reference { cited, style: :numeric, start: at, written: draft[at..end] }
  }

  if worded_place(text, at) is some((first, after)) {
    (cited, end) = lines_from(first, draft, after, style)
    return Reference { cited, style, start: at, written: draft[at..end] }
  }

  if word_at(text, at, page_labels) is some(after_word) {
    (cited, end) = try pages_at(draft, after_spaces_and_blank_lines(text, after_word))
    return Reference { cited, style, start: at, written: draft[at..end] }
  }

  start = after_spaces_and_blank_lines(text, try word_at(text, at, transcript_labels))
  (cited, end) = try pages_at(draft, start)
  Reference { cited, style: :numeric, start, written: draft[start..end] }
}

// The "4/3" of "Day 2/4/3".
fn slashed_reference_at(draft: Str, at: Int, days: [DayName]) -> Reference? {
  if draft.get(at - 1) != '/' { return none }
  if days.get(days.partition_point(day => day.end < at - 1))?.end != at - 1 { return none }
  (first, after) = try numeric_place(draft, at, '/')
  (cited, end) = lines_from(first, draft, after, :slashed)
  Reference { cited, style: :slashed, start: at, written: draft[at..end] }
}

// The reference that starts at this offset, or just after a "Tr." or "p." that does.
pub fn reference_from(draft: Str, at: Int) -> Reference? {
  if reference_at(draft, at) is some(reference) { return reference }
  reference_at(draft, after_spaces_and_blank_lines(draft, try word_at(draft, at, lead_labels)))
}

// Where it starts, with any "Tr." or "p." before it.
pub fn Reference.lead(self, draft: Str) -> Int {
  before = unicode.split_suffix_where(draft[..@start], c => c.is_space()).0.bytes
  word = lead_labels.first_where(word => {
    before.last_items(word.size).equals_no_case_ascii(word)
      and before.get(before.size - word.size - 1) is not some('a'..='z' | 'A'..='Z')
  }) else return @start

  before.size - word.size
}

// Where its page starts, which is at the "p." of "p. 4:3".
pub fn Reference.page_start(self, draft: Str) -> Int {
  lead = @lead(draft)
  if word_at(draft, lead, page_labels) is none { @start } else { lead }
}

// "10:30 am" is certainly a time, and so is "10:30:15" unless it follows "Tr."
pub fn Reference.is_certainly_a_time(self, draft: Str) -> Bool {
  after = draft[@end()..]
  next_word = (after.first_bytes(8).words().first() else "").trim_end_chars(ascii_set(".,;:)"))
  has_seconds = after.starts_with(":") and number_at(after.bytes, 1) is some((_, 3))
  @looks_like_a_time()
    and (next_word.lower_ascii() is "am" | "pm" | "a.m" | "p.m" | "hours" | "hrs" | "utc" | "gmt"
      or (has_seconds and @lead(draft) == @start))
}

// The citations from the offset `from` to the end of the text, in order. One that's written with
// slashes has to follow one of `days`.
pub fn find_references(draft: Str, from: Int, days: [DayName] = []) -> List<Reference> {
  var found = List<Reference>(), at = from
  while at < draft.size {
    is_word_start = (draft[at].is_digit() or draft[at].is_letter())
      and not (at > 0 and (draft[at - 1].is_digit() or draft[at - 1].is_letter()))
    if is_word_start
        and (slashed_reference_at(draft, at, days) else reference_at(draft, at))
          is some(reference) {
      at = reference.end()
      if not reference.is_certainly_a_time(draft) { found.push(reference) }
    } else {
      at += 1
    }
  }

  found
}
