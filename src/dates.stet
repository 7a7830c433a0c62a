// Recognizes the dates in a draft, so that their numbers aren't taken for pages or lines.
import ./prose { after_spaces }

const digits = ascii_set_where(c => c is '0'..='9')
const separators = ascii_set("/.-")
const figure_bytes = ascii_set("0123456789/.-")
const letters = ascii_set_where(c => c is 'a'..='z' | 'A'..='Z')

const months: List<Str> = [
  "january", "february", "march", "april", "may", "june", "july", "august", "september", "october",
  "november", "december",
]

const ordinals: List<Str> = ["st", "nd", "rd", "th"]
const day_links: List<Str> = ["-", "–", "/", " and ", " to ", " & "]
const month_links: List<Str> = [" of", "-", "/"]
const year_links: List<Str> = [",", "-", "/"]

// Each of these readers takes an offset, and returns the offset after what it read.
fn after_any(text: Str, at: Int, choices: [Str]) -> Int? {
  at + (try choices.first_where(choice => text[at..].starts_with(choice))).size
}

fn after_link(text: Str, at: Int, links: [Str]) -> Int {
  after_spaces(text, after_any(text, at, links) else at)
}

// A number that doesn't start a page and line.
fn after_number(text: Str, at: Int) -> Int? {
  end = text.skip(at, digits)
  has_line = text.get(end) == ':' and text.skip(end + 1, digits) > end + 1
  if end == at or has_line { none } else { end }
}

fn after_day(text: Str, at: Int) -> Int? {
  end = try after_number(text, at)
  after_any(text, end, ordinals) else end
}

fn after_year(text: Str, at: Int) -> Int? {
  start = after_link(text, at, year_links)
  if after_number(text, start) == start + 4 { start + 4 } else { none }
}

// A month's name, in full or shortened, and the full stop of a short one if the date goes on.
fn after_month(text: Str, at: Int) -> Int? {
  end = text.skip(at, letters)
  name = text[at..end].lower_ascii()
  month = try months.first_where(month => {
    name == month or name == month[..3] or (name == "sept" and month == "september")
  })

  // These are verbs too, as in "page 4 may show".
  if text[at..end] is "may" | "mar" | "march" and after_year(text, end) is none { return none }
  goes_on = text.get(end) == '.' and after_day(text, after_spaces(text, end + 1)) is not none
  if name != month and goes_on { end + 1 } else { end }
}

// "9 June 2026", "9th of June" or "9-10 June".
fn after_day_and_month(text: Str, at: Int) -> Int? {
  first = try after_day(text, at)
  last = after_day(text, after_any(text, first, day_links) else first) else first
  end = try after_month(text, after_link(text, last, month_links))
  after_year(text, end) else end
}

// "June 9, 2026" or "June 2026".
fn after_month_and_day(text: Str, at: Int) -> Int? {
  end = try after_day(text, after_spaces(text, try after_month(text, at)))
  after_year(text, end) else end
}

// Where the date that starts at this offset ends.
pub fn after_date(text: Str, at: Int) -> Int? {
  after_day_and_month(text, at) else after_month_and_day(text, at)
}

// The same, for one that may be all in figures, as "9/6/2026" and "2026-06-09" are.
pub fn after_any_date(text: Str, at: Int) -> Int? {
  figures = text[at..text.skip(at, figure_bytes)].trim_end_chars(separators)
  is_in_figures =
    figures.split_in(separators).map(part => part.size) is [1 | 2, 1 | 2, 4] | [4, 1 | 2, 1 | 2]
  if is_in_figures { at + figures.size } else { after_date(text, at) }
}

pub fn without_dates(text: Str) -> Text {
  var kept = "", copied_to = 0
  for at, byte in text.bytes {
    is_word_start = (byte.is_digit() or byte.is_letter())
      and not (at > 0 and (text[at - 1].is_digit() or text[at - 1].is_letter()))
    if at >= copied_to and is_word_start and after_date(text, at) is some(end) {
      kept.add(text[copied_to..at])
      copied_to = end
    }
  }

  kept + text[copied_to..]
}

test "a date has its month's name before its day or after it" {
  date =
    each("9 June", "9th of JUNE, 2026", "9-10 Sept. 2026", "9 may 2026", "Jun. 9, 2026", "May 2026")
  expect without_dates("(Tr. {date}, 4:3)") == "(Tr. , 4:3)"
}

test "other words after a number don't make it a date" {
  text = each("page 4 may show", "4 Marine", "4 decks", "4. June said", "4\n\nJune", "June 4:3")
  expect without_dates(text) == text
}
