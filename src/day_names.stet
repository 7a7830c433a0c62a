// Finds where a draft names a day of the hearing, and which of those names a citation has.
import unicode
import ./brackets { Clause }
import ./dates
import ./letters { last_char }
import ./prose { after_spaces, token_at }

// A "Day 2" that fills the bytes from `start` to `end`. It ends with `digits`.
pub data DayName { number: Int, digits: Text, start: Int, end: Int }

pub fn name_at(text: Str, start: Int) -> DayName? {
  if not text.bytes[start..].first_items(3).equals_no_case_ascii("day") { return none }
  if last_char(text[..start]) is some(c) and unicode.is_letter(c) { return none }
  at = after_spaces(text, start + 3)
  digits = token_at(text, at)
  (number, end) = (try digits.parse_digits(10), at + digits.size)

  // The number may be a date's, or the page of a citation, as in "that day 4:3".
  is_a_page = at > start + 3 and text.get(end) == ':' and text.get(end + 1) is some('0'..='9')
  if is_a_page or dates.after_any_date(text, at) is not none { return none }
  DayName { number, digits, start, end }
}

pub fn find_names(text: Str) -> List<DayName> {
  var found = List<DayName>()
  for at in 0..text.size {
    if name_at(text, at) is some(name) { found.push(name) }
  }

  found
}

// Passes over spaces, commas, slashes and "Tr."
pub fn after_links(text: Str, at: Int) -> Int {
  var end = after_spaces(text, at)
  while [",", "/", "tr."].first_where(
    link => text.bytes[end..].first_items(link.size).equals_no_case_ascii(link)
  ) is some(link) {
    end = after_spaces(text, end + link.size)
  }

  end
}

// The day of a citation that starts at the offset `at`, which may be in a bracketed `clause`.
pub fn day_at(text: Str, names: [DayName], at: Int, clause: Clause?) -> DayName? {
  name = try names.get(names.partition_point(name => name.end <= at) - 1)
  is_in_reach = if clause is some(own) {
    own.pair < name.start
  } else {
    after_links(text, name.end) == at
  }

  if is_in_reach { name } else { none }
}

// The day of each number from one offset to another, for a citation that can't be read.
pub fn days_of_numbers(
  text: Str,
  names: [DayName],
  from: Int,
  to: Int,
  clause: Clause?,
) -> List<DayName> {
  var found = List<DayName>()
  for at in from..to {
    ends_a_number = text[at].is_digit() and text.get(at + 1) is not some('0'..='9')
    if ends_a_number and day_at(text, names, at + 1, clause) is some(day) { found.push(day) }
  }

  found
}

// Whether it's the first part of the citation at this offset, as in "Day 2, 4:3" and "Day 2 (Berg),
// 4:3".
pub fn DayName.leads(self, text: Str, at: Int) -> Bool {
  next = after_links(text, @end)
  if next >= at or text[next] is not '(' | '[' { return next == at }
  text[next..at].find_in(ascii_set(")]")) is some(size) and after_links(text, next + size + 1) == at
}
