// Looks at a text's first or last character. The text may be most of a long draft, so these never
// go through the rest of it.
import unicode

pub fn first_char(text: Str) -> Char? {
  var rest = text
  rest.next_char()
}

pub fn last_char(text: Str) -> Char? {
  var rest = text
  rest.next_back()
}

pub fn starts_with_capital(text: Str) -> Bool {
  first_char(text) is some(c) and unicode.is_upper(c)
}

pub fn starts_in_lower_case(text: Str) -> Bool {
  first_char(text) is some(c) and unicode.is_lower(c)
}

test "a character may have several bytes, and an empty text has none" {
  expect first_char("Øy’") == 'Ø' and last_char("Øy’") == '’'
  expect first_char("") == none and last_char("") == none
}

test "only a letter has a case" {
  expect starts_with_capital("Øy") and starts_in_lower_case("øY")
  text = each("", "2nd", " A", "(a)")
  expect not (starts_with_capital(text) or starts_in_lower_case(text))
}
