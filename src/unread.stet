// Notices the citations that aren't read at all, so that an "Id." never refers back past one.
import ./brackets { Clause }
import ./dates
import ./day_names
import ./documents
import ./extent
import ./owners
import ./prose { after_spaces, is_number, token_at }

const paragraph_marks: List<Str> = ["para", "paras", "paragraph", "paragraphs", "¶", "§"]

// As in "para. 12" and "Berg Statement at 6". The text before `from` isn't looked at.
fn is_a_pinpoint(text: Str, from: Int, at: Int) -> Bool {
  token = token_at(text, at)
  is_a_mark = paragraph_marks.has(token.lower_ascii())
  if not (is_a_mark or token == "at") { return false }
  start = after_spaces(text, text.skip(at + token.size, "."))
  number = token_at(text, start)
  is_number(number)
    and text.get(start + number.size) != ':'
    and (is_a_mark or documents.named_at_end(text[from..at], false) is not none)
}

// As in "Day 2, 4/3" and "(Day 2, 9 June, 4:15)", whose place may have been taken for a time.
fn is_a_day_and_place(text: Str, at: Int, clause: Clause?) -> Bool {
  day = day_names.name_at(text, at) else return false
  if clause is none {
    next = day_names.after_links(text, day.end)
    return is_number(token_at(text, next)) and dates.after_any_date(text, next) is none
  }

  extent.has_a_loose_number(text[day.end..min(clause?.end else text.size, text.size)])
}

// Whether the text seems to cite something, from the offset `from` on. It has no mention there.
pub fn cites_something(text: Str, clauses: [Clause], from: Int) -> Bool {
  var at = from
  while at < text.size {
    clause = brackets.clause_at(clauses, at)
    names_a_document = clause is some(own)
      and own.start == at
      and owners.cites_another_unread(text[at..min(own.end, text.size)])
    if names_a_document or is_a_pinpoint(text, from, at) or is_a_day_and_place(text, at, clause) {
      return true
    }

    at += token_at(text, at).size
  }

  false
}
