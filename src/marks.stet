// Finds what a draft quotes, by deciding which of its double quotation marks open or close a
// quotation.
import unicode
import ./brackets
import ./day_names
import ./letters { first_char, last_char }
import ./lookalikes
import ./mentions { Stretch }
import ./owners { Owners }
import ./short_forms

const word_breaks = ascii_set_where(c => c is not 'a'..='z' | 'A'..='Z' | '.')

type Mark = opening | closing

// The characters on each side of the mark `c`.
fn neighbors(draft: Str, at: Int, c: Char) -> (Char, Char) {
  before = last_char(draft[..at]) else ' '
  after = first_char(draft[at + c.utf8_size()..]) else ' '
  (before, after)
}

// Whether a mark seems to open a quotation, where it isn't known whether one is open already.
fn seems_to_open(draft: Str, at: Int, c: Char) -> Bool {
  if c != '"' { return c == '“' }
  (before, after) = neighbors(draft, at, c)
  if before.is_digit() or after.is_space() { return false }
  is_set_off = before.is_space() or before is '(' | '[' | '-' | '–' | '—' | '/' | ':' | '*' | '_'
  is_punctuated = after is '.' | ',' | ';' | ')' | ']' | '/' | '—'
    and not draft[at + 1..].first_bytes(6).replace(" ", "").starts_with("...")
  unicode.is_letter(after) or (is_set_off and not is_punctuated)
}

// Whether the text between two marks has a "Tr.", an "Id." or a citation in brackets.
fn has_a_citation(text: Str) -> Bool {
  // The brackets may have opened before the first mark, or may close after the second.
  clauses = brackets.find_clauses("{text})")
  days = day_names.find_names(text)
  stretch = Stretch { text, clauses: [], days, forms: [], from: 0, to: text.size }
  owners = Owners { stretch, as_written: text }
  text.split_in(word_breaks).any(word => word.lower_ascii().starts_with("tr."))
    or not short_forms.find_forms(text, text, []).is_empty()
    or stretch.references().any(reference => {
      (brackets.clause_at(clauses, reference.start) is not none
          or not brackets.stays_open(text[reference.end()..]))
        and not lookalikes.is_a_time_or_ratio(stretch, owners, reference)
    })
}

// Whether the paragraph closes `depth` quotations from this offset on, before it opens or cites
// any.
fn closes_later(draft: Str, from: Int, depth: Int) -> Bool {
  var open = depth, at = from, since = from, is_line_blank = false
  for c in draft[from..].chars {
    if c == '\n' and is_line_blank { break }
    is_line_blank = c == '\n' or (is_line_blank and c.is_space())
    if c is '"' | '“' | '”' {
      if seems_to_open(draft, at, c) or has_a_citation(draft[since..at]) { break }
      (open, since) = (open - 1, at + c.utf8_size())
      if open == 0 { return true }
    }

    at += c.utf8_size()
  }

  false
}

// A straight mark opens or closes according to what's around it. `depth` is how many quotations
// are open.
fn mark_at(draft: Str, at: Int, c: Char, depth: Int) -> Mark? {
  if c == '“' { return :opening }
  if c is not '"' | '”' { return none }
  (before, after) = neighbors(draft, at, c)
  is_inside = depth > 0

  // Inches or seconds, as in 5" mesh.
  if before.is_digit() and (not is_inside or closes_later(draft, at + c.utf8_size(), depth)) {
    return none
  }

  if c == '”' { return :closing }
  starts_a_word = before.is_space() or before is '(' | '[' | '\u{feff}'
  if is_inside {
    if starts_a_word and (after.is_digit() or unicode.is_letter(after)) {
      :opening
    } else {
      :closing
    }
  } else if starts_a_word or not after.is_space() {
    :opening
  } else {
    :closing
  }
}

// The `text` between two marks. With them, it fills the bytes from `start` to `end`.
pub data Quoted { text: Text, start: Int, end: Int, file_line: Int }

// With one mark missing, every later quotation would be turned inside out.
pub data UnpairedMark { file_line: Int }

// Quotations inside another are part of it.
pub fn find_quoted(draft: Str) -> List<Quoted> {
  var found = List<Quoted>(), file_line = 1, depth = 0
  var start = 0, text_start = 0, start_line = 0
  for (at, c) in unicode.char_indices(draft) {
    if c == '\n' { file_line += 1 }
    match mark_at(draft, at, c, depth) else continue {
      :opening => {
        if depth == 0 {
          (start, text_start, start_line) = (at, at + c.utf8_size(), file_line)
        }

        depth += 1
      }
      :closing => {
        if depth == 0 { fail UnpairedMark { file_line } }
        depth -= 1
        if depth == 0 {
          found.push(Quoted {
            text: draft[text_start..at],
            start,
            end: at + c.utf8_size(),
            file_line: start_line,
          })
        }
      }
    }
  }

  if depth > 0 { fail UnpairedMark { file_line: start_line } }
  found
}
