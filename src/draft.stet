// Finds the quotations in a draft, and the citation that goes with each.
import unicode
import ./dates
import ./pages { Warning }
import ./references { Reference }

// `start` and `end` are the byte offsets of the quotation with its marks.
pub data Quotation {
  text: Text,
  start: Int,
  end: Int,
  file_line: Int,
  reference: Reference? = none,
}

pub data Draft { quotations: List<Quotation>, warnings: List<Warning> }

// With one mark missing, every later quotation would be turned inside out.
pub data UnpairedMark { file_line: Int }

type Mark = opening | closing

// A straight mark opens or closes according to what's around it.
fn mark_at(draft: Str, at: Int, c: Char, is_inside: Bool) -> Mark? {
  if c == '“' { return :opening }
  if c is not '"' | '”' { return none }
  before = draft[..at].last_bytes(4).char_list().last() else ' '
  after = draft[at + c.utf8_size()..].first_bytes(4).char_list().first() else ' '
  if before.is_digit() and not is_inside { return none }  // inches, as in 5" mesh
  if c == '”' { return :closing }
  starts_a_word = before.is_space() or before is '(' | '[' | '\u{feff}'
  if is_inside {
    if starts_a_word and (after.is_digit() or unicode.is_letter(after)) {
      :opening
    } else {
      :closing
    }
  } else if starts_a_word or not after.is_space() {
    :opening
  } else {
    :closing
  }
}

// Quotations inside another are part of it.
fn find_quotations(draft: Str) -> List<Quotation> {
  var found = List<Quotation>(), file_line = 1, depth = 0
  var start = 0, text_start = 0, start_line = 0
  for (at, c) in unicode.char_indices(draft) {
    if c == '\n' { file_line += 1 }
    match mark_at(draft, at, c, depth > 0) else continue {
      :opening => {
        if depth == 0 {
          (start, text_start, start_line) = (at, at + c.utf8_size(), file_line)
        }

        depth += 1
      }
      :closing => {
        if depth == 0 { fail UnpairedMark { file_line } }
        depth -= 1
        if depth == 0 {
          found.push(Quotation {
            text: draft[text_start..at],
            start,
            end: at + c.utf8_size(),
            file_line: start_line,
          })
        }
      }
    }
  }

  if depth > 0 { fail UnpairedMark { file_line: start_line } }
  found
}

const punctuation = ascii_set(" \t\r\n.,;:()[]*_|-")
const source_words: List<Text> = ["tr", "transcript", "p", "pp", "page", "pages"]
const lead_in_words: List<Text> = source_words + ["at", "see", "day", "hearing", "vol"]
const abbreviations: List<Text> = ["tr", "p", "pp", "vol", "mr", "mrs", "ms", "dr", "capt", "prof"]

fn bare_words(text: Str) -> List<Str> {
  text.split_in(punctuation).filter(word => word is not "" | "–" | "—")
}

// Whether a sentence or a paragraph ends in this text.
fn has_a_break(text: Str) -> Bool {
  lines = text.split('\n').list()
  if lines.size > 2 and lines[1..lines.size - 1].any(line => line.is_blank()) { return true }
  dates.without_dates(text).words().any(word => {
    word.bytes.last() is some('.' | '?' | '!')
      and not abbreviations.has(word.trim_chars(punctuation).lower_ascii())
  })
}

fn is_in_brackets(before: Str) -> Bool {
  before.bytes.find_last_where(b => b is '(' | '[' | ')' | ']') is some(at)
    and before[at] is '(' | '['
}

// Whether something that looks like a time of day is set out as only a citation would be. `before`
// is the text since the last quotation.
fn is_set_out_as_citation(before: Str) -> Bool {
  words = bare_words(before.cut_last('\n').1 else before).map(word => word.lower_ascii())
  words.is_empty()
    or words.last_items(4).any(word => source_words.has(word))
    or before.trim_end().bytes.last() is some('(' | '[')
    or (is_in_brackets(before) and words.last_items(2).any(word => word is "day" | "see"))
}

// Whether a citation is for the quotation before it. `before` is the text since that quotation, and
// `after` is the text up to the next one, if that might take the citation.
fn points_back(previous: Quotation, before: Str, after: Str?) -> Bool {
  is_on_same_line = not before.has('\n')
  is_bracketed = is_in_brackets(before)
  follows_at_once = bare_words(dates.without_dates(before)).all(word => {
    word != "At" and (lead_in_words.has(word.lower_ascii()) or word.parse_digits(10) is not none)
  })

  if previous.reference is not none { return follows_at_once and is_bracketed and is_on_same_line }
  leads_its_line = after is some(text) and not text.has('\n')
  if follows_at_once and (is_on_same_line or is_bracketed or not leads_its_line) { return true }
  not has_a_break(before)
    and (is_bracketed or after is none or (is_on_same_line and not leads_its_line))
}

// Gives out the citations that stand before the quotation at `next`, and returns those left over.
fn share_out(draft: Str, edit quotations: List<Quotation>, next: Int) -> List<Reference> {
  from = quotations.get(next - 1)?.end else 0
  to = quotations.get(next)?.start else draft.size
  var citations = List<Reference>(), left_over = List<Reference>()
  for reference in references.find_references(draft[..to], from) {
    is_citation =
      not reference.looks_like_a_time() or is_set_out_as_citation(draft[from..reference.start])
    if is_citation { citations.push(reference) } else { left_over.push(reference) }
  }

  points_forward = next < quotations.size
    and citations.last() is some(last)
    and not has_a_break(draft[last.end()..to])
  if citations.first() is some(first) and edit quotations.get(next - 1) is some(previous) {
    after = if points_forward and citations.size == 1 { draft[first.end()..to] } else { none }
    if points_back(previous, draft[from..first.start], after) {
      if replace(edit previous.reference, citations.remove(0)) is some(displaced) {
        left_over.push(displaced)
      }
    }
  }

  if points_forward { quotations[next].reference = citations.pop() }
  left_over + citations
}

pub fn read(draft: Str) -> Draft {
  var quotations = find_quotations(draft), left_over = List<Reference>()
  for next in 0..=quotations.size { left_over.append(share_out(draft, edit quotations, next)) }

  var warnings = List<Warning>(), file_line = 1, counted_to = 0
  for reference in left_over.sorted_by(reference => reference.start) {
    file_line += draft[counted_to..reference.start].count("\n")
    counted_to = reference.start
    written = reference.written.words().list().join(" ")
    message = if reference.looks_like_a_time() {
      "{written} isn't checked. If it's a citation and not a time, write (Tr. {written}) after its quotation"
    } else {
      "{written} goes with no quotation in double quotation marks, so it isn't checked"
    }

    warnings.push(Warning { file_line, message })
  }

  Draft { quotations, warnings }
}
