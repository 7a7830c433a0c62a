// Finds the quotations in a draft, and the citation that goes with each.
import unicode
import ./antecedents { Antecedents }
import ./brackets { Clause }
import ./day_names { DayName }
import ./extent
import ./marks
import ./mentions { Mention, Stretch }
import ./pages { Warning }
import ./placing
import ./references { Reference, Target }
import ./short_forms

// `start` and `end` are the byte offsets of the quotation with its marks.
pub data Quotation {
  text: Text,
  start: Int,
  end: Int,
  file_line: Int,
  reference: Reference? = none,
  cited_as: Text = "",             // that citation as it's written, from its "Id." or its day
  listed_with: List<Target> = [],  // the other citations that are given along with that one
  quoted_with: List<Text> = [],    // the quotations beside it that have no citation of their own
  has_prose_before_citation: Bool = false,
  shares_its_day: Bool = false,         // its citation's "Day 2" is another citation's too
  is_apart_from_its_day: Bool = false,  // or may be no part of it, as in "day 2 of the trip, 4:3"
  repeated_at: Int? = none,             // where an "Id." relies on its citation's pages and lines
  may_cite_another: Bool = false,       // its "Id." may refer back to a citation that isn't read
}

pub data Draft { quotations: List<Quotation>, warnings: List<Warning> }

// With one mark missing, every later quotation would be turned inside out.
pub data UnpairedMark { file_line: Int }

// Quotations inside another are part of it.
fn find_quotations(draft: Str) -> List<Quotation> {
  var found = List<Quotation>(), file_line = 1, depth = 0
  var start = 0, text_start = 0, start_line = 0
  for (at, c) in unicode.char_indices(draft) {
    if c == '\n' { file_line += 1 }
    match marks.mark_at(draft, at, c, depth) else continue {
      :opening => {
        if depth == 0 {
          (start, text_start, start_line) = (at, at + c.utf8_size(), file_line)
        }

        depth += 1
      }
      :closing => {
        if depth == 0 { fail UnpairedMark { file_line } }
        depth -= 1
        if depth == 0 {
          found.push(Quotation {
            text: draft[text_start..at],
            start,
            end: at + c.utf8_size(),
            file_line: start_line,
          })
        }
      }
    }
  }

  if depth > 0 { fail UnpairedMark { file_line: start_line } }
  found
}

// Gives out the mentions in the stretch before the quotation at `next`, and returns those left
// over. One that isn't a citation is given out too, or its quotation would take a citation further
// off.
fn share_out(
  stretch: Stretch,
  quotations: [Quotation],
  edit given: List<Mention?>,
  edit earlier: Antecedents,
  next: Int,
) -> List<Mention> {
  Stretch { text, to, .. } = stretch
  var found = List<Reference>(), left_over = List<Mention>()
  for reference in stretch.references() {
    if placing.is_something_else(stretch, reference) {
      left_over.push(mentions.just(reference))
    } else {
      found.push(reference)
    }
  }

  sorted_out = stretch.sort_out(earlier.read(stretch, stretch.mentions(found)))
  var candidates = copy sorted_out.candidates
  is_for_next = next < given.size
    and candidates.last() is some(last)
    and placing.points_forward(text[last.end..to])
    and not placing.ends_its_sentence(stretch, last)
  if candidates.first() is some(first) and edit given.get(next - 1) is some(previous) {
    (before, rest) = (stretch.text_before(first), text[first.end..to])
    after = if is_for_next and candidates.size == 1 { rest } else { none }
    quoted = quotations[next - 1].text
    is_one_list = first.listed_with.size == candidates.size - 1
    leads_next = is_for_next
      and is_one_list
      and placing.leads_on(before, text[candidates[candidates.size - 1].end..to])
    is_its_own = (placing.is_attached(quoted, before, rest) and not leads_next)
      or placing.points_back(previous is not none, before, after)
    if is_its_own
        and not (placing.turns_elsewhere(before) or placing.ends_in_a_numbered_item(before))
        and not placing.is_in_next_sentence(quoted, before, rest) {
      mention = candidates.remove(0)
      if mention.reading is :other_document and previous is not none {
        left_over.push(mention)
      } else if replace(edit previous, mention) is some(displaced) {
        left_over.push(displaced)
      }
    }
  }

  if is_for_next { given[next] = candidates.pop() }
  left_over + sorted_out.outranked + candidates
}

// The draft with nothing but marks in its quotations, whose brackets and numbers aren't citations.
fn blanked_out(draft: Str, quotations: [Quotation]) -> Text {
  var text = ""
  for quotation in quotations {
    text.add(draft[text.size..quotation.start])
    text.add("\"".repeat(quotation.end - quotation.start))
  }

  text + draft[text.size..]
}

// The uncited quotations that come just before or after the one at `index`, in its sentence.
fn uncited_beside(text: Str, quotations: [Quotation], index: Int) -> List<Text> {
  var found = List<Text>()
  for step in [-1, 1] {
    var at = index + step
    while quotations.get(at) is some(other) and other.reference is none {
      (earlier, later) = (quotations[min(at, at - step)], quotations[max(at, at - step)])
      if placing.has_a_break(text[earlier.end..later.start]) { break }
      found.push(other.text)
      at += step
    }
  }

  found
}

// How many words start in lower case, outside brackets, from one offset of the text to another.
fn count_prose_words(text: Str, clauses: [Clause], from: Int, to: Int) -> Int {
  var prose = ""
  for (at, c) in unicode.char_indices(text[from..to]) {
    is_left_out = c is '–' | '—' or brackets.clause_at(clauses, from + at) is not none
    prose.push_char(if is_left_out { ' ' } else { c })
  }

  unicode.words(prose.replace("--", " ")).count(word => {
    word.char_list().first_where(c => c.is_digit() or unicode.is_letter(c)) is some(first)
      and unicode.is_lower(first)
  })
}

// The days that more than one citation relies on, whether or not those are checked.
fn shared_days(text: Str, clauses: [Clause], days: [DayName], all: [Mention]) -> Set<DayName> {
  var used = Set<DayName>(), shared = Set<DayName>()
  for mention in all {
    if mention.reading is :not_understood {
      shared.extend(
        day_names.days_of_numbers(text, days, mention.start, mention.end, mention.clause)
      )
    }

    day = mention.reference()?.day else continue

    // The 4:1 of "Day 1, 3:2, 4:1" names no day outside brackets, but a reader would give it one.
    heads_a_list = mention.clause is none and mention.listed_with.any(other => other.day is none)
    if heads_a_list or used.has(day) { shared.add(day) }
    used.add(day)
  }

  // The 4/1 of "(Day 1/3/2; 4/1)" isn't read as a citation at all.
  for clause in clauses {
    own = text[clause.start..clause.end]
    if not (own.has('/') and extent.has_a_loose_number(own)) { continue }
    relied_on = day_names.days_of_numbers(text, days, clause.start, clause.end, clause)
    shared.extend(relied_on.filter(day => day.end < clause.start))
  }

  shared
}

// A no-break space stays as it's written. Control characters are escaped when a warning is printed.
fn unwrapped(text: Str) -> Text { text.words().list().join(" ") }

fn shown_whole(draft: Str, mention: Mention, reason: Str) -> (Int, Text) {
  (start, end) = mention.whole()
  written = draft[start..end].trim_start()
  (end - written.size, "{unwrapped(written)} {reason}, so it isn't checked")
}

// Where the mention's warning points to, and what it says.
fn why_unchecked(draft: Str, mention: Mention) -> (Int, Text) {
  match mention.reading {
    :citation(reference) => {
      is_short = reference.referral is not none
      start = if is_short or reference.style == :slashed {
        reference.opening()
      } else {
        reference.start
      }

      written = unwrapped(draft[start..reference.end()])
      message = if reference.looks_like_a_time() and not is_short {
        "{written} isn't checked. If it's a citation and not a time, write (Tr. {written}) after its quotation"
      } else {
        "{written} goes with no quotation in double quotation marks, so it isn't checked"
      }

      (start, message)
    }
    :other_document => shown_whole(draft, mention, "is taken for another document's page")
    :not_understood => shown_whole(draft, mention, "isn't understood as a citation")
  }
}

// Unless it `reads_days`, no citation has a day.
pub fn read(draft: Str, reads_days: Bool = false) -> Draft {
  var quotations = find_quotations(draft), unchecked = List<Mention>()
  var given = List<Mention?>.filled(quotations.size, none)
  var earlier = Antecedents()
  unquoted = blanked_out(draft, quotations)
  clauses = brackets.find_clauses(unquoted)
  forms = short_forms.find_forms(draft, unquoted, clauses)
  text = short_forms.masked(unquoted, forms)
  days = if reads_days { day_names.find_names(text) } else { [] }
  for next in 0..=quotations.size {
    from = quotations.get(next - 1)?.end else 0
    to = quotations.get(next)?.start else draft.size
    stretch = Stretch { text, unmasked: unquoted, clauses, days, forms, from, to }
    unchecked.append(share_out(stretch, quotations, edit given, edit earlier, next))
  }

  shared = shared_days(text, clauses, days, given.filter_map(mention => mention) + unchecked)
    .union(earlier.shared_days)
  for index in 0..given.size {
    mention = given[index] else continue
    quotations[index].reference = mention.reference()
    quotations[index].listed_with = mention.listed_with
    quotations[index].shares_its_day = mention.reference()?.day is some(day) and shared.has(day)
    if mention.reference() is none { unchecked.push(mention) }
  }

  for index in 0..quotations.size {
    reference = quotations[index].reference else continue
    (end, cited_at) = (quotations[index].end, reference.opening())
    quotations[index].cited_as = draft[cited_at..reference.end()]
    quotations[index].repeated_at = earlier.repeats.get(reference.start)
    quotations[index].is_apart_from_its_day = reference.referral is none
      and reference.day is some(day)
      and not day.leads(text, reference.page_start(text))
    quotations[index].may_cite_another = earlier.doubted.has(reference.start)
    quotations[index].quoted_with = uncited_beside(text, quotations, index)
    quotations[index].has_prose_before_citation =
      end <= cited_at and count_prose_words(text, clauses, end, cited_at) >= placing.min_prose_words
  }

  var reasons = unchecked.map(mention => why_unchecked(draft, mention)).sorted()
  reasons.dedup()
  var warnings = List<Warning>(), file_line = 1, counted_to = 0
  for (start, message) in reasons {
    file_line += draft[counted_to..start].count("\n")
    counted_to = start
    warnings.push(Warning { file_line, message })
  }

  Draft { quotations, warnings }
}
