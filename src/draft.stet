// Finds the quotations in a draft, and the citation that goes with each.
import ./antecedents { Antecedents }
import ./brackets
import ./company { Company, Surroundings }
import ./day_names
import ./lookalikes
import ./marks { Quoted }
import ./mentions { Mention, Stretch }
import ./pages { Warning }
import ./placing { Pairing }
import ./references { Reference }
import ./short_forms

pub type Quotation {
  pub readonly text: Text,
  pub readonly file_line: Int,
  pub readonly reference: Reference? = none,
  pub readonly cited_as: Text = "",  // that citation as it's written, from its "Id." or its day
  pub readonly company: Company = Company {},
}
  // The day that an "Id." takes is another citation's too.
  claim if @reference is some(own) and own.referral is not none and own.day is not none {
    @company.shares_its_day
  }

pub data Draft { quotations: List<Quotation>, warnings: List<Warning> }

// Gives out the mentions in the stretch before the quotation at `next`, and returns those left
// over. One that isn't a citation is given out too, or its quotation would take a citation further
// off.
fn share_out(
  stretch: Stretch,
  edit quotations: List<Pairing>,
  edit earlier: Antecedents,
  next: Int,
) -> List<Mention> {
  Stretch { text, to, .. } = stretch
  var found = List<Reference>(), left_over = List<Mention>()
  for reference in stretch.references() {
    if lookalikes.is_a_time_or_ratio(stretch, reference) {
      left_over.push(mentions.just(reference))
    } else {
      found.push(reference)
    }
  }

  sorted_out = stretch.sort_out(earlier.read(stretch, stretch.mentions(found)))
  var candidates = copy sorted_out.candidates
  is_for_next = next < quotations.size
    and candidates.last() is some(last)
    and placing.points_forward(text[last.end..to])
    and not placing.ends_its_sentence(stretch, last)
  if candidates.first() is some(first) and edit quotations.get(next - 1) is some(previous) {
    (before, rest) = (stretch.text_before(first), text[first.end..to])
    after = if is_for_next and candidates.size == 1 { rest } else { none }
    quoted = previous.quoted.text
    is_one_list = first.listed_with.size == candidates.size - 1
    leads_next = is_for_next
      and is_one_list
      and placing.leads_on(before, text[candidates[candidates.size - 1].end..to])
    is_its_own = (placing.is_attached(quoted, before, rest) and not leads_next)
      or placing.points_back(previous.mention is not none, before, after)
    if is_its_own
        and not (placing.turns_elsewhere(before) or placing.ends_in_a_numbered_item(before))
        and not placing.is_in_next_sentence(quoted, before, rest) {
      mention = candidates.remove(0)
      if mention.reading is :other_document and previous.mention is not none {
        left_over.push(mention)
      } else if replace(edit previous.mention, mention) is some(displaced) {
        left_over.push(displaced)
      }
    }
  }

  if is_for_next { quotations[next].mention = candidates.pop() }
  left_over + sorted_out.outranked + candidates
}

// The draft with nothing but marks in its quotations, whose brackets and numbers aren't citations.
fn blanked_out(draft: Str, quotations: [Quoted]) -> Text {
  var text = ""
  for quotation in quotations {
    text.add(draft[text.size..quotation.start])
    text.add("\"".repeat(quotation.end - quotation.start))
  }

  text + draft[text.size..]
}

// A no-break space stays as it's written. Control characters are escaped when a warning is printed.
fn unwrapped(text: Str) -> Text { text.words().list().join(" ") }

fn shown_whole(draft: Str, mention: Mention, reason: Str) -> (Int, Text) {
  (start, end) = mention.whole()
  written = draft[start..end].trim_start()
  (end - written.size, "{unwrapped(written)} {reason}, so it isn't checked")
}

// Where the mention's warning points to, and what it says.
fn why_unchecked(draft: Str, mention: Mention) -> (Int, Text) {
  match mention.reading {
    :citation(reference) => {
      is_short = reference.referral is not none
      start = if is_short or reference.style == :slashed {
        reference.opening()
      } else {
        reference.start
      }

      written = unwrapped(draft[start..reference.end()])
      message = if reference.looks_like_a_time() and not is_short {
        "{written} isn't checked. If it's a citation and not a time, write (Tr. {written}) after its quotation"
      } else {
        "{written} goes with no quotation in double quotation marks, so it isn't checked"
      }

      (start, message)
    }
    :other_document => shown_whole(draft, mention, "is taken for another document's page")
    :not_understood => shown_whole(draft, mention, "isn't understood as a citation")
  }
}

// One warning for each mention that isn't checked, in order.
fn warnings_on(draft: Str, unchecked: [Mention]) -> List<Warning> {
  var reasons = unchecked.map(mention => why_unchecked(draft, mention)).sorted()
  reasons.dedup()
  var warnings = List<Warning>(), file_line = 1, counted_to = 0
  for (start, message) in reasons {
    file_line += draft[counted_to..start].count("\n")
    counted_to = start
    warnings.push(Warning { file_line, message })
  }

  warnings
}

fn quotation_at(draft: Str, around: Surroundings, index: Int) -> Quotation {
  Pairing { quoted: Quoted { text, file_line, .. }, mention } = around.quotations[index]
  reference = mention?.reference() else return Quotation { text, file_line }
  Quotation {
    text,
    file_line,
    reference,
    cited_as: draft[reference.opening()..reference.end()],
    company: around.company_of(index, reference),
  }
}

// Unless it `reads_days`, no citation has a day.
pub fn read(draft: Str, reads_days: Bool = false) -> Draft {
  all_quoted = marks.find_quoted(draft)
  unquoted = blanked_out(draft, all_quoted)
  clauses = brackets.find_clauses(unquoted)
  forms = short_forms.find_forms(draft, unquoted, clauses)
  text = short_forms.masked(unquoted, forms)
  days = if reads_days { day_names.find_names(text) } else { [] }
  var quotations = all_quoted.map(quoted => Pairing { quoted }), left_over = List<Mention>()
  var antecedents = Antecedents()
  for next in 0..=quotations.size {
    from = quotations.get(next - 1)?.quoted.end else 0
    to = quotations.get(next)?.quoted.start else draft.size
    stretch = Stretch { text, unmasked: unquoted, clauses, days, forms, from, to }
    left_over.append(share_out(stretch, edit quotations, edit antecedents, next))
  }

  taken = quotations.filter_map(pairing => pairing.mention)
  shared_days =
    company.shared_days(text, clauses, days, taken + left_over).union(antecedents.shared_days)
  around = Surroundings { text, clauses, quotations, shared_days, antecedents }
  Draft {
    quotations: List.filled_by(quotations.size, index => quotation_at(draft, around, index)),
    warnings: warnings_on(draft, left_over + taken.filter(mention => mention.reference() is none)),
  }
}
