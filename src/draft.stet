// Finds the quotations in a draft, and the citation that goes with each.
import ./antecedents { Antecedents }
import ./brackets
import ./company { Company, Surroundings }
import ./day_names
import ./lookalikes
import ./marks { Quoted }
import ./mentions { Mention, Mentions, Stretch }
import ./owners { Owners }
import ./pages { Warning }
import ./placing { Pairing }
import ./references { Reference }
import ./short_forms

pub type Quotation {
  pub readonly text: Text,
  pub readonly file_line: Int,
  pub readonly reference: Reference? = none,
  pub readonly cited_as: Text = "",  // that citation as it's written, from its "Id." or its day
  pub readonly company: Company = Company {},
}
  // The day that an "Id." takes is another citation's too.
  claim if @reference is some(own) and own.referral is not none and own.day is not none {
    @company.shares_its_day
  }

pub data Draft { quotations: List<Quotation>, warnings: List<Warning> }

// The stretch's mentions, which come next after those that `antecedents` has read.
fn mentions_in(stretch: Stretch, owners: Owners, edit antecedents: Antecedents) -> Mentions {
  var found = List<Reference>(), times_and_ratios = List<Mention>()
  for reference in stretch.references() {
    if lookalikes.is_a_time_or_ratio(stretch, owners, reference) {
      times_and_ratios.push(mentions.just(reference))
    } else {
      found.push(reference)
    }
  }

  var all = stretch.sort_out(antecedents.read(stretch, owners, stretch.mentions(owners, found)))
  all.set_aside.append(times_and_ratios)
  all
}

// The draft with nothing but marks in its quotations, whose brackets and numbers aren't citations.
fn blanked_out(draft: Str, quotations: [Quoted]) -> Text {
  var text = ""
  for quotation in quotations {
    text.add(draft[text.size..quotation.start])
    text.add("\"".repeat(quotation.end - quotation.start))
  }

  text + draft[text.size..]
}

// A no-break space stays as it's written. Control characters are escaped when a warning is printed.
fn unwrapped(text: Str) -> Text { text.words().list().join(" ") }

fn shown_whole(draft: Str, mention: Mention, reason: Str) -> (Int, Text) {
  (start, end) = mention.whole()
  written = draft[start..end].trim_start()
  (end - written.size, "{unwrapped(written)} {reason}, so it isn't checked")
}

// Where the mention's warning points to, and what it says.
fn why_unchecked(draft: Str, mention: Mention) -> (Int, Text) {
  match mention.reading {
    :citation(reference) => {
      is_short = reference.referral is not none
      start = if is_short or reference.style == :slashed {
        reference.opening()
      } else {
        reference.start
      }

      written = unwrapped(draft[start..reference.end()])
      message = if reference.looks_like_a_time() and not is_short {
        "{written} isn't checked. If it's a citation and not a time, write (Tr. {written}) after its quotation"
      } else {
        "{written} goes with no quotation in double quotation marks, so it isn't checked"
      }

      (start, message)
    }
    :other_document => shown_whole(draft, mention, "is taken for another document's page")
    :not_understood => shown_whole(draft, mention, "isn't understood as a citation")
  }
}

// One warning for each mention that isn't checked, in order.
fn warnings_on(draft: Str, unchecked: [Mention]) -> List<Warning> {
  var reasons = unchecked.map(mention => why_unchecked(draft, mention)).sorted()
  reasons.dedup()
  var warnings = List<Warning>(), file_line = 1, counted_to = 0
  for (start, message) in reasons {
    file_line += draft[counted_to..start].count("\n")
    counted_to = start
    warnings.push(Warning { file_line, message })
  }

  warnings
}

fn quotation_at(draft: Str, around: Surroundings, index: Int) -> Quotation {
  Pairing { quoted: Quoted { text, file_line, .. }, mention } = around.quotations[index]
  reference = mention?.reference() else return Quotation { text, file_line }
  Quotation {
    text,
    file_line,
    reference,
    cited_as: draft[reference.opening()..reference.end()],
    company: around.company_of(index, reference),
  }
}

// Unless it `reads_days`, no citation has a day.
pub fn read(draft: Str, reads_days: Bool = false) -> Draft {
  all_quoted = marks.find_quoted(draft)
  unquoted = blanked_out(draft, all_quoted)
  clauses = brackets.find_clauses(unquoted)
  forms = short_forms.find_forms(draft, unquoted, clauses)
  text = short_forms.masked(unquoted, forms)
  days = if reads_days { day_names.find_names(text) } else { [] }
  var quotations = all_quoted.map(quoted => Pairing { quoted }), left_over = List<Mention>()
  var antecedents = Antecedents()
  for next in 0..=quotations.size {
    from = quotations.get(next - 1)?.quoted.end else 0
    to = quotations.get(next)?.quoted.start else draft.size
    stretch = Stretch { text, clauses, days, forms, from, to }
    owners = Owners { stretch, as_written: unquoted }
    Mentions { candidates, set_aside } = mentions_in(stretch, owners, edit antecedents)
    left_over.append(set_aside + placing.share_out(stretch, candidates, edit quotations, next))
  }

  taken = quotations.filter_map(pairing => pairing.mention)
  shared_days =
    company.shared_days(text, clauses, days, taken + left_over).union(antecedents.shared_days)
  around = Surroundings { text, clauses, quotations, shared_days, antecedents }
  Draft {
    quotations: List.filled_by(quotations.size, index => quotation_at(draft, around, index)),
    warnings: warnings_on(draft, left_over + taken.filter(mention => mention.reference() is none)),
  }
}
