// Checks every quotation of a draft, and reports what was found.
import printf
import unicode
import ./citation { Citation }
import ./company { Company }
import ./days { Among, Days, Site }
import ./draft { Quotation }
import ./edits { Edit }
import ./excerpt { Span }
import ./hearing { Hearing }
import ./nearest { Likeness }
import ./references { Target }
import ./report
import ./search { Fragment }
import ./verdict { Doubt, Verdict }

// Of the places where an ambiguous quotation could be, this many are listed.
const max_listed_places = 10

// A passage of the day at `index` that's like a quotation.
pub data Near { index: Int, likeness: Likeness }

pub data Finding {
  quotation: Quotation,
  fragments: List<Fragment>,
  verdict: Verdict,
  closest: Near?,  // if the words aren't there, the passage that's most like them
}

fn citation_of(record: Hearing, span: Span) -> Citation {
  Citation { first: record.words[span.first].first, last: record.words[span.last].last }
}

// The cited day's closest passage, or else the closest of any day. The earliest day wins a tie.
fn closest_of(days: Days, fragments: [Fragment], target: Target?) -> Near? {
  var found = List<Near>()
  for is_meant in [true, false] {
    for index, day in days.all {
      if Among.meant_by(target?.day).has(day) != is_meant { continue }
      likeness = nearest.closest(
        day.record.words,
        fragments,
        span => verdict.shares_a_page(citation_of(day.record, span), target?.cited),
      ) else continue
      found.push(Near { index, likeness })
    }

    if not found.is_empty() { break }
  }

  found.min_by(near => near.likeness.cost)
}

// The citation `is_freed` if the "Id." that repeats it is corrected, and so gets a place of its
// own.
fn examine(days: Days, quotation: Quotation, is_freed: Bool) -> Finding {
  claim result.quotation == quotation and result.fragments == search.fragments_of(quotation.text)
  claim result.verdict
    == verdict.judge(days, result.fragments, quotation.reference?.target(), Company {
      ..quotation.company,
      repeated_at: if is_freed { none } else { quotation.company.repeated_at },
    })

  claim if result.verdict is :corrected(_) { not quotation.company.may_cite_another }

  // An "Id." has no day's number to correct, and a day that's shared or stands apart has to stay.
  claim if result.verdict is :corrected(site)
      and quotation.reference is some(reference)
      and (reference.referral is not none
        or quotation.company.shares_its_day
        or quotation.company.is_apart_from_its_day)
      and reference.day is some(name) {
    days.all.get(site.index)?.number == name.number
  }

  fragments = search.fragments_of(quotation.text)
  target = quotation.reference?.target()
  var company = quotation.company
  if is_freed { company.repeated_at = none }
  found = verdict.judge(days, fragments, target, company)
  closest = if found is :absent { closest_of(days, fragments, target) } else { none }
  Finding { quotation, fragments, verdict: found, closest }
}

spec fn corrects(findings: [Finding], start: Int) -> Bool {
  any finding in findings {
    finding.verdict is :corrected(_) and finding.quotation.reference?.start == start
  }
}

// Whether a citation can be corrected depends on the "Id." after it, so the last comes first.
pub fn examine_all(days: Days, quotations: [Quotation]) -> List<Finding> {
  claim result.size == quotations.size
  claim every i in 0..result.size {
    result[i] == examine(days, quotations[i], false)
      or result[i] == examine(days, quotations[i], true)
  }

  // A citation that an "Id." repeats is corrected only if that "Id." is too.
  claim every finding in result {
    if finding.verdict is :corrected(_) and finding.quotation.company.repeated_at is some(at) {
      corrects(result, at)
    }
  }

  var findings = List<Finding>(), corrected = Set<Int>()
  for quotation in reverse quotations {
    invariant every i in 0..findings.size {
      findings[i] == examine(days, quotations[quotations.size - 1 - i], false)
        or findings[i] == examine(days, quotations[quotations.size - 1 - i], true)
    }

    invariant every start in corrected { corrects(findings, start) }
    invariant every done in findings {
      if done.verdict is :corrected(_) and done.quotation.company.repeated_at is some(at) {
        corrected.has(at)
      }
    }

    is_freed = quotation.company.repeated_at is some(at) and corrected.has(at)
    finding = examine(days, quotation, is_freed)
    if finding.verdict is :corrected(_) and quotation.reference is some(reference) {
      corrected.add(reference.start)
    }

    findings.push(finding)
  }

  findings.reversed()
}

pub fn Finding.needs_attention(self) -> Bool { @verdict is not :confirmed(_) | :located(_, _) }

fn Finding.label(self) -> Str {
  claim (result == "confirmed") == (@verdict is :confirmed(_))
  claim (result == "corrected") == (@verdict is :corrected(_))
  claim (result == "located") == (@verdict is :located(_, _))
  claim (result == "doubtful") == (@verdict is :doubtful(_, _))

  match @verdict {
    :confirmed(_) => "confirmed"
    :corrected(_) => "corrected"
    :located(_, _) => "located"
    :doubtful(_, _) => "doubtful"
    :ambiguous(_) => "ambiguous"
    :spliced(_) => "spliced"
    :absent => if @closest is none { "not found" } else { "misquoted" }
    :unchecked(_) => "unchecked"
  }
}

// Any kind of space becomes a plain one, and a control character is replaced.
fn printable_on_one_line(text: Str) -> Text {
  printf.replace_control_chars(unicode.words(text).join(" "))
}

fn Finding.excerpt(self, days: Days, site: Site) -> Text {
  record = days.day_of(site).record
  passage = site.passage
  spans = List.filled_by(@fragments.size, k => {
    Span { first: passage.starts[k], last: passage.starts[k] + @fragments[k].size - 1 }
  })

  caution = if verdict.skips_to_another_exchange(record, @fragments, passage) {
    "    Take care: an omission joins words that don't belong with the same question.\n"
  } else {
    ""
  }

  doubt: Doubt? = match @verdict {
    :located(_, doubt) => doubt
    :doubtful(_, doubt) => doubt
    else => none
  }

  aside = doubt.map(own => "    The citation is left as written: {own.reason}.\n") else ""
  aside + caution + excerpt.with_question(record, spans)
}

fn list_places(days: Days, sites: [Site]) -> Text {
  var printed = ""
  for site in sites.first_items(max_listed_places) {
    record = days.day_of(site).record
    word = record.words[site.passage.first_word]
    question = record.prompts[word.turn].map(
      index => ", after {excerpt.summary(record, record.turns[index])}"
    )
    printed.add(
      "    {days.place_of(site)} {report.describe(record.turns[word.turn])}{question else ""}\n"
    )
  }

  if sites.size > max_listed_places {
    printed.add("    and {sites.size - max_listed_places} more\n")
  }

  printed
}

// The rest of a finding's first line, and the details that go under the quotation.
fn Finding.explain(self, days: Days) -> (Text, Text) {
  // The citation that's printed is of just the lines on which the words start and end.
  claim if @verdict is :confirmed(site)
      | :corrected(site)
      | :located(site, _)
      | :doubtful(site, _) {
    any cited: Citation {
      verdict.fills(days, site, cited)
        and appears_at(result.0, days.day_of(site).label(), 1)
        and citation.spells(result.0.bytes[1 + days.day_of(site).label().size..], cited)
    }
  }

  match @verdict {
    :confirmed(site) | :corrected(site) | :located(site, _) | :doubtful(site, _) => {
      (" {days.place_of(site)}", @excerpt(days, site))
    }
    :ambiguous(sites) => (": the words are in {sites.size} places", list_places(days, sites))
    :spliced(site) => {
      (": an omission hides a change of speaker in {days.place_of(site)}", @excerpt(days, site))
    }
    :unchecked(day) => (": there is no copy of Day {day}", "")
    :absent => {
      near = @closest
        else return (if @fragments.is_empty() { ": the quotation has no words" } else { "" }, "")
      day = days.all[near.index]
      record = day.record
      span = near.likeness.span
      slips =
        nearest.differences(record.words, @fragments, span).map(slip => "    The draft {slip}.\n")
      (
        ": the closest passage is {day.label()}{citation_of(record, span).text()}",
        slips.join("") + excerpt.with_question(record, [span]),
      )
    }
  }
}

fn Finding.text(self, days: Days) -> Text {
  claim appears_at(
    result,
    @label().upper_ascii().bytes + @explain(days).0.bytes + " (draft line ".bytes,
    0,
  )

  (outcome, details) = @explain(days)
  cited = if @quotation.reference is none {
    "no citation"
  } else {
    "cited as {printable_on_one_line(@quotation.cited_as)}"
  }

  "{@label().upper_ascii()}{outcome} (draft line {@quotation.file_line}, {cited})\n"
    + "    \"{printable_on_one_line(@quotation.text)}\"\n{details}"
}

pub fn report_on(days: Days, findings: [Finding]) -> Text {
  var printed = "", counts = Map<Text, Int>()
  for index, finding in findings {
    printed.add("{index + 1}. {finding.text(days)}\n")
    counts.increment(finding.label())
  }

  totals = counts.map((label, count) => "{count} {label}").join(", ")
  printed + "{findings.size.with_noun("quotation", "quotations")}: {totals}\n"
}

// What's changed in a corrected citation: just its day's number if that's wrong, and otherwise its
// pages and lines, which become those of its own passage in the drafter's style.
fn Finding.correction(self, days: Days) -> Edit? {
  claim (result is none) == (@verdict is not :corrected(_))
  claim if result is some(change) {
    @verdict is :corrected(site)
      and @quotation.reference is some(reference)
      and if reference.day is some(name) and days.day_of(site).number != name.number {
        days.day_of(site).number is some(number)
          and change.start == name.end - name.digits.size
          and change.was == name.digits
          and change.becomes.bytes == signed_decimal(number)
      } else {
        change.start == reference.start
          and change.was == reference.written
          and change.becomes == reference.rewritten(days.citation_of(site))
      }
  }

  :corrected(site) = @verdict else return none
  reference = @quotation.reference else panic("only a citation can be corrected")
  if reference.day is some(name) and days.day_of(site).number != name.number {
    number = days.day_of(site).number else panic("a copy with no number is the only one")
    return Edit { start: name.end - name.digits.size, was: name.digits, becomes: "{number}" }
  }

  Edit {
    start: reference.start,
    was: reference.written,
    becomes: reference.rewritten(days.citation_of(site)),
  }
}

fn corrections(days: Days, findings: [Finding]) -> List<Edit> {
  claim every change in result {
    any finding in findings { finding.correction(days) == change }
  }

  claim every finding in findings {
    if finding.correction(days) is some(change) { result.has(change) }
  }

  findings.filter_map(finding => finding.correction(days))
}

// The draft with each mistaken citation replaced. `findings` are its own, in order.
pub fn corrected_draft(text: Str, days: Days, findings: [Finding]) -> Text {
  claim edits.is_edited(text, corrections(days, findings), result)

  // A draft with nothing to correct is saved byte for byte.
  claim if every finding in findings { finding.verdict is not :corrected(_) } { result == text }

  edits.apply(text, corrections(days, findings))
}
