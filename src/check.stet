// Checks every quotation of a draft, and reports what was found.
import printf
import unicode
import ./citation { Citation }
import ./draft { Quotation }
import ./edits { Edit }
import ./excerpt { Span }
import ./hearing { Hearing }
import ./nearest
import ./report
import ./search { Fragment, Passage }
import ./verdict { Company, Verdict }

// Of the places where an ambiguous quotation could be, this many are listed.
const max_listed_places = 10

pub data Finding {
  quotation: Quotation,
  fragments: List<Fragment>,
  verdict: Verdict,
  closest: Span?,  // if the words aren't there, the passage that's most like them
}

fn citation_of(record: Hearing, span: Span) -> Citation {
  Citation { first: record.words[span.first].first, last: record.words[span.last].last }
}

fn company_of(quotation: Quotation) -> Company {
  Company {
    citations: quotation.listed_with,
    quotations: quotation.quoted_with,
    has_prose_between: quotation.has_prose_before_citation,
  }
}

pub fn examine(record: Hearing, quotation: Quotation) -> Finding {
  claim result.quotation == quotation and result.fragments == search.fragments_of(quotation.text)
  claim result.verdict
    == verdict.judge(record, result.fragments, quotation.reference?.cited, company_of(quotation))

  fragments = search.fragments_of(quotation.text)
  cited = quotation.reference?.cited
  found = verdict.judge(record, fragments, cited, company_of(quotation))
  closest = if found is :absent {
    nearest.closest(
      record.words,
      fragments,
      span => verdict.shares_a_page(citation_of(record, span), cited),
    )
  } else {
    none
  }

  Finding { quotation, fragments, verdict: found, closest }
}

pub fn Finding.needs_attention(self) -> Bool { @verdict is not :confirmed(_) | :located(_) }

fn Finding.label(self) -> Str {
  claim (result == "confirmed") == (@verdict is :confirmed(_))
  claim (result == "corrected") == (@verdict is :corrected(_))
  claim (result == "located") == (@verdict is :located(_))
  claim (result == "doubtful") == (@verdict is :doubtful(_))

  match @verdict {
    :confirmed(_) => "confirmed"
    :corrected(_) => "corrected"
    :located(_) => "located"
    :doubtful(_) => "doubtful"
    :ambiguous(_) => "ambiguous"
    :spliced(_) => "spliced"
    :absent => if @closest is none { "not found" } else { "misquoted" }
  }
}

fn on_one_line(text: Str) -> Text { printf.replace_control_chars(unicode.words(text).join(" ")) }

fn Finding.excerpt(self, record: Hearing, passage: Passage) -> Text {
  spans = List.filled_by(@fragments.size, k => {
    Span { first: passage.starts[k], last: passage.starts[k] + @fragments[k].size - 1 }
  })

  caution = if verdict.skips_to_another_exchange(record, @fragments, passage) {
    "    Take care: an omission joins words that don't belong with the same question.\n"
  } else {
    ""
  }

  aside = if @verdict is :located(_) | :doubtful(_) and @quotation.reference is some(reference) {
    company = company_of(@quotation)
    doubt = verdict.doubt_about(record, @fragments, passage, reference.cited, company)
      else panic("a citation is only left uncorrected for a reason")
    "    The citation is left as written: {doubt.reason}.\n"
  } else {
    ""
  }

  aside + caution + excerpt.with_question(record, spans)
}

fn list_places(record: Hearing, passages: [Passage]) -> Text {
  var printed = ""
  for passage in passages.first_items(max_listed_places) {
    word = record.words[passage.first_word]
    question = record.prompts[word.turn].map(
      index => ", after {excerpt.summary(record, record.turns[index])}"
    )
    printed.add(
      "    {passage.citation(record.words).text()} {report.describe(record.turns[word.turn])}{question else ""}\n"
    )
  }

  if passages.size > max_listed_places {
    printed.add("    and {passages.size - max_listed_places} more\n")
  }

  printed
}

// The rest of a finding's first line, and the details that go under the quotation.
fn Finding.explain(self, record: Hearing) -> (Text, Text) {
  // The citation that's printed is of just the lines on which the words start and end.
  claim if @verdict is :confirmed(passage)
      | :corrected(passage)
      | :located(passage)
      | :doubtful(passage) {
    any cited: Citation {
      search.fills(record.words, passage, cited)
        and result.0.size > 0
        and citation.spells(result.0.bytes[1..], cited)
    }
  }

  match @verdict {
    :confirmed(passage) | :corrected(passage) | :located(passage) | :doubtful(passage) => {
      (" {passage.citation(record.words).text()}", @excerpt(record, passage))
    }
    :ambiguous(passages) =>
      (": the words are in {passages.size} places", list_places(record, passages))
    :spliced(passage) => {
      (
        ": an omission hides a change of speaker in {passage.citation(record.words).text()}",
        @excerpt(record, passage),
      )
    }
    :absent => {
      span = @closest
        else return (if @fragments.is_empty() { ": the quotation has no words" } else { "" }, "")
      slips =
        nearest.differences(record.words, @fragments, span).map(slip => "    The draft {slip}.\n")
      (
        ": the closest passage is {citation_of(record, span).text()}",
        slips.join("") + excerpt.with_question(record, [span]),
      )
    }
  }
}

fn Finding.text(self, record: Hearing) -> Text {
  claim appears_at(
    result,
    @label().upper_ascii().bytes + @explain(record).0.bytes + " (draft line ".bytes,
    0,
  )

  (outcome, details) = @explain(record)
  cited = if @quotation.reference is none {
    "no citation"
  } else {
    "cited as {on_one_line(@quotation.cited_as)}"
  }

  "{@label().upper_ascii()}{outcome} (draft line {@quotation.file_line}, {cited})\n"
    + "    \"{on_one_line(@quotation.text)}\"\n{details}"
}

pub fn report_on(record: Hearing, findings: [Finding]) -> Text {
  var printed = "", counts = Map<Text, Int>()
  for index, finding in findings {
    printed.add("{index + 1}. {finding.text(record)}\n")
    counts.increment(finding.label())
  }

  totals = counts.map((label, count) => "{count} {label}").join(", ")
  printed + "{findings.size.with_noun("quotation", "quotations")}: {totals}\n"
}

// What a corrected citation is replaced by: the lines of its own passage, in the drafter's style.
fn Finding.correction(self, record: Hearing) -> Edit? {
  claim (result is none) == (@verdict is not :corrected(_))
  claim if result is some(change) {
    @verdict is :corrected(passage)
      and @quotation.reference is some(reference)
      and change.start == reference.start
      and change.was == reference.written
      and change.becomes == reference.rewritten(passage.citation(record.words))
  }

  :corrected(passage) = @verdict else return none
  reference = @quotation.reference else panic("only a citation can be corrected")
  Edit {
    start: reference.start,
    was: reference.written,
    becomes: reference.rewritten(passage.citation(record.words)),
  }
}

fn corrections(record: Hearing, findings: [Finding]) -> List<Edit> {
  claim every change in result {
    any finding in findings { finding.correction(record) == change }
  }

  claim every finding in findings {
    if finding.correction(record) is some(change) { result.has(change) }
  }

  findings.filter_map(finding => finding.correction(record))
}

// The draft with each mistaken citation replaced. `findings` are its own, in order.
pub fn corrected_draft(text: Str, record: Hearing, findings: [Finding]) -> Text {
  claim edits.is_edited(text, corrections(record, findings), result)

  // A draft with nothing to correct is saved byte for byte.
  claim if every finding in findings { finding.verdict is not :corrected(_) } { result == text }

  edits.apply(text, corrections(record, findings))
}
