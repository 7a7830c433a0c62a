import ./samples

type Said = question | answer | objection | cod | ling | hake | blank
type Position = Int where 0 <= it < 30

fn line_for(said: Said) -> Str {
  match said {
    :question => "Q. Cod or ling?"
    :answer => "A. Hake."
    :objection => "MS DAHL: Ling."
    :cod => "Cod, cod."
    :ling => "Ling and hake."
    :hake => "Hake --"
    :blank => ""
  }
}

fn findings_in(text: Str, record: Hearing) -> List<Finding> {
  draft.read(text).quotations.map(quotation => examine(record, quotation))
}

test "a true quotation is confirmed where it is, and any correction is confirmed in turn" (
  said: List<Said>,
  from: Position,
  length: Position,
  wrong: (Position, Position),
) {
  record = Hearing(samples.lines_of(said.map(line_for)))
  taken = record.words[min(from, record.words.size)..].first_items(length + 1)
  if taken.is_empty() { return }
  quoted = taken.map(word => copy word.shown).join(" ")
  right = Citation { first: taken[0].first, last: taken[taken.size - 1].last }
  expect findings_in("\"{quoted}\" ({right.text()})", record)[0].verdict is :confirmed(_)

  text = "\"{quoted}\" ({wrong.0}:{wrong.1})"
  findings = findings_in(text, record)
  corrected = corrected_draft(text, record, findings)
  if findings[0].verdict is :corrected(_) {
    expect findings_in(corrected, record)[0].verdict is :confirmed(_)
  } else {
    expect findings[0].verdict is :confirmed(_) | :ambiguous(_)
    expect corrected == text
  }
}

const pieces: List<Text> = [
  "\"",
  "“",
  "”",
  " ",
  "\n",
  "cod",
  "ling",
  "hake",
  "A.",
  "...",
  "(",
  ")",
  "1:2",
  "-",
  "3",
  "page ",
  "at",
  "ø",
  "Tr. ",
  "; ",
  ", ",
  "/",
  " line ",
  " June",
  "–",
  "\u{a0}",
]

test "any draft is either refused or reported on" (said: List<Said>, parts: List<u8>) {
  record = Hearing(samples.lines_of(said.map(line_for)))
  text = parts.map(part => copy pieces[Int(part) % pieces.size]).join("")
  findings = findings_in(text, record) catch _ { return }
  expect report_on(record, findings).ends_with("\n")
  expect findings_in(corrected_draft(text, record, findings), record)
      .map(finding => copy finding.quotation.text)
    == findings.map(finding => copy finding.quotation.text)
}

test "any quotation is reported on" (said: List<Said>, parts: List<u8>) {
  record = Hearing(samples.lines_of(said.map(line_for)))
  quoted = parts
    .map(part => ["cod", "ling", "hake", "A.", "Q.", "...", "or", "sild"][Int(part) % 8])
    .join(" ")
  findings = findings_in("“{quoted}” (1:2)", record)
  expect report_on(record, findings).starts_with("1. ")
}
