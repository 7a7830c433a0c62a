import ./samples { pick }

type Said = question | answer | objection | cod | ling | hake | blank
type Position = Int where 0 <= it < 30

fn line_for(said: Said) -> Str {
  match said {
    :question => "Q. Cod or ling?"
    :answer => "A. Hake."
    :objection => "MS DAHL: Ling."
    :cod => "Cod, cod."
    :ling => "Ling and hake."
    :hake => "Hake --"
    :blank => ""
  }
}

fn findings_in(text: Str, record: Hearing) -> List<Finding> {
  examine_all(Days.of_one(record), draft.read(text).quotations)
}

test "a true quotation is confirmed where it is, and any correction is confirmed in turn" (
  said: List<Said>,
  from: Position,
  length: Position,
  wrong: (Position, Position),
) {
  record = Hearing(samples.lines_of(said.map(line_for)))
  taken = record.words[min(from, record.words.size)..].first_items(length + 1)
  if taken.is_empty() { return }
  quoted = taken.map(word => copy word.shown).join(" ")
  right = Citation { first: taken[0].first, last: taken[taken.size - 1].last }
  rightly_cited = findings_in("\"{quoted}\" ({right.text()})", record)[0].verdict

  // A last "A" reads as a spoken one, as in "Zone A".
  if taken[taken.size - 1].key == "a" {
    expect rightly_cited is :absent
    return
  }

  expect rightly_cited is :confirmed(_)
  text = "\"{quoted}\" ({wrong.0}:{wrong.1})"
  findings = findings_in(text, record)
  corrected = corrected_draft(text, Days.of_one(record), findings)
  if findings[0].verdict is :corrected(_) {
    expect findings_in(corrected, record)[0].verdict is :confirmed(_)
  } else if findings[0].verdict is :doubtful(site, _) {
    found = site.passage.citation(record.words)
    alone = record.lines.filter(line => line.place.text() == "{wrong.0}:{wrong.1}")
    expect not (found.first <= alone[0].place <= found.last)
    expect findings_in(text, Hearing(alone))[0].label() == "misquoted"
    expect corrected == text
  } else {
    expect findings[0].verdict is :confirmed(_) | :ambiguous(_)
    expect corrected == text
  }
}

const pieces: List<Text> = [
  "\"",
  "“",
  "”",
  " ",
  "\n",
  "cod",
  "ling",
  "hake",
  "A.",
  "...",
  "(",
  ")",
  "1:2",
  "-",
  "3",
  "page ",
  "at",
  "ø",
  "Tr. ",
  "; ",
  ", ",
  "/",
  " line ",
  " June",
  "–",
  "\u{a0}",
]

test "any draft is either refused or reported on" (said: List<Said>, parts: List<u8>) {
  record = Hearing(samples.lines_of(said.map(line_for)))
  text = parts.map(part => pick(pieces, part)).join("")
  findings = findings_in(text, record) catch _ { return }
  expect report_on(Days.of_one(record), findings).ends_with("\n")
  expect findings_in(corrected_draft(text, Days.of_one(record), findings), record)
      .map(finding => copy finding.quotation.text)
    == findings.map(finding => copy finding.quotation.text)
}

test "any quotation is reported on" (said: List<Said>, parts: List<u8>) {
  record = Hearing(samples.lines_of(said.map(line_for)))
  quoted = parts
    .map(part => pick(["cod", "ling", "hake", "A.", "Q.", "...", "or", "sild"], part))
    .join(" ")
  findings = findings_in("“{quoted}” (1:2)", record)
  expect report_on(Days.of_one(record), findings).starts_with("1. ")
}

// The tests above take a word's place from the program. This one writes a hearing in which every
// word says which line it's on, so it knows what should be printed.
table Interruption | text: Str {
  objection        | "MS DAHL: Objection."
  challenge        | "MS DAHL: Is this relevant?"
  ruling           | "THE PRESIDENT: The witness may answer."
  interpreter      | "THE INTERPRETER: Which boat?"
  pause            | "(Pause.)"
  blank            | ""
}

type LineCount = Int where 1 <= it <= 7
type Interruptions = List<Interruption> where it.size <= 3
data Exchange { question_lines: LineCount, between: Interruptions, answer_lines: LineCount }
type Exchanges = List<Exchange> where 1 <= it.size <= 5
type Attempt = right | wrong | uncited

fn add_speech(edit lines: List<Text>, tag: Str, count: Int, end: Str) {
  for at in 0..count {
    lines.push(
      "{if at == 0 { tag } else { "  " }} w{lines.size}a w{lines.size}b{if at == count - 1 { end } else { "" }}"
    )
  }
}

fn place_of(line: Int) -> Text { "{line / 5 + 1}:{line % 5 + 1}" }

fn lines_cited(first: Int, last: Int) -> Text {
  if first == last { return place_of(first) }
  "{place_of(first)}-{if first / 5 == last / 5 { "{last % 5 + 1}" } else { place_of(last) }}"
}

test "an answer is printed and saved with its own lines, under its own question" (
  exchanges: Exchanges,
  chosen: u8,
  ends: (u8, u8),
  has_omission: Bool,
  attempt: Attempt,
) {
  var lines = List<Text>(), starts = List<(Int, Int)>()
  for exchange in exchanges {
    question_start = lines.size
    add_speech(edit lines, "Q.", exchange.question_lines, "?")
    for interruption in exchange.between { lines.push(interruption.text) }
    starts.push((question_start, lines.size))
    add_speech(edit lines, "A.", exchange.answer_lines, ".")
  }

  index = Int(chosen) % exchanges.size
  (exchange, (question, answer)) = (exchanges[index], starts[index])
  (a, b) = (Int(ends.0) % (2 * exchange.answer_lines), Int(ends.1) % (2 * exchange.answer_lines))
  (from, to) = (2 * answer + min(a, b), 2 * answer + max(a, b))
  words = List.filled_by(
    to - from + 1,
    at => "w{(from + at) / 2}{if (from + at) % 2 == 0 { "a" } else { "b" }}",
  )
  quoted = if has_omission and words.size > 2 {
    "{words[0]} ... {words[words.size - 1]}"
  } else {
    words.join(" ")
  }

  right = lines_cited(from / 2, to / 2)
  (label, cited, mended) = match attempt {
    :right => ("CONFIRMED", " (Tr. {right})", " (Tr. {right})")
    :wrong => ("CORRECTED", " (Tr. {lines_cited(from / 2, to / 2 + 1)})", " (Tr. {right})")
    :uncited => ("LOCATED", "", "")
  }

  record = Hearing(samples.lines_of(lines.map(line => line[..])))
  text = "She said \"{quoted}\"{cited}."
  findings = findings_in(text, record)
  expect corrected_draft(text, Days.of_one(record), findings) == "She said \"{quoted}\"{mended}."

  printed =
    report_on(Days.of_one(record), findings).lines().map(line => line.words().list().join(" "))
  expect printed[0].starts_with("1. {label} {right} (")
  expect printed.filter(line => line.starts_with("Question")) == ["Question (counsel):"]
  shown = List.filled_by(exchange.question_lines, at => question + at)
    + List.filled_by(to / 2 - from / 2 + 1, at => from / 2 + at)
  expect printed.filter(line => line.cut(':').0.to_int() is not none)
    == shown.map(line => "{place_of(line)} {lines[line].trim()}")
}
