// A draft is checked against several days, whose copies are given as lines.
import ./brackets
import ./check
import ./day_names
import ./draft
import ./mentions { Stretch }
import ./pages { Line }
import ./references { Reference }
import ./samples { pick }

const berg: List<Str> = [
  "Q. Did you see the buoy?",
  "A. I never saw any buoy.",
  "Q. Who kept the log?",
  "A. I do not recall.",
  "Q. And then?",
  "A. We stopped at once.",
  "Q. Where?",
  "!A. On the bank.",
]

const dahl: List<Str> = [
  "Q. Did you see the buoy?",
  "A. I never saw the buoy.",
  "Q. What did you do?",
  "A. We signalled twice.",
  "Q. Who took the position?",
  "A. I do not recall.",
  "Q. And then?",
  "A. We boarded her.",
]

fn day(number: Int, texts: [Str], first_page: Int = 1) -> Day {
  lines = samples.lines_of(texts).map(line => Line {
    ..line,
    place: citation.Place { ..line.place, page: line.place.page + first_page - 1 },
  })

  Day { number, record: Hearing(lines) }
}

fn each_from_page_one() -> Days { Days([day(1, berg), day(2, dahl)]) }

// The second day starts at page 3.
fn running_on() -> Days { Days([day(1, berg), day(2, dahl, first_page: 3)]) }

fn findings_in(written: Str, days: Days) -> List<check.Finding> {
  check.examine_all(days, draft.read(written, reads_days: true).quotations)
}

// Its verdict and place, with any reason or listed places.
fn summary_of(finding: check.Finding, days: Days) -> Text {
  printed = check.report_on(days, [finding]).cut_text("\n\n").0.lines()
  var parts: List<Str> = [printed[0].trim_prefix("1. ").cut_text(" (draft").0]
  for line in printed[1..] {
    if line.cut_text("left as written: ").1 is some(reason) { parts.push(reason) }
    if line.starts_with("    Day ") {
      parts.push(line.trim().cut_text(" answer").0.cut_text(" question").0)
    }
  }

  parts.join("; ")
}

// The first finding's summary, and the saved draft.
fn outcome_of(written: Str, days: Days = each_from_page_one()) -> (Text, Text) {
  findings = findings_in(written, days)
  (summary_of(findings[0], days), check.corrected_draft(written, days, findings))
}

// The same, for a draft that has to be saved as it's written.
fn verdict_on(written: Str, days: Days = each_from_page_one()) -> Text {
  (verdict, saved) = outcome_of(written, days)
  expect saved == written
  verdict
}

test "copies share a page only if both print its number" {
  expect each_from_page_one().share_a_page and not running_on().share_a_page
  expect Days([day(1, berg), day(2, dahl, 5), day(3, dahl, 2)]).share_a_page
  expect not Days([day(1, berg, 3), day(2, dahl, 5), day(3, dahl)]).share_a_page
}

test "a quotation with no day is looked for in every day" {
  expect verdict_on(`"We signalled twice"`) == "LOCATED Day 2, 1:4"
  expect verdict_on(each(`"I do not recall"`, `"I do not recall" (9:1)`))
    == "AMBIGUOUS: the words are in 2 places; Day 1, 1:4; Day 2, 2:1"
  expect verdict_on(each(`"see the buoy" (1:1)`, `"see the buoy" (1:1-2)`))
    == "AMBIGUOUS: the words are in 2 places; Day 1, 1:1; Day 2, 1:1"
}

test "no quotation is put together from two days" {
  expect verdict_on(
    each(`"bank ... signalled"`, `"bank Q."`),
    each(each_from_page_one(), running_on()),
  ) == "NOT FOUND"
}

test "where copies share a page, a citation with no day is doubtful" {
  expect verdict_on(`"I do not recall" (Tr. @)`.replace("@", each("2:1", "2:1-2", "2:4")))
    == "DOUBTFUL Day 2, 2:1; it names no day."
  expect verdict_on(`"I do not recall" is all he said (Tr. 2:1)`)
    == "DOUBTFUL Day 2, 2:1; it names no day."
  expect verdict_on(`"We signalled twice" (Tr. 2:1, 1:4)`)
    == "LOCATED Day 2, 1:4; it's one of several, and another points to these words."
}

test "where the pages run on, a citation with no day is confirmed or corrected" {
  days = running_on()
  expect verdict_on(`"I do not recall" (Tr. 4:1)`, days) == "CONFIRMED Day 2, 4:1"
  expect outcome_of(`"We signalled twice" (Tr. 1:1)`, days)
    == ("CORRECTED Day 2, 3:4", `"We signalled twice" (Tr. 3:4)`)
}

test "any day's copy can give a reason to leave a citation with no day" {
  days = running_on()
  expect verdict_on(`"I never saw the buoy" (Tr. 1:2)`, days)
    == "DOUBTFUL Day 2, 3:2; the cited place has nearly these words."
  expect verdict_on(`"We signalled twice" (Tr. 2:2-3)`, days)
    == "LOCATED Day 2, 3:4; it points to text that this copy lacks."
  expect verdict_on(`At Tr. 2:1, "We signalled twice" and "We stopped"`, days)
    == "LOCATED Day 2, 3:4; it also points to another quotation in the sentence."
}

test "one day's splice outweighs another's coincidence, but not its answer" {
  spliced = day(2, ["Q. Cod?", "A. Ling."])
  expect verdict_on(`"cod ... ling"`, Days([day(1, ["Q. Cod?", "A. No.", "Q. Ling?"]), spliced]))
    == "SPLICED: an omission hides a change of speaker in Day 2, 1:1-2"
  expect verdict_on(`"cod ... ling"`, Days([day(1, ["A. Cod or ling."]), spliced]))
    == "LOCATED Day 1, 1:1"
}

test "the closest passage is the closest of any day, and the earliest wins a tie" {
  expect verdict_on(`"I never once saw the buoy"`) == "MISQUOTED: the closest passage is Day 2, 1:2"
  expect verdict_on(`"I do not remember" (Tr. 2:1)`)
    == "MISQUOTED: the closest passage is Day 1, 1:4"
}

test "a citation that names a day is checked against that day's copy" {
  expect verdict_on(`"see the buoy" (Day 2, 1:1)`) == "CONFIRMED Day 2, 1:1"
  expect verdict_on(`"I do not recall" (Day 1/1/4)`) == "CONFIRMED Day 1, 1:4"
  expect outcome_of(`"I do not recall" (day2/9/1–2)`)
    == ("CORRECTED Day 2, 2:1", `"I do not recall" (day2/2/1)`)
  expect outcome_of(`"I do not recall" (Tr. Day 1 (Berg), p. 7)`)
    == ("CORRECTED Day 1, 1:4", `"I do not recall" (Tr. Day 1 (Berg), p. 1, l. 4)`)
}

test "a day that wasn't given isn't checked" {
  number = each(0, 3, 100)
  expect verdict_on("\"{each("We signalled twice", "herring", "...")}\" (Day {number}, 1:4)")
    == "UNCHECKED: there is no copy of Day {number}"
}

test "another day's copy is no reason to leave a citation" {
  // The first day lacks a line on page 2, and has nearly these words at 1:2.
  expect outcome_of(`"We signalled twice" (Day 2, 2:2-3)`).0 == "CORRECTED Day 2, 1:4"
  expect outcome_of(`At Day 2, 2:1, "We signalled twice" and "We stopped"`).0
    == "CORRECTED Day 2, 1:4"
  expect outcome_of(`"We signalled twice" (Day 2, 1:1; Day 1, 1:4)`).0 == "CORRECTED Day 2, 1:4"
}

test "a list is still a list if each citation has its day" {
  text = each(`(Day 2, 1:1; Day 2, 1:4)`, `(Day 2, 1:1, 1:4)`, `at Day 2/1/1 and Day 2/1/4`)
  expect verdict_on("\"We signalled twice\" {text}")
    == "LOCATED Day 2, 1:4; it's one of several, and another points to these words."
}

test "a misquotation's closest passage is the cited day's, if that has one" {
  expect verdict_on(`"I never once saw the buoy" (Day 1, 2:1)`)
    == "MISQUOTED: the closest passage is Day 1, 1:2"
  expect verdict_on(`"I do not remember" (Day 2, 1:4)`)
    == "MISQUOTED: the closest passage is Day 2, 2:1"
  expect verdict_on(`"We signalled thrice" (Day 1, 1:4)`)
    == "MISQUOTED: the closest passage is Day 2, 1:4"
}

test "a citation isn't moved on its own day if another day has the words on its lines" {
  days = Days([day(1, dahl), day(2, berg), day(3, dahl), day(4, berg)])
  expect verdict_on(`"I do not recall" (Day 2, 2:1)`, days)
    == "AMBIGUOUS: the words are in 3 places; Day 1, 2:1; Day 2, 1:4; Day 3, 2:1"
}

test "a wrong day is corrected, and nothing else changes" {
  cited = each(
    "(Tr. Day @, 1:4)",
    "[DAY@/1/4]",
    "at day @ Tr. 1:4-1:4",
    "(Day @ (Dahl, 9 June 2026), Page 1, line 4)",
    "(Day @, 1:4; Day 1, 1:1)",
    "(Day @, 1:4; Exhibit C-12, p. 7)",
    "(Day @, 1:4; Tr. Day 1, 2/1)",
    "(Day @/1/4; Day 1/1/1)",
    "(Day @, 1:4; 9/6/2026)",
  )
  text = "He said \"We signalled twice\" {cited}."
  expect outcome_of(text.replace("@", each("1", "01")))
    == ("CORRECTED Day 2, 1:4", text.replace("@", "2"))
  expect verdict_on(text.replace("@", "2")) == "CONFIRMED Day 2, 1:4"
}

test "a wrong day stays if the lines are wrong too, or another citation shares it" {
  cited = each(
    "(Day 1, 1:3-4)",
    "(Day 1, p. 1)",
    "(Day 1, 1:1, 1:4)",
    "(Day 1, 1:4, 1:1)",
    "(Day 1, 1:4; Tr. 1)",
    "(Day 1, 1:4; Tr. 2/1)",
    "(Day 1, 1:4; Tr. 2/1, Day 2)",
    "(Day 1, 1:4, 2:15)",
    "(Day 1/1/4; 2/1)",
    `(Day 1, 1:4; she said "We stopped" at 2:1)`,
    "at Day 1, 1:4 and 2:1",
  )
  expect verdict_on("\"We signalled twice\" {cited}")
    == "DOUBTFUL Day 2, 1:4; the words are on another day."
}

test "a day that stands apart from its place is confirmed, but not corrected" {
  cited = each("(Day @ (Dahl), 9 June 2026, Page 1, line 4)", "(Day @, Tr. 2 at 1:4)")
  text = "He said \"We signalled twice\" {cited}."
  expect verdict_on(text.replace("@", each("1", "01")))
    == "DOUBTFUL Day 2, 1:4; the words are on another day."
  expect verdict_on(text.replace("@", "2")) == "CONFIRMED Day 2, 1:4"
}

test "a day at the end of a range is shared with what follows" {
  expect verdict_on(`(Day 2, 1:1 to Day 1, 1:2; 1:4) "We signalled twice"`)
    == "DOUBTFUL Day 2, 1:4; the words are on another day."
}

test "an Id. has no day's number to correct, and keeps the day that it takes from being corrected" {
  expect verdict_on(`See Day 1, 1:1. He said "We signalled twice" (Id. at 1:4).`)
    == "DOUBTFUL Day 2, 1:4; the words are on another day."
  after = each(`"We stopped" (Id. at 2:1)`, "See id. at 2.", "See id. at 2/1.")
  expect verdict_on("\"We signalled twice\" (Day 1, 1:4). {after}")
    == "DOUBTFUL Day 2, 1:4; the words are on another day."
  expect outcome_of(`"We signalled twice" (Day 1, 1:4). "We stopped" (Ibid., Day 1, 2:1)`).0
    == "CORRECTED Day 2, 1:4"
}

test "a citation isn't corrected from under an Id. that stays as it's written" {
  after = each(
    `"I do not recall" (Id.)`,
    `"I do not remember" (Ibid.)`,
    "He said more. Id.",
    "See id., line 2.",
    `"We boarded her" (Id.). "I do not recall" (Id.)`,
  )
  expect verdict_on("\"We signalled twice\" (Day 2, 2:1). {after}")
    == "DOUBTFUL Day 2, 1:4; an Id. or Ibid. after it would change with it."
}

test "a citation is corrected if the Id. after it has a place, or is given one" {
  (after, mended) = each(
    (`"I do not recall" (Id. at 2:1)`, `"I do not recall" (Id. at 2:1)`),
    ("See id. at 2. See id.", "See id. at 2. See id."),
    (`"twice" (Id.) "herring", "her" (Id.)`, `"twice" (Id. at 1:4) "herring", "her" (Id. at 2:3)`),
  )
  expect outcome_of("\"We signalled twice\" (Day 2, 2:1). {after}")
    == ("CORRECTED Day 2, 1:4", "\"We signalled twice\" (Day 2, 1:4). {mended}")
}

test "of other days' places, those on the cited lines come first, and a tie is ambiguous" {
  days = Days([day(1, ["A. No."]), day(2, berg), day(3, dahl)])
  expect outcome_of(`"I do not recall" (Day 1, 2:1)`, days).0 == "CORRECTED Day 3, 2:1"
  expect verdict_on(`"I do not recall" (Day 1, 2:2)`, days)
    == "DOUBTFUL Day 3, 2:1; the words are on another day."
  expect verdict_on(`"I do not recall" (Day 1, 9:1)`, days)
    == "AMBIGUOUS: the words are in 2 places; Day 2, 1:4; Day 3, 2:1"
  expect verdict_on(`"see the buoy" (Day 1, 1:1)`, days)
    == "AMBIGUOUS: the words are in 2 places; Day 2, 1:1; Day 3, 1:1"
}

test "the reasons to leave a citation are tried on the cited day, before its day is corrected" {
  expect verdict_on(`"I never saw the buoy" (Day 1, 1:2)`)
    == "DOUBTFUL Day 2, 1:2; the cited place has nearly these words."
  expect verdict_on(`"And then? A. We boarded" (Day 1, 2:2-3)`)
    == "LOCATED Day 2, 2:2-3; it points to text that this copy lacks."
  expect verdict_on(`At Day 1, 1:4, "We signalled twice" and "not recall"`)
    == "LOCATED Day 2, 1:4; it also points to another quotation in the sentence."
  expect verdict_on(`"We signalled twice" (Day 1, 1:4; Day 2, 1:4)`)
    == "LOCATED Day 2, 1:4; it's one of several, and another points to these words."
  expect verdict_on(`"We signalled twice" is all he said (Day 1, 1:4)`)
    == "DOUBTFUL Day 2, 1:4; it may be for the rest of the sentence."
}

test "a splice on the cited day stands, and one on another day is reported" {
  days = Days([day(1, ["Q. Cod?", "A. Ling."]), day(2, ["A. Cod or", "ling."]), day(3, ["A. No."])])
  expect verdict_on(`"cod ... ling" (Day 1, 1:1-2)`, days)
    == "SPLICED: an omission hides a change of speaker in Day 1, 1:1-2"
  expect verdict_on(`"did you do ... signalled" (Day 1, 1:3-4)`)
    == "SPLICED: an omission hides a change of speaker in Day 2, 1:3-4"
}

// The rest draw a hearing of up to three days, in which each line is an answer of one word.
type Fish = cod | ling | hake | eel
type Answers = List<Fish> where 1 <= it.size <= 8
data DrawnDay { answers: Answers, starts_late: Bool }
type DrawnDays = List<DrawnDay> where 1 <= it.size <= 3
type PageNumber = Int where 1 <= it <= 3
type LineNumber = Int where 1 <= it <= 5
data Spot { day: Int, page: Int, line: Int }

fn DrawnDay.first_page(self) -> Int {
  if @starts_late { 3 } else { 1 }
}

fn days_of(drawn: [DrawnDay]) -> Days {
  Days(List.filled_by(drawn.size, index => {
    texts = drawn[index].answers.map(fish => "A. {fish.name}.")
    day(index + 1, texts.map(text => text[..]), drawn[index].first_page())
  }))
}

fn spots_of(drawn: [DrawnDay]) -> List<(Spot, Fish)> {
  var all = List<(Spot, Fish)>()
  for index, own in drawn {
    for at, fish in own.answers {
      all.push((Spot { day: index + 1, page: own.first_page() + at / 5, line: at % 5 + 1 }, fish))
    }
  }

  all
}

fn Spot.text(self) -> Text { "Day {@day}, {@page}:{@line}" }

fn ambiguous_among(spots: [Spot]) -> Text {
  listed = spots.sorted_by(spot => spot.day).first_items(10).map(spot => spot.text())
  "AMBIGUOUS: the words are in {spots.size} places; {listed.join("; ")}"
}

// README.md's rules for several days, for a quotation that's cited to one line. It returns the
// verdict, and the place that a correction gives.
fn model(drawn: [DrawnDay], fish: Fish, named: Int?, page: Int, line: Int) -> (Text, Spot?) {
  if named is some(number) and number > drawn.size {
    return ("UNCHECKED: there is no copy of Day {number}", none)
  }

  all = spots_of(drawn)
  said = all.filter(each => each.1 == fish).map(each => each.0)
  if said.is_empty() { return ("NOT FOUND", none) }
  on_its_day = said.filter(spot => spot.day == named)
  used = if on_its_day.is_empty() { said } else { on_its_day }
  on_the_page = used.filter(spot => spot.page == page)
  on_the_line = on_the_page.filter(spot => spot.line == line)
  best = [on_the_line, on_the_page, used].first_where(spots => spots.size > 0) else panic("said")
  [spot] = best else return (ambiguous_among(best), none)

  is_exact = not on_the_line.is_empty()
  if named is none {
    if all.any(a => all.any(b => a.0.day != b.0.day and a.0.page == b.0.page)) {
      return ("DOUBTFUL {spot.text()}; it names no day.", none)
    }
  } else if spot.day != named {
    if is_exact { return ("CORRECTED {spot.text()}", spot) }
    return ("DOUBTFUL {spot.text()}; the words are on another day.", none)
  } else if not is_exact {
    rivals = said.filter(other => other.page == page and other.line == line)
    if not rivals.is_empty() { return (ambiguous_among(rivals + [spot]), none) }
  }

  if is_exact { ("CONFIRMED {spot.text()}", none) } else { ("CORRECTED {spot.text()}", spot) }
}

const forms: List<Str> = ["(Tr. Day D, P:L)", "[day D/P/L]", "at DayD, p. P, l. L"]

fn cited_in(form: Str, spot: Spot) -> Text {
  form
    .replace("D,", "{spot.day},")
    .replace("D/", "{spot.day}/")
    .replace("P", "{spot.page}")
    .replace("L", "{spot.line}")
}

test "verdicts and corrections agree with a plain model, and a correction is then confirmed" (
  drawn: DrawnDays,
  fish: Fish,
  page: PageNumber,
  line: LineNumber,
  form_index: u8,
) {
  days = days_of(drawn)
  for named in [none, some(1), some(2), some(3)] {
    form = if named is none { "(Tr. P:L)" } else { pick(forms, form_index) }
    cited = Spot { day: named else 0, page, line }
    (verdict, right) = model(drawn, fish, named, page, line)
    saved = "\"{fish.name}\" {cited_in(form, right else cited)}."
    expect outcome_of("\"{fish.name}\" {cited_in(form, cited)}.", days) == (verdict, copy saved)
    if right is some(spot) {
      expect spot.day == cited.day or (spot.page, spot.line) == (page, line) or named is none
      expect verdict_on(saved, days) == "CONFIRMED {spot.text()}"
    }
  }
}

// The next tests draw a draft too. Each of its sentences has a citation, and most have a quotation.
type Source = with_day | with_no_day | alone | with_place | exhibit
type DayNumber = Int where 1 <= it <= 3

data Sentence {
  source: Source,
  spot: (DayNumber, PageNumber, LineNumber),
  fish: Fish,
  style: u8,
  luck: u8,
}

type Sentences = List<Sentence> where 1 <= it.size <= 6

fn Sentence.is_short(self) -> Bool { @source is :alone | :with_place }
fn Sentence.is_quoted(self) -> Bool { @style % 5 != 4 }
fn Sentence.own_spot(self) -> Spot { Spot { day: @spot.0, page: @spot.1, line: @spot.2 } }

// It cites this spot, as far as its `source` shows one.
fn Sentence.text(self, source: Source, spot: Spot) -> Text {
  (word, link) = pick([("Id.", " at"), ("id.", " at"), ("Ibid.", ","), ("ibid.", ",")], @style)
  cited = match source {
    :with_day => "Tr. {spot.text()}"
    :with_no_day => "Tr. {spot.page}:{spot.line}"
    :alone => word
    :with_place => "{word}{link} {spot.page}:{spot.line}"
    :exhibit => "Exhibit C-12, p. {spot.page}"
  }

  said = if @is_quoted() { "She said \"{@fish.name}\"" } else { "She went on" }
  if @style % 3 == 0 { "{said} ({cited}).\n\n" } else { "{said}. {cited.trim_suffix(".")}. " }
}

// The day, page and line that each sentence cites, if that's in the transcript.
fn written_out(sentences: [Sentence]) -> List<(Int?, Int, Int)?> {
  var all = List<(Int?, Int, Int)?>()
  for sentence in sentences {
    Spot { day, page, line } = sentence.own_spot()
    before = all.last() else none
    all.push(match sentence.source {
      :with_day => some((some(day), page, line))
      :with_no_day => some((none, page, line))
      :alone => before
      :with_place => before.map(cited => (cited.0, page, line))
      :exhibit => none
    })
  }

  all
}

// Most drawn quotations would be far from their citations, so some are made to be right.
fn mostly_right(drawn: [DrawnDay], sentences: [Sentence]) -> List<Sentence> {
  var all = copy sentences
  for index, cited in written_out(sentences) {
    (named, page, line) = cited else continue
    said = spots_of(drawn).first_where(((spot, _)) => {
      (spot.page, spot.line) == (page, line) and (spot.day == named or all[index].luck % 4 == 0)
    })

    if said is some((_, fish)) and all[index].luck % 3 != 0 { all[index].fish = fish }
  }

  all
}

test "an Id. is judged as its citation in full is, and no correction moves one" (
  drawn: DrawnDays,
  any_sentences: Sentences,
) {
  (days, sentences) = (days_of(drawn), mostly_right(drawn, any_sentences))
  cited = written_out(sentences)
  var verdicts = List<Text?>(), written = "", saved = "", is_repeated = false
  for index, sentence in reverse sentences {
    var source = sentence.source, spot = sentence.own_spot(), verdict: Text? = none
    written = sentence.text(source, spot) + written
    if sentence.is_quoted() and cited[index] is some((named, page, line)) {
      (in_full, right) = model(drawn, sentence.fish, named, page, line)
      verdict = in_full
      is_day_shared = sentence.is_short() or sentences.get(index + 1)?.is_short() == true
      if right is some(place) {
        if named is some(number) and number != place.day and is_day_shared {
          verdict = "DOUBTFUL {place.text()}; the words are on another day."
        } else if is_repeated {
          verdict = "DOUBTFUL {place.text()}; an Id. or Ibid. after it would change with it."
        } else {
          (source, spot) = (if source == :alone { :with_place } else { source }, place)
        }
      }
    }

    if sentence.is_quoted() { verdicts.insert(0, verdict) }
    saved = sentence.text(source, spot) + saved
    is_repeated = source == :alone
  }

  findings = findings_in(written, days)
  expect findings.map(finding => finding.quotation.reference.map(_ => summary_of(finding, days)))
    == verdicts
  expect check.corrected_draft(written, days, findings) == saved
  for index, again in findings_in(saved, days) {
    if findings[index].verdict is :confirmed(site) | :corrected(site) {
      expect again.verdict is :confirmed(own) and days.place_of(own) == days.place_of(site)
    }
  }
}

const pieces: List<Str> = [
  " \"cod\" ",
  " \"ling\" ",
  " \"hake\" (Day 1, 1:1",
  " \"eel\" (Day 2/1/2",
  "(",
  ")",
  ")",
  "; ",
  ", ",
  "Day 1",
  "day2",
  "Day 3, ",
  "/1/1",
  "/1/2-3",
  "/",
  " 1:1",
  " 1:2",
  " 3:1",
  " p. 1",
  " Tr. ",
  " (Berg)",
  " to ",
  "\n",
  "ø",
  ":",
]

type Parts = List<u8> where it.size <= 60

// The references from this offset on, in a draft whose quotations are plain words.
fn references_in(text: Str, from: Int) -> List<Reference> {
  clauses = brackets.find_clauses(text)
  days = day_names.find_names(text)
  Stretch { text, clauses, days, forms: [], from, to: text.size }.references()
}

test "however a draft is cited, a correction is exactly right and moves no other citation" (
  drawn: DrawnDays,
  parts: Parts,
) {
  days = days_of(drawn)
  written = parts.map(part => pick(pieces, part)).join("")
  findings = findings_in(written, days)
  expect check.report_on(days, findings).ends_with("\n")
  saved = check.corrected_draft(written, days, findings)
  var growth = 0
  for was in references_in(written, 0) {
    now = references_in(saved, was.start + growth)[0]
    own = findings.first_where(finding => finding.quotation.reference?.start == was.start)
    if own?.verdict is some(:corrected(site)) {
      expect now.cited == :lines(days.citation_of(site))
      expect now.day?.number == if was.day is none { none } else { days.day_of(site).number }
      expect now.written == was.written or now.day?.number == was.day?.number
      growth += now.written.size - was.written.size
    } else {
      // A page with no line may be another document's, which has no day to lose.
      expect now.written.starts_with(was.written)
      expect now.day?.number == was.day?.number or was.cited is :pages(_, _)
    }
  }
}

const short_pieces: List<Str> = [
  " Id.",
  " ibid.",
  " \"cod\" (Id.",
  " \"ling\" id.",
  " \"hake\" Ibid.,",
  " id. at",
  " 2",
  " She",
  "*",
  ".",
  "\u{a0}",
  " (Log, p. 7)",
]

fn refer_back_alike(one: Reference, other: Reference) -> Bool {
  match (one.referral, other.referral) {
    (some(:by_word(a)), some(:by_word(b))) => a.written == b.written
    (some(:further_place), some(:further_place)) => true
    else => false
  }
}

test "however an Id. is set out, a correction changes no other citation" (
  drawn: DrawnDays,
  parts: Parts,
) {
  days = days_of(drawn)
  choices = pieces + short_pieces + short_pieces
  written = "See Day 1, 1:1." + parts.map(part => pick(choices, part)).join("")
  findings = findings_in(written, days)
  expect check.report_on(days, findings).ends_with("\n")
  again = findings_in(check.corrected_draft(written, days, findings), days)
  for index, finding in findings {
    was = finding.quotation.reference else continue
    now = again[index].quotation.reference else continue
    if not refer_back_alike(was, now) { continue }
    expect now.day?.number == was.day?.number
    expect now.cited
      == if finding.verdict is :corrected(site) {
        :lines(days.citation_of(site))
      } else {
        was.cited
      }
  }
}

// As with `check`, these would then go with the next quotation, or read as a ratio or a range.
test "a correction is right even where the saved draft would be read another way" {
  (text, wrong, right) = each(
    (`("We signalled" he said, Day 2, Tr. @; Tr. 8) "herring"`, "7", "1:4"),
    (`"We signalled" (Day 2, answer to @)`, "1:1-2", "1:4"),
    (`(Day 2, from 1:1 to @) "We signalled"`, "p. 7", "p. 1, l. 4"),
  )
  expect outcome_of(text.replace("@", wrong)).1 == text.replace("@", right)
}

// What may stand between a day and its place, and whether the two are still one citation.
table Link | text: Str         | joins: Bool {
  space    | " "               | true
  comma    | ", "              | true
  slash    | " / "             | true
  source   | " Tr. "           | true
  no_break | "\u{a0}"          | true
  phrase   | " of the trip, "  | false
  name     | " Dahl "          | false
  range    | "-2, "            | false
  date     | ", 9 June 2026, " | false
  stop     | "; "              | false
  colon    | ": "              | false
}

type Links = List<Link> where 1 <= it.size <= 3

test "a day's number is corrected only if it plainly belongs to its place" (
  links: Links,
  has_aside: Bool,
) {
  between = (if has_aside { " (Dahl)" } else { "" }) + links.map(link => link.text).join("")
  text = "He said \"We signalled twice\" (Day @{between}{each("1:4", "p. 1, l. 4")})."
  expect outcome_of(text.replace("@", "1"))
    == if links.all(link => link.joins) {
      ("CORRECTED Day 2, 1:4", text.replace("@", "2"))
    } else {
      ("DOUBTFUL Day 2, 1:4; the words are on another day.", text.replace("@", "1"))
    }
}
