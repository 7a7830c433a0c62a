// A corrected draft is never worse than the one that was written. These tests put drafts together
// from parts, so they know what should be saved without reading the draft as the program does.
import ./check
import ./citation { Place }
import ./days { Days }
import ./draft
import ./hearing { Hearing }
import ./samples { pick }

const testimony: List<Str> = [
  "Q. Did you see the buoy?",
  "A. There was thick fog",
  "until noon.",
  "Q. Who repaired it?",
  "A. The agent did, and I have",
  "the invoice.",
  "Q. You were inside?",
  "A. That is not true.",
]

fn findings_in(written: Str, days: Days) -> List<check.Finding> {
  check.examine_all(days, draft.read(written).quotations)
}

fn saved(written: Str, record: Hearing = Hearing(samples.lines_of(testimony))) -> Text {
  days = Days.of_one(record)
  check.corrected_draft(written, days, findings_in(written, days))
}

table Said | words: Str             | numeric: Str | worded: Str {
  fog      | "thick fog until noon" | "1:2-3"      | "page 1, lines 2-3"
  invoice  | "I have the invoice"   | "1:5-2:1"    | "page 1, line 5 to page 2, line 1"
  denial   | "That is not true"     | "2:3"        | "page 2, line 3"
}

// How the drafter has cited the transcript.
type Attempt = right | wrong | right_in_words | wrong_in_words

// A quotation, and the text that goes with it, in which "@" stands for the drafter's citation.
data Sentence { said: Said, attempt: Attempt, is_cited_first: Bool, ends_paragraph: Bool }

fn Sentence.written(self) -> Str {
  match @attempt {
    :right => @said.numeric
    :wrong => "7:1-2"
    :right_in_words => @said.worded
    :wrong_in_words => "page 7, line 1"
  }
}

fn Sentence.mended(self) -> Str {
  if @attempt is :right | :wrong { @said.numeric } else { @said.worded }
}

fn Sentence.text(self, source: Str) -> Text {
  end = if @ends_paragraph { "\n\n" } else { " " }
  if @is_cited_first {
    "Then {source} she said \"{@said.words}\".{end}"
  } else {
    "She said \"{@said.words}\" {source}.{end}"
  }
}

// Expects each "@" to be the citation that's checked and mended, and all else to stay as it is.
// Returns the warnings.
fn expect_only_citations_change(sentences: [(Sentence, Text)]) -> List<Text> {
  var written = "", mended = "", cited = List<Text?>()
  for (sentence, source) in sentences {
    written.add(sentence.text(source.replace("@", sentence.written())))
    mended.add(sentence.text(source.replace("@", sentence.mended())))
    cited.push(if source.has('@') { copy sentence.written() } else { none })
  }

  expect saved(written) == mended
  found = draft.read(written)
  expect found.quotations.map(quotation => copy quotation.reference?.written) == cited
  found.warnings.map(warning => copy warning.message)
}

const days_of_month: List<Str> = [
  "9 ",
  "2 ",
  "30\n",
  "9\u{a0}",
  "1st ",
  "9th of ",
  "9-10 ",
  "9 and 10 ",
  "9-",
]

const months: List<Str> = ["June", "May", "MARCH", "january", "Sept.", "Dec", "may", "Jun."]

const dated: List<Str> = [
  "(Tr. DATE, @)", "(Tr. @, DATE)", "[Tr. @ (DATE)]", "(Tr. @ - DATE)", "(Tr. DATE at @)",
  "(Tr. DATE)", "(Tr. at DATE; @)",
]

test "a date stays as it is, wherever it stands in a citation" (
  drawn: List<(Sentence, u8, u8, u8)>,
) {
  sentences = drawn.map(((sentence, form, day, month)) => {
    (
      sentence,
      pick(dated, form).replace("DATE", "{pick(days_of_month, day)}{pick(months, month)} 2026"),
    )
  })

  expect expect_only_citations_change(sentences) == []
}

const documents: List<Str> = [
  "Berg Statement, p. 6",
  "Ex. C-12, p. 1",
  "Memorial (vol. 2), pp. 1-2",
  "Logbook [page 2]",
  "Årsmelding at page 7",
  "Holiday Report, p. 2",
]

const with_documents: List<Str> = [
  "(OTHER)",
  "[OTHER]",
  "(OTHER; Tr. @)",
  "(Tr. @; OTHER)",
  "(OTHER, Tr. @)",
  "(OTHER) (Tr. @)",
  "(Tr. 2 at @; OTHER)",
  "(OTHER; Tr. 2, @)",
  "(OTHER;\nDay 2, @)",
]

test "another document's page stays as it is, and is shown whole in a warning" (
  drawn: List<(Sentence, u8, u8)>,
) {
  sentences = drawn.map(((sentence, form, document)) => {
    (sentence, pick(with_documents, form).replace("OTHER", pick(documents, document)))
  })

  warnings = expect_only_citations_change(sentences)
  expect warnings.size == drawn.size
  for index, (_, _, document) in drawn {
    expect warnings[index].contains(pick(documents, document))
  }
}

const openings: List<Str> = [
  "Tr. 2", "Tr. at 1-2", "p. 2", "Page 1", "Tr. 2:3-4", "Tr. 1:12-13", "page 2, lines 1-2",
]

const links: List<Str> = [
  "/",
  ".",
  ":",
  ": ",
  ",",
  ", ",
  " ",
  " & ",
  " and ",
  " / ",
  " # ",
  "‑",
  " at ",
  ", lines ",
  " at line ",
  ", ll. ",
  ",\nline ",
  "\u{a0}at\u{a0}",
  " at ln ",
  ", para. ",
  " ¶ ",
]

const endings: List<Str> = ["", "", "-9", " to 9", "a", " ff", " et seq", " (lines 8-9)"]

test "a citation that goes on in an unknown form stays as it is, and is shown whole in a warning" (
  drawn: List<(Sentence, Bool, u8, u8, u8)>,
) {
  var sentences = List<(Sentence, Text)>(), shown = List<Text>()
  for (sentence, is_bracketed, opening, link, ending) in drawn {
    cited = "{pick(openings, opening)}{pick(links, link)}7{pick(endings, ending)}"
    if is_known(pick(openings, opening), pick(links, link)) { continue }
    sentences.push((sentence, if is_bracketed { "({cited})" } else { "at {cited}" }))
    shown.push(cited.replace("\n", " "))
  }

  warnings = expect_only_citations_change(sentences)
  expect warnings.size == shown.size
  for index, cited in shown { expect warnings[index].contains(cited) }
}

// Whether a number after these makes a citation that README.md lists, as in "2:7" or "p. 2, ll. 7".
fn is_known(opening: Str, link: Str) -> Bool {
  (opening != "Tr. at 1-2" and link == ":")
    or (opening is "p. 2" | "Page 1" and link is ", lines " | ", ll. " | ",\nline ")
}

const lists: List<Str> = [
  "(Tr. A, B)", "(Tr. A; Tr. B)", "[A and B]", "(A, 8:1, B)", "at A, B", "at A and B",
]

test "a list that has the right citation anywhere in it stays as it is" (
  drawn: List<(Sentence, u8, Said, Bool)>,
) {
  var written = ""
  for (sentence, list, other, is_first) in drawn {
    (a, b) = if is_first { (sentence.said, other) } else { (other, sentence.said) }
    written.add(sentence.text(pick(lists, list).replace("A", a.numeric).replace("B", b.numeric)))
  }

  expect saved(written) == written
}

const joints: List<Str> = [", she said, ", " and ", " ", ", and Ms. Berg\nwent on: ", "; "]

type Joined = List<(Said, u8)> where 1 <= it.size <= 3

test "a citation that takes in all the quotations of its sentence stays as it is" (
  first: Said,
  others: Joined,
  is_cited_first: Bool,
) {
  var quoted = "\"{first.words}\"", all = [first] + others.map(((said, _)) => said)
  for (said, joint) in others { quoted.add("{pick(joints, joint)}\"{said.words}\"") }
  all.sort_by(said => Int(said))
  cited = "{["1:2", "1:5", "2:3"][Int(all[0])]}-{["1:3", "2:1", "2:3"][Int(all[all.size - 1])]}"
  written = if is_cited_first { "At Tr. {cited}: {quoted}." } else { "{quoted} (Tr. {cited})." }
  expect saved(written) == written
}

type InnerLine = Int where 1 <= it <= 18

test "a right citation stays as it is, whichever lines the copy has lost" (
  cited: InnerLine,
  lost: (InnerLine, InnerLine),
  is_torn: Bool,
) {
  whole = samples.lines_of(List.filled_by(20, at => {
    if at == 0 or at == cited { "A. I forget."[..] } else { "Q. Why?" }
  }))

  (first, last) = (min(lost.0, lost.1), max(lost.0, lost.1))

  // A line that runs into the next panel keeps its number, and loses its text.
  var lines = copy whole
  if is_torn {
    for edit line in lines[first..last + 1] { (line.text, line.gap_before) = ("", :lines) }
  } else {
    lines.remove_range(first, last + 1)
    lines[first].gap_before = :lines
  }

  Place { page, line } = whole[cited].place
  forms = ["Tr. {page}:{line}", "Tr. {page}", "pp. {max(page - 1, 2)}-{page}", "Tr. {page}-9"]

  // A page alone is inexact, so it only stays if the copy hasn't got the words there. Page 1 has.
  is_lost = first <= cited <= last and page > 1
  source = each(forms.first_items(if is_lost { forms.size } else { 1 }))
  written = "\"I forget\" ({source})"
  expect saved(written, Hearing(lines)) == written
}

const sources: List<Str> = [
  "Berg Statement",
  "Exhibit C-12",
  "Ex. R-4",
  "Annex B",
  "the Counter-Memorial",
  "the Expert Report",
]

const source_places: List<Str> = [
  "SOURCE, p. 6",
  "SOURCE, p. 6, lines 2-3",
  "SOURCE at page 6, line 2",
  "SOURCE (p. 6)",
  "SOURCE,\n6:2-3",
  "page 6 of SOURCE",
  "page 6, lines 2-3 of SOURCE",
  "page 6 of the Convention",
  "her statement at page 6",
  "Article 6:2",
  "Art. 6:2",
  "a 3:1 majority",
  "a ratio of 3:1",
  "the\n1:50000 chart",
]

test "what only looks like a citation of the transcript stays as it is" (
  drawn: List<(Sentence, Bool, u8, u8)>,
) {
  sentences = drawn.map(((sentence, is_bracketed, place, source)) => {
    other = pick(source_places, place).replace("SOURCE", pick(sources, source))
    (sentence, if is_bracketed { "({other})" } else { "as with {other}" })
  })

  expect expect_only_citations_change(sentences).size == drawn.size
}

// The "@" is a citation of the transcript, but not of the quotation "#".
const strays: List<Str> = [
  "She said #.[1]\n\n[1] Tr. @.",
  "She said #1\n1 See Tr. @.",
  "She said #.\n\n(2) Tr. @ has more.",
  "She said #. Tr. @ has more.",
  "She said #. See Tr. @ for the rest.",
  "She said # (but see Tr. @).",
  "She said # (see also Tr. @).",
  "She said #, unlike her answer at @.",
  "She said # and ‘no’ (Tr. @).",
  "She said # and «no» (Tr. @).",
  "She was the master (Tr. @) and said #.",
  "She was the master (Tr. @); she said #.",
  "She denied it at @, but said #.",
]

test "a citation of something else stays as it is, among those that are mended" (
  drawn: List<(Sentence, u8)>,
) {
  var written = "", mended = ""
  for (sentence, stray) in drawn {
    other = pick(strays, stray).replace("#", "\"{sentence.said.words}\"").replace("@", "7:1-2")
    written.add("{other}\n\n{sentence.text("(Tr. {sentence.written()})")}")
    mended.add("{other}\n\n{sentence.text("(Tr. {sentence.mended()})")}")
  }

  expect saved(written) == mended
}

test "a count is kept, whatever citation and link come before it" (said: Said) {
  cited = each("Tr. 7:1", "Tr. 7", "page 7", "p. 7, l. 1", "page 7, line 1")
  rest = "{each(" - ", " – ", " -- ", " to ", " and ", ", ")}{each(2, 10)} boats."
  expect saved("She said \"{said.words}\" at {cited}{rest}").ends_with(rest)
}

// The verdict on a draft's first quotation, any reason to leave its citation, and the saved draft.
fn outcome_of(written: Str, record: Hearing) -> (Text, Text, Text) {
  days = Days.of_one(record)
  printed = check.report_on(days, findings_in(written, days))
  reason = printed.cut_text("left as written: ").1 else ""
  (printed.split(' ').list()[1], reason.cut('.').0, saved(written, record))
}

type Slip = changed | added | dropped
type WordIndex = Int where 0 <= it < 8
type Slips = List<(Slip, WordIndex)> where 1 <= it.size <= 3

// Berg's answer is at 1:4-5, and Dahl's is at 2:4-5.
fn two_answers(hers: [Text], his: [Text]) -> Hearing {
  var lines = List<Text>()
  for (name, words) in [("INGRID BERG", hers), ("OLE DAHL", his)] {
    lines.append(["{name}, sworn", "BY MR LEE:", "Q. Why?"])
    lines.append(["A. {words[..3].join(" ")}", "{words[3..].join(" ")}."])
  }

  Hearing(samples.lines_of(lines.map(line => line[..])))
}

test "however a witness is slightly misquoted, her citation isn't moved to another's words" (
  slips: Slips,
) {
  quoted = List.filled_by(8, at => "w{at}")
  var said = quoted.map(word => copy word)
  for (slip, at) in slips {
    said[at] = match slip {
      :changed => "other"
      :added => ""
      :dropped => if at == 0 { "other" } else { "other {quoted[at]}" }
    }
  }

  record = two_answers(said, quoted)
  sentence = each("She said # (@).", "At @ she said #.", "# was all that she had to say (@).")
    .replace("#", "\"{quoted.join(" ")}\"")
  written = sentence.replace("@", each("Tr. 1:4-5", "Tr. 1:1-2:3", "Tr. 1", "page 1, lines 3-5"))
  expect outcome_of(written, record)
    == ("DOUBTFUL", "the cited place has nearly these words", written)
}

test "a citation is still corrected if it has some of the words, or nothing like them" {
  quoted = List.filled_by(8, at => "w{at}")
  record = two_answers(quoted[..7] + ["other"], quoted)
  sentence = "She said \"{quoted.join(" ")}\" (Tr. @)."

  // Her first line has too few of the words by itself.
  cited = each("1:3", "1:4", "1:5-4", "9:1", "9", "2", "1-2", "2:5", "1:4-2:4")
  expect outcome_of(sentence.replace("@", cited), record)
    == ("CORRECTED", "", sentence.replace("@", "2:4-5"))
}

test "a line that an ellipsis passes over has none of the quoted words" {
  record = Hearing(samples.lines_of([
    "A. We never saw,",
    "or we never met any buoy,",
    "or passed the red buoy.",
  ]))
  written = `"We never saw ... buoy" (Tr. 1:2)`
  expect outcome_of(`"We never saw ... red buoy" (Tr. 1:2)`, record).0 == "DOUBTFUL"
  expect outcome_of(written, record).0 == "CORRECTED"
}

// What may stand between a quotation and its citation, and how many words of prose that is.
table Filler  | text: Str                      | prose_words: Int {
  word        | " hid"                         | 1
  after_comma | ", then"                       | 1
  wrapped     | "\nfrom"                       | 1
  accented    | "\u{a0}étale"                  | 1
  compound    | " by-catch"                    | 1
  contraction | " didn’t"                      | 1
  emphasized  | " *never*"                     | 1
  dashed      | " her—alone"                   | 2
  proper_name | " Berg’s"                      | 0
  ordinal     | " 14th"                        | 0
  aside       | " (as she (twice) put it; so)" | 0
  insertion   | " [our own emphasis]"          | 0
}

type Fillers = List<Filler> where it.size <= 6

test "a citation after three words of prose stays as it is, and any other is mended" (
  fillers: Fillers,
) {
  (cited, verdict) = each(
    ("1:1-3", "LOCATED"),
    ("1", "LOCATED"),
    ("1:2", "DOUBTFUL"),
    ("1:3-4", "DOUBTFUL"),
    ("2:3", "DOUBTFUL"),
    ("7", "DOUBTFUL"),
  )
  source = each("(Tr. @)", "(see her own answer, Tr. @)")
  between = fillers.map(filler => filler.text).join("")
  sentence = "The \"thick fog until noon\"{between} {source}."
  (written, mended) = (sentence.replace("@", cited), sentence.replace("@", "1:2-3"))
  record = Hearing(samples.lines_of(testimony))
  expect outcome_of(written, record)
    == if fillers.sum(filler => filler.prose_words) >= 3 {
      (copy verdict, "it may be for the rest of the sentence", copy written)
    } else {
      ("CORRECTED", "", copy mended)
    }

  expect outcome_of(mended, record).0 == "CONFIRMED"
}

test "a citation before its quotation is mended, however much stands between them" {
  expect saved(`At Tr. 2:3 she told us all about the "thick fog" that hid it.`)
    == `At Tr. 1:2 she told us all about the "thick fog" that hid it.`
}

test "being one of a list comes before being for the rest of the sentence, as a reason to stay" {
  record = Hearing(samples.lines_of(testimony))
  expect outcome_of(`The "thick fog" hid the buoy (Tr. 2:3, 1:2).`, record).0 == "LOCATED"
}

test "a mistaken Id. gets its place, and keeps a full stop that ends the sentence" {
  (written, mended) = each(
    ("Id.", "Id. at 1:2-3."),
    ("Ibid. She left.", "Ibid., 1:2-3. She left."),
    ("id.\n\nand", "id. at 1:2-3.\n\nand"),
    ("*Id.* 5 boats left.", "*Id. at 1:2-3.* 5 boats left."),
    (`Id. "Herring," she said.`, `Id. at 1:2-3. "Herring," she said.`),
    ("id. and left", "id. at 1:2-3 and left"),
    ("ibid.; then", "ibid., 1:2-3; then"),
    ("Id. (emphasis added).", "Id. at 1:2-3 (emphasis added)."),
    ("(Id.)", "(Id. at 1:2-3)"),
    ("[ibid. She left]", "[ibid., 1:2-3 She left]"),
    ("Id. at 7.", "Id. at 1:2-3."),
    ("*Id.* at 10:15–16.", "*Id.* at 1:2–3."),
    ("(Ibid., page 7)", "(Ibid., page 1, lines 2-3)"),
  )
  sentence = `See Tr. 2:3. She said "thick fog until noon" @`
  expect saved(sentence.replace("@", written)) == sentence.replace("@", mended)
  expect outcome_of(sentence.replace("@", mended), Hearing(samples.lines_of(testimony))).0
    == "CONFIRMED"
}

// In the rest, "$" is the citation of a statement that quotes nothing, and "#" is a quotation.
const finished_statements: List<Str> = [
  "She left (Tr. $). ",
  "She left. Tr. $. ",
  "She left. (Tr. $.) ",
  "She left. [Tr. $.]\n",
  "She left. (Tr. $) ",
  "She left. *Tr. $.* ",
  "She left (Tr. $).[a] ",
  "She left. (See Tr. $ (Berg).) ",
  "She left. (Tr. $, emphasis added.) ",
  "She left (Tr. $). She hid. (Id.) ",
]

const unfinished_statements: List<Str> = ["She left (Tr. $), when ", "At Tr. $ "]

const own_citations: List<Str> = [
  "# (Tr. @).",
  "#. Tr. @.",
  "#. See Tr. @.",
  "# at @.",
  "#. Id. at @.",
  "#\n(Tr. @).",
  "#.\n*Id.* at @.",
  "# (Berg, Tr. @), \"noon\" (Tr. 1:3).",
  "#.\r\nTr. @.",
  "# (Berg, Tr. @).",
  "#. (Berg, Tr. @.)",
  "#\n[I. Berg (recalled),\nTr. @].",
  "# (Berg, Tr. @) before \"noon\" (Tr. 1:3).",
  "#\n(Tr. @), then \"noon\" (Tr. 1:3).",
  "#, Tr. @, and \"noon\", Tr. 1:3.",
]

// Each of these cites the quotation first, and then something else.
const leading_citations: List<Str> = [
  "At Tr. @ she said #; at Tr. $ she left.",
  "At Tr. @ she said #, at Tr. $ she left.",
  "At Tr. @ she said #, at Tr. $, however, she left.",
  "At Tr. @ she said #. At Tr. $ she left.",
  "Tr. @: #\nTr. $: her leaving.",
  "At Tr. @ she said #. (She left it at Tr. $.)",
  "At Tr. @ she said #.\n\nTr. $: her leaving.",
  "See Tr. @ (#); Tr. $ (leaving).",
  "See Tr. @ (#), Tr. $ (leaving).",
  "- Tr. @ #\n- Tr. $ Her leaving.",
  "At Tr. @ she said #, at Tr. 1:3 \"noon\".",
  "At Tr. @ she said #, at Tr. $ and 1:3 \"noon\".",
  "At Tr. @ she said # (and at Tr. 1:3 \"noon\").",
  "(Tr. @) She said #\n(Tr. 1:3) She said \"noon\".",
  "At Tr. @ (in cross-exam.) she said #.",
]

// The statement may happen to cite the quotation's own lines.
data Paragraph { said: Said, is_mistaken: Bool, statement_cites: Said }

fn expect_only_its_own_is_mended(paragraphs: [(Paragraph, Text)]) {
  var written = "", mended = ""
  for (paragraph, form) in paragraphs {
    Paragraph { said, is_mistaken, statement_cites } = paragraph
    text = "{form}\n\n".replace("#", "\"{said.words}\"").replace("$", statement_cites.numeric)
    written.add(text.replace("@", if is_mistaken { "7:1-2" } else { said.numeric }))
    mended.add(text.replace("@", said.numeric))
  }

  expect saved(written) == mended
}

test "a quotation's own citation is mended, and the statement before it keeps its own" (
  drawn: List<(Paragraph, u8, u8)>,
) {
  expect_only_its_own_is_mended(drawn.map(((paragraph, statement, own)) => {
    before = pick(finished_statements + unfinished_statements, statement)
    (paragraph, "{before}Ms Berg said {pick(own_citations, own)}")
  }))
}

test "a citation that ends its sentence is never a later quotation's" (
  drawn: List<(Paragraph, u8, u8)>,
) {
  expect_only_its_own_is_mended(drawn.map(((paragraph, statement, next)) => {
    after = pick(
      ["She said #.", "She said #, and no more (Tr. 1:1-2:3).", "Then: #, she said (Tr. @)."],
      next,
    )
    (paragraph, pick(finished_statements, statement) + after)
  }))
}

test "a citation of the next statement doesn't displace one that leads a quotation" (
  drawn: List<(Paragraph, u8)>,
) {
  expect_only_its_own_is_mended(
    drawn.map(((paragraph, form)) => (paragraph, copy pick(leading_citations, form)))
  )
}

const document_kinds: List<Str> = [
  "Annex",
  "see the Berg Statement",
  "Ex.",
  "EXHIBIT",
  "Counter-memorial",
  "Berg Deposition Transcript",
  "Deposition\ntranscript",
  "Day 2, Report",
]

const particulars: List<Str> = [
  " II", " of Ingrid Berg", ", 3 May 2025", " C-12 (Logbook)", ": vol. 2", "/b",
]

const places: List<Str> = [
  ", p. 6, line 2", ", 45:12-14", " at 45:12", ", page 6", " (p. 6, ll. 2-3)",
]

type Particulars = List<u8> where it.size <= 3

test "in brackets, a place is the last document's that was named, and only the transcript's is mended" (
  drawn: List<(Sentence, u8, Particulars, u8, u8)>,
) {
  _ = expect_only_citations_change(drawn.map(((sentence, kind, details, place, form)) => {
    name = pick(document_kinds, kind) + details.map(detail => pick(particulars, detail)).join("")
    forms: List<Str> = [
      "(NAMEPLACE)",
      "(NAMEPLACE, 7:1)",
      "(NAMEPLACE; @)",
      "(Tr. @, NAMEPLACE)",
      "(NAME, Tr. @)",
      "(NAME, Transcript, @)",
      "(NAME, Day 2, @)",
    ]

    (sentence, pick(forms, form).replace("NAME", name).replace("PLACE", pick(places, place)))
  }))
}

test "a deposition's transcript is another document outside brackets too" {
  cited = each(
    "Berg Deposition Transcript, 45:12-14",
    "Deposition Transcript at 45:12",
    "Deposition Transcript at 45",
    "page 45 of the Deposition Transcript",
  )
  written = "She blamed \"thick fog\". See {cited}."
  expect saved(written) == written
  expect draft.read(written).warnings[0].message.contains("another document's page")
}

// Expects a source to be another document's wherever it's given. It's saved as written and gets the
// warning, it leaves a quotation its own citation, and an "Id." after it is that document's too.
fn expect_another_documents(source: Str) {
  (form, cited, warning_count) = each(
    ("She said # SOURCE.", none, 1),
    ("Then SOURCE she said #.", none, 1),
    ("At Tr. @ she said # SOURCE.", some("7:1"), 1),
    ("Then SOURCE she said # (Tr. @).", some("7:1"), 1),
    ("See Tr. 1:2-3. She left SOURCE. She said # (Id.).", none, 2),
    ("See Tr. 1:1. She left SOURCE. She said # (Id. at 7:1).", none, 2),
  )
  text = form.replace("#", "\"thick fog until noon\"").replace("SOURCE", source)
  found = draft.read(text.replace("@", "7:1"))
  expect saved(text.replace("@", "7:1")) == text.replace("@", "1:2-3")
  expect found.quotations[0].reference?.written == cited
  expect found.warnings.count(warning => warning.message.contains("another document's page"))
    == warning_count
}

const depositions: List<Str> = ["Dep.", "Depo.", "Deposition", "DEP.", "DEPOSITION"]
const spaces: List<Str> = [" ", "\n", "\u{a0}", "  "]
const transcripts: List<Str> = ["Tr.", "TR.", "Transcript"]

const deposition_places: List<Str> =
  places + [" 45:12-14", " 1:2-3", " 10:15", " 45", " at 45", " p. 45:12", " (45:12)"]

test "a deposition's transcript is another document, however it's shortened" (
  deposition: u8,
  space: u8,
  transcript: u8,
  place: u8,
  setting: u8,
) {
  name = "Berg {pick(depositions, deposition)}{pick(spaces, space)}{pick(transcripts, transcript)}"
  cited = name + pick(deposition_places, place)
  if cited.ends_with("Transcript 45") { return }  // A number alone is only a page after "Tr."
  form = pick(["(#)", "[Day 1, #]", "(Ex. 4, #)", "in #"], setting)
  expect_another_documents(form.replace("#", cited))
}

test "a Tr. that only comes near a deposition is still this transcript's" {
  sentence = each(
    "She said # (Indep. Tr. @).",
    "She said # (on her Deposition, Tr. @).",
    "She said # (Berg Dep.; Tr. @).",
    "She said # (Berg Dep. Tr. 45:12, Tr. @).",
    "She read her Deposition. Tr. @ has #.",
    "She read the Berg Dep.\n\nTr. @: #",
    "See Tr. 1:1. She read the Berg Dep. Id. at @ has #.",
    "See Tr. 1:1. She read the Berg Dep. Ibid., Tr. @ has #.",
  ).replace("#", "\"thick fog until noon\"")
  expect saved(sentence.replace("@", "7:1")) == sentence.replace("@", "1:2-3")
}

// Whose a place is, by something that comes before it in its brackets.
type Sign = nothing | another | the_transcript | afresh

table Opener     | text: Str                          | sign: Sign {
  name           | "Berg"                             | :nothing
  initials       | "I. Å. Berg"                       | :nothing
  close_initials | "I.M. Berg"                        | :nothing
  titles         | "Mr. Lee, Mrs. Lee, Ms. Lee"       | :nothing
  ranks          | "Dr. Lee, PROF. LEE, ex-Capt. Lee" | :nothing
  volume         | "Vol. II"                          | :nothing
  pages          | "Pp. iv"                           | :nothing
  date           | "9 Sept. 2026"                     | :nothing
  month_first    | "Dec. 9, 2026"                     | :nothing
  no_year        | "9th of Oct."                      | :nothing
  lower_case     | "Berg's decl."                     | :nothing
  no_stop        | "Holm et al"                       | :nothing
  only_al        | "Bennet al."                       | :nothing
  hearing        | "Hrg. Tr."                         | :the_transcript
  in_full        | "Transcript"                       | :the_transcript
  day            | "Day 2"                            | :the_transcript
  semicolon      | "Berg Decl.; Berg"                 | :afresh
}

const letters: List<Str> = ["a", "e", "k", "s", "z", "ø", "é", "K", "'t", "’n", "-ex"]
const capitals: List<Str> = ["B", "K", "Z", "Å", "É"]

// No list can have every abbreviation, so most are made up.
type Abbreviation = made_up(u8, u8, List<u8>) | known(u8)

fn Abbreviation.text(self) -> Text {
  match self {
    :made_up(first, second, rest) => {
      tail = ([second] + rest.first_items(4)).map(letter => pick(letters, letter)).join("")
      "{pick(capitals, first)}{tail}."
    }
    :known(choice) => copy pick(
      ["Holm et al.", "Holm et\nal.", "Berg Dec.", "J. Mar.", "(Cdr. Berg)", "*Aff.*"],
      choice,
    )
  }
}

type Opening = word(Opener) | abbreviation(Abbreviation)
type Openings = List<Opening> where it.size <= 4

test "in brackets, an abbreviation makes a place another's, unless the transcript is named" (
  drawn: Openings,
  place: u8,
) {
  var parts = List<Text>(), signs = List<Sign>()
  for part in drawn {
    match part {
      :word(opener) => {
        parts.push(opener.text)
        if opener.sign == :afresh { signs.clear() } else { signs.push(opener.sign) }
      }
      :abbreviation(abbreviation) => {
        parts.push(abbreviation.text())
        signs.push(:another)
      }
    }
  }

  source = "({(parts + ["@"]).join(", ")})"
  if signs.has(:another) and not signs.has(:the_transcript) {
    cited = pick(["6:2-3", "1:2-3", "2019:45", "p. 6, line 2", "at 45:1-46:2", "p. 6"], place)
    expect_another_documents(source.replace("@", cited))
  } else {
    // After a semicolon, a citation isn't attached to the quotation before its brackets.
    forms: List<Str> = ["Then SOURCE she said #.", "She said # SOURCE."]
    text = each(forms.first_items(if source.has(';') { 1 } else { 2 }))
      .replace("#", "\"thick fog until noon\"")
      .replace("SOURCE", source)
    expect saved(text.replace("@", "7:1")) == text.replace("@", "1:2-3")
  }
}

test "an abbreviation counts only before its place, in the same brackets and outside quotations" {
  sentence = each(
    "She said # (@, Cdr. Berg).",
    "Cdr. Berg said # (@).",
    "She left (Cdr. Berg) and said # (@).",
    "Cdr. Berg, at @, said #.",
    "(On \"Cdr. Berg\" at 2:3, and at @ #)",
  ).replace("#", "\"thick fog until noon\"")
  expect saved(sentence.replace("@", "7:1")) == sentence.replace("@", "1:2-3")
}

test "what looks like a time is a place straight after an abbreviation" {
  name = each("Berg Decl. ", "Cl. Mem.,\n", "*Aff.* at ", "Holm et al., at\u{a0}")
  expect_another_documents("({name}{each("6:12", "10:15-11:20")})")
}

test "any other time in brackets is still a time" {
  before = each("Lt. Dahl called at", "Lt. Dahl,", "Ms. Berg, 9 Sept. at", "Berg Decl.; at")
  written = "She said \"thick fog\" ({before} 10:15)."
  expect saved(written) == written
  expect draft.read(written).warnings.last()?.message.contains("not a time") == true
}

test "a page that isn't understood stays as it is beside another document's page and line" {
  written = `She blamed "thick fog" (Tr. 3, rows 3-4; Berg Decl. 6:2).`
  expect saved(written) == written
}

test "another document's place in the same brackets makes no difference to what's saved" (
  opening: u8,
  link: u8,
  ending: u8,
  document: u8,
  place: u8,
) {
  rest = each("", "{pick(links + [", rows ", " (Berg), "], link)}7{pick(endings, ending)}")
  cited = pick(openings, opening) + rest
  other = pick(document_kinds + ["Berg Decl.", "Berg Dep. Tr."], document) + pick(places, place)
  sentence = `She said "thick fog until noon" (@)`
  beside = each("; {other})", ") ({other})", ", Berg Dep. Tr. 45:12)")
  alone = saved(sentence.replace("@", cited))
  expect saved(sentence.replace("@)", cited + beside)) == alone.trim_suffix(")") + beside
}

test "a time is saved as written, whatever cites or mentions the transcript before it" {
  before = each(
    "See Tr. 2:3. ",
    "See Tr. 2. ",
    "See p. 2. ",
    "She left (Tr. 2:3). ",
    "She left. (Tr. 2:3.) ",
    "In evidence [Tr. 1:2] ",
    "See Tr. 1:1. See id. at 2:3. ",
    "(See Tr. 2:3. ",
    "She read the transcript. ",
    "She turned the page! ",
  )
  time = each("At 10:15", "at 9:05", "By 10:15-10:30", "10:15 was when")
  written = "{before}{time} she said \"thick fog\"."
  expect saved(written) == written
  expect draft.read(written).warnings.last()?.message.contains("not a time") == true
}

test "a time that starts a clause after a citation is saved as written" {
  written = "So it was at Tr. 1:2{each(",", ";")} at 10:15 she said \"thick fog\"."
  expect saved(written) == written
}

test "what looks like a time is still mended if the words before it are its own" {
  cited =
    each("Tr. at @", "Tr. 2 at @", "Tr. vol. 2, @", "Tr. (Berg) @", "Transcript, @", "Tr. No. 2, @")
  text = "See Tr. 2:3. She said \"thick fog\" ({cited})."
  expect saved(text.replace("@", "10:15")) == text.replace("@", "1:2")
}

// What may come between a citation and an "Id.", and whether that might cite something else.
table Aside | text: Str                         | may_cite: Bool {
  reported  | "See Smith v Jones, 12 F.3d 45. " | true
  neutral   | "So held in [2019] UKSC 5.\n\n"   | true
  journal   | "Holm, ICES Journal, vol. 12. "   | true
  exhibit   | "See Exhibit C-12. "              | true
  timed     | "She said so at 4:15. "           | true
  narrative | "She went home. "                 | false
  quoted    | "She wrote \"Zone 3\". "          | false
}

test "an Id. is mended only if nothing since the last citation might be another" (
  asides: List<Aside>,
  said: Said,
) {
  (cited, mended) = each(("Id.", "Id. at @"), ("Id. at 48", "Id. at @"), ("ibid., 7:1", "ibid., @"))
  text = "See Tr. 1:1. {asides.map(aside => aside.text).join("")}She said \"{said.words}\" (#)."
  (written, right) =
    (text.replace("#", cited), text.replace("#", mended.replace("@", said.numeric)))
  expect saved(written)
    == if asides.any(aside => aside.may_cite) { copy written } else { copy right }
  expect saved(right) == right
}

test "an Id. after one that may be another document's may be too" {
  after = each(
    `"That is not true" (Id. at 48). "thick fog" (Id. at 49).`,
    `"That is not true" (Id. at 48). "thick fog" (Id.).`,
    `See id. So "thick fog" (Id. at 49).`,
    `(Id. at 7:1, 7:2) "thick fog"`,
  )
  written = "See Tr. 1:1. See Smith v Jones, 12 F.3d 45. {after}"
  expect saved(written) == written
}
