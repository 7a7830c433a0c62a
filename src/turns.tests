import unicode
import ./samples { pick }

fn turns_in(texts: [Str]) -> List<Text> {
  lines = samples.lines_of(texts)
  follow(lines)
    .map(turn => "{turn.citation(lines).text()} {turn.role.name} {turn.speaker}".trim().text())
}

fn roles_in(texts: [Str]) -> List<Role> { follow(samples.lines_of(texts)).map(turn => turn.role) }

test "speakers are followed from page to page" {
  expect turns_in([
    "INGRID BERG, sworn",
    "BY MR. OKAFOR:",
    "Q. Where were you?",
    "MS LINDQVIST: Objection.",
    "A. We were",
    "",
    "at sea.",
    "MS BERG: Sorry.",
    "Q. (BY MS LINDQVIST) Why?",
  ])
    == [
      "1:1 heading",
      "1:2 heading",
      "1:3 question MR OKAFOR",
      "1:4 remark MS LINDQVIST",
      "1:5-2:2 answer INGRID BERG",
      "2:3 answer MS BERG",
      "2:4 question MS LINDQVIST",
    ]
}

test "a speaker goes on after a note" {
  expect turns_in(["A. Here.", "(The witness points", "at the chart.)", "And here."])
    == ["1:1 answer the witness", "1:2-3 note", "1:4 answer the witness"]
  expect roles_in(["A. We were", "(I think)", "at sea.", "(a) It was dark."]) == [:answer]
}

test "a sentence that wraps doesn't change the speaker" {
  expect roles_in(["Q. Were you in Zone", "A. Or not?", "A. We were in", "A. Yes."])
    == [:question, :answer]
  expect roles_in(["Q. Look at", "   the one marked", "   A. Is it yours?"]) == [:question]
  expect roles_in(["A. I told", "Mr Dahl: stop. It said", "NO FISHING: keep out."]) == [:answer]
  expect roles_in(["Q. Do you know Mr.", "A. Dahl?"]) == [:question]
  expect roles_in(["Q. Think back.", "A boat came by?"]) == [:question]
}

test "tags need no full stop, and nor do speeches" {
  expect roles_in(["Q Where?", "A At sea", "Q   When", "A   in May"])
    == [:question, :answer, :question, :answer]
  expect roles_in(["Q. Where", "A. At sea", "MR DAHL: Sorry"]) == [:question, :answer, :remark]
}

test "nobody is credited with what follows a gap" {
  expect roles_in(["A. We were", "!at sea?", "A. Yes."]) == [:answer, :unattributed, :answer]
  expect roles_in(["A. Yes.", "!(Pause.)", "No."]) == [:answer, :note, :unattributed]
}

type Sample = question | answer | remark | wrap | note | open_note | heading | blank | gap

test "every line with text is in exactly one turn, and no word is lost" (kinds: List<Sample>) {
  lines = samples.lines_of(kinds.map(kind => match kind {
    :question => "Q. Where?"
    :answer => "A. In Zone"
    :remark => "THE PRESIDENT:"
    :wrap => "   at sea."
    :note => "(Pause.)"
    :open_note => "(Off the"
    :heading => "BY MR DAHL:"
    :blank => ""
    :gap => "!"
  }))

  turns = follow(lines)
  for at, line in lines {
    if not line.text.is_empty() {
      expect turns.count(turn => turn.first_line <= at <= turn.last_line) == 1
    }
  }

  spoken = turns.map(turn => "{lines[turn.first_line].text[..turn.tag_size]} {turn.text}").join(" ")
  expect spoken.words().list() == lines.map(line => line.text).join(" ").words().list()
}

const first_witness: List<Str> = ["INGRID BERG, sworn", "BY MR OKAFOR:", "Q. Cod?", "A. Yes."]

// Who is credited with a question and its answer that come after these lines.
fn speakers_after(texts: [Str]) -> List<Text> {
  follow(samples.lines_of(first_witness + texts + ["Q. Ling?", "A. No."]))
    .last_items(2)
    .map(turn => copy turn.speaker)
}

test "the next witness or examiner doesn't speak under the last one's name" {
  expect speakers_after(["Ole Dahl, sworn"]) == ["counsel", "OLE DAHL"]
  expect speakers_after(["INGRID BERG (continued)"]) == ["MR OKAFOR", "INGRID BERG"]
  expect speakers_after(["(The witness withdrew.)"])[1] == "the witness"
  expect speakers_after(["Re-direct examination by MS LINDQVIST"])[0] == "MS LINDQVIST"
}

test "however a witness is sworn, the answers are theirs" {
  name = each("OLE DAHL", "DR OLE DAHL", "Ole Dahl")
  oath = each(
    ", sworn",
    " (affirmed)",
    "\n(sworn)",
    ",\nhaving been duly sworn, testified:",
    ", Witness, sworn",
    ", a witness for the Claimant,\nhaving been first duly sworn,\ntestified as follows:",
    ", RESPONDENT'S WITNESS, SWORN",
  )
  heading = "{each("", "(The witness withdrew.)\n")}{name}{oath}"
  expect speakers_after(heading.lines())[1] == name.upper_ascii()
}

test "however a witness is called or their evidence is headed, the answers are theirs" {
  name = each("OLE DAHL", "DR OLE DAHL", "SØREN McKAY", "OLE A DAHL")
  form = each(
    "#, RESPONDENT'S WITNESS, CALLED",
    "#, CLAIMANT’S EXPERT WITNESS, RECALLED",
    "#, the Respondent's witness, called.",
    "#, RESPONDENT'S WITNESS,\nCALLED",
    "#, RESPONDENT'S\nWITNESS, CALLED (BY VIDEO)",
    "TESTIMONY OF #",
    "TESTIMONY OF #:",
    "TESTIMONY OF # (continued)",
    "TESTIMONY OF #\ncalled by the Respondent",
    "Testimony of #, sworn",
    "Evidence of #",
    "EVIDENCE OF #\n(affirmed)",
  )
  heading = "{form.replace("#", name)}{each("", "\nDirect examination by MS LEE")}"
  expect speakers_after(heading.lines())[1] == unicode.upper(name)
  expect speakers_after([each("Evidence of Ole Dahl", "Testimony of Ole Dahl")])[1] == "OLE DAHL"
}

test "speech about evidence, or about a witness who called, changes no name" {
  said = each(
    "Evidence of fishing was found.",
    "Evidence of IUU\nFishing was found.",
    "Evidence of OLE DAHL was heard.",
    "Evidence of OLE DAHL\nwas heard.",
    "Evidence of Ole Dahl.",
    "Evidence of Ole Dahl, the mate, shows it.",
    "Evidence of Ole Dahl (the mate) shows it.",
    "I read the\nTESTIMONY OF OLE DAHL\nYesterday.",
    "TESTIMONY OF OLE DAHL?",
    "EVIDENCE OF ILLEGAL FISHING WAS FOUND.",
    "EVIDENCE OF THE CLAIMANT",
    "EVIDENCE OF A NET",
    "Ole Dahl, our witness, called\nthe coastguard.",
    "OLE DAHL, OUR WITNESS, CALLED THE COASTGUARD.",
    "MR PRESIDENT, THE WITNESS CALLED.",
  )
  expect speakers_after(said.lines()) == ["MR OKAFOR", "INGRID BERG"]
}

test "however a witness comes or goes unnamed, the last one's name goes too" {
  note = each("(Witness excused.)", "(The witness stood down.)", "(Mr Dahl was sworn.)")
  expect speakers_after([note])[1] == "the witness"
  expect speakers_after([each("(Interpreter sworn.)", "(The witness stood up.)")])[1]
    == "INGRID BERG"
}

test "however an examination is headed, the questions are its examiner's" {
  kind =
    each("Re-direct examination", "Examination in chief", "RE-CROSS EXAMINATION", "Re-examination")
  by = each(" by MS LEE", " by Ms Lee.", " by\nMS LEE", " by MS\nLEE", " (continued)\nBY MS LEE:")
  expect speakers_after("{kind}{by}".lines())[0] == "MS LEE"
  expect speakers_after([each("Q. BY MS LEE: So?", "Q. (By Ms Lee) So?"), "A. So."])[0] == "MS LEE"
  expect speakers_after(["{kind} {each("by Counsel for", "on behalf of")} the Claimant"])[0]
    == "counsel"
}

const first_examinations: List<Str> = [
  "Examination by MS LEE",
  "EXAMINATION BY MS LEE:",
  "Direct examination by Ms Lee.",
  "Direct Examination by MAITRE DUPONT (by video)",
  "Examination in chief by MS LEE",
  "Examination-in-chief by MS LEE",
  "Examined by MS LEE",
]

const later_examinations: List<Str> = [
  "Cross-examination by MS LEE",
  "CROSS EXAMINATION BY MS LEE",
  "Re-direct examination by MS LEE",
  "Further direct examination by MS LEE",
  "Questions from THE TRIBUNAL",
  "Questions from THE PRESIDENT",
  "BY MS LEE:",
  "Examination by MS LEE (continued)",
  "DIRECT EXAMINATION BY MS LEE (RESUMED)",
  "DIRECT EXAMINATION BY MS LEE, CONTINUED",
  "Examination in chief resumed by MS LEE",
  "Continued examination by MS LEE",
  "Examination by MS LEE (Cont'd.)",
  "Examination by MS LEE\n(continued)",
  "Examination by MS LEE\n\nBY MS LEE (resumed):",
]

// What the copy has where one witness follows another.
table Handover | text: Str                | is_named: Bool {
  sworn        | "#, sworn\n"             | true
  evidence     | "Evidence of #\n"        | true
  in_a_note    | "(# takes the stand.)\n" | false
  unknown      | "# TAKES THE STAND\n"    | false
  unmarked     | ""                       | false
}

data Appearance { handover: Handover, first: u8, later: List<u8>, is_asked_by_name: Bool }
type Appearances = List<Appearance> where it.size <= 5

test "however witnesses follow each other, each has one name, and no two share it" (
  appearances: Appearances,
) {
  var text = "", said_by = List<Int>()
  for index, appearance in appearances {
    text.add(appearance.handover.text.replace("#", "OLE DAHL{"I".repeat(index)}"))
    headings = [pick(first_examinations, appearance.first)]
      + appearance.later.first_items(3).map(at => pick(later_examinations, at))
    for heading in headings {
      text.add(
        "{heading}\n{if appearance.is_asked_by_name { "MS LEE:" } else { "Q." }} Cod?\nA. Yes.\n"
      )
      said_by.push(index)
    }
  }

  answers = follow(samples.lines_of(text.lines())).filter(turn => turn.role == :answer)
  expect answers.size == said_by.size
  for at, index in said_by {
    if appearances[index].handover.is_named {
      expect answers[at].speaker == "OLE DAHL{"I".repeat(index)}"
    } else {
      expect answers[at].speaker.starts_with("the witness")
    }

    for earlier in 0..at {
      expect (answers[earlier].speaker == answers[at].speaker) == (said_by[earlier] == index)
    }
  }
}

test "a first examination's heading may take several lines, or name nobody" {
  heading = each("DIRECT EXAMINATION", "EXAMINATION\nBY MS LEE:", "Examination by\nMS LEE")
  expect speakers_after(heading.lines())[1] == "the witness"
  expect speakers_after("{heading}\n(Hearing resumed.)".lines())[1] == "the witness"
  expect speakers_after("{heading}{each(" (resumed)", "\n(continued)")}".lines())[1]
    == "INGRID BERG"
}

test "a witness who is only greeted or sworn keeps their name for the first examination" {
  asked = each("THE PRESIDENT: Can you hear us?", "THE CLERK: Do you swear?", "MS LEE: Welcome.")
  expect speakers_after(["OLE DAHL, called", asked, "THE WITNESS: Yes.", "Examination by MS LEE"])
    == ["MS LEE", "OLE DAHL"]
}

test "a witness whom only the tribunal examines has been asked a question" {
  expect speakers_after([
    "OLE DAHL, sworn",
    "Questions from THE TRIBUNAL",
    "THE PRESIDENT: Cod?",
    "MR DAHL: Yes.",
    "Examination by MS LEE",
  ]) == ["MS LEE", "the witness"]
}

test "after an unfinished sentence, a heading has to fill its line and name the examiner" {
  heading = each(first_examinations + later_examinations)
  expect speakers_after("A. We were\n{heading}".lines()) == speakers_after(heading.lines())
  expect speakers_after(heading.lines())[0]
    == ["MS LEE", "MAITRE DUPONT", "THE TRIBUNAL", "THE PRESIDENT"].first_where(
      name => heading.upper_ascii().contains(name)
    )
  said = each(
    "Examination",
    "Examination by Norwegian Customs",
    "Examination by\nMr Dahl.",
    "Examination by Mr\nDahl.",
    "Examination by Mr Dahl (the vet) and left.",
    "examination by Mr Dahl.",
    "Questioned by Mr Dahl.",
    "QUESTIONED BY MR DAHL.",
    "EXAMINED BY A DOCTOR",
    "BY THE COAST GUARD.",
    "BY MR DAHL",
  )
  expect roles_in("A. We were\n{said}".lines()) == [:answer]
}

test "speech that reads a little like a heading changes no name" {
  said = each(
    "Ole Dahl, the mate, had sworn at me.",
    "Ole Dahl, having sworn at me, left.",
    "Mr President, the witness was sworn.",
    "Ms Berg, sworn testimony says otherwise.",
    "Captain Dahl, called the Bear, was there.",
    "Examination by Norwegian Customs\ntook a day.",
    "Questioned by Mr Dahl.",
    "Examination resumed.",
    "Questions continued\nfor an hour.",
    "Ole Dahl.",
  )
  expect speakers_after(said.lines()) == ["MR OKAFOR", "INGRID BERG"]
}

test "a namesake's words aren't the witness's" {
  tag = each("MR BERG", "JUDGE BERG", "OLE BERG")
  line = "{tag}: Objection."
  expect follow(samples.lines_of(first_witness + [line[..]]))[4].speaker == tag
}

test "a tag may have an aside, and testimony that's read out has no tags" {
  expect roles_in(["Q. Who?", "THE WITNESS (through the", "interpreter): Me."])
    == [:question, :answer]
  expect roles_in(["Q. Who?", "THE WITNESS [Interpreted]: Me."]) == [:question, :answer]
  expect roles_in(["Q. Look at it.", "A Norwegian boat, yes?"]) == [:question]
  expect roles_in(["Q. Dahl said this:", "\"Q. Did you fish?", "A. Daily.\"", "True?", "A. No."])
    == [:question, :answer]
}

const speeches: List<(Str, Role)> = [
  ("Q. Where?", :question),
  ("Q.Where?", :question),
  ("Q.: Where?", :question),
  ("Q. See this.\nA Danish boat?", :question),
  ("Q. He said: \"Q. Why?\nA. Fog.\nQ. Thick?\nA. Yes.\"\nTrue?", :question),
  ("Q. I quote.\n“QUESTION: Why?\n“ANSWER: Fog.”\nTrue?", :question),
  ("A. Here.", :answer),
  ("A.Here.", :answer),
  ("A. At six.\nA.M., that is.", :answer),
  ("A. He shouted \"stop\".", :answer),
  ("THE WITNESS [Interpreted]: Here.", :answer),
  ("THE WITNESS (through the\ninterpreter): Here.", :answer),
  ("THE WITNESS\n(in English): Here.", :answer),
  ("MR LEE [Interpreted from\nFrench]: Sorry.\nA Danish boat.", :remark),
]

test "each speech is one turn, however it's tagged and whatever it quotes" (drawn: List<u8>) {
  chosen = drawn.map(choice => pick(speeches, choice))
  expect roles_in(chosen.map(((text, _)) => text).join("\n").lines())
    == chosen.map(((_, role)) => role)
}

const untitled: List<Str> = ["MAITRE DUPONT", "MAÎTRE LÉVY", "ADVOKAT McKAY", "OKAFOR"]

data Objection { name: u8, breaks_in: Bool, has_aside: Bool }

test "a name that's a tag anywhere is one everywhere, and any other stays in the answer" (
  objections: List<Objection>,
) {
  var text = "", expected = List<Text>()
  for objection in objections {
    name = pick(untitled, objection.name)
    text.add("Q. Where?\nA. We were inside{if objection.breaks_in { "" } else { "." }}\n")
    text.add("{name}{if objection.has_aside { " (interpreted)" } else { "" }}: Not relevant.\n")
    expected.append(["counsel", "the witness"])
    if objections.any(other => pick(untitled, other.name) == name and not other.breaks_in) {
      expected.push(unicode.upper(name))
    }
  }

  expect follow(samples.lines_of(text.lines())).map(turn => copy turn.speaker) == expected
}

test "a known name is a tag however it's indented, but only in capitals and if it isn't read out" {
  expect roles_in(["Q. Where", "   was it?", "A. Here.", "   DUPONT: No.", "DUPONT: Sorry."])
    == [:question, :answer, :remark, :remark]
  expect roles_in(["MR DAHL: No.", "A. I told", "Mr Dahl: stop."]) == [:remark, :answer]
  expect roles_in(["DUPONT: No.", "Q. I quote: \"Q. Why?", "DUPONT: No.\"", "True?"])
    == [:remark, :question]
}

// None of these names a speaker.
table Nameless | text: Str {
  question     | "Q. Cod?"
  answer       | "A. We were"
  by_office    | "THE WITNESS: Yes."
  untagged     | "at sea."
  note         | "(Pause.)"
  long_note    | "(Off the\nrecord.)"
  reading      | "Q. I quote: \"Q. Why?\nA. Fog.\""
  blank        | ""
}

test "whoever speaks after missing pages isn't taken for anyone before them" (
  parts: List<Nameless>,
  cut: u8,
) {
  opening: [Str] = if each(true, false) { first_witness } else { [] }
  rest = (parts + [:question, :answer]).map(part => part.text).join("\n")
  var texts = (opening + rest.lines()).map(text => copy text)
  gap = opening.size + Int(cut) % (texts.size - opening.size)
  texts[gap] = "!!{texts[gap]}"
  spoken = follow(samples.lines_of(texts.map(text => text[..]))).filter(turn => turn.is_speech())
  earlier = spoken.filter(turn => turn.first_line < gap).map(turn => copy turn.speaker)
  for turn in spoken {
    if turn.first_line >= gap { expect not earlier.has(turn.speaker) }
  }
}

test "a few missing lines take nobody's name" {
  expect speakers_after(["!at sea."]) == ["MR OKAFOR", "INGRID BERG"]
}
