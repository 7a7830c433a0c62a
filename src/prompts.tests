import ./samples { pick }

// What was said in the turn that prompted the last one.
fn last_prompt(texts: [Str]) -> Text? {
  all = turns.follow(samples.lines_of(texts))
  find_prompts(all)[all.size - 1].map(index => copy all[index].text)
}

test "an answer belongs to its question, whatever interrupts" {
  expect last_prompt(["Q. When?", "A. May.", "Q. Where?", "A. At sea."]) == "Where?"
  expect last_prompt([
    "Q. Where?",
    each(
      "MS DAHL: Objection.",
      "MS DAHL: Is this relevant?",
      "THE PRESIDENT: Can you answer that?",
      "THE PRESIDENT: Can you answer that, Ms. Berg?",
      "THE PRESIDENT: Could you repeat that? I did not hear.",
      "THE PRESIDENT: One moment.",
      "THE INTERPRETER: Which boat?",
      "(Short break.)",
    ),
    "A. At sea.",
  ]) == "Where?"
  expect last_prompt([
    "Q. Where?",
    "THE CHAIR: Ms Dahl, any comment?",
    "MS DAHL: None.",
    "A. At sea.",
  ]) == "Where?"
}

test "an answer that's cut off keeps its question" {
  expect last_prompt(["Q. Where?", "A. We were --", "THE CHAIR: Who was?", "A. -- at sea."])
    == "Where?"
  expect last_prompt(["Q. Where?", "A. We were --", "THE CHAIR: Louder.", "A. At sea."]) == "Where?"
}

test "a question that's cut off starts at its first part" {
  expect last_prompt(["Q. Did you --", "MS DAHL: Objection.", "Q. -- see it?", "A. No."])
    == "Did you --"
  expect last_prompt(["Q. Did you --", "MS DAHL: Objection.", "Q. Was it there?", "A. No."])
    == "Was it there?"
}

test "the bench can ask its own question" {
  expect last_prompt(["Q. Where?", "THE CHAIR: First, when?", "A. In May."]) == "First, when?"
  expect last_prompt(["Q. Where?", "A. At sea.", "THE CHAIR: Did you proceed?", "A. No."])
    == "Did you proceed?"
  expect last_prompt(["Q. Where?", "A. At sea.", "THE CHAIR: Tell us more.", "A. Far out."])
    == "Tell us more."
  expect last_prompt([
    "Q. Where?",
    "A. At sea.",
    "THE CHAIR: How far?",
    "MS DAHL: I object.",
    "THE CHAIR: Overruled.",
    "A. Far.",
  ]) == "How far?"
}

test "a remark belongs to the question that it answers or interrupts" {
  expect last_prompt(["Q. Where?", "MS DAHL: Objection."]) == "Where?"
  expect last_prompt(["THE CHAIR: Any more?", "MS DAHL: No."]) == "Any more?"
  expect last_prompt(["Q. Where?", "A. At sea.", "MS DAHL: May we break?"]) == none
}

test "no question is carried past a gap, or to the next witness" {
  expect last_prompt(["Q. Where?", "!A. In May."]) == none
  expect last_prompt(["Q. Where?", each("OLE DAHL, sworn", "(Witness excused.)"), "A. I do."])
    == none
}

test "urging the witness to answer isn't a new question" {
  expect last_prompt([
    "Q. Where?",
    "MS DAHL: Objection.",
    "BY MR LEE:",
    "Q. You can answer.",
    "A. At sea.",
  ]) == "Where?"
}

test "a witness who is tagged by name is followed too" {
  asked = [
    "MR LEE: Where?",
    "MS DAHL: Objection.",
    "THE CHAIR: Can you answer that?",
    "DR BERG: We were --",
  ]
  expect last_prompt(asked) == "Where?"
  expect last_prompt(asked + ["THE CHAIR: Who was?", "DR BERG: -- at sea."]) == "Where?"
}

test "a question from the bench isn't procedural because it has a procedural word" {
  asked = each(
    "Did you raise any objection?",
    "Did you answer that call?",
    "Explain why you did not slow down.",
    "Objection overruled. Is the log yours?",
  )
  expect last_prompt(["Q. Were you the master?", "A. I was.", "THE CHAIR: {asked}", "A. No."])
    == asked
}

test "whatever procedural phrase a question about the facts has, its answer is shown with it" {
  phrase = each(procedural_statements + procedural_questions)
  form = each("Did he say #?", "Who said #?", "Tell us when he said #.", "Ms Dahl, #. Is it yours?")
  asked = "{each("", "Objection noted. ")}{form.replace("#", phrase)}"
  expect last_prompt(["Q. Cod?", "A. Yes.", "THE CHAIR: {asked}", "A. No."]) == asked
}

// These are written out, and not taken from `staff_offices`, so that none can go from it unseen.
const staff: List<Str> = [
  "THE INTERPRETER",
  "THE REPORTER",
  "THE COURT REPORTER",
  "The Court Reporter",
  "THE CLERK",
  "THE REGISTRAR",
  "THE SECRETARY",
  "THE TRIBUNAL SECRETARY",
  "THE VIDEOGRAPHER",
]

test "whatever the hearing's staff say, the answer keeps its question" {
  said = each("Was that the 14th?", "Where did you say?", "Please spell that.")
  interruption = "{each(staff)}: {said}"
  (question, answer) = each(
    ("Q. Where?", "A. At sea."),
    ("Q. Where?\nMS DAHL: Objection.", "A. At sea."),
    ("Q. Where?\nA. We were --", "A. At sea."),
    ("Q. Cod?\nA. Yes.\nTHE CHAIR: Where?", "A. At sea."),
    ("MR LEE: Where?", "DR BERG: At sea."),
  )
  expect last_prompt("{question}\n{interruption}\n{answer}".lines()) == "Where?"
}

// What may happen between a question and its answer, and leave the question standing.
const episodes: List<Str> = [
  "MS DAHL: Objection.\nTHE CHAIR: Overruled.",
  "MS DAHL: Objection.\nTHE CHAIR: On what ground?\nMS DAHL: I object to the form.",
  "MS DAHL: I object.\nTHE CHAIR: Why?\nJUDGE HOLM: Is it the form?\nMS DAHL: Hearsay.",
  "MS DAHL: Objection.\nTHE CHAIR: Why?\n(Pause.)\nTHE INTERPRETER: Slowly.\nMS DAHL: Go ahead.",
  "MS DAHL: Objection.\nTHE CHAIR: Why?\nA. May I answer?\nMS DAHL: I object to the form.",
  "MS DAHL: Objection.\nTHE CHAIR: That is not sustained.\nQ. You may answer.",
  "A. Do I have to answer that?\nTHE CHAIR: Yes, you do.",
  "THE WITNESS: Must I answer?\nMS DAHL: Is this fair?",
  "A. Sorry. Could you repeat the question?\nQ. Please answer.",
  "THE REPORTER: Was that the 14th?",
]

// How an exchange ends: with an answer, or with a ruling against the question.
const endings: List<Str> = [
  "A. At sea.",
  "A. At sea. Does that answer the question?",
  "MS DAHL: Objection.\nTHE CHAIR: Sustained.",
  "MS DAHL: Leading.\nTHE CHAIR: The objection is upheld. Move on.\nBY MR LEE:",
  "MS DAHL: Objection.\nTHE CHAIR: Sustained.\nA. Do I have to answer that?\nTHE CHAIR: No.",
]

// Most of these have a procedural phrase, or start as a broken question goes on.
const questions: List<Str> = [
  "Q. Where was haul #?",
  "Q. You were told to slow down at haul #.",
  "Q. You noted haul #.",
  "Q. ... and haul #?",
]

type Episodes = List<u8> where it.size <= 3

test "whatever is argued or ruled, an answer is shown with the question that stands" (
  exchanges: List<(u8, Episodes, u8)>,
) {
  var said = List<Text>(), expected = List<Text>(), was_ruled_out = false
  for index, (question, between, ending) in exchanges {
    // After an answer, a question that starts with dots takes up the last one.
    choices = questions.first_items(if was_ruled_out { 4 } else { 3 })
    asked = pick(choices, question).replace("#", "{index}")
    said.append([copy asked] + between.map(episode => copy pick(episodes, episode)))
    said.push(pick(endings, ending))
    was_ruled_out = not pick(endings, ending).starts_with("A.")
    if not was_ruled_out { expected.push(asked.trim_prefix("Q. ")) }
  }

  all = turns.follow(samples.lines_of(said.join("\n").lines()))
  var shown = List<Text>()
  for index, prompt in find_prompts(all) {
    if not all[index].text.starts_with("At sea.") { continue }
    shown.push(prompt.map(at => copy all[at].text) else "none")
  }

  expect shown == expected
}

test "the bench's question to counsel isn't put to a witness who is tagged by name" {
  said = "MR LEE: Where?\nMS DAHL: Objection.\nTHE CHAIR: Why?\nMS DAHL: I object to the form."
  expect last_prompt(said.lines()) == "Why?"
  expect last_prompt("{said}\nTHE CHAIR: Overruled.\nDR BERG: At sea.".lines()) == "Where?"
}

test "once counsel has replied or the witness has answered, the bench's question is for the witness" {
  objection: List<Str> = ["Q. Where?", "MS DAHL: Objection."]
  replied = [
    "THE CHAIR: Why?", "MS DAHL: Form.", "THE CHAIR: When?", "MS DAHL: I object.", "A. May.",
  ]
  expect last_prompt(objection + replied) == "When?"
  answered = ["THE CHAIR: When?", "A. In --", "MS DAHL: I object.", "A. -- May."]
  expect last_prompt(objection + answered) == "When?"
}

test "an answer that ends by asking if it will do has closed its question" {
  said = [
    "Q. Where?",
    "A. At sea. Does that answer the question?",
    "THE CHAIR: Tell us more.",
    "A. Far.",
  ]
  expect last_prompt(said) == "Tell us more."
}
