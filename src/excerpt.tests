import ./samples

// The excerpt that has these words, each of which is only said once.
fn excerpt_of(texts: [Str], keys: [Str]) -> List<Text> {
  record = Hearing(samples.lines_of(texts))
  spans = keys.map(key => {
    at = record.words.find_where(word => word.key == key) else panic("it's in the sample")
    Span { first: at, last: at }
  })

  with_question(record, spans).lines().map(line => line.words().list().join(" "))
}

test "an interrupted question is printed whole" {
  expect excerpt_of(
    ["Q. Did you --", "MS DAHL: Objection.", "Q. -- see it?", "A. Never."],
    ["never"],
  )
    == [
      "Question (counsel):",
      "1:1 Q. Did you --",
      "Then 1:2 MS DAHL: Objection.",
      "Question, continued (counsel):",
      "1:3 Q. -- see it?",
      "Passage (answer by the witness):",
      "1:4 A. Never.",
    ]
}

test "each answer that's quoted comes with its own question" {
  expect excerpt_of(["Q. Cod?", "A. Yes.", "Q. Ling?", "A. No."], ["yes", "no"])
      .filter(line => line.has('?'))
    == ["1:1 Q. Cod?", "1:3 Q. Ling?"]
}

test "a passage may have no question, or be one" {
  expect excerpt_of(["MS DAHL: Hello."], ["hello"])[0] == "No question leads to it in this copy."
  expect excerpt_of(["Q. Cod?", "A. Yes."], ["cod"])
    == ["Passage (question by counsel):", "1:1 Q. Cod?"]
}

test "a short omission is printed, and a long one is counted" {
  expect excerpt_of(["Q. First", "and", "last."], ["first", "last"]).has("1:2 and")
  long = ["Q. First"] + List.filled(9, "and"[..]) + ["last."]
  expect excerpt_of(long, ["first", "last"])[1..]
    == ["1:1 Q. First", "[9 lines omitted]", "3:1 last."]
}

test "an answer has its question, though the passage starts in an interruption" {
  interruption = each("(Mr Lee rose.)", "BY MR LEE:", "THE INTERPRETER: Louder, Mr Lee.")
  record = Hearing(samples.lines_of(["Q. Cod?", "A. Yes.", interruption, "A. And ling."]))
  first = record.words.find_where(word => word.key == "lee") else panic("it's in the sample")
  printed = with_question(record, [Span { first, last: record.words.size - 1 }])
  expect printed.lines()[..2] == ["    Question (counsel):", "      1:1   Q. Cod?"]
}
