import ./samples { pick }

// What goes with each short form, and the text from there on. Quotations are single words.
fn read(text: Str) -> List<(Rest, Text)> {
  find_forms(text, text, brackets.find_clauses(text))
    .map(form => (form.rest, copy text[form.end..]))
}

fn rests(text: Str) -> List<Rest> { read(text).map(each => each.0) }

test "only the four spellings are read, as whole words" {
  word = each("Id.", "id.", "Ibid.", "ibid.")
  expect read("{each("", "ø ", "a--", "_", " *", "\"a\"")}{word}") == [(:alone(true), "")]
  expect read(each("Id", "ID.", "IBID.", "Ibid, 4:3", "Idem.", "said.", "øid.", "2id.")) == []
  expect read(each("vessel-id.", "vessel_id.", "a/id.", "id.example")) == []
}

test "a place follows a comma or at" {
  link = each(" at ", ", ", ",", ", at ", "\u{a0}at\n", "* at ", ",_ ", "at ")
  place =
    each("4:3", "4", "4-5.", "13:30 and", "page 4, line 3", "P. 4", "p. 4:3", "Tr. 4:3", "4/3")
  expect read("Id.{link}{place}") == [(:place, copy place)]
}

test "with neither, a place can't be the start of something else" {
  expect rests(each("Ibid. 4:3", "Ibid.\np. 4", "(Ibid. 4)", "(Id.\n4:3)", "Id. At 4:3."))
    == [:place]
  expect rests(
    each(
      "Id.\n4:3",
      "Id. 5 boats",
      "Id. Page 4 has",
      "Id. At 4:3 she",
      "Id. Tr. 4:3",
      "Id. Day 2 began",
    )
  ) == [:alone(true)]
}

test "a day of its own needs a place" {
  expect rests(
    each(
      "Ibid., Day 2, 4:3",
      "Id. at Day 2/4/3",
      "Id. Day 2/4/3",
      "Id., Tr. Day 2, p. 4",
      "(Id. Day2 4:3)",
    )
  ) == [:own_day]
  expect rests(each("(Ibid., Day 2)", "Id. at Day 2.")) == [:unclear]
}

test "a count is no page, and at needs a place" {
  expect rests(
    each("id., 20 men said", "(id. 5 boats)", "Id. at iv", "Id. at line 3", "Id. at\n\n4")
  ) == [:unclear]
  expect rests("Id. at 4 describes") == [:place]
}

test "a sentence ends unless punctuation or a word in lower case comes next" {
  ending = each("", " She", "\nØy", "\n\nand", "\r\n", " 5 boats", "* She", " \"We\"", "\n- Next")
  expect rests("See id.{ending}") == [:alone(true)]
  going_on = each(",", ".", ";", ": A", " — A", " (A)", "\n(A)", " and", "\nøy", "*, A", " \"we\"")
  expect rests("See id.{going_on}") == [:alone(false)]
  expect rests(each("(Id.)", "[Id. She said]", "Id. \"We\"", "\n Id.\n\"We\"")) == [:alone(false)]
}

const pieces: List<Str> = [
  "Id", "id", "ibid", "ID.", "said.", " at ", "4:3", ", ", "(", ")", "\n", "ø", "-",
]

test "a draft with neither word is read as it's written" (parts: List<u8>) {
  text = parts.map(part => pick(pieces, part)).join("")
  forms = find_forms(text, text, brackets.find_clauses(text))
  expect forms == [] and masked(text, forms) == text
}
