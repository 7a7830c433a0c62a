import ./draft

// What the last quotation's citation points to and how it's written, or else the last warning.
fn last_cited(text: Str) -> Text {
  found = draft.read(text, reads_days: true)
  quotation = found.quotations[found.quotations.size - 1]
  reference = quotation.reference else return found.warnings.last()?.message else "no citation"
  place = match reference.cited {
    :lines(lines) => lines.text()
    :pages(first, last) => "pages {first}-{last}"
  }

  "{reference.day.map(day => "Day {day.number}, ") else ""}{place} as {quotation.cited_as}"
}

fn not_understood(written: Str) -> Text {
  "{written} isn't understood as a citation, so it isn't checked"
}

// Places where "Tr. 4:3" is read as the citation of the last quotation.
const settings: List<Str> = [
  `"b" (@).`,
  `"b" [see @].`,
  `"b." @ She left.`,
  `"b", @, and left.`,
  `"b", she said, @; then left.`,
  "\"b\"\n@",
  "\n\n@: \"b\"",
  "\n@ \"B\"",
  `"b" (@, emphasis added)`,
  `"b" (@; Exhibit C-12, p. 7)`,
]

test "a place is on the day of the citation before, and is never a time" {
  (cited, place) = each(
    ("Id. at 4:3", "4:3"),
    ("id. at 4", "pages 4-4"),
    ("Ibid., 4-5", "pages 4-5"),
    ("Ibid., page 4, line 3", "4:3"),
    ("ibid. p. 4:3", "4:3"),
    ("Id., Tr. 4:3", "4:3"),
    ("Id. at\n10:15-11:20", "10:15-11:20"),
  )
  text = each(settings).replace("@", cited)
  expect last_cited("\"a\" (Day 2/1/1). {text}") == "Day 2, {place} as {cited}"
  expect last_cited("\"a\" (Tr. 1:1). {text}") == "{place} as {cited}"
}

test "the citation before is the last, wherever it is and whatever it goes with" {
  before = each(
    "See Day 2, 1:1.\n\nMore.\n\n",
    `"a" (Day 1, 1:1; Day 2, 1:2). `,
    `"a" (Log, p. 7; Day 2, 1:2). `,
    `"a" (Day 2, 1:1). See id. at 3. `,
    `"a" (Day 1, 1:1). See ibid., Day 2, 3:1. `,
    `"a" (Day 2, 1:1). See (id. at 3:1, 3:4; 5:1). `,
    `"a" (Day 2, 1:1). On Day 1 at 10:15, by a 3:1 vote, `,
    `"a" (Day 2, 1:1). "See Day 1, 1:1" was her note. `,
  )
  expect last_cited("{before}\"b\" (Id. at 4:3)") == "Day 2, 4:3 as Id. at 4:3"
}

test "one that names its own day needs nothing before it" {
  before = each("", `"a" (Day 1, 1:1). `, `"a" (Log, p. 7). `)
  cited = each("Ibid., Day 2, 4:3", "Id. at Day 2, 4:3", "Ibid. Day 2, 4:3")
  text = before + each(`"b" (@).`, `"b." @.`).replace("@", cited)
  expect last_cited(text) == "Day 2, 4:3 as Day 2, 4:3"
  expect draft.read(text).quotations.last()?.cited_as == "4:3"
}

test "after nothing, or after what isn't understood, it isn't understood" {
  before = each("", "At 10:15, ", `"a" (Tr. 1:1). See Tr. 4/3. `, "See id. at 4:1. ")
  cited = each("Id. at 4:3", "Ibid., page 4")
  expect last_cited(before + each(`"b" (@).`, `"b." @.`).replace("@", cited))
    == not_understood(cited)
}

test "another document's page is never taken for the transcript's" {
  (before, cited) = each(
    ("(Exhibit C-12, p. 7)", "Id. at 4:3"),
    ("(Tr. 1:1; Log, p. 7)", "Ibid., page 4"),
    ("Article 3:1. See id. at 2", "Id. at 4"),
    ("(Tr. 1:1)", "Ibid., page 4 of the log"),
  )
  expect last_cited("\"a\" {before}. " + each(`"b" (@).`, `"b." @.`).replace("@", cited))
    == "{cited} is taken for another document's page, so it isn't checked"
  expect last_cited(`"a" (Log, p. 7). (Id. at 4:1, 4:3) "b"`).contains("another document's page")
}

test "it doesn't stand in for the Tr. that a place needs after an abbreviation" {
  cited = each("id.", "id. at 4:3", "Ibid., page 4")
  text = `"a" (Tr. 1:1). "b" (@)`
  expect last_cited(text.replace("@", "Berg Decl., {cited}"))
    == "Berg Decl., {cited} is taken for another document's page, so it isn't checked"
  expect last_cited(text.replace("@", "{each("Ms. Berg", "Hrg. Tr. of Cdr. Berg")}, {cited}"))
    .ends_with(" as {cited}")
  expect last_cited(text.replace("@", "{cited}, Berg Decl. 6:2") + `. "c" (Id.)`)
    == "Id. is taken for another document's page, so it isn't checked"
}

test "one with a place is never read in part" {
  cited = each(
    "Id. at 4/3",
    "Id. at 4:3, 5",
    "Id. at 4, lines 3-4",
    "Id. at lines 3-4 of page 4",
    "Id. at iv",
    "Id. at 10:30:15",
  )
  expect last_cited(`"a" (Tr. 1:1). ` + each(`"b" (@).`, `"b." @.`).replace("@", cited))
    == not_understood(cited)
}

test "a day that's named just before it has to be the one that it takes" {
  text =
    each(`"b" (Day @, id. at 4:3)`, `(on Day @ she said "b", id. at 4:3)`, `"b" Day @, id. at 4:3`)
  expect last_cited(`"a" (Day 2, 1:1). ` + text.replace("@", "2")) == "Day 2, 4:3 as id. at 4:3"
  expect last_cited(`"a" (Day 2, 1:1). ` + text.replace("@", "1")).ends_with(not_understood(""))
}

test "one with no quotation is warned about whole, and not as a time" {
  expect last_cited(`See Tr. 1:1. See id. at 10:15. She said "b".`)
    == "id. at 10:15 goes with no quotation in double quotation marks, so it isn't checked"
}

test "alone, it has the pages, lines and day of the citation before" {
  (before, place) = each(
    ("(Tr. 1:1-2)", "1:1-2"),
    ("(pp. 3-4)", "pages 3-4"),
    ("(Day 2/4/3)", "Day 2, 4:3"),
    ("(Day 2, 1:1, 4:3). See id. See ibid", "Day 2, 4:3"),
    ("(Day 2, 1:1). See id. at 4:3", "Day 2, 4:3"),
    ("(Day 2, 1:1; id. at 4)", "Day 2, pages 4-4"),
  )
  cited = each("Id.", "id.", "Ibid.", "ibid.")
  expect last_cited("\"a\" {before}. Then " + each(settings).replace("@", cited))
    == "{place} as {cited}"
}

test "alone, it's no more use than the citation before" {
  text = each(`"b" (Id.).`, `"b." Id.`, `"b." *Id.* She left.`)
  expect last_cited(each("", "Id. ", "See Tr. 4/3. ") + text) == not_understood("Id.")
  expect last_cited("(Tr. 1:1) (Log, p. 7). {text}")
    == "Id. is taken for another document's page, so it isn't checked"
}

test "one that goes on in an unknown form isn't taken to be alone" {
  cited = each(
    "Id., line 3",
    "Id., ll. 3-4",
    "Id. ¶ 4",
    "Ibid., para. 4",
    "Id.-4:3",
    "Id. to Tr. 4:3",
    "Id., 9 June 2026, 4:3",
    "Id. at 9 June, at 4:3",
    "Ibid., vol. 2, 4:3",
  )
  expect last_cited(`"a" (Tr. 1:1). ` + each(`"b" (@).`, `"b." @.`).replace("@", cited))
    == not_understood(cited)
  text = each(`"b" (Id. (Berg), 4:3)`, `"b" id. (at 4:3)`, `"b" (Day 1 (id.), 4:3)`)
  expect last_cited("\"a\" (Day 1, 1:1). {text}").ends_with(not_understood(""))
}

test "what comes after one that's alone isn't part of it" {
  rest = each(" Line 3 was cut.", " At 10:15 she left.", " 5 boats left.", "\n2. Next", "\n4:3")
  expect last_cited("\"a\" (Tr. 1:1). \"b.\" Id.{rest}") == "1:1 as Id."
  expect last_cited(`"a" (Tr. 1:1). "b" (@)`.replace("@", each("Id.; 4:3", "Id. and 4:3")))
    == "1:1 as Id."
}

test "one that ends a sentence or a clause doesn't go with the quotation after it" {
  text = each(
    `She denied it. Id. She said "b".`,
    `She denied it. *Id.* "Never," she said.`,
    "She denied it. Id.\n- \"b\"",
    `She denied it (Id.) and said "b".`,
  )
  expect last_cited("See Tr. 1:1. {text}")
    == "Id. goes with no quotation in double quotation marks, so it isn't checked"
}

test "it never refers back past a citation that isn't read" {
  between = each(
    "She signed it (Exhibit C-12).",
    "She signed it (see Ex. 4, tab 2).",
    "[Berg Statement]",
    "Berg Statement, para. 12.",
    "Berg Dep. at 6.",
    "(Decl. of Ingrid Berg, 6:12)",
    "See ¶¶ 4-5.",
    "See Day 2, 4/3.",
    "She said so at Day 2, 4:15.",
    "(Day 2, 9 June, 4:15)",
    "See ibid., Day 2/4.",
  )
  cited = each("Id.", "Id. at 4:3")
  text = "\"a\" (Tr. 1:1). {between} Then \"b\" ({cited})"
  expect last_cited(text) == not_understood(cited)
  expect draft.read(text).quotations[1].reference is none
}

test "it refers back past what only speaks of a document or a day" {
  between = each(
    "She was shown Exhibit C-12.",
    "She signed the Report at 10:15 (in ink).",
    "She kept the log at 6 knots (her log, 40 pages).",
    "On Day 2, 9 June, she left (on Day 2, at 10:30 am).",
    "That paragraph was new (2026).",
    "She called (Cdr. Berg agrees) for help (Lt. Dahl came at 10:30 am).",
  )
  expect last_cited("\"a\" (Tr. 1:1, on Exhibit C-12). {between} Then \"b\" (Id.)") == "1:1 as Id."
}

test "a time after it is still a time, unless it's listed with its place" {
  cited = each("Id.", "Id. at 4:3.", "Id. at 4.", "(Ibid., 4:3)")
  expect last_cited("See Tr. 1:1. \"a.\" {cited} At 10:15 she said \"b\".")
    .starts_with("10:15 isn't checked. If it's a citation and not a time")
  expect last_cited(`See Day 2, 1:1. (Id. at 4:3@10:15) "b"`.replace("@", each(", ", " and ")))
    == "Day 2, 10:15 as 10:15"
}
