import ./draft

// For each quotation, the day that its citation names and the citation as it's written.
fn days_cited(text: Str) -> List<(Int?, Text)> {
  draft.read(text, reads_days: true).quotations
    .map(quotation => (quotation.reference?.day?.number, copy quotation.cited_as))
}

test "in brackets, a citation has the last day before it there" {
  cited = each(
    "Day 2, 4:3",
    "day2 4:3",
    "DAY\u{a0}02: Tr. at 4:3",
    "Day 2 (Berg), 4:3",
    "Day 2, 9 June 2026, vol. 1, p. 4, l. 3",
    "Day 2;\nTr. 4",
  )
  before = each("(", "[Tr. ", "(not Day 1 but see) (", "(Day 1 or ")
  expect days_cited("{before}{cited}) \"a\"") == [(2, copy cited)]
}

test "outside brackets, only spaces, commas, slashes and Tr. come between" {
  cited =
    "Day 2{each(" ", ", ", "/", ",\n", " TR. ", ", tr.", "/Tr. ")}{each("4:3", "page 4", "p. 4:3")}"
  expect days_cited(each("\"a\" {cited}.", "At {cited} she said \"a\".")) == [(2, copy cited)]

  between = each(" at ", ": ", " (Berg), ", " Tr. at ", "\n\n", " - ", ", Berg, ")
  expect days_cited("Day 2{between}4:3 \"a\"") == [(none, "4:3")]
}

test "a date, a volume, or a day that's elsewhere names no day" {
  text = each(
    `"a" (Tr. 9 June 2026, 4:3)`,
    `"a" (Monday 9, 4:3)`,
    `"a" (hearing day 9 June, 4:3)`,
    `"a" (day 9/6/2026, 4:3)`,
    `"a" (Vol. 2, 4:3)`,
    `"a" (Tr. 2 at 4:3)`,
    `"a" (Tr. 4:3, Day 2)`,
    `"a" (that day 4:3)`,
    `"a" on Day 2 (4:3)`,
    `"a" (Day 2), 4:3`,
    `("on Day 2", 4:3)`,
  )
  expect days_cited(text) == [(none, "4:3")]
}

test "a day reaches past a quotation in its brackets" {
  expect days_cited(`(Day 2: "a" at 4:3; "b" at 5:1)`)
    == [(2, `Day 2: "a" at 4:3`), (2, `Day 2: "a" at 4:3; "b" at 5:1`)]
}

test "a citation that starts with its day stays with its own quotation" {
  cited = each("Day 1 (Ingrid Berg), ", "Day1, ", "Day 1/") + each("3:3", "3:13")
  text = each(`"a" (Tr. @), while he said "b"`, `"a". (@) Then "b"`, `"a" @, while he said "b"`)
  if cited.has('(') and not text.has('(') { return }
  expect days_cited(text.replace("@", cited)) == [(1, copy cited), (none, "")]
}

test "a day with no space is no more in the way than one with" {
  cited = each("Day 2", "Day2") + each(" at 3:2", ", 9 June 2026, 3:2", ": 3:2", ", vol 1, 3:2")
  expect days_cited("\"a\". ({cited}) Then \"b\"") == [(2, copy cited), (none, "")]
}

test "a time is still a time, though a day is named" {
  expect days_cited(each(`On Day 2, 10:15, she said "a"`, `"a" (Day 2 at 10:15)`)) == [(none, "")]
}

test "prose is counted up to the day" {
  found = draft.read(`"a" she said day 2, 4:3. "b" she said on day 2, 4:3.`, reads_days: true)
  expect found.quotations.map(quotation => quotation.company.has_prose_before_citation)
    == [false, true]
}

test "days aren't read unless they're asked for" {
  expect draft.read(`"a" (Day 2, 4:3)`).quotations[0].cited_as == "4:3"
}

fn warnings_on(text: Str) -> List<Text> {
  draft.read(text, reads_days: true).warnings.map(warning => copy warning.message)
}

test "a citation with slashes is read from its day, and only by those who ask for days" {
  text = each(`"a" [@]`, `"a" (Tr. @).`, `"a" at @.`, `@: "a"`).replace("@", "Day2/4/3-5/2")
  expect days_cited(text) == [(2, "Day2/4/3-5/2")] and warnings_on(text) == []
  expect draft.read(text).quotations[0].reference is none
  expect warnings_on("See Day 2/4/3.")[0].starts_with("Day 2/4/3 goes with no quotation")
}

test "a citation with a day is never read in part" {
  cited = each(
    "Day 2/4/3/1",
    "Day 2/4/3-2/5/2",
    "Day 2/4/3-5:2",
    "Day 2/4/3, 5/1",
    "Day 2/4/3 to 5",
    "Day 2/4/3-Day 2/5/2",
    "Day 2, 4:3 to Day 3, 1:2",
  )
  text = each(`"a" (@).`, `"a" at @.`).replace("@", cited)
  expect days_cited(text) == [(none, "")]
  expect warnings_on(text) == ["{cited} isn't understood as a citation, so it isn't checked"]
}
