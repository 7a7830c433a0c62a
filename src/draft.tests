import ./samples { pick }

// Each quotation with its citation, and then the lines that have warnings.
fn pairs(draft: Str) -> Text {
  found = read(draft)
  quoted =
    found.quotations.map(quotation => "{quotation.text}={quotation.reference?.written else "none"}")
  (quoted + found.warnings.map(warning => "!{warning.file_line}")).join(" ")
}

test "quotations have straight or curly marks, and may hold others" {
  expect pairs(`A 5" mesh, “he said “no” twice”, "he said "go" once" and "we were --".`)
    == `he said “no” twice=none he said "go" once=none we were --=none`
}

test "a mark without its pair is refused" {
  expect read("one\n\"cod and \"ling\" too") fails marks.UnpairedMark { file_line: 2 }
  expect read("one\ncod\" too") fails marks.UnpairedMark { file_line: 2 }
}

test "a citation may come before its quotation or after it" {
  expect pairs(
    each(
      `She said "a" (Tr. 1:2) and "b" [3:4].`,
      `She said "a" at 1:2 and "b" at 3:4.`,
      `At 1:2 she said "a". At 3:4 Ms. Berg said "b".`,
      `At 1:2 she said "a", at 3:4 "b".`,
      `Compare 1:2 ("a") with 3:4 ("b").`,
      `"a". (Day 2, 1:2.) At 3:4: "b"`,
      `"a", she said (1:2), and "b", he said at 3:4.`,
      "1:2 \"a\"\n3:4 \"b\"",
      "(1:2) \"a\"\n(3:4) \"b\"",
      "1:2\n\"a\"\n3:4\n\"b\"",
      "\"a\"\n1:2\n\"b\"\n3:4",
      "\"a\" Berg, 1:2\n\"b\" Berg, 3:4",
      "\"a\"\n(Tr. 1:2) and \"b\"\n\n(Tr. 3:4)",
    )
  ) == "a=1:2 b=3:4"
}

test "a quotation doesn't take another's citation" {
  expect pairs("\"a\"\n3:4 \"b\"") == "a=none b=3:4"
  expect pairs(`"a" and "b" (3:4)`) == "a=none b=3:4"
}

test "a citation with no quotation is reported" {
  expect pairs("She said \"a\".\nThe rest is at 3:4. He said \"b\".") == "a=none b=none !2"
  expect pairs(`Unlike 5:6, "a" (1:2)`) == "a=1:2 !1"
}

test "a time of day isn't taken for a citation" {
  expect pairs(`At 10:15 he called "at 9:20" (12:15).`) == "at 9:20=12:15 !1"
  expect pairs(`He called "a" at 10:15.`) == "a=none !1"
  expect pairs(each(`"a" 10:15`, `10:15 "a"`, `"a" (Tr. at 10:15)`, `"a" (Day 2, 10:15)`))
    == "a=10:15"
}

test "in brackets, a page and line come before a page alone" {
  expect pairs(each(`"a" (Tr. 2 at 3:4) and "b"`, `"a". (Tr. 2, 3:4.) "b"`)) == "a=3:4 b=none"
  expect pairs(each(`"a" (p. 2; Tr. 3:4) and "b"`, `"a" (Tr. 3:4; p. 2) and "b"`))
    == "a=3:4 b=none !1"
  expect pairs(`"a" (Tr. 2) (3:4) "b"`) == "a=2 b=3:4"
}

test "the words before a page in brackets say whose it is" {
  expect pairs(
    each(`"a" (p. 4)`, `"a" (Berg, Day 2, p. 4)`, `"a" (Annex 1; p. 4)`, `"a" Berg, p. 4`)
  ) == "a=p. 4"
  expect pairs(
    each(`"a" (see p. 4)`, `"a" (Log (p. 4))`, `(Log, "a", p. 4)`, `"a" (Log, p. 4, 10:15)`)
  ) == "a=none !1"
  expect pairs(`(Log, "a day", p. 4)`) == "a day=none !1"
  expect pairs(`"a" (Log, p. 7; Tr. 4)`) == "a=4 !1"
}

test "another document's page neither displaces a citation nor lets a distant one in" {
  expect pairs(`At 1:2 she said "a" (Log, p. 7).`) == "a=1:2 !1"
  expect pairs(`"a" (Log, p. 7), unlike her answer at 1:2.`) == "a=none !1 !1"
}

test "no part of a citation is used if it goes on in an unknown form" {
  cited = each(
    "Tr. 2:14:13",
    "Tr. 2 at 4:3:1",
    "Tr. 2, p. 4",
    "Tr. 4/3, 5:1",
    "Tr. 2:2, 3",
    "Tr. 2:2 to 3 onwards",
    "Tr. 4:l",
    "Tr. 2:2-Tr. 2:3",
    "Tr. 4:3—9 June 2026",
    "page 2 to page 3",
    "page 2 and page 3",
    "page 4, last line",
    "Tr. 4; line 3",
    "ll. 3-4 of Tr. 3",
  )
  found = read(each("\"a\" ({cited})", "\"a\" at {cited}.", "At {cited} she said \"a\""))
  expect found.quotations[0].reference is none
  expect found.warnings.map(warning => copy warning.message)
    == ["{cited} isn't understood as a citation, so it isn't checked"]
}

test "in brackets, a page isn't used if some other number may be its line" {
  expect pairs(
    each(
      `"a" (Tr. 3, rows 3-4)`,
      `"a" (Tr. 2, 9 June 2026, p. 4)`,
      `"a" (Tr. 3), lines 3-4`,
      `"a" (Tr. Day 2, 4/3)`,
      `"a" (Tr. 4:)`,
      `"a" (p. 6 of her statement)`,
    )
  ) == "a=none !1"
  rest = each(", Day 2", ", June 9, 2026", ", 9/6/2026", " at 10:30 am", " of the transcript")
  expect pairs("\"a\" (p. 4{rest})") == "a=p. 4"
}

test "the sentence that goes on after a citation isn't part of it" {
  rest = each(
    " to 5 delegates",
    ". 3 boats left",
    ", lines were cut",
    " on 9 June",
    " (2026)",
    ", 2nd day",
    ", 2026-06-09",
    " at 10:30 am",
    "\n2. Next",
    "\n- 5 of them",
    " | 7 |",
  )
  expect pairs("\"a\" at Tr. 4:3{rest}") == "a=4:3"
  expect pairs(each(`"a" at page 1, and at page 2 "b"`, "\"a\" page 1\npage 2 \"b\""))
    == "a=page 1 b=page 2"
}

test "a citation that isn't understood gives way only to one that's given with it" {
  expect pairs(each(`"a" (Tr. 4/3; Tr. 1:2)`, `"a" (Tr. 1:2; Tr. 4/3)`)) == "a=1:2 !1"
  expect pairs(
    each(
      `"a" (Tr. 4/3; see also Tr. 1:2)`,
      `"a" (Tr. 4/3), unlike her answer at 1:2.`,
      `Unlike 1:2, "a" (Tr. 4/3)`,
    )
  ) == "a=none !1 !1"
}

test "a citation means the same, whichever of its spaces don't break" (spaces: List<(u8, Bool)>) {
  written = each("(Tr. at 10:15 - 10:17)", "(p. 4, ll. 3 to 5)", "at page 4", "(Tr. 4)", "at 4:3")
  var parts = written.split(' ').map(part => "{part} ")
  for (at, is_narrow) in spaces {
    edit part = parts[Int(at) % parts.size]
    part = part.replace(" ", if is_narrow { "\u{202f}" } else { "\u{a0}" })
  }

  found = read("\"a\" {parts.join("")}")
  expect found.warnings == []
  expect found.quotations[0].reference?.cited
    == read("\"a\" {written}").quotations[0].reference?.cited
}

const quoted_parts: List<Str> = [
  "we used",
  `5" mesh`,
  "5” mesh",
  `62°15'30"N`,
  `a 4"x6" frame`,
  `of 5"`,
  "in Zone 3",
  "at noon.",
  "and then --",
  "on\nthe bank",
  "(at 06:15)",
  "(a 3:1 mix)",
  "the last ... ",
]

// What comes after a quotation. A mark for inches there follows a citation or a blank line.
const unquoted_parts: List<Str> = [
  " and ",
  ". ",
  "/",
  "—",
  " (",
  ", *",
  ` (Tr. 1:4) with 5" mesh, `,
  ` at Tr. 1:4 with 5" mesh, `,
  ` (Berg (recalled), 1:4, on 5" mesh) `,
  ` [p. 4] with 5” mesh, `,
  ` (12:15) with 5" mesh, `,
  ` (Day 2/1/4) with 5" mesh, `,
  ` (Id.) with 5" mesh, `,
  "\r\n\r\nThe 5\" mesh, ",
]

type QuotedParts = List<u8> where 1 <= it.size <= 4

test "a quotation is read whole, whatever numbers and marks are in it or after it" (
  drawn: List<(QuotedParts, u8, u8, Bool)>,
) {
  var written = "", expected = List<Text>()
  for (parts, opening, after, is_curly) in drawn {
    words = parts.map(part => pick(quoted_parts, part))
    quoted = pick(["", "[W]e ", "... so "], opening) + words.join(" ")
    written.add(if is_curly { "“{quoted}”" } else { "\"{quoted}\"" })
    written.add(pick(unquoted_parts, after))
    expected.push(quoted)
  }

  expect read(written).quotations.map(quotation => copy quotation.text) == expected
}

test "a quotation inside another may end in a number, or have inches" {
  inner = each("Zone 3", `5" mesh`)
  quoted = each("he said “{inner}” twice", "he said \"{inner}\"")
  expect pairs("“{quoted}” (1:2)") == "{quoted}=1:2"
}
