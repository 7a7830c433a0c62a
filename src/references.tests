fn read(text: Str) -> List<Text> {
  find_references(text, 0).map(reference => match reference.cited {
    :lines(lines) => lines.text()
    :pages(first, last) => "pages {first}-{last}"
  })
}

test "citations come in several styles" {
  expect read(
    each("(Tr. 12:3-5)", "p. 12:3–5", "page 12, lines 3 to 5", "p.12 ll. 3-5", "12:3-12:5")
  ) == ["12:3-5"]
  expect read(each("12:24-13:2", "12:24 to 13:2", "Page 12, line 24 to page 13, line 2"))
    == ["12:24-13:2"]
  expect read("page 12, lines 3 and 4") == ["12:3-4"]
  expect read("page 12, Tr. at 13-14, pp. 15–16") == ["pages 12-12", "pages 13-14", "pages 15-16"]
}

test "what follows a citation isn't part of it" {
  expect read(each("12:3 to 5 delegates", "12:3\n- 5 nets")) == ["12:3"]
}

test "other numbers aren't citations" {
  expect read(
    each("at 10:30 a.m.", "10:30:15", "ship. 12", "Day 2: 5 nets", "99999999999999999999:1")
  ) == []
}

test "a number before a month is never a page" {
  expect read(each("Tr. 9 June", "p. 9 - 10 May 2026", "Tr. at 9th Sept.")) == []
  expect read(each("Tr. 9, 10 June", "Tr. 9 - June 10", "page 9 may show")) == ["pages 9-9"]
}

fn rewritten(text: Str, last: Place) -> Text {
  find_references(text, 0)[0].rewritten(Citation { first: Place { page: 7, line: 2 }, last })
}

test "a correction keeps the drafter's style" {
  expect rewritten("1:1–2", Place { page: 7, line: 4 }) == "7:2–4"
  expect rewritten("Page 1", Place { page: 7, line: 2 }) == "Page 7, line 2"
  expect rewritten("p. 1, l. 1", Place { page: 7, line: 4 }) == "p. 7, ll. 2-4"
  expect rewritten("page 1", Place { page: 8, line: 1 }) == "page 7, line 2 to page 8, line 1"
}

fn slashed(text: Str) -> List<Reference> { find_references(text, 0, day_names.find_names(text)) }

test "a page and line may follow their day after slashes" {
  (text, lines) = each(
    ("Day 2/4/3", "4:3"),
    ("day2/4/3-5", "4:3-5"),
    ("Day 2/4/3–5/2", "4:3-5:2"),
    ("Day 2/4/3 to 5/2", "4:3-5:2"),
    ("Day 2/4/3 and 4 nets", "4:3"),
  )
  expect slashed(text) is [Reference { cited: :lines(cited), .. }] and cited.text() == lines
  expect read(text) == []
}

test "other slashes make no citation" {
  expect slashed(each("2/4/3", "Day 2, 4/3", "Day 2/4", "Monday 2/4/3", "Day 9/6/2026")) == []
}

test "a correction with slashes keeps them, and reads back" (pages: (u8, u8), lines: (u8, u8)) {
  right = Citation {
    first: Place { page: pages.0, line: lines.0 },
    last: Place { page: pages.1, line: lines.1 },
  }

  written = slashed(each("Day 2/1/1", "Day 2/1/1–2"))[0].rewritten(right)
  expect not written.has(':')
  expect slashed("Day 2/{written}").map(reference => reference.cited) == [:lines(right)]
}

test "a correction reads back as the citation that it was made from" (
  pages: (u8, u8),
  lines: (u8, u8),
) {
  right = Citation {
    first: Place { page: pages.0, line: lines.0 },
    last: Place { page: pages.1, line: lines.1 },
  }

  written = find_references(each("1:1", "1:1–2", "page 1", "P. 1"), 0)[0].rewritten(right)
  expect find_references(written, 0).map(reference => reference.cited) == [:lines(right)]
}
