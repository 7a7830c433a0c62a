// Every line of a copy, and then its warnings. A "!" marks a line that has a gap before it.
fn unpacked(rows: [Str]) -> List<Text> {
  found = read_pages(rows.join("\n"))
  lines = found.pages.flat_map(page => copy page.lines)
  lines.map(
    line => "{if line.gap_before is none { "" } else { "!" }}{line.place.text()} {line.text}"
  ) + found.warnings.map(warning => "{warning.file_line}: {warning.message}")
}

const heading = "Page 1                  Page 2"

test "margin numbers come off, and spoken numbers stay" {
  expect unpacked([
    heading,
    "1  1 net and          1 1  2 boats",
    "2  2   pots           2 2  3",
    "3                       3",
  ])
    == [
      "1:1 1 net and          1",
      "1:2 2   pots           2",
      "1:3 ",
      "2:1 2 boats",
      "2:2 3",
      "2:3 ",
    ]
}

test "an unnumbered row continues the line above it" {
  expect unpacked([
    heading,
    "1  We had               1  Yes.",
    "   2 boats",
    "2  and a                2  No.",
    "   net.",
    "      Acme Reporting",
  ]) == ["1:1 We had 2 boats", "1:2 and a net.", "2:1 Yes.", "2:2 No."]
}

test "a line whose number is lost is reported, and its number isn't guessed" {
  expect unpacked(["Page 1", "1  a", "2  we had", "   3 boats", "4  b", "5  c"]) == [
    "1:1 a",
    "1:2 we had",
    "!1:4 b",
    "1:5 c",
    "5: page 1 lacks the number of line 3, so that line is left out",
  ]
}

test "a blank line needs no number" {
  expect unpacked(["Page 1", "1  a", "2  b", "", "4  c", "5  d"])
    == ["1:1 a", "1:2 b", "1:4 c", "1:5 d"]
}

test "a footer that starts with a number isn't a line" {
  expect unpacked(["Page 9", "1  a", "2  b", "3 (Page 9)"]) == ["9:1 a", "9:2 b"]
}

test "what can't be cited is reported" {
  expect unpacked([
    "Page 1",
    "1  a                    1  c",
    "2  b                    2  d",
    "\u{c}Word index",
  ])
    == [
      "1:1 a",
      "1:2 b",
      "2: the top right panel of sheet 1 has no page number, so it's left out",
      "4: sheet 2 has no numbered lines, so it's left out",
    ]
}

test "times in the margins come off, and spoken times stay" {
  expect unpacked([
    "         Page 1                        Page 2",
    "09:31  1  We left at          09:33  1  Yes.",
    "       2  about        10:30         2  10:45",
    "09:32  3  or so.                     3  No.",
  ])
    == [
      "1:1 We left at",
      "1:2 about        10:30",
      "1:3 or so.",
      "2:1 Yes.",
      "2:2 10:45",
      "2:3 No.",
    ]
}

fn with_second_row(row: Str) -> List<Text> {
  unpacked([heading, "1  a                    1  d", row, "3  c                    3  f"])
}

test "a long line may push its neighbor's number along" {
  expect with_second_row("2  this line is far too long  2  e")
    == ["1:1 a", "1:2 this line is far too long", "1:3 c", "2:1 d", "2:2 e", "2:3 f"]
}

test "a row is left out if a spoken number could be the pushed one" {
  for row in ["2  this line is far too long2  2 nets", "2  this line is far too long: 2  2  e"] {
    expect with_second_row(row) == [
      "1:1 a",
      "!1:2 ",
      "1:3 c",
      "2:1 d",
      "!2:3 f",
      "3: text at 1:2 runs into the next panel, so it's left out",
      "4: page 2 lacks the number of line 2, so that line is left out",
    ]
  }
}

test "a last line whose number is lost isn't joined to the line before" {
  expect unpacked([
    heading,
    "1  a                    1  d",
    "2  b                    2  e",
    "3  c                       f",
  ])
    == [
      "1:1 a",
      "1:2 b",
      "1:3 c",
      "2:1 d",
      "2:2 e",
      "4: the end of page 2 has no line numbers, so it's left out",
    ]
}

test "text outside every panel is reported" {
  expect unpacked([
    heading,
    "TITLE PAGE              1  a",
    "                        2  b",
    "                        3  c",
  ]).last() == "2: the text to the left of the line numbers is left out"
  expect unpacked(["Page 1", "1  a", "2  b", "3  c", "Page 2", "2  d", "3  e", "4  f"]).last()
    == "6: these numbered lines aren't in a panel, so they're left out"
}

test "times at the ends of lines come off only if nearly every line has one" {
  timed = ["Page 1", "1  We left at 10:30:00   09:31:02", "2                        09:31:05"]
  expect unpacked(timed) == ["1:1 We left at 10:30:00", "1:2 "]
  expect unpacked(["Page 1", "1  My log says", "2  Haul   09:31:05"])
    == ["1:1 My log says", "1:2 Haul   09:31:05"]
}

test "a page may have just one line" {
  expect unpacked([heading, "1 Q. Sure?              1 (Adjourned.)", "2 A. Yes."]).last()
    == "2:1 (Adjourned.)"
}

test "a crowded right panel is read to its end, past its shorter neighbor" {
  expect unpacked([
    heading,
    "1  a line that is full. 1  c",
    "2  a line that is full. 2  d",
    "",
    "                        3  e",
    "",
    "                        4  f",
  ]).last() == "2:4 f"
}

test "the sheet's number isn't the last line of a short page above it" {
  expect unpacked([
    "1  a                    1  d",
    "2  b",
    "3  c",
    "Page 5                  Page 6",
    "",
    each("                   Page 2", "              Page 1 of 4", "                        3"),
  ]) == ["5:1 a", "5:2 b", "5:3 c", "6:1 d"]
}

const two_lines: List<Str> = ["Page 1", " 1   Q. How much", " 2   did you land?"]

test "a page's only line may start with a figure" {
  expect unpacked(two_lines + ["Page 2", " 1   17 tonnes in all."]).last()
    == "2:1 17 tonnes in all."
}

test "what could be testimony is reported, wherever it's left over" {
  rest = each(
    ["Page 2", " 1   17"].join("\n"),
    "\n 4   Ingrid Berg",
    "\n     A. Nothing",
    "        and when",
    "\nPage 2\nI certify this copy.",
  )
  found = unpacked(two_lines + [" 3   Any cod?", rest])
  expect found.size == 4
  expect found[3].ends_with(": this text isn't on a numbered line of any page, so it's left out")
}

test "a header or a footer isn't reported" {
  title =
    each("Norway v. Iceland", "Acme Reporting, Inc.", "9 June 2026", "www.acme.test", "page 3 of 9")
  expect unpacked([title, ""] + two_lines + ["", title]).size == 2
}

test "a line isn't a footer because it starts like one" {
  expect unpacked(["Page 1", "1 a", "2 (Pages 5 to 8) were read.", "3 c"])[1]
    == "1:2 (Pages 5 to 8) were read."
  expect unpacked([heading, "1 a                     1 c", "2 (Page 5) was read.    2 d"]).size == 4
}

test "a right margin's number isn't testimony because it's printed too far left" {
  expect unpacked([
    heading,
    "1  a                1   d",
    "2  b                    2  e",
    "3  c                    3  f",
    "4  g                    4  h",
  ]) == ["1:1 a", "1:2 b", "1:3 c", "1:4 g", "2:1 d", "2:2 e", "2:3 f", "2:4 h"]
}

test "a number in the gutter is warned about if the right page may be over" {
  expect unpacked([
    heading,
    "1  a                    1  d",
    "2  b                    2  e",
    "3  c                3",
  ]).has("4: text at 1:3 runs into the next panel, so it's left out")
}

test "half of the right margin's number isn't testimony" {
  rows = List.filled_by(9, at => " {at + 1}  a                    {at + 1}  b")
  found = unpacked([heading[..]] + rows.map(row => row[..]) + ["10  a                   1"[..]])
  expect found.has("!1:10 ")
  expect found.has("11: text at 1:10 runs into the next panel, so it's left out")
}

test "testimony to the left of a short page is reported, though it's lower down" {
  expect unpacked([
    heading,
    "                        1  A. Yes.",
    "   A. It was cod.",
    "   and then ling",
  ]) == ["2:1 A. Yes.", "3: this text isn't on a numbered line of any page, so it's left out"]
}
