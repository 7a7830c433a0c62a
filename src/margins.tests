import ./samples { pick }
import ./transcript

// The runs that are left once their stray ends are off.
fn margins_in(rows: [Str]) -> List<Text> {
  samples.numbers_and_rows(runs_of([samples.sheet_of(rows)])[0])
}

test "the date in a footer isn't a line" {
  expect margins_in(["1 a", "2 b", "3 c", "", "4 May 2026"]) == ["1@0 2@1 3@2"]
  expect margins_in(["1 a", "2 b", "3 c", "9 May 2026"]) == ["1@0 2@1 3@2"]
  expect margins_in(["1 a    1", "2 b    2", "3 c    3", "", "4 d    4"])
    .all(run => run.ends_with("4@4"))
}

test "a page may be longer than the others" {
  last = each("4  d", "4", "4     d", "4  17 tonnes", "4  17 18")
  expect margins_in([
    "1  a",
    "2  b",
    "3  c",
    "1  a",
    "2  b",
    "3  c",
    "1  a",
    "2  b",
    "3  c",
    last,
  ])[2] == "1@6 2@7 3@8 4@9"
}

const width = 44
const line_count = 25

// One sheet from the middle of a day. The testimony is full of figures that rise down the page.
data Excerpt {
  first_page: Int,
  label: Text = "                  Page #",
  has_labels_below: Bool = false,
  footer: Text = "",
}

fn said(page: Int, line: Int) -> Text { "{line + page % 4} tonnes, then {2 * line - 6} more" }

fn Excerpt.text(self) -> Text {
  var rows = List<Text>()
  for left in [@first_page, @first_page + 1] {
    pages = [left, left + 2]
    label_row = pages.map(page => @label.replace("#", "{page}").pad_end(width)).join("")
    if not @has_labels_below { rows.push(label_row) }
    for line in 1..=line_count {
      number = "{line}".pad_start(2)
      rows.push(pages.map(page => "{number}  {said(page, line)}".pad_end(width)).join(""))
    }

    if @has_labels_below { rows.push(label_row) }
  }

  "{rows.join("\n")}\n{@footer}\n"
}

fn expect_read_exactly(excerpt: Excerpt) {
  var expected = List<Text>()
  for page in excerpt.first_page..excerpt.first_page + 4 {
    for line in 1..=line_count { expected.push("{page}:{line} {said(page, line)}") }
  }

  found = transcript.read(excerpt.text())
  expect found.lines.map(line => "{line.place.text()} {line.text}") == expected
  expect found.warnings == []
}

// A footer whose "#" is the sheet's number, and starts in this column if there's room.
fn footer_at(column: Int, pattern: Str, sheet: Int) -> Text {
  " ".repeat(max(column - pattern.find_or_end('#'), 0)) + pattern.replace("#", "{sheet}")
}

test "a sheet's number that carries on from a margin isn't a line" {
  sheet = each(26, 27, 44)
  pattern = each(
    "Northern Reporting    Sheet #    Day 2",
    "Northern Reporting    # (Pages 189 to 192)",
    "#",
  )
  expect_read_exactly(Excerpt {
    first_page: 4 * sheet - 3,
    has_labels_below: each(false, true),
    footer: footer_at(width + each(-2, -1, 1), pattern, sheet),
  })
}

test "a page's number that carries on from a margin isn't a line" {
  expect_read_exactly(Excerpt {
    first_page: each(23..28),
    label: " ".repeat(each(0, width - 3, width - 2)) + "#",
    has_labels_below: each(false, true),
  })
}

const footers: List<Str> = [
  "Northern Reporting    Sheet #    Day 2",
  "Northern Reporting    #    Day 2",
  "Sheet # of 52",
  "# (Pages 101 to 104)",
  "# June 2026",
  "Day 2, # June 2026",
  "- # -",
]

type Nudge = Int where -3 <= it <= 3
type SheetNumber = Int where 23 <= it <= 30
type BlankRows = Int where 0 <= it <= 2

test "no footer changes what's read from a sheet, wherever it's printed" (
  sheet: SheetNumber,
  footer: u8,
  is_on_the_right: Bool,
  nudge: Nudge,
  blank_rows: BlankRows,
  has_labels_below: Bool,
) {
  column = nudge + if is_on_the_right { width } else { 0 }
  expect_read_exactly(Excerpt {
    first_page: 4 * sheet - 3,
    has_labels_below,
    footer: "\n".repeat(blank_rows) + footer_at(column, pick(footers, footer), sheet),
  })
}
