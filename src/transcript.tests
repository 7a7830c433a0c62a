type PageLabel = worded_left | worded_right | bare_centered

// How a copy is printed.
data Style {
  runs_down: Bool,
  has_labels_below: Bool,
  label: PageLabel,
  has_form_feeds: Bool,
  has_frames: Bool,
  is_double_spaced: Bool,
  numbers_align_left: Bool,
  has_sheet_number: Bool,
}

// Testimony that is as easy as possible to take for a margin or a page number.
type Testimony = blank | prose | own_number | next_number | table_row | far_table_row | page_mention

const width = 34

fn spoken(testimony: Testimony, line: Int) -> Text {
  match testimony {
    :blank => ""
    :prose => "We hauled the nets at dawn."
    :own_number => "{line}"
    :next_number => "{line + 1} tonnes of cod"
    :table_row => "Haul   {line}   40 t"
    :far_table_row => "Haul                      {line}"
    :page_mention => "Page {line}"
  }
}

fn small_page(number: Int, lines: [Text], style: Style) -> List<Text> {
  label = match style.label {
    :worded_left => "Page {number}"
    :worded_right => "Page {number}".pad_start(width)
    :bare_centered => "{number}".pad_start(width / 2)
  }

  var rows = List<Text>()
  for index, text in lines {
    margin = if style.numbers_align_left {
      "{index + 1}".pad_end(2)
    } else {
      "{index + 1}".pad_start(2)
    }

    rows.push("{margin}  {text}")
    if style.is_double_spaced { rows.push("") }
  }

  rows.insert(if style.has_labels_below { rows.size } else { 0 }, label)
  rows
}

fn condensed(small_pages: [List<Text>], style: Style) -> Text {
  var printed = ""
  for index, four in small_pages.chunks(4).list() {
    printed.add("1 May 2026, Day 1\n\n")
    for (left, right) in if style.runs_down { [(0, 2), (1, 3)] } else { [(0, 1), (2, 3)] } {
      if left >= four.size { continue }
      for row, text in four[left] {
        beside = if right < four.size { copy four[right][row] } else { "" }
        printed.add("{text.pad_end(width)} {if style.has_frames { "|" } else { " " }} {beside}\n")
      }

      if style.has_frames { printed.add("{"-".repeat(2 * width)}\n") }
    }

    if style.has_sheet_number { printed.add("\n{index + 1} (Pages 1 to 4)\n") }
    if style.has_form_feeds { printed.add("\u{c}") }
  }

  printed
}

type PageCount = Int where 3 <= it <= 9
type LineCount = Int where 3 <= it <= 12
type FirstPage = Int where 1 <= it <= 120

test "pages come back as they were before they were condensed" (
  style: Style,
  page_count: PageCount,
  line_count: LineCount,
  first_page: FirstPage,
  testimony: List<Testimony>,
) {
  var small_pages = List<List<Text>>(), expected = List<Text>()
  for page in 0..page_count {
    lines = List.filled_by(line_count, line => {
      said = if testimony.is_empty() {
        :prose
      } else {
        testimony[(page * line_count + line) % testimony.size]
      }

      spoken(said, line + 1)
    })

    small_pages.push(small_page(first_page + page, lines, style))
    for index, text in lines { expected.push("{first_page + page}:{index + 1} {text}") }
  }

  transcript = read(condensed(small_pages, style))
  expect transcript.lines.map(line => "{line.place.text()} {line.text}") == expected
  expect transcript.warnings == []
}

// How a copy shows the number of each sheet.
type SheetNumber = not_at_all | worded_left | worded_middle | bare_middle | worded_right

fn sheet_number(look: SheetNumber, number: Int) -> Text {
  match look {
    :not_at_all => ""
    :worded_left => "Page {number}"
    :worded_middle => "Page {number}".pad_start(width + 2)
    :bare_middle => "{number}".pad_start(width)
    :worded_right => "Page {number}".pad_start(2 * width + 3)
  }
}

// A copy whose every line says which page it's on.
data Printing {
  style: Style,
  sheet_number: SheetNumber,
  page_count: PageCount,
  line_count: LineCount,
  first_page: FirstPage,
}

fn Printing.small_pages(self, line_count: Int) -> List<List<Text>> {
  List.filled_by(@page_count, index => {
    page = @first_page + index
    small_page(page, List.filled(line_count, "This is on p{page}."), @style)
  })
}

fn Printing.read(self, small_pages: [List<Text>]) -> Transcript {
  var printed = ""
  for index, four in small_pages.chunks(4).list() {
    sheet = condensed(four, Style { ..@style, has_form_feeds: false, has_sheet_number: false })
    printed.add("{sheet}\n{sheet_number(@sheet_number, index + 1)}\n")
    if @style.has_form_feeds { printed.add("\u{c}") }
  }

  read(printed)
}

fn expect_under_their_own_numbers(transcript: Transcript) {
  for line in transcript.lines { expect line.text == "This is on p{line.place.page}." }
}

test "a panel that lacks its number is left out, and every other keeps its own" (
  printing: Printing,
  lacking: u8,
) {
  var small_pages = printing.small_pages(printing.line_count)
  index = Int(lacking) % small_pages.size
  edit rows = small_pages[index]
  rows[if printing.style.has_labels_below { rows.size - 1 } else { 0 }] = ""

  transcript = printing.read(small_pages)
  expect_under_their_own_numbers(transcript)
  expect transcript.pages.size == small_pages.size - 1
  expect transcript.warnings.count(warning => warning.message.contains("has no page number")) == 1
}

type ExtraLines = Int where 0 <= it <= 13

test "however early the last page ends, it has the number at its foot, or none if there's none" (
  drawn: Printing,
  extra_lines: ExtraLines,
  kept: u8,
  is_numbered: Bool,
) {
  printing = Printing { ..drawn, style: Style { ..drawn.style, has_labels_below: true } }
  line_count = printing.line_count + extra_lines
  last_line_count = 1 + Int(kept) % line_count
  var small_pages = printing.small_pages(line_count)
  edit rows = small_pages[printing.page_count - 1]
  spacing = if printing.style.is_double_spaced { 2 } else { 1 }
  for row in spacing * last_line_count..rows.size - (if is_numbered { 1 } else { 0 }) {
    rows[row] = ""
  }

  transcript = printing.read(small_pages)
  expect_under_their_own_numbers(transcript)
  expect transcript.lines.size
    == (printing.page_count - 1) * line_count + (if is_numbered { last_line_count } else { 0 })
  expect transcript.warnings.size == (if is_numbered { 0 } else { 1 })
}

test "sheets may be shuffled, and missing pages are reported" {
  transcript = read("Page 9\n1 c\n2 d\n\u{c}Page 5\n1 a\n2 b\n")
  expect transcript.lines.map(line => line.text) == ["a", "b", "c", "d"]
  expect transcript.lines.map(line => line.gap_before) == [none, none, :pages, none]
  expect transcript.warnings.map(warning => warning.message) == ["pages 6 to 8 are missing"]
}

test "a copy is refused if it has no pages, or a page twice" {
  expect read("") fails :no_pages
  expect read("Page 5\n1 c\n2 d\n\u{c}Page 5\n1 a\n2 b\n") fails :repeated_page(5, 1, 2)
}

test "a page that's cut short leaves a gap before the next" {
  transcript = read(
    "Page 1                Page 3\n1  a                  1  d\n2  b                  2  e\n   c                  3  f\nPage 2\n1  g\n2  h"
  )
  expect transcript.lines.filter(line => line.gap_before is not none).map(line => line.text)
    == ["g"]
}

test "a copy is refused if its numbers could as well belong to the panels on their other side" {
  expect read("1  a\n2  b\nPage 9\n1  c\n2  d\nPage 10\n1  e\n2  f") fails :number_lacking
}

test "testimony that's left over is a gap after the page above it" {
  transcript = read("Page 1\n1  a\n2  b\n\n     not that\nPage 2\n1  c\n2  d")
  expect transcript.lines.map(line => line.gap_before) == [none, none, :lines, none]
}

// Each line has a word of its own in place of the "#".
const speech: List<Str> = [
  "Q. Was it #?",
  "A. It was #.",
  "17 tonnes of # in all.",
  "and # then",
  "MS DAHL: The #",
  "(# rose.)",
]

// What can become of a line in a bad copy.
type Mishap = lost_number | blank_row_before | overflow | indented_overflow

type Mishaps = List<(Mishap, u8, u8)> where it.size <= 4

test "whatever goes wrong in a copy, each word is either read or warned about" (
  printing: Printing,
  said: u8,
  last_line_count: u8,
  mishaps: Mishaps,
) {
  style = Style { ..printing.style, is_double_spaced: false }
  var words = List<Text>(), small_pages = List<List<Text>>()
  for page in 0..printing.page_count {
    var count = printing.line_count, rows = List<Text>()
    if page == printing.page_count - 1 { count = 1 + Int(last_line_count) % count }
    for line in 1..=count {
      here = mishaps
        .filter(
          ((_, p, l)) => printing.page_count - 1 - Int(p) % printing.page_count == page
            and count - Int(l) % count == line
        )
        .map(((mishap, _, _)) => mishap)
      word = "w{page}x{line}w"
      margin = if here.has(:lost_number) { "  " } else { "{line}".pad_start(2) }
      if here.has(:blank_row_before) { rows.push("") }
      rows.push("{margin}  {speech[(Int(said) + page + line) % speech.size].replace("#", word)}")
      words.push(word)
      if here.has(:overflow) or here.has(:indented_overflow) {
        rows.push("{" ".repeat(if here.has(:overflow) { 4 } else { 7 })}and {word}2 too")
        words.push("{word}2")
      }
    }

    rows.grow_to(printing.line_count + 8, "")
    label = small_page(printing.first_page + page, [], style)[0]
    rows.insert(if style.has_labels_below { rows.size } else { 0 }, label)
    small_pages.push(rows)
  }

  transcript = Printing { ..printing, style }.read(small_pages) catch _ { return }
  if transcript.warnings.is_empty() {
    read_text = transcript.lines.map(line => copy line.text).join(" ")
    expect words.filter(word => not read_text.contains(word)) == []
  }
}

test "wherever a copy is cut off, each page but the last is whole or warned about" (
  printing: Printing,
  position: u16,
) {
  whole = condensed(printing.small_pages(printing.line_count), printing.style)
  transcript = read(whole[..whole.size - Int(position) % (whole.size / 3)]) catch _ { return }
  if not transcript.warnings.is_empty() { return }
  for page in transcript.pages[..transcript.pages.size - 1] {
    expect page.lines.size == printing.line_count
    for line in page.lines {
      text = "This is on p{page.number}."

      // A cut in a page's last line looks just like a file with no final newline.
      is_last = line.place.line == printing.line_count
      expect line.text == text or (is_last and text.starts_with(line.text))
    }
  }
}

type Shift = Int where -2 <= it <= 2

test "however the right margin wanders, no line has words that aren't its own" (
  line_count: LineCount,
  shifts: List<Shift>,
) {
  var printed = "{"Page 1".pad_end(width)}Page 2\n"
  for line in 1..=line_count + 5 {
    number = "{line}".pad_start(2)
    shift = shifts.get(line - 1) else 0
    printed.add("{"{number}   This is on p1.".pad_end(width + shift)}{number}   This is on p2.\n")
  }

  for line in read(printed).lines {
    expect line.text.is_empty() or line.text == "This is on p{line.place.page}."
  }
}

test "a page isn't cited by the part of its number that's left when a copy is cut" {
  transcript = read("1  a\n2  b\nPage 8\n1  c\n2  d\nPage 9\n1  e\n2  f\nPage 1")
  expect transcript.pages.map(page => page.number) == [8, 9]
  expect transcript.warnings.map(warning => warning.message)
    == ["the copy stops in the number of its last page, so that page is left out"]
}

type FewPages = Int where 0 <= it <= 5

// The pages that have no line numbers: some at each end, and perhaps one between.
data Unlined { front: FewPages, back: FewPages, between: u8? }

// Whether there's a blank row on each side of a page's number.
data Spacing { above: Bool, below: Bool }

test "whichever pages have no line numbers, every other has its own page number" (
  printing: Printing,
  unlined: Unlined,
  spacing: Spacing,
) {
  Printing { style, page_count, line_count, first_page, .. } = printing
  var small_pages = List<List<Text>>(), expected = List<Int>()
  for index in -unlined.front..page_count + unlined.back {
    page = first_page + unlined.front + index
    var rows = small_page(page, List.filled(line_count, "This is on p{page}."), style)
    label = rows.remove(if style.has_labels_below { rows.size - 1 } else { 0 })
    is_between = unlined.between is some(at) and index == 1 + Int(at) % (page_count - 2)
    if 0 <= index < page_count and not is_between {
      expected.push(page)
    } else {
      name = "{Char(u8(65 + small_pages.size))}"
      rows = List.filled_by(rows.size, row => if row < 2 { "    PART {name}" } else { "" })
    }

    var numbered: List<Text> = [label]
    if spacing.above { numbered.insert(0, "") }
    if spacing.below { numbered.push("") }
    small_pages.push(if style.has_labels_below { rows + numbered } else { numbered + rows })
  }

  transcript = printing.read(small_pages)
  expect_under_their_own_numbers(transcript)
  expect transcript.pages.map(page => page.number) == expected
}

test "a copy is refused if it has a page at each end, or at neither, for its outermost numbers" {
  (cover, index) = each(("", ""), ("COVER\nBerg\n", "INDEX\nDahl\n"))
  expect read(
    "{cover}Page 1\n1  a\n2  b\nPage 2\n1  c\n2  d\nPage 3\n{index}"
  ) fails :number_to_spare
}

test "the numbers of short pages with no lines aren't a margin" {
  label = each("          Page #", "               #")
  front =
    List.filled_by(3, at => "{label.replace("#", "{at + 1}")}\n  PART {at}\n  Berg\n").join("")
  transcript = read("{front}{label.replace("#", "4")}\n1  This is on p4.\n2  This is on p4.\n")
  expect transcript.pages.map(page => page.number) == [4] and transcript.warnings == []
}

test "a header's number and the numbers of pages with no lines aren't a margin" {
  pages = [2, 3, 4].map(page => {
    rows = if page < 4 { "    PART\n    Berg\n" } else { "1  a\n2  b" }
    "{rows}\n                {page}\n"
  })

  expect read("1 May 2026, Day 1\n\n{pages.join("")}").lines.map(line => line.place.text())
    == ["4:1", "4:2"]
}

test "the sheets' numbers aren't the pages' because the left pages have no lines" {
  sheets = [1, 3].map(page => """
          {page}                           {page + 1}
      PART                    1  a
      Berg                    2  b
                              3  c

                                         Page {page / 2 + 11}

    """)
  expect read(sheets.join("")).pages.map(page => page.number) == [2, 4]
}

test "a sheet's number that's printed like the pages' doesn't hide the last of theirs" {
  copy_text = """
      COVER                   APPEARANCES
      Berg                    Dahl

              Page 2                  Page 3

    1  a                    1  c
    2  b                    2  d

              Page 4                  Page 5

              Page 1

    1  e
    2  f

              Page 6

              Page 2
    """
  expect read(copy_text).pages.map(page => page.number) == [4, 5, 6]
}

test "a sheet's number doesn't pass for that of a page with no lines" {
  copy_text = """
    Page 1                  Page 3

    1  a                    1  d
    2  b                    2  e
    3  c                    3  f
    Page 2                  Page 4

       EXHIBITS             1  g
       Log                  2  h
                            3  i
    Page 5

       INDEX
       Berg

    Page 2
    """
  expect read(copy_text).pages.map(page => page.number) == [1, 3, 4]
}
