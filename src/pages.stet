// Reads the panels of a copy as pages of numbered lines, with the margin numbers taken off.
import ./citation { Place }
import ./grid { Cell, Row, Sheet }
import ./gutter { PanelRow }
import ./labels
import ./leftovers { Leftover, Margins }
import ./margins
import ./panels { Layout, Panel, Side }
import ./tiers { Tier, TieredSheet }
import ./titles

// Text that the copy lacks, or that couldn't be read. Nothing is known about who spoke in it.
pub type Gap = lines | pages

pub data Line {
  place: Place,
  text: Text,
  indent: Int = 0,  // columns from the margin to the text
  gap_before: Gap? = none,
}

pub data Page {
  number: Int,
  sheet: Int,
  file_line: Int,
  column: Int,     // of its margin
  position: Text,  // on the sheet, as in "top left"
  lines: List<Line>,
  is_cut_short: Bool = false,  // text after its last line was left out
}

// Something in the copy that was left out, and the line of the file where it is.
pub data Warning { file_line: Int, message: Text }

pub data Pages { pages: List<Page>, warnings: List<Warning> }

// How much is printed, in bytes that aren't spaces.
spec fn ink(text: [u8]) -> Int { text.count(byte => byte != ' ') }
spec fn ink_of_cells(cells: [Cell]) -> Int { cells.sum(cell => ink(cell.text)) }
spec fn ink_of_rows(rows: [PanelRow]) -> Int { rows.sum(row => ink_of_cells(row.cells)) }
spec fn ink_of_lines(lines: [Line]) -> Int { lines.sum(line => ink(line.text)) }

// Keeps the spaces between cells, so that a table still reads as one.
fn text_of(cells: [Cell]) -> Text {
  claim ink(result) == ink_of_cells(cells)

  var text = ""
  for index, cell in cells {
    invariant ink(text) == ink_of_cells(cells[..index])

    if index > 0 {
      text.add(" ".repeat(max(cell.start - cells[index - 1].end, 1)))
    }

    text.add(cell.text)
  }

  text
}

fn Line.continue_with(edit self, row: PanelRow) {
  claim ink(@text) == ink(old @text) + ink_of_cells(row.cells) and @place == old @place

  if @text.is_empty() { @indent = row.indent } else { @text.add(" ") }
  @text.add(text_of(row.cells))
}

fn Line.continue_with_all(edit self, rows: [PanelRow]) {
  claim ink(@text) == ink(old @text) + ink_of_rows(rows) and @place == old @place

  for row in rows { @continue_with(row) }
}

fn has_text(row: PanelRow) -> Bool { row.is_torn or not row.cells.is_empty() }

// Adds a numbered line. `above` is the unnumbered rows before it, which continue the previous line.
// But if the margin skips a number, one of them may be the missing line, so they can't be cited.
fn Page.add_line(
  edit self,
  number: Int,
  row: PanelRow,
  above: [PanelRow],
  edit warnings: List<Warning>,
) {
  claim @number == old @number and warnings.size >= (old warnings).size
  claim @lines.map(line => line.place)
    == (old @lines).map(line => line.place) + [Place { page: @number, line: number }]
  claim if warnings.size == (old warnings).size {
    ink_of_lines(@lines)
      == ink_of_lines(old @lines)
        + ink_of_cells(row.cells)
        + if (old @lines).is_empty() and number <= 1 { 0 } else { ink_of_rows(above) }
  }

  skipped = number - (@lines.last()?.place.line else 0) - 1
  written = above.filter(has_text)
  var problem: Text? = none
  if skipped > 0 and (not written.is_empty() or above.size < skipped) {
    problem = "page {@number} lacks the number of line {number - 1}, so that line is left out"
  } else if row.is_torn or written.any(other => other.is_torn) {
    problem = "text at {@number}:{number} runs into the next panel, so it's left out"
  } else if edit @lines.last() is some(previous) {
    previous.continue_with_all(written)
  }

  if problem is some(message) { warnings.push(Warning { file_line: row.file_line, message }) }
  @lines.push(Line {
    place: Place { page: @number, line: number },
    text: if row.is_torn { "" } else { text_of(row.cells) },
    indent: row.indent,
    gap_before: if problem is none { none } else { :lines },
  })
}

// The last line may run on to unnumbered rows. They follow it at once, and start where the page's
// other text does, as a footer is unlikely to.
fn Page.is_continued_by(self, row: PanelRow) -> Bool {
  last = @lines.last() else return false
  has_text(row)
    and not row.is_torn
    and row.neighbors_number != last.place.line + 1
    and labels.labels_in(row.cells).is_empty()
    and @lines.any(line => not line.text.is_empty() and line.indent == row.indent)
}

spec fn places_of(page: Int, rows: [PanelRow]) -> [Place] {
  rows.filter_map(row => row.number).map(line => Place { page, line })
}

// Returns the rows before the first line and after the last, unless it has warned about those.
fn Page.add_rows(edit self, rows: [PanelRow], edit warnings: List<Warning>) -> List<PanelRow> {
  require @lines.is_empty()

  // The lines have just the numbers that were found in the margin, and their own page's.
  claim @number == old @number
  claim @lines.map(line => line.place) == places_of(@number, rows)

  // Unless there's a warning, all that's printed in the rows is in the lines or is handed back.
  claim if warnings.size == (old warnings).size {
    ink_of_lines(@lines) + ink_of_rows(result) == ink_of_rows(rows)
  }

  var next = 0, unused = List<PanelRow>()
  for index, row in rows {
    invariant if @lines.is_empty() { next == 0 }
    invariant @lines.map(line => line.place) == places_of(@number, rows[..index])
    invariant if warnings.size == (old warnings).size {
      ink_of_lines(@lines) + ink_of_rows(unused) == ink_of_rows(rows[..next])
    }

    number = row.number else continue
    if @lines.is_empty() and number <= 1 { unused.extend(rows[..index]) }
    @add_line(number, row, rows[next..index], edit warnings)
    next = index + 1
  }

  while rows.get(next) is some(row) and @is_continued_by(row) {
    invariant if warnings.size == (old warnings).size {
      ink_of_lines(@lines) + ink_of_rows(unused) == ink_of_rows(rows[..next])
    }

    @lines[@lines.size - 1].continue_with(row)
    next += 1
  }

  unread = rows[next..].first_where(row => row.is_in_tier and has_text(row))
    else return unused + rows[next..]
  @is_cut_short = true
  warnings.push(Warning {
    file_line: unread.file_line,
    message: "the end of page {@number} has no line numbers, so it's left out",
  })

  unused
}

fn position_of(tier_index: Int, tier_count: Int, side: Side) -> Text {
  if tier_count > 2 { return "row {tier_index + 1}, {side.name}" }
  "{if tier_index == 0 { "top" } else { "bottom" }} {side.name}"
}

fn Pages.warn(edit self, row: Row, message: Str) {
  @warnings.push(Warning { file_line: row.file_line, message })
}

// Returns the rows that it has neither read nor warned about.
fn Pages.add_panel(
  edit self,
  sheet: Sheet,
  top: Row,
  panel: Panel,
  position: Str,
) -> List<PanelRow> {
  name = "the {position} panel of sheet {sheet.number}"
  if panel.rows.all(row => row.number is none) {
    @warn(top, "{name} has no line numbers, so it's left out")
    return []
  }

  number = panel.page else {
    @warn(top, "{name} has no page number, so it's left out")
    return []
  }

  var page = Page {
    number,
    sheet: sheet.number,
    file_line: top.file_line,
    column: panel.column,
    position,
    lines: [],
  }

  unused = page.add_rows(panel.rows, edit @warnings)
  @pages.push(page)
  unused
}

fn Pages.warn_of_text_beside(edit self, sheet: Sheet, tier: Tier) {
  column = tier.margin.column()
  beside = sheet.rows[tier.top..tier.bottom + 1].first_where(row => {
    row.cells.any(
      cell => cell.start < column
        and cell.has_letter_or_digit()
        and not gutter.is_clock_time(cell.text)
    )
  }) else return

  @warn(beside, "the text to the left of the line numbers is left out")
}

// Returns what's left of the sheet when its panels have been read, apart from the running titles.
fn Pages.add_sheet(edit self, tiered: TieredSheet, layout: Layout) -> List<Leftover> {
  TieredSheet { sheet, runs: own_runs, tiers: own_tiers } = tiered
  if own_tiers.is_empty() {
    @warn(sheet.rows[0], "sheet {sheet.number} has no numbered lines, so it's left out")
    return []
  }

  var is_dealt_with = sheet.rows.map(row => row.is_title), left = List<Leftover>()
  for index, tier in own_tiers {
    for panel in panels.panels_in(tier, sheet, layout) {
      position = position_of(index, own_tiers.size, panel.side)
      for row in @add_panel(sheet, sheet.rows[tier.top], panel, position) {
        left.push(Leftover { file_line: row.file_line, cells: row.cells })
      }

      end = tier.top + panel.rows.size
      is_dealt_with[tier.top..end].fill(true)
      if panel.side == :left {
        // The panel runs on below its last number, and what's to its left there isn't part of it.
        for row in sheet.rows[min(tier.bottom + 1, end)..end] {
          cells = row.cells.filter(cell => cell.start < panel.column)
          left.push(Leftover { file_line: row.file_line, cells })
        }
      }
    }

    @warn_of_text_beside(sheet, tier)
  }

  for run in own_runs {
    is_read = own_tiers.any(tier => tier.top <= run.last().row and run.first().row <= tier.bottom)
    if run.entries.size > 2 and not is_read {
      @warn(
        sheet.rows[run.first().row],
        "these numbered lines aren't in a panel, so they're left out",
      )
      is_dealt_with[run.first().row..run.last().row + 1].fill(true)
    }
  }

  for index, row in sheet.rows {
    if not is_dealt_with[index] {
      left.push(Leftover { file_line: row.file_line, cells: row.cells })
    }
  }

  left.sorted_by(leftover => leftover.file_line)
}

// Warns once for each stretch of rows. The page above may have ended with them, so it has a gap.
fn Pages.report_leftovers(edit self, sheet: Sheet, left: [Leftover], known: Margins) {
  var last_reported: Int? = none
  for leftover in left {
    column = leftover.testimony(known) else continue
    above = @pages.find_last_where(
      page => page.file_line <= leftover.file_line and page.column <= column + 1
    )
    if above is some(index) and @pages[index].sheet == sheet.number {
      @pages[index].is_cut_short = true
    }

    if last_reported is not some(line) or leftover.file_line - line > 2 {
      @warnings.push(Warning {
        file_line: leftover.file_line,
        message: "this text isn't on a numbered line of any page, so it's left out",
      })
    }

    last_reported = leftover.file_line
  }
}

// Only the last page may end early. So if the file stops in this tier, any other page in it that's
// short has lost its end. The file's last row may be the start of one more line.
fn Pages.report_early_end(edit self, sheet: Sheet, tier: Tier) {
  last_row = sheet.rows.size - 1
  below = sheet.rows[min(tier.bottom + 1, last_row)..last_row]
  if below.any(row => not row.cells.is_empty()) { return }

  lengths = @pages.map(page => page.lines[page.lines.size - 1].place.line)
  earlier = @pages.count(page => page.file_line < sheet.rows[tier.top].file_line)
  usual = lengths[..earlier].sorted().get((earlier - 1) / 2) else return
  highest = @pages.map(page => page.number).max()
  for index in earlier..@pages.size {
    if lengths[index] >= usual or @pages[index].number == highest { continue }
    @pages[index].is_cut_short = true
    @warnings.push(Warning {
      file_line: sheet.rows[tier.bottom].file_line,
      message: "the copy stops before the end of page {@pages[index].number}",
    })
  }
}

// A file may stop in the middle of the number under its last page, which then seems far too low.
fn Pages.drop_half_numbered(edit self, text: Str) {
  [before, last] = @pages.last_items(2) else return
  lacks_a_digit = last.number < before.number and last.number <= before.number / 10 + 1
  if not (lacks_a_digit and text.ends_with("{last.number}")) { return }
  @warnings.push(Warning {
    file_line: last.file_line,
    message: "the copy stops in the number of its last page, so that page is left out",
  })

  _ = @pages.pop()
}

// The line without its last word, if that's a time to the second and stands apart from the rest.
fn without_time(text: Str) -> Str? {
  (before, last) = if text.cut_last(' ') is (start, some(end)) {
    (start, end)
  } else {
    (""[..], text)
  }

  is_time = gutter.is_clock_time(last) and last.count(":") == 2
  if is_time and (before.is_empty() or before.ends_with(" ")) { before.trim_end() } else { none }
}

// A transcript of a recording ends its lines with the time. It does so on nearly all of them, as no
// table in the testimony would.
fn Pages.remove_trailing_times(edit self) {
  written = @pages.sum(page => page.lines.count(line => not line.text.is_empty()))
  timed = @pages.sum(page => page.lines.count(line => without_time(line.text) is not none))
  if 4 * timed < 3 * written { return }
  for edit page in @pages {
    for edit line in page.lines {
      if without_time(line.text)?.size is some(size) { line.text.truncate(size) }
    }
  }
}

// A line may start just as a footer does, but then the margin goes on below it or has it too.
fn clear_footers(edit rows: List<Row>) {
  for at in 0..rows.size {
    if not labels.is_sheet_footer(rows[at]) { continue }
    (number, rest) = (rows[at].cells[0], rows[at].cells[1..])
    next = rows[at + 1..].first_items(2).filter_map(row => copy row.cells.first()).first()
    goes_on = next is some(cell)
      and cell.number().map(n => n - 1) == number.number()
      and (cell.end - number.end).abs() <= 1
    has_neighbor = rest.find_last_where(cell => cell.text == number.text) is some(index)
      and rows[at].is_set_off(index + 1)
    if not (goes_on or has_neighbor) { rows[at].cells.clear() }
  }
}

// The copy's sheets, with their footers and running titles set aside.
fn sheets_of(text: Str) -> List<TieredSheet> {
  var sheets = grid.read_sheets(text)
  for edit sheet in sheets { clear_footers(edit sheet.rows) }

  var runs_by_sheet = margins.runs_of(sheets)
  titles.set_aside(edit sheets, edit runs_by_sheet)
  tiers.of_sheets(sheets, runs_by_sheet)
}

// Returns the pages in the order that they're printed in: by sheet, by tier, and left to right.
pub fn read_pages(text: Str) -> Pages {
  sheets = sheets_of(text)
  layout = panels.layout_of(sheets)
  known = leftovers.margins_of(sheets, layout.usual_pitch)
  var found = Pages { pages: [], warnings: [] }
  for tiered in sheets {
    left = found.add_sheet(tiered, layout)
    found.report_leftovers(tiered.sheet, left, known)
  }

  if layout.label_side == :above
      and sheets.last() is some(last)
      and last.tiers.last() is some(tier) {
    found.report_early_end(last.sheet, tier)
  }

  if layout.label_side == :below { found.drop_half_numbered(text) }
  found.remove_trailing_times()
  found
}
