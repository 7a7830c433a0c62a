// Reads the panels of a copy as pages of numbered lines, with the margin numbers taken off.
import ./citation { Place }
import ./grid { Cell, Row, Sheet }
import ./labels
import ./panels { Panel, Side }
import ./runs { Run }
import ./tiers { Tier }

// Text that the copy lacks, or that couldn't be read. Nothing is known about who spoke in it.
pub type Gap = lines | pages

pub data Line {
  place: Place,
  text: Text,
  indent: Int = 0,  // columns from the margin to the text
  gap_before: Gap? = none,
}

pub data Page {
  number: Int,
  sheet: Int,
  file_line: Int,
  position: Text,  // on the sheet, as in "top left"
  lines: List<Line>,
}

// Something in the copy that was left out, and the line of the file where it is.
pub data Warning { file_line: Int, message: Text }

pub data Pages { pages: List<Page>, warnings: List<Warning> }

// One row of a panel. `cells` is its testimony, and `indent` is as in a Line.
data PanelRow { number: Int?, cells: List<Cell>, indent: Int }

fn cut_row(sheet: Sheet, row: Int, panel: Panel, margin: Run) -> PanelRow {
  all = sheet.rows[row].cells
  entry = margin.on_row(row)
  cells = all[entry.map(own => own.cell + 1) else 0..].filter(cell => panel.holds(cell))
  indent = cells.first().map(cell => cell.start - panel.from_column) else 0
  PanelRow { number: entry?.number, cells, indent }
}

// Keeps the spaces between cells, so that a table still reads as one.
fn text_of(cells: [Cell]) -> Text {
  var text = ""
  for index, cell in cells {
    if index > 0 {
      text.add(" ".repeat(max(cell.start - cells[index - 1].end, 1)))
    }

    text.add(cell.text)
  }

  text
}

fn Line.continue_with(edit self, row: PanelRow) {
  if @text.is_empty() { @indent = row.indent } else { @text.add(" ") }
  @text.add(text_of(row.cells))
}

// The last line may run on to unnumbered rows. They follow it at once, and start where the page's
// other text does, as a footer is unlikely to.
fn finish_last_line(edit lines: List<Line>, sheet: Sheet, tier: Tier, panel: Panel, margin: Run) {
  for row in margin.last().row + 1..=tier.bottom + tier.room_below {
    rest = cut_row(sheet, row, panel, margin)
    is_testimony = not rest.cells.is_empty()
      and labels.labels_in(rest.cells).is_empty()
      and not sheet.rows[row].crosses(panel.to_column)
      and lines.any(line => not line.text.is_empty() and line.indent == rest.indent)
    if not is_testimony { return }
    lines[lines.size - 1].continue_with(rest)
  }
}

// A row with no number continues the line above it. But where the margin skips a number, such a
// row may be the missing line, so it can't be cited and is left out.
fn read_lines(
  page: Int,
  sheet: Sheet,
  tier: Tier,
  panel: Panel,
  margin: Run,
  edit warnings: List<Warning>,
) -> List<Line> {
  var lines = List<Line>()
  for index, entry in margin.entries {
    var gap_before: Gap? = none
    previous = if index > 0 { margin.entries[index - 1] } else { none }
    skipped = entry.number - (previous?.number else 0) - 1
    first_row = previous.map(above => above.row + 1) else entry.row
    between = List
      .filled_by(entry.row - first_row, step => cut_row(sheet, first_row + step, panel, margin))
      .filter(row => not row.cells.is_empty())
    if skipped == 0 {
      for row in between { lines[lines.size - 1].continue_with(row) }
    } else if not between.is_empty() or entry.row - first_row < skipped {
      gap_before = :lines
      warnings.push(Warning {
        file_line: sheet.rows[entry.row].file_line,
        message: "page {page} lacks the number of line {entry.number - 1}, so that line is left out",
      })
    }

    own = cut_row(sheet, entry.row, panel, margin)
    place = Place { page, line: entry.number }
    lines.push(Line { place, text: text_of(own.cells), indent: own.indent, gap_before })
  }

  finish_last_line(edit lines, sheet, tier, panel, margin)
  lines
}

fn position_of(tier_index: Int, tier_count: Int, side: Side) -> Text {
  if tier_count > 2 { return "row {tier_index + 1}, {side.name}" }
  "{if tier_index == 0 { "top" } else { "bottom" }} {side.name}"
}

fn Pages.warn(edit self, row: Row, message: Str) {
  @warnings.push(Warning { file_line: row.file_line, message })
}

fn Pages.add_panel(edit self, sheet: Sheet, tier: Tier, panel: Panel, position: Str) {
  top = sheet.rows[tier.top]
  name = "the {position} panel of sheet {sheet.number}"
  margin = panel.margin else return @warn(top, "{name} has no line numbers, so it's left out")
  number = panel.page else return @warn(top, "{name} has no page number, so it's left out")
  lines = read_lines(number, sheet, tier, panel, margin, edit @warnings)
  @pages.push(Page { number, sheet: sheet.number, file_line: top.file_line, position, lines })
}

// Returns the pages in the order that they're printed in: by sheet, by tier, and left to right.
pub fn read_pages(text: Str) -> Pages {
  var sheets = grid.read_sheets(text)
  for edit sheet in sheets {
    for edit row in sheet.rows {
      if labels.is_sheet_footer(row) { row.cells.clear() }
    }
  }

  tiers_by_sheet = sheets.map(sheet => tiers.find_tiers(sheet, runs.find_runs(sheet)))
  side = panels.label_side(sheets, tiers_by_sheet)
  usual_pitch = panels.usual_pitch(sheets, tiers_by_sheet, side)
  var found = Pages { pages: [], warnings: [] }
  for index, sheet in sheets {
    own_tiers = tiers_by_sheet[index]
    if own_tiers.is_empty() {
      found.warn(sheet.rows[0], "sheet {sheet.number} has no numbered lines, so it's left out")
    }

    for tier_index, tier in own_tiers {
      for panel in panels.panels_in(tier, sheet, side, usual_pitch) {
        found.add_panel(sheet, tier, panel, position_of(tier_index, own_tiers.size, panel.side))
      }
    }
  }

  found
}
