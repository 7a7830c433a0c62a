// Divides each row of a tier between its panels, and takes the margins off.
import ./grid { Cell, Row, Sheet }
import ./labels
import ./runs { Entry, Run }
import ./tiers { Tier }

// How many columns the right margin's number may stray into the gutter.
const max_stray = 6

// One panel's share of a row.
pub data PanelRow {
  file_line: Int,
  number: Int?,
  neighbors_number: Int?,
  cells: List<Cell>,  // the testimony
  indent: Int,        // columns from the margin to the testimony
  is_torn: Bool,      // text runs across the gutter, and there's no telling whose it is
  is_in_tier: Bool,   // false for the rows just below the last line number
}

pub data Halves { left: List<PanelRow>, right: List<PanelRow> }

// Whether this is a time of day, such as 9:31 or 09:31:07.
pub fn is_clock_time(text: Str) -> Bool {
  parts = text.split(':').list()
  2 <= parts.size <= 3 and parts.all(part => part.size <= 2 and part.parse_digits(10) is not none)
}

// Some transcripts print the time before each margin. This is how many columns before, as seen on
// the left, where it can't be a time that was spoken in the neighboring panel.
pub fn time_lead(tier: Tier, sheet: Sheet) -> Int? {
  entry = try tier.margin.entries.first_where(entry => {
    entry.cell == 1 and is_clock_time(sheet.rows[entry.row].cells[0].text)
  })

  tier.margin.column() - sheet.rows[entry.row].cells[0].start
}

fn is_missing_from(margin: Run, number: Int, row: Int) -> Bool {
  margin.entries.all(
    entry => (entry.row < row) == (entry.number < number) and entry.number != number
  )
}

// The neighbor's number again, standing by itself just short of the right margin's column. A file
// may stop after its first digit.
fn strayed_entry(row: Row, left: Entry, column: Int) -> Entry? {
  at = try row.cells.find_last_where(cell => cell.start < column)
  cell = row.cells[at]
  is_cut_off =
    at == row.cells.size - 1 and cell.end == column and "{left.number}".starts_with(cell.text)
  is_strayed = (cell.number() == left.number or is_cut_off)
    and row.is_set_off(at)
    and cell.start >= column - max_stray
  if is_strayed { Entry { ..left, cell: at, start: cell.start, end: cell.end } } else { none }
}

// A line that's too long for the left panel pushes the right margin's number along. The number has
// to be the one that's missing there, and nothing else in the row may look like it.
fn pushed_entry(sheet: Sheet, row: Int, left: Run, right: Run) -> Entry? {
  number = (try left.on_row(row)).number
  if not is_missing_from(right, number, row) { return none }
  cells = sheet.rows[row].cells
  suspects = cells.filter(cell => cell.end > right.column() and cell.text.ends_with("{number}"))
  [suspect] = suspects else return none
  if suspect.number() != number { return none }
  Entry { number, row, cell: try cells.find(suspect), start: suspect.start, end: suspect.end }
}

// Whether text from the left runs into the columns that the right margin's numbers are in.
fn overruns(row: Row, column: Int) -> Bool {
  row.crosses(column)
    or (row.cells.find_where(cell => cell.start >= column) is some(at)
      and not row.is_set_off(at)
      and row.cells[at].start <= column + 1)
}

fn panel_row(
  row: Row,
  entry: Entry?,
  neighbor: Entry?,
  cells: [Cell],
  margin_column: Int,
) -> PanelRow {
  PanelRow {
    file_line: row.file_line,
    number: entry?.number,
    neighbors_number: neighbor?.number,
    cells: copy cells,
    indent: cells.first().map(cell => cell.start - margin_column) else 0,
    is_torn: false,
    is_in_tier: true,
  }
}

// Whether a row has text that isn't a page number, and doesn't start where any line of its panel
// does.
fn is_out_of_line(row: PanelRow, panel: [PanelRow]) -> Bool {
  not row.cells.is_empty()
    and labels.labels_in(row.cells).all(label => not label.is_worded)
    and row.cells.any(cell => cell.has_letter())
    and not panel.any(
      line => line.number is not none and not line.cells.is_empty() and line.indent == row.indent
    )
}

// A footer may run across both panels, and part of it may happen to line up with one's text.
fn Halves.drop_footer(edit self) {
  for at in 0..@left.size {
    (left, right) = (@left[at], @right[at])
    if left.is_in_tier or right.number is not none { continue }
    if is_out_of_line(left, @left) or is_out_of_line(right, @right) {
      @left.truncate(at)
      return @right.truncate(at)
    }
  }
}

// `column` is where the right panel starts, if there is one, and `lead` is from `time_lead`.
pub fn divide(sheet: Sheet, tier: Tier, right: Run?, column: Int?, lead: Int?) -> Halves {
  left_column = tier.margin.column()
  right_column = column else Int.max_value()
  room_end = tier.bottom + 1 + tier.room_below

  // Reading goes on to the first blank row or title after both margins have ended.
  var end = min(max(tier.bottom, right?.last().row else tier.bottom) + 1, room_end)
  while end < room_end and not (sheet.rows[end].cells.is_empty() or sheet.rows[end].is_title) {
    end += 1
  }

  var halves = Halves { left: [], right: [] }
  for at in tier.top..end {
    row = sheet.rows[at]
    left_entry = tier.margin.on_row(at)
    var right_entry = if right is some(margin) { margin.on_row(at) } else { none }
    is_overrun = right_entry is none and overruns(row, right_column)
    if is_overrun and right is some(margin) {
      right_entry = pushed_entry(sheet, at, tier.margin, margin)
    }

    var is_torn = is_overrun and right_entry is none
    if right_entry is none
        and left_entry is some(neighbor)
        and strayed_entry(row, neighbor, right_column) is some(entry) {
      // If the right page may be over, the number could as well be a spoken one.
      goes_on = entry.cell + 1 < row.cells.size or (right is some(run) and run.last().row > at)
      is_torn =
        not goes_on or (right is some(margin) and not is_missing_from(margin, entry.number, at))
      if not is_torn { right_entry = entry }
    }

    left_start = left_entry?.end else left_column
    left_end = right_entry?.start else right_column
    right_start = right_entry?.end else right_column
    var left_cells = row.cells.filter(cell => left_start <= cell.start < left_end)
    if lead is some(columns)
        and left_cells.last() is some(last)
        and is_clock_time(last.text)
        and (right_column - columns - last.start).abs() <= 1 {
      _ = left_cells.pop()
    }

    right_cells = row.cells.filter(cell => cell.start >= right_start)
    is_in_tier = at <= tier.bottom
    halves.left.push(PanelRow {
      ..panel_row(row, left_entry, right_entry, left_cells, left_column),
      is_torn,
      is_in_tier,
    })

    halves.right.push(PanelRow {
      ..panel_row(row, right_entry, left_entry, right_cells, right_column),
      is_torn,
      is_in_tier,
    })
  }

  halves.drop_footer()
  halves
}
