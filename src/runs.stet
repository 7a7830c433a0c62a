// Finds the columns of rising numbers on a sheet. Every margin is such a run, but so is a list that
// a witness reads out, and it's for margins.stet, tiers.stet and panels.stet to tell them apart.
import ./grid { Row, Sheet }

// Longer numbers are years, amounts or padded page numbers.
const max_line_digits = 3

// A run is over once this many rows have gone by without a number.
const max_row_gap = 12

// How many columns a number may stray from its run, if it's the very number that comes next.
const max_nudge = 3

// One number of a run. `cell` is its index in the row, and `start` and `end` are its columns.
pub data Entry { number: Int, row: Int, cell: Int, start: Int, end: Int }

pub type Run { pub readonly entries: List<Entry> }
  claim @entries.size > 0
  claim every i in 1..@entries.size { @entries[i - 1].number < @entries[i].number }

pub fn Run.first(self) -> Entry { @entries[0] }
pub fn Run.last(self) -> Entry { @entries[@entries.size - 1] }

// The leftmost column that the run's numbers reach.
pub fn Run.column(self) -> Int {
  @entries.map(entry => entry.start).min() else panic("it's empty")
}

pub fn Run.shares_rows(self, other: Run) -> Bool {
  @first().row <= other.last().row and other.first().row <= @last().row
}

pub fn Run.on_row(self, row: Int) -> Entry? {
  entry = try @entries.get(@entries.partition_point(entry => entry.row < row))
  if entry.row == row { entry } else { none }
}

// Whether some number has just one space after it.
pub fn Run.is_cramped(self, sheet: Sheet) -> Bool {
  @entries.any(entry => {
    (row, text) = (sheet.rows[entry.row], entry.cell + 1)
    text < row.cells.size and not row.is_set_off(text)
  })
}

// Numbers line up by their first digits or by their last, give or take a column. Testimony is at
// least a space away from the margin, so it can't come that close.
fn lines_up(a: Entry, b: Entry) -> Bool {
  (a.start - b.start).abs() <= 1 or (a.end - b.end).abs() <= 1
}

// Whether the entry is the run's next number, printed a little out of place but still clear of the
// text on both sides.
fn Run.is_nudged(self, entry: Entry, rows: [Row]) -> Bool {
  last = @last()
  is_left_of_text = @entries.all(earlier => {
    rows[earlier.row].cells.get(earlier.cell + 1) is not some(text) or entry.end < text.start
  })

  entry.number == last.number + 1 and is_left_of_text and rows[entry.row].is_set_off(entry.cell)
}

// Adds the entry if it continues the run. A line's number may be lost, so numbers can be skipped.
fn Run.extend_with(edit self, entry: Entry, rows: [Row]) -> Bool {
  last = @last()
  if entry.row == last.row or entry.number <= last.number { return false }
  if @entries.size == 1 and entry.number - last.number > 3 { return false }
  if not (lines_up(last, entry) or lines_up(@first(), entry) or @is_nudged(entry, rows)) {
    return false
  }

  @entries.push(entry)
  true
}

// Whether the run's last entry was out of place, and this one is the same number in its proper
// place.
fn Run.is_corrected_by(self, entry: Entry) -> Bool {
  if @entries.size < 2 or entry.number != @last().number { return false }
  previous = @entries[@entries.size - 2]
  lines_up(previous, entry) and not lines_up(previous, @last())
}

pub fn Run.drop_last(edit self) {
  require @entries.size > 1

  @entries.truncate(@entries.size - 1)
}

fn entries_in(rows: [Row], row: Int) -> List<Entry> {
  var entries = List<Entry>()
  for index, cell in rows[row].cells {
    if cell.text.size <= max_line_digits and cell.number() is some(number) and number > 0 {
      entries.push(Entry { number, row, cell: index, start: cell.start, end: cell.end })
    }
  }

  entries
}

// The runs that an entry might continue: first those that it lines up with, then the longest,
// and then the nearest. `latest` has the run that last had a number in each column.
fn runs_near(entry: Entry, runs: [Run], latest: Map<Int, Int>) -> List<Int> {
  var near = List<Int>()
  for column in entry.start - max_nudge..=entry.start + max_nudge {
    if latest.get(column) is some(index) and entry.row - runs[index].last().row <= max_row_gap {
      near.push_unique(index)
    }
  }

  near.sorted_by(index => {
    run = runs[index]
    (not lines_up(run.last(), entry), -run.entries.size, -run.last().row)
  })
}

pub fn find_runs(sheet: Sheet) -> List<Run> {
  var runs = List<Run>(), latest = Map<Int, Int>()
  for row in 0..sheet.rows.size {
    for entry in entries_in(sheet.rows, row) {
      near = runs_near(entry, runs, latest)
      var home: Int? = none
      for index in near {
        if runs[index].is_corrected_by(entry) { runs[index].drop_last() }
        if runs[index].extend_with(entry, sheet.rows) {
          home = index
          break
        }
      }

      if home is none {
        // A new run takes the place of the one above it, as when the next panel begins.
        for column in entry.start - 1..=entry.start + 1 { _ = latest.swap_remove(column) }
        runs.push(Run { entries: [entry] })
      }

      latest[entry.start] = home else runs.size - 1
    }
  }

  runs.filter(run => run.entries.size > 1 or run.first().number == 1)
}
