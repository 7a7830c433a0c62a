// Decides where each margin ends. Sooner or later, the number of a page, a sheet or a day is the
// one that would come next in a margin, and it may be printed just under one.
import ./grid { Cell, Row, Sheet }
import ./gutter
import ./labels
import ./runs { Entry, Run }
import ./tiers

// Whether a run counts lines: at least half of its steps are steps of one.
fn counts_lines(run: Run) -> Bool {
  steps = run.entries.size - 1
  var even_steps = 0
  for i in 0..steps {
    if run.entries[i + 1].number - 1 == run.entries[i].number { even_steps += 1 }
  }

  steps > 0 and 2 * even_steps >= steps
}

// Whether there are rows enough for the lines that are skipped between two numbers.
fn has_room(before: Entry, after: Entry) -> Bool {
  after.number - before.number <= after.row - before.row
}

// The last number that follows the one before it, and no further down than that one did.
fn last_even_number(run: Run) -> Int {
  for i in reverse 2..run.entries.size {
    (first, second, third) = (run.entries[i - 2], run.entries[i - 1], run.entries[i])
    if third.number - 1 == second.number and third.row - second.row <= second.row - first.row {
      return third.number
    }
  }

  run.entries[1].number
}

// The number of lines that a full page has. A long run counts for far more than a list does.
fn usual_last_line(runs_by_sheet: [List<Run>]) -> Int {
  var votes = Map<Int, Int>()
  for on_sheet in runs_by_sheet {
    for run in on_sheet {
      if run.first().number == 1 and counts_lines(run) {
        votes.get_or_insert(last_even_number(run), 0) += run.entries.size * run.entries.size
      }
    }
  }

  votes.map((line, count) => (count, line)).max().map(((_, line)) => line) else Int.max_value()
}

// Whether this is a left margin in which some line has just one space after its number.
fn is_a_cramped_margin(run: Run, sheet: Sheet, usual_last_line: Int) -> Bool {
  if run.first().number > 1 or run.first().cell > 0 or not counts_lines(run) { return false }
  run.entries.any(entry => {
    (row, text) = (sheet.rows[entry.row], entry.cell + 1)
    entry.number <= usual_last_line and text < row.cells.size and not row.is_set_off(text)
  })
}

// What a run's last number is compared with.
data Setting {
  rows: [Row],
  usual_last_line: Int,
  numbered: Map<(Int, Int), Int>,  // by a row and a number, how many margins have that there
  leftmost: List<Int?>,            // for each row, the column of the first margin that passes it
  is_cramped: Bool,
}

fn Setting.new(sheet: Sheet, on_sheet: [Run], usual_last_line: Int) -> Setting {
  from sheet

  var numbered = Map<(Int, Int), Int>(), leftmost = List<Int?>.filled(sheet.rows.size, none)
  for run in on_sheet {
    if not counts_lines(run) { continue }
    for i in 1..run.entries.size {
      entry = run.entries[i]
      if has_room(run.entries[i - 1], entry) { numbered.increment((entry.row, entry.number)) }
    }

    last = run.entries.last_where(entry => entry.number <= usual_last_line) else continue
    column = run.column()
    for edit known in leftmost[run.first().row..last.row + 1] {
      known = min(known else column, column)
    }
  }

  is_cramped = on_sheet.any(run => is_a_cramped_margin(run, sheet, usual_last_line))
  Setting { rows: sheet.rows, usual_last_line, numbered, leftmost, is_cramped }
}

fn Setting.text_after(self, entry: Entry) -> read Cell? {
  @rows[entry.row].cells.get(entry.cell + 1)
}

// Whether a cell starts where the text of one of these lines does. After a blank line's number, the
// next cell is far off in the other panel.
fn Setting.starts_text(self, cell: Cell, lines: [Entry]) -> Bool {
  lines.any(
    entry => @text_after(entry)?.start == cell.start
      and cell.start <= entry.end + tiers.max_text_indent
  )
}

fn Setting.is_beside_a_margin(self, entry: Entry) -> Bool {
  @leftmost[entry.row] is some(column) and column < entry.start - 1
}

// Whether something comes before the number that isn't a time or a line of another panel.
fn Setting.follows_stray_text(self, entry: Entry) -> Bool {
  not @is_beside_a_margin(entry)
    and @rows[entry.row].cells[..entry.cell].any(cell => not gutter.is_clock_time(cell.text))
}

// What a row has in a panel that has no line number there.
type Filling = nothing | testimony | page_number

fn Setting.filling(self, row: Int, earlier: [Entry]) -> Filling {
  margin = earlier[earlier.size - 1]
  cells = @rows[row].cells.filter(cell => cell.end > margin.start)
  first = cells.first() else return :nothing
  if @starts_text(first, earlier) { return :testimony }
  if not labels.labels_in(cells).is_empty() { return :page_number }
  if first.start <= margin.end + tiers.max_text_indent { :testimony } else { :nothing }
}

// Whether the page's number comes before the entry, or more blank rows than between any two lines.
fn Setting.is_set_apart(self, last: Entry, earlier: [Entry]) -> Bool {
  var blank_rows = 0, usual_blank_rows = if earlier.size == 1 { 1 } else { 0 }
  for row in earlier[earlier.size - 1].row + 1..last.row {
    match @filling(row, earlier) {
      :page_number => return true
      :nothing => blank_rows += 1
      :testimony => {}
    }
  }

  if blank_rows == 0 { return false }
  for i in 1..earlier.size {
    between =
      List.filled_by(earlier[i].row - earlier[i - 1].row - 1, step => earlier[i].row - 1 - step)
    usual_blank_rows =
      max(usual_blank_rows, between.count(row => @filling(row, earlier) != :testimony))
  }

  blank_rows > usual_blank_rows
}

// Whether the entry is set out just as the lines before it are, as an extra line has to be.
fn Setting.is_like_the_others(self, last: Entry, earlier: [Entry]) -> Bool {
  row = @rows[last.row]
  if not earlier.any(entry => entry.end == last.end or entry.start == last.start) { return false }
  is_a_label = row.cells.size > 1 and labels.labels_in(row.cells).any(label => not label.is_worded)

  // A page on the right doesn't run past its neighbor for the sake of a blank line.
  text = @text_after(last) else return not (is_a_label or @is_beside_a_margin(earlier[0]))
  (@is_cramped or row.is_set_off(last.cell + 1)) and (not is_a_label or @starts_text(text, earlier))
}

// Whether a run's last number is something else that's printed under it.
fn Setting.has_a_stray_end(self, run: Run) -> Bool {
  (last, earlier) = (run.last(), run.entries[..run.entries.size - 1])
  previous = earlier.last() else return false
  is_confirmed = @numbered.get((last.row, last.number)) is some(2..)
    or (last.number == @usual_last_line and last.number == previous.number + 1)
  if is_confirmed { return false }
  not has_room(previous, last)
    or @is_set_apart(last, earlier)
    or (@follows_stray_text(last) and not earlier.any(entry => @follows_stray_text(entry)))
    or (last.number > @usual_last_line and not @is_like_the_others(last, earlier))
}

// Whether a run is just the numbers of short pages, one under another. A blank page's margin is
// bare numbers too, but they're at most double-spaced.
fn counts_pages(run: Run, sheet: Sheet) -> Bool {
  [first, _, ..] = run.entries else return false
  is_spread_out = run.last().row - first.row > 2 * (run.entries.size - 1)

  // It may start in a header, at the 1 of "Day 1".
  run.entries[if first.cell > 0 { 1 } else { 0 }..].all(entry => {
    labels.labels_in(sheet.rows[entry.row].cells).any(label => {
      label.end == entry.end and (label.is_worded or is_spread_out)
    })
  })
}

// Each sheet's runs, without the numbers that only happen to be printed under them.
pub fn runs_of(sheets: [Sheet]) -> List<List<Run>> {
  var runs_by_sheet = sheets.map(runs.find_runs)
  last_line = usual_last_line(runs_by_sheet)
  for index, sheet in sheets {
    edit on_sheet = runs_by_sheet[index]
    setting = Setting(sheet, on_sheet, last_line)
    for edit run in on_sheet {
      if run.first().number > 1 and not counts_lines(run) { continue }
      while run.entries.size > 1 and setting.has_a_stray_end(run) { run.drop_last() }
    }

    on_sheet.retain(run => run.entries.size > 1 or run.first().number == 1)
    on_sheet.retain(run => not counts_pages(run, sheet))
  }

  runs_by_sheet
}
