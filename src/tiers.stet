// Groups a sheet's runs into tiers. A tier is a band of rows that holds panels side by side, so a
// full sheet has two.
import ./grid { Sheet }
import ./labels { Label }
import ./runs { Entry, Run }

// How many rows a page number may be above its panel. One below it may be any distance away, since
// a page can end early.
const max_rows_above = 8

// How many columns from its margin an unnumbered row of testimony may start.
pub const max_text_indent = 12

// Where page numbers are printed.
pub type LabelSide = above | below

pub data Tier {
  margin: Run,          // the leftmost run, since testimony is always to the right of its margin
  rivals: List<Run>,    // the other runs that are level with it, from left to right
  top: Int,             // the first row with a line number
  bottom: Int,          // and the last
  room_above: Int = 0,  // how many rows there are before another tier or the sheet's edge
  room_below: Int = 0,
}

// A sheet, with the runs of numbers that are on it and its tiers from top to bottom.
pub data TieredSheet { sheet: Sheet, runs: List<Run>, tiers: List<Tier> }

// Whether two runs number the same rows alike, as the margins of neighboring panels do.
fn are_level(a: Run, b: Run) -> Bool {
  if not a.shares_rows(b) { return false }
  offsets = b.entries.filter_map(entry => {
    a.entries.first_where(other => other.number == entry.number).map(other => other.row - entry.row)
  })

  offsets.has(0) or offsets.count(offset => offset.abs() == 1) >= 2
}

// Whether a run could be a margin at all. Most of its numbers follow one another. A lone "1" has to
// start a line of words, or it's a page number, an entry in an index or a header such as "1 May".
fn is_like_a_margin(run: Run, sheet: Sheet) -> Bool {
  if run.entries.size == 1 {
    row = sheet.rows[run.first().row]
    after = row.cells[run.first().cell + 1..]
    var phrase_size = min(after.size, 1)
    while phrase_size < after.size and not row.is_set_off(run.first().cell + 1 + phrase_size) {
      phrase_size += 1
    }

    return after[..phrase_size].any(cell => cell.has_letter())
      and (row.is_set_off(run.first().cell + 1) or after.any(cell => cell.text.has('.')))
  }

  2 * run.entries.size > run.last().number - run.first().number + 1
}

// Whether a run could be the leftmost margin. A long one may have a title page or the time beside
// it, but a short one with text before it is more likely part of a header, such as "Day 1".
fn can_lead(run: Run) -> Bool {
  run.entries.size > 2 or run.entries.all(entry => entry.cell == 0)
}

// Spoken numbers can line up by chance, with each other or with a number in a header. So a rival
// only makes its tier taller if nearly all its numbers stand apart and follow one another.
fn is_clean(run: Run, sheet: Sheet) -> Bool {
  crowded = run.entries.count(entry => not sheet.rows[entry.row].is_set_off(entry.cell))
  skipped = run.last().number - run.first().number + 1 - run.entries.size
  4 * (crowded + skipped) < run.entries.size
}

// Whether a number starts a line of words, as a page number that has joined a run doesn't.
fn is_a_line(entry: Entry, sheet: Sheet) -> Bool {
  row = sheet.rows[entry.row]
  row.is_set_off(entry.cell) and row.cells[entry.cell + 1..].any(cell => cell.has_letter())
}

// Whether a run ends on a line that the margin has too, having fallen behind by an unnumbered row.
fn catches_up(run: Run, margin: Run, sheet: Sheet) -> Bool {
  [before, last] = run.entries.last_items(2) else return false
  blank_rows = sheet.rows[before.row + 1..last.row].count(row => {
    not row.cells.any(cell => last.end < cell.start <= last.end + max_text_indent)
  })

  // A copy may be double-spaced.
  spacing = run.entries[1].row - run.first().row

  last.number == before.number + 1
    and last.number <= margin.last().number
    and sheet.rows[last.row].is_set_off(last.cell)
    and (blank_rows == 0 or (run.entries.size > 2 and blank_rows < spacing))
}

// The tier whose leftmost run is `margin`, unless no run in it starts at line 1.
fn tier_from(margin: Run, all: [Run], sheet: Sheet) -> Tier? {
  if not can_lead(margin) { return none }

  // Numbers that run on into the panel above or below are testimony.
  stacked = all.filter(run => {
    run.entries.size > 1
      and run.first().number == 1
      and not run.shares_rows(margin)
      and (run.first().start - margin.first().start).abs() <= 1
  })

  rivals = all.filter(run => {
    run.shares_rows(margin)
      and run.column() > margin.column()
      and are_level(margin, run)
      and not stacked.any(other => other.shares_rows(run))
  })

  if margin.first().number != 1 and not rivals.any(run => run.first().number == 1) { return none }
  var top = margin.first().row, bottom = margin.last().row
  for run in rivals {
    if not is_clean(run, sheet) { continue }

    // A panel starts higher than its neighbor only by the lines that the neighbor lacks.
    head_start = 2 * (margin.first().number - run.first().number) + 1
    if is_a_line(run.first(), sheet) and margin.first().row - run.first().row <= head_start {
      top = min(top, run.first().row)
    }

    rows_below = run.entries.count(entry => entry.row > margin.last().row)
    if rows_below > 1 or is_a_line(run.last(), sheet) or catches_up(run, margin, sheet) {
      bottom = max(bottom, run.last().row)
    }
  }

  Tier { margin, rivals, top, bottom }
}

// Returns the tiers from top to bottom.
fn find_tiers(sheet: Sheet, all_runs: [Run]) -> List<Tier> {
  candidates = all_runs.filter(run => is_like_a_margin(run, sheet)).sorted_by(run => run.column())
  var tiers = List<Tier>()
  for run in candidates {
    if tiers.any(tier => tier.top <= run.last().row and run.first().row <= tier.bottom) { continue }
    if tier_from(run, candidates, sheet) is some(tier) { tiers.push(tier) }
  }

  tiers.sort_by(tier => tier.top)
  for index in 0..tiers.size {
    previous_bottom = if index == 0 { -1 } else { tiers[index - 1].bottom }
    next_top = tiers.get(index + 1)?.top else sheet.rows.size
    tiers[index].room_above = max(tiers[index].top - previous_bottom - 1, 0)
    tiers[index].room_below = max(next_top - tiers[index].bottom - 1, 0)
  }

  tiers
}

// Finds each sheet's tiers among its runs, which are in the same order as the sheets.
pub fn of_sheets(
  take sheets: List<Sheet>,
  take runs_by_sheet: List<List<Run>>,
) -> List<TieredSheet> {
  var all = List<TieredSheet>()
  for sheet in take sheets {
    runs = replace(edit runs_by_sheet[all.size], [])
    tiers = find_tiers(sheet, runs)
    all.push(TieredSheet { sheet, runs, tiers })
  }

  all
}

// The rows on one side of the tier that may hold its page numbers, nearest first.
pub fn Tier.rows_beside(self, side: LabelSide) -> List<Int> {
  match side {
    :above => List.filled_by(min(@room_above, max_rows_above), step => @top - 1 - step)
    :below => List.filled_by(@room_below, step => @bottom + 1 + step)
  }
}

// The labels in the nearest row that has any.
pub fn Tier.nearest_labels(self, sheet: Sheet, side: LabelSide) -> List<Label> {
  for row in @rows_beside(side) {
    found = labels.labels_in(sheet.rows[row].cells)
    if not found.is_empty() { return found }
  }

  []
}
