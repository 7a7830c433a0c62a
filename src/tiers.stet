// Groups a sheet's runs into tiers. A tier is a band of rows that holds panels side by side, so a
// full sheet has two.
import unicode
import ./grid { Sheet }
import ./labels { Label }
import ./runs { Run }

// How many rows a page number may be from its panel.
const label_reach = 8

// Where page numbers are printed.
pub type LabelSide = above | below

pub data Tier {
  margin: Run,          // the leftmost run, since testimony is always to the right of its margin
  rivals: List<Run>,    // the other runs that are level with it, from left to right
  top: Int,             // the first row with a line number
  bottom: Int,          // and the last
  room_above: Int = 0,  // how many rows there are before another tier or the sheet's edge
  room_below: Int = 0,
}

// Whether two runs number the same rows alike, as the margins of neighboring panels do.
fn are_level(a: Run, b: Run) -> Bool {
  if a.last().row < b.first().row or b.last().row < a.first().row { return false }
  offsets = b.entries.filter_map(entry => {
    a.entries.first_where(other => other.number == entry.number).map(other => other.row - entry.row)
  })

  offsets.has(0) or offsets.count(offset => offset.abs() == 1) >= 2
}

// Whether a run could be a margin at all. Most of its numbers follow one another, and a lone "1"
// has to have a word after it, or it's a page number or an entry in an index.
fn is_like_a_margin(run: Run, sheet: Sheet) -> Bool {
  if run.entries.size == 1 {
    next = sheet.rows[run.first().row].cells.get(run.first().cell + 1) else return false
    return next.text.char_list().any(c => unicode.is_letter(c))
  }

  2 * run.entries.size > run.last().number - run.first().number + 1
}

// The tier whose leftmost run is `margin`, unless no run in it starts at line 1.
fn tier_from(margin: Run, later: [Run], sheet: Sheet) -> Tier? {
  rivals = later.filter(run => are_level(margin, run))
  if margin.first().number != 1 and not rivals.any(run => run.first().number == 1) { return none }
  var top = margin.first().row, bottom = margin.last().row
  for run in rivals {
    // A page number may have joined a list in the testimony that's in the same column.
    if labels.labels_in(sheet.rows[run.first().row].cells).is_empty() {
      top = min(top, run.first().row)
    }

    ends_with_a_jump =
      run.entries.last_items(2) is [before, last] and last.number > before.number + 1
    if not ends_with_a_jump or labels.labels_in(sheet.rows[run.last().row].cells).is_empty() {
      bottom = max(bottom, run.last().row)
    }
  }

  Tier { margin, rivals, top, bottom }
}

// Returns the tiers from top to bottom.
pub fn find_tiers(sheet: Sheet, all_runs: [Run]) -> List<Tier> {
  candidates = all_runs.filter(run => is_like_a_margin(run, sheet)).sorted_by(run => run.column())
  var tiers = List<Tier>()
  for index, run in candidates {
    if tiers.any(tier => tier.top <= run.last().row and run.first().row <= tier.bottom) { continue }
    if tier_from(run, candidates[index + 1..], sheet) is some(tier) { tiers.push(tier) }
  }

  tiers.retain(tier => tier.top < tier.bottom or is_beside_a_label(tier.top, sheet))
  tiers.sort_by(tier => tier.top)
  for index in 0..tiers.size {
    previous_bottom = if index == 0 { -1 } else { tiers[index - 1].bottom }
    next_top = tiers.get(index + 1)?.top else sheet.rows.size
    tiers[index].room_above = max(tiers[index].top - previous_bottom - 1, 0)
    tiers[index].room_below = max(next_top - tiers[index].bottom - 1, 0)
  }

  tiers
}

// A panel of one line is told from a header such as "1 May 2026" by the page number just above it.
fn is_beside_a_label(row: Int, sheet: Sheet) -> Bool {
  above = sheet.rows[..row].last_where(other => not other.cells.is_empty()) else return false
  below = sheet.rows[row + 1..].first_where(other => not other.cells.is_empty())
  not labels.labels_in(above.cells).is_empty() and below?.cells.first()?.text != "1"
}

// The rows on one side of the tier that may hold its page numbers, nearest first.
pub fn Tier.label_rows(self, side: LabelSide) -> List<Int> {
  match side {
    :above => List.filled_by(min(@room_above, label_reach), step => @top - 1 - step)
    :below => List.filled_by(min(@room_below, label_reach), step => @bottom + 1 + step)
  }
}

// The labels in the nearest row that has any.
pub fn Tier.nearest_labels(self, sheet: Sheet, side: LabelSide) -> List<Label> {
  for row in @label_rows(side) {
    found = labels.labels_in(sheet.rows[row].cells)
    if not found.is_empty() { return found }
  }

  []
}
