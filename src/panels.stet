// Cuts each tier at its gutter, and gives each panel its page number.
import ./grid { Cell, Sheet }
import ./labels { Label }
import ./runs { Run }
import ./tiers { LabelSide, Tier }

// Panels are at least this many columns apart, margin to margin.
const min_pitch = 20

// How far the right margin may be from where the page numbers say that it is.
const pitch_tolerance = 6

pub type Side = left | right

pub data Panel {
  side: Side,
  page: Int?,
  margin: Run?,      // none if the panel has a page number but no numbered lines
  from_column: Int,  // the panel has the cells that start from this column
  to_column: Int,    // up to this one
}

pub fn Panel.holds(self, cell: Cell) -> Bool { @from_column <= cell.start < @to_column }

// A transcript numbers all its pages on the same side. Between two tiers, only that says which of
// them a number belongs to, so the whole copy votes: the wrong side has no numbers at its end.
pub fn label_side(sheets: [Sheet], tiers_by_sheet: [List<Tier>]) -> LabelSide {
  var lead = 0
  for index, sheet in sheets {
    above = tiers_by_sheet[index].map(tier => tier.nearest_labels(sheet, :above))
    below = tiers_by_sheet[index].map(tier => tier.nearest_labels(sheet, :below))
    paired = (above + below).filter(row => row.size == 2).flat_map(row => copy row)
    for row in above { lead += row.sum(label => votes(label, paired)) }
    for row in below { lead -= row.sum(label => votes(label, paired)) }
  }

  if lead >= 0 { :above } else { :below }
}

// A number counts for little unless it's printed like those that come in pairs, since it may be the
// sheet's own.
fn votes(label: Label, paired: [Label]) -> Int {
  is_like_a_pair = paired.any(other => {
    other.is_worded == label.is_worded and (other.end - label.end).abs() <= pitch_tolerance
  })

  if is_like_a_pair { 10 } else if label.is_worded { 2 } else { 1 }
}

// The labels in the tier's nearest row that has any, and in the next. One panel's number may be a
// row further off than its neighbor's, but any beyond that is the sheet's.
fn label_rows(tier: Tier, sheet: Sheet, side: LabelSide) -> List<List<Label>> {
  rows = tier.rows_beside(side).map(row => labels.labels_in(sheet.rows[row].cells))
  nearest = rows.find_where(row => not row.is_empty()) else return []
  copy rows[nearest..].first_items(2)
}

// Panels are laid out alike, so their margins are as far apart as their page numbers are.
fn labeled_pitch(tier: Tier, sheet: Sheet, side: LabelSide) -> Int? {
  own = tier.nearest_labels(sheet, side).filter(label => label.end > tier.margin.column())
  [left, right] = own else return none
  min(right.start - left.start, right.end - left.end)
}

// Whether a run has blank paper to its left all the way down the tier, apart from the odd long
// line.
fn has_gutter(run: Run, tier: Tier, sheet: Sheet) -> Bool {
  column = run.column()
  crossings = sheet.rows[tier.top..tier.bottom + 1].count(row => row.crosses(column))
  crowded = run.entries.count(entry => not sheet.rows[entry.row].is_set_off(entry.cell))
  run.entries.size > 1 and 4 * (crossings + crowded) <= run.entries.size
}

// A table in the testimony can look just like a margin, so the page numbers decide where they can.
// Otherwise the margin needs a gutter, and either a page number on each side or its usual place.
fn right_margin(tier: Tier, sheet: Sheet, side: LabelSide, usual_pitch: Int) -> Run? {
  if labeled_pitch(tier, sheet, side) is some(expected) {
    distance_of =
      tier.rivals.map(run => (run.first().start - tier.margin.first().start - expected).abs())
    if distance_of.find_min_by(distance => distance) is some(index)
        and distance_of[index] <= pitch_tolerance {
      return tier.rivals[index]
    }
  }

  own_labels = label_rows(tier, sheet, side).flat_map(row => copy row)
  tier.rivals.first_where(run => {
    pitch = run.column() - tier.margin.column()
    parts_labels = own_labels.any(label => label.end <= run.column())
      and own_labels.any(label => label.end > run.column())
    (pitch >= usual_pitch - 3 or (parts_labels and pitch >= min_pitch))
      and has_gutter(run, tier, sheet)
  })
}

// The pitch that a tier is assumed to have if its own page numbers don't give one.
pub fn usual_pitch(sheets: [Sheet], tiers_by_sheet: [List<Tier>], side: LabelSide) -> Int {
  var pitches = List<Int>()
  for index, sheet in sheets {
    for tier in tiers_by_sheet[index] {
      if labeled_pitch(tier, sheet, side) is none { continue }
      if right_margin(tier, sheet, side, min_pitch) is some(run) {
        pitches.push(run.column() - tier.margin.column())
      }
    }
  }

  pitches.sorted().get(pitches.size / 2) else min_pitch
}

// The page number nearest to the panel. Two in a row mean that the panel is really two.
fn page_of(panel: Panel, tier: Tier, sheet: Sheet, side: LabelSide) -> Int? {
  for row in label_rows(tier, sheet, side) {
    found = row.filter(label => panel.from_column < label.end <= panel.to_column)
    if not found.is_empty() {
      return if found.size == 1 { found[0].page } else { none }
    }
  }

  none
}

// Returns the tier's one or two panels, from left to right.
pub fn panels_in(tier: Tier, sheet: Sheet, side: LabelSide, usual: Int) -> List<Panel> {
  pitch = labeled_pitch(tier, sheet, side)
  margin = right_margin(tier, sheet, side, usual)
  left = tier.margin.column()
  gutter = margin.map(run => run.column()) else pitch.map(columns => left + columns)
  edge = Int.max_value()
  var found: List<Panel> = [
    Panel {
      side: :left,
      page: none,
      margin: tier.margin,
      from_column: left,
      to_column: gutter else edge,
    },
  ]

  if gutter is some(from_column) {
    found.push(Panel { side: :right, page: none, margin, from_column, to_column: edge })
  }

  found.map(panel => Panel { ..panel, page: page_of(panel, tier, sheet, side) })
}
