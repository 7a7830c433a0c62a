// Cuts each tier at its gutter, and gives each panel its page number.
import ./grid { Sheet }
import ./gutter { PanelRow }
import ./labels { Label }
import ./runs { Run }
import ./tiers { LabelSide, Tier }

// Panels are at least this many columns apart, margin to margin.
const min_pitch = 20

// How far the right margin may be from where the page numbers say that it is.
const pitch_tolerance = 6

pub type Side = left | right
pub data Panel { side: Side, page: Int?, rows: List<PanelRow> }

// What is the same on every sheet of a copy.
pub data Layout {
  label_side: LabelSide,
  usual_pitch: Int,  // columns from the left margin to the right one
  time_lead: Int?,
}

pub fn layout_of(sheets: [Sheet], tiers_by_sheet: [List<Tier>]) -> Layout {
  side = label_side(sheets, tiers_by_sheet)
  var time_lead: Int? = none
  for index, sheet in sheets {
    for tier in tiers_by_sheet[index] { time_lead = time_lead else gutter.time_lead(tier, sheet) }
  }

  Layout { label_side: side, usual_pitch: usual_pitch(sheets, tiers_by_sheet, side), time_lead }
}

// A transcript numbers all its pages on the same side. Between two tiers, only that says which of
// them a number belongs to, so the whole copy votes: the wrong side has no numbers at its end.
fn label_side(sheets: [Sheet], tiers_by_sheet: [List<Tier>]) -> LabelSide {
  var lead = 0
  for index, sheet in sheets {
    above = tiers_by_sheet[index].map(tier => tier.nearest_labels(sheet, :above))
    below = tiers_by_sheet[index].map(tier => tier.nearest_labels(sheet, :below))
    paired = (above + below).filter(row => row.size == 2).flat_map(row => copy row)
    for row in above { lead += row.sum(label => votes(label, paired)) }
    for row in below { lead -= row.sum(label => votes(label, paired)) }
  }

  if lead >= 0 { :above } else { :below }
}

// A number counts for little unless it's printed like those that come in pairs, since it may be the
// sheet's own.
fn votes(label: Label, paired: [Label]) -> Int {
  is_like_a_pair = paired.any(other => {
    other.is_worded == label.is_worded and (other.end - label.end).abs() <= pitch_tolerance
  })

  if is_like_a_pair { 10 } else if label.is_worded { 2 } else { 1 }
}

// The labels in the tier's nearest row that has any, and in the next. One panel's number may be a
// row further off than its neighbor's, but any beyond that is the sheet's.
fn label_rows(tier: Tier, sheet: Sheet, side: LabelSide) -> List<List<Label>> {
  rows = tier.rows_beside(side).map(row => labels.labels_in(sheet.rows[row].cells))
  nearest = rows.find_where(row => not row.is_empty()) else return []
  copy rows[nearest..].first_items(2)
}

// Panels are laid out alike, so their margins are as far apart as their page numbers are.
fn labeled_pitch(tier: Tier, sheet: Sheet, side: LabelSide) -> Int? {
  own = tier.nearest_labels(sheet, side).filter(label => label.end > tier.margin.column())
  [left, right] = own else return none
  min(right.start - left.start, right.end - left.end)
}

// Whether a run has blank paper to its left all the way down the tier, apart from the odd long
// line.
fn has_gutter(run: Run, tier: Tier, sheet: Sheet) -> Bool {
  column = run.column()
  crossings = sheet.rows[tier.top..tier.bottom + 1].count(row => row.crosses(column))
  crowded = run.entries.count(entry => not sheet.rows[entry.row].is_set_off(entry.cell))
  run.entries.size > 1 and 4 * (crossings + crowded) <= run.entries.size
}

// A table in the testimony can look just like a margin, so the page numbers decide where they can.
// Otherwise the margin needs a gutter, and either a page number on each side or its usual place.
fn right_margin(tier: Tier, sheet: Sheet, side: LabelSide, usual_pitch: Int) -> Run? {
  if labeled_pitch(tier, sheet, side) is some(expected) {
    distance_of =
      tier.rivals.map(run => (run.first().start - tier.margin.first().start - expected).abs())
    if distance_of.find_min_by(distance => distance) is some(index)
        and distance_of[index] <= pitch_tolerance {
      return tier.rivals[index]
    }
  }

  own_labels = label_rows(tier, sheet, side).flat_map(row => copy row)
  tier.rivals.first_where(run => {
    pitch = run.column() - tier.margin.column()
    parts_labels = own_labels.any(label => label.end <= run.column())
      and own_labels.any(label => label.end > run.column())
    (pitch >= usual_pitch - 3 or (parts_labels and pitch >= min_pitch))
      and has_gutter(run, tier, sheet)
  })
}

// The pitch that a tier is assumed to have if its own page numbers don't give one.
fn usual_pitch(sheets: [Sheet], tiers_by_sheet: [List<Tier>], side: LabelSide) -> Int {
  var pitches = List<Int>()
  for index, sheet in sheets {
    for tier in tiers_by_sheet[index] {
      if labeled_pitch(tier, sheet, side) is none { continue }
      if right_margin(tier, sheet, side, min_pitch) is some(run) {
        pitches.push(run.column() - tier.margin.column())
      }
    }
  }

  pitches.sorted().get(pitches.size / 2) else min_pitch
}

// The nearest page number that ends between two columns. Two in a row mean that the panel is really
// two, so neither is its number.
fn page_between(from_column: Int, to_column: Int, label_rows: [List<Label>]) -> Int? {
  for row in label_rows {
    found = row.filter(label => from_column < label.end <= to_column)
    if not found.is_empty() {
      return if found.size == 1 { found[0].page } else { none }
    }
  }

  none
}

// Returns the tier's one or two panels, from left to right.
pub fn panels_in(tier: Tier, sheet: Sheet, layout: Layout) -> List<Panel> {
  left = tier.margin.column()
  margin = right_margin(tier, sheet, layout.label_side, layout.usual_pitch)

  // A page with no line numbers has no margin to show where it starts.
  right = margin.map(run => run.column())
    else labeled_pitch(tier, sheet, layout.label_side).map(pitch => left + pitch)
  halves = gutter.divide(sheet, tier, margin, right, layout.time_lead)
  own_labels = label_rows(tier, sheet, layout.label_side)
  edge = Int.max_value()
  var found: List<Panel> = [
    Panel { side: :left, page: page_between(left, right else edge, own_labels), rows: halves.left },
  ]
  if right is some(column) {
    found.push(Panel {
      side: :right,
      page: page_between(column, edge, own_labels),
      rows: halves.right,
    })
  }

  found
}
