// Cuts each tier at its gutter, and gives each panel its page number.
import ./grid { Sheet }
import ./gutter { PanelRow }
import ./labels { Label }
import ./numbering { Sighting }
import ./runs { Run }
import ./sides { Trial }
import ./tiers { LabelSide, Tier, TieredSheet }

// Panels are at least this many columns apart, margin to margin.
const min_pitch = 20

// How far the right margin may be from where the page numbers say that it is.
const pitch_tolerance = 6

pub type Side = left | right
pub data Panel { side: Side, column: Int, page: Int?, rows: List<PanelRow> }

// What only the whole copy can settle.
pub data Layout {
  label_side: LabelSide,
  usual_pitch: Int,                          // columns from the left margin to the right one
  page_numbers: Map<(Int, Int, Side), Int>,  // by the sheet's number, the tier's top and the side
  time_lead: Int? = none,
}

pub fn Layout.first_numbered(self) -> (Int, Int, Side)? { copy @page_numbers.keys().first() }

// A transcript numbers all its pages on the same side, so the whole copy is tried both ways.
pub fn layout_of(sheets: [TieredSheet]) -> Layout {
  above = trial_of(:above, sheets)
  below = trial_of(:below, sheets)
  side = sides.choose(above, below, sheets)
  var time_lead: Int? = none
  for TieredSheet { sheet, tiers, .. } in sheets {
    for tier in tiers { time_lead = time_lead else gutter.time_lead(tier, sheet) }
  }

  Layout { ..if side == :above { above.layout } else { below.layout }, time_lead }
}

fn trial_of(side: LabelSide, sheets: [TieredSheet]) -> Trial {
  pitch = usual_pitch(sheets, side)
  var layout = Layout { label_side: side, usual_pitch: pitch else min_pitch, page_numbers: Map() }
  var places = List<(Int, Int, Side)>(), beside = List<Sighting?>()
  for TieredSheet { sheet, tiers, .. } in sheets {
    for tier in tiers {
      (margin, column) = right_panel(tier, sheet, layout)
      (left, right) = numbers_beside(tier, sheet, side, column)
      places.push((sheet.number, tier.top, :left))
      beside.push(left)
      if column is not none {
        places.push((sheet.number, tier.top, :right))
        beside.push(right.map(number => Sighting { ..number, has_lines: margin is not none }))
      }
    }
  }

  found = numbering.number_panels(beside, pitch)
  var number_rows = Map<Int, List<Int>>()
  for index, page in found.pages {
    if page is some(number) and beside[index] is some(sighting) {
      (sheet_number, top, _) = places[index]
      layout.page_numbers[places[index]] = number
      number_rows.get_or_insert(sheet_number, [])
        .push(if side == :above { top - sighting.depth } else { top + sighting.depth })
    }
  }

  Trial { layout, evidence: found.evidence, number_rows }
}

// The tier's nearest row that has labels, and the next. One panel's number may be a row further off
// than its neighbor's, but any beyond that is the sheet's.
fn label_rows(tier: Tier, sheet: Sheet, side: LabelSide) -> List<(Int, List<Label>)> {
  rows = tier.rows_beside(side)
  nearest =
    rows.find_where(row => not labels.labels_in(sheet.rows[row].cells).is_empty()) else return []
  rows[nearest..].first_items(2).map(row => (row, labels.labels_in(sheet.rows[row].cells)))
}

// Panels are laid out alike, so their margins are as far apart as their page numbers are.
fn labeled_pitch(tier: Tier, sheet: Sheet, side: LabelSide) -> Int? {
  own = tier.nearest_labels(sheet, side).filter(label => label.end > tier.margin.column())
  [left, right] = own else return none
  min(right.start - left.start, right.end - left.end)
}

// Whether there's nothing under or after a run but its own line, as on a page of one line.
fn stands_alone(run: Run, tier: Tier, sheet: Sheet) -> Bool {
  sheet.rows[tier.top..tier.bottom + 1].count(row => row.cells.any(cell => cell.end > run.column()))
    == 1
}

// Whether a run has blank paper to its left all the way down the tier, apart from the odd long
// line.
fn has_gutter(run: Run, tier: Tier, sheet: Sheet) -> Bool {
  column = run.column()
  crossings = sheet.rows[tier.top..tier.bottom + 1].count(row => row.crosses(column))
  crowded = run.entries.count(entry => not sheet.rows[entry.row].is_set_off(entry.cell))
  4 * (crossings + crowded) <= run.entries.size
    and (run.entries.size > 1 or stands_alone(run, tier, sheet))
}

// A table in the testimony can look just like a margin, so the page numbers decide where they can.
// Otherwise the margin needs a gutter, and either a page number on each side or its usual place.
fn right_margin(tier: Tier, sheet: Sheet, side: LabelSide, usual_pitch: Int) -> Run? {
  if labeled_pitch(tier, sheet, side) is some(expected) {
    distance_of =
      tier.rivals.map(run => (run.first().start - tier.margin.first().start - expected).abs())
    if distance_of.find_min_by(distance => distance) is some(index)
        and distance_of[index] <= pitch_tolerance {
      return tier.rivals[index]
    }
  }

  own_labels = label_rows(tier, sheet, side).flat_map(((_, found)) => copy found)
  tier.rivals.first_where(run => {
    pitch = run.column() - tier.margin.column()
    parts_labels = own_labels.any(label => label.end <= run.column())
      and own_labels.any(label => label.end > run.column())
    (pitch >= usual_pitch - 3 or (parts_labels and pitch >= min_pitch))
      and has_gutter(run, tier, sheet)
  })
}

// The pitch that a tier is assumed to have if its own page numbers don't give one.
fn usual_pitch(sheets: [TieredSheet], side: LabelSide) -> Int? {
  var pitches = List<Int>()
  for TieredSheet { sheet, tiers, .. } in sheets {
    for tier in tiers {
      if labeled_pitch(tier, sheet, side) is none { continue }
      if right_margin(tier, sheet, side, min_pitch) is some(run) {
        pitches.push(run.column() - tier.margin.column())
      }
    }
  }

  pitches.sorted().get(pitches.size / 2)
}

// The right panel's margin, and the column where it starts. A page with no line numbers has no
// margin to show that.
fn right_panel(tier: Tier, sheet: Sheet, layout: Layout) -> (Run?, Int?) {
  margin = right_margin(tier, sheet, layout.label_side, layout.usual_pitch)
  column = margin.map(run => run.column())
    else labeled_pitch(tier, sheet, layout.label_side).map(pitch => tier.margin.column() + pitch)
  (margin, column)
}

// The nearest number that ends between two columns. Two in a row mean that the panel is really two,
// so neither is its number.
fn number_between(from: Int, to: Int, tier: Tier, rows: [(Int, List<Label>)]) -> Sighting? {
  for (row, in_row) in rows {
    found = in_row.filter(label => from < label.end <= to)
    if found.is_empty() { continue }
    [label] = found else return none
    return Sighting {
      page: label.page,
      is_worded: label.is_worded,
      column: label.end - from,
      gap: max(tier.top - row, row - tier.bottom),
      depth: (row - tier.top).abs(),
    }
  }

  none
}

// The numbers that are nearest to the left panel and the right one, which starts at `column`.
fn numbers_beside(
  tier: Tier,
  sheet: Sheet,
  side: LabelSide,
  column: Int?,
) -> (Sighting?, Sighting?) {
  rows = label_rows(tier, sheet, side)
  edge = Int.max_value()
  left = number_between(tier.margin.column(), column else edge, tier, rows)
  right = number_between(column else edge, edge, tier, rows)

  // If the page on the left has no line numbers, the tier's first margin is its neighbor's.
  if right is none
      and left is some(own)
      and number_between(0, tier.margin.column(), tier, rows) is some(unlined) {
    return (Sighting { ..own, is_paired: own.page - unlined.page is 1 | 2 }, none)
  }

  (some(a), some(b)) = (left, right) else return (left, right)

  // Pages run across the sheet or down it, so neighbors are one or two apart.
  is_paired = a.gap == b.gap or b.page - a.page is 1 | 2
  (Sighting { ..a, is_paired }, Sighting { ..b, is_paired })
}

// Returns the tier's one or two panels, from left to right.
pub fn panels_in(tier: Tier, sheet: Sheet, layout: Layout) -> List<Panel> {
  (margin, column) = right_panel(tier, sheet, layout)
  halves = gutter.divide(sheet, tier, margin, column, layout.time_lead)
  var found: List<Panel> = [
    Panel { side: :left, column: tier.margin.column(), page: none, rows: halves.left },
  ]
  if column is some(right_column) {
    found.push(Panel { side: :right, column: right_column, page: none, rows: halves.right })
  }

  for edit panel in found {
    panel.page = layout.page_numbers.get((sheet.number, tier.top, panel.side))
  }

  found
}
