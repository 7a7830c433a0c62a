// Decides whether a copy's page numbers are above their panels or below them. Between two tiers,
// only that says which of them a number belongs to.
import ./ends
import ./numbering { Evidence }
import ./panels { Layout }
import ./tiers { LabelSide, TieredSheet }
import ./unreadable { Unreadable }

// How a copy reads if its page numbers are on one side.
pub data Trial {
  layout: Layout,
  evidence: Evidence,
  number_rows: Map<Int, List<Int>>,  // where the panels' numbers are, by the sheet's number
}

// The first of these rules that applies decides.
pub fn choose(above: Trial, below: Trial, sheets: [TieredSheet]) -> LabelSide {
  stronger = if strength(above.evidence) >= strength(below.evidence) { above } else { below }
  outer = ends.compare(
    sheets,
    stronger.number_rows,
    gap_above: above.evidence.gap,
    gap_below: below.evidence.gap,
  )

  // 1. If there are numbers beyond the lines at both ends, each side numbers the panels about
  //    equally well, so strength means little. The ends are weighed with how tidy each side is.
  if outer.are_unlined {
    lean = outer.lean + lean_by_tidiness(above.evidence, below.evidence)
    return side_of(lean) else fail Unreadable.number_to_spare
  }

  // 2. Otherwise the ends decide alone, if one of them has more of a page.
  if side_of(outer.lean) is some(side) { return side }

  // 3. Failing that, the stronger side wins. A tie is refused if the two start at different panels.
  if strength(above.evidence) == strength(below.evidence)
      and above.layout.first_numbered() != below.layout.first_numbered() {
    fail Unreadable.number_lacking
  }

  stronger.layout.label_side
}

// A lean is positive for below, and negative for above.
fn side_of(lean: Int) -> LabelSide? {
  if lean > 0 { :below } else if lean < 0 { :above } else { none }
}

// How well a side's numbers pass for the pages'. Each part only breaks a tie in those before it.
fn strength(evidence: Evidence) -> (Int, Int, Int, Int) {
  (evidence.votes, evidence.in_sequence, evidence.in_place, -evidence.gap)
}

// A side gets a point each for having its numbers nearer, more evenly placed, and on more panels.
fn lean_by_tidiness(above: Evidence, below: Evidence) -> Int {
  (above.gap - below.gap).sign()
    + (above.uneven - below.uneven).sign()
    + (above.unnumbered - below.unnumbered).sign()
}
