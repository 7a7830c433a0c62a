// Decides which of the numbers that are printed beside panels are the panels' own. The small pages
// of a copy are all laid out alike, and a sheet's number is somewhere else.

// How many columns a page number may stray from its usual place.
pub const column_tolerance = 3

// A number that's further from its panel than this many rows is weak evidence.
const near_rows = 8

// How far apart the numbers of two pages on one sheet can be.
pub const sheet_span = 3

// The number that's nearest to a panel, on one side of it.
pub data Sighting {
  page: Int,
  is_worded: Bool,
  is_paired: Bool = false,  // the next panel has one to match, as no sheet's number does
  has_lines: Bool = true,   // its panel has numbered lines
  column: Int,              // from the panel's margin
  gap: Int,                 // rows from the nearest numbered line
  depth: Int,               // rows from the first numbered line
}

// How well the numbers on one side of the panels fit them. sides.stet compares two of these.
pub data Evidence {
  votes: Int = 0,        // from each number, by how unlike a sheet's it is
  in_sequence: Int = 0,  // how many numbers are close to the one before
  in_place: Int = 0,     // how many are where the others are
  gap: Int = 0,          // the usual rows from a panel's lines to its number
  uneven: Int = 0,       // how many aren't as far from their panels as the rest
  unnumbered: Int = 0,   // how many panels with lines get no number
}

// `pages` has each panel's own number.
pub data Numbering { pages: List<Int?>, evidence: Evidence }

// A typical one of the commonest kind. The sheet's number is further out, so the nearer wins a tie.
fn usual_of(seen: [Sighting]) -> Sighting? {
  var kinds = Map<(Bool, Int), List<Sighting>>()
  for number in seen {
    kinds.get_or_insert((number.is_worded, number.gap), []).push(number)
  }

  all = kinds.values()
  commonest = try all.max_by(kind => (kind.size, -kind[0].gap))
  commonest.sorted_by(number => number.column)[commonest.size / 2]
}

fn Sighting.looks_like(self, usual: Sighting) -> Bool {
  @is_worded == usual.is_worded and (@column - usual.column).abs() <= column_tolerance
}

// A page that ends early has its number either just after its last line, or at the usual foot.
fn Sighting.is_in_place(self, usual: Sighting) -> Bool {
  (@is_paired and @gap <= near_rows)
    or (@looks_like(usual) and (@gap == usual.gap or @depth == usual.depth))
}

fn Sighting.votes(self, usual: Sighting) -> Int {
  if not @has_lines { return 0 }
  if usual.gap > near_rows { 1 } else if @is_paired { 10 } else if usual.is_worded { 3 } else { 2 }
}

// Whether a number breaks into a sequence, as a sheet's does between the pages of two sheets.
fn interrupts(page: Int, beside: [Sighting?], index: Int) -> Bool {
  (some(some(before)), some(some(after))) =
    (beside.get(index - 1), beside.get(index + 1)) else return false
  0 < after.page - before.page <= sheet_span and (page - before.page).abs() > sheet_span
}

// A copy's page numbers, as they're taken in the order that they're printed in.
data Sequence {
  usual: Sighting,
  pitch: Int?,
  in_place: Set<Int>,
  own: List<Int> = [],
  taken: Set<Int> = Set(),
}

// A number that's out of place is still a page's if it carries on the others.
fn Sequence.is_continued_by(self, number: Sighting) -> Bool {
  if @in_place.has(number.page) or @taken.has(number.page) { return false }
  latest = @own.last_items(sheet_span)
  is_next_panels =
    @pitch is some(pitch) and number.column - @usual.column >= pitch - 2 * column_tolerance
  if latest.has(number.page - 1) { return not is_next_panels }
  if not number.looks_like(@usual) { return false }

  // Blank rows may have been squeezed out of the copy, or one added, so the foot isn't exact.
  is_nearer = number.gap < @usual.gap
  match latest.max() {
    some(highest) => (is_nearer or number.depth <= @usual.depth + 1) and number.page > highest
    none =>
      is_nearer or number.depth < @usual.depth or @in_place.any(page => page - 1 == number.page)
  }
}

// `beside` has what's nearest to each panel, in the order that they're printed in. `pitch` is the
// columns from a left margin to a right one.
pub fn number_panels(beside: [Sighting?], pitch: Int?) -> Numbering {
  seen = beside.filter_map(number => number)
  var pages = List<Int?>.filled(beside.size, none)
  var evidence = Evidence { unnumbered: beside.count(number => number?.has_lines != false) }
  usual = usual_of(seen) else return Numbering { pages, evidence }

  // If the panels have no numbers, the few that turn up are the sheets'.
  if 2 * seen.size < beside.size and not seen.any(number => number.is_paired) {
    return Numbering { pages, evidence }
  }

  in_place = Set.of(seen.filter(number => number.is_in_place(usual)).map(number => number.page))
  var sequence = Sequence { usual, pitch, in_place }
  (evidence.in_place, evidence.gap) = (in_place.size, usual.gap)
  for index, sighting in beside {
    number = sighting else continue
    if not (number.is_in_place(usual) or sequence.is_continued_by(number)) { continue }
    if number.is_paired or not interrupts(number.page, beside, index) {
      evidence.votes += number.votes(usual)
    }

    if sequence.own.last() is some(last) and (number.page - last).abs() <= sheet_span {
      evidence.in_sequence += 1
    }

    if number.gap != usual.gap and number.depth != usual.depth { evidence.uneven += 1 }
    if number.has_lines { evidence.unnumbered -= 1 }
    pages[index] = number.page
    sequence.own.push(number.page)
    sequence.taken.add(number.page)
  }

  Numbering { pages, evidence }
}
