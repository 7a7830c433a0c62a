// Decides which of the numbers that are printed beside panels are the panels' own. The small pages
// of a copy are all laid out alike, and a sheet's number is somewhere else.

// How many columns a page number may stray from its usual place.
const column_tolerance = 3

// A number that's further from its panel than this many rows is weak evidence.
const near_rows = 8

// The number that's nearest to a panel, on one side of it.
pub data Sighting {
  page: Int,
  is_worded: Bool,
  is_paired: Bool = false,  // the next panel has one to match, as no sheet's number does
  has_lines: Bool = true,   // its panel has numbered lines
  column: Int,              // from the panel's margin
  gap: Int,                 // rows from the nearest numbered line
  depth: Int,               // rows from the first numbered line
}

// What speaks for the page numbers' being on one side. The earlier fields count for more.
pub data Evidence { votes: Int = 0, in_sequence: Int = 0, in_place: Int = 0, nearness: Int = 0 }

pub Evidence is Ordered

// `pages` has each panel's own number.
pub data Numbering { pages: List<Int?>, evidence: Evidence = Evidence {} }

// A typical one of the commonest kind. The sheet's number is further out, so the nearer wins a tie.
fn usual_of(seen: [Sighting]) -> Sighting? {
  var kinds = Map<(Bool, Int), List<Sighting>>()
  for number in seen {
    kinds.get_or_insert((number.is_worded, number.gap), []).push(number)
  }

  all = kinds.values()
  commonest = try all.max_by(kind => (kind.size, -kind[0].gap))
  commonest.sorted_by(number => number.column)[commonest.size / 2]
}

fn Sighting.looks_like(self, usual: Sighting) -> Bool {
  @is_worded == usual.is_worded and (@column - usual.column).abs() <= column_tolerance
}

// A page that ends early has its number either just after its last line, or at the usual foot.
fn Sighting.is_in_place(self, usual: Sighting) -> Bool {
  (@is_paired and @gap <= near_rows)
    or (@looks_like(usual) and (@gap == usual.gap or @depth == usual.depth))
}

fn Sighting.votes(self, usual: Sighting) -> Int {
  if not @has_lines { return 0 }
  if usual.gap > near_rows { 1 } else if @is_paired { 10 } else if @is_worded { 3 } else { 2 }
}

// A copy's numbers, as they're taken in the order that they're printed in.
data Sequence {
  usual: Sighting,
  pitch: Int?,
  in_place: Set<Int>,
  so_far: Set<Int> = Set(),
  highest: Int? = none,
}

// A number that's out of place is still a page's if it carries on the others.
fn Sequence.is_continued_by(self, number: Sighting) -> Bool {
  if @in_place.has(number.page) or @so_far.has(number.page) { return false }
  is_next_panels =
    @pitch is some(pitch) and number.column - @usual.column >= pitch - 2 * column_tolerance
  if @so_far.has(number.page - 1) { return not is_next_panels }
  if not number.looks_like(@usual) { return false }

  // Blank rows may have been squeezed out of the copy, so its foot can be higher than usual.
  is_inside_page = number.gap < @usual.gap or number.depth < @usual.depth
  match @highest {
    some(highest) => is_inside_page and number.page > highest
    none => is_inside_page or @in_place.any(page => page - 1 == number.page)
  }
}

// `beside` has what's nearest to each panel, in the order that they're printed in. `pitch` is the
// columns from a left margin to a right one.
pub fn number_panels(beside: [Sighting?], pitch: Int?) -> Numbering {
  seen = beside.filter_map(number => number)
  var pages = List<Int?>.filled(beside.size, none)
  usual = usual_of(seen) else return Numbering { pages }

  // If the panels have no numbers, the few that turn up are the sheets'.
  if 2 * seen.size < beside.size and not seen.any(number => number.is_paired) {
    return Numbering { pages }
  }

  in_place = Set.of(seen.filter(number => number.is_in_place(usual)).map(number => number.page))
  var sequence = Sequence { usual, pitch, in_place }, votes = 0
  for index, sighting in beside {
    number = sighting else continue
    if not (number.is_in_place(usual) or sequence.is_continued_by(number)) { continue }
    pages[index] = number.page
    votes += number.votes(usual)
    sequence.so_far.add(number.page)
    sequence.highest = max(number.page, sequence.highest else number.page)
  }

  in_sequence = sequence.so_far.count(page => sequence.so_far.has(page - 1))
  Numbering {
    pages,
    evidence: Evidence { votes, in_sequence, in_place: in_place.size, nearness: -usual.gap },
  }
}
