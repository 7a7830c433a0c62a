// Looks at what a sheet has beyond its outermost page numbers. If the numbers are below their
// pages, there's a page before the first and none after the last, and if they're above, it's the
// other way round. That holds whether or not those pages have line numbers.
import ./grid { Row, Sheet }
import ./labels { Label }
import ./leftovers
import ./numbering { column_tolerance, sheet_span }
import ./tiers { Tier, TieredSheet }
import ./titles

// What's at one end of a sheet, and how strongly that suggests a page. The weights are added up
// over all the sheets.
// - A lone heading may as well be a header or a footer, so it only has one point, as each sign of
//   tidiness has in sides.stet.
// - More text is probably a page, so it outweighs a heading at the other end.
// - Numbered lines are certainly one, so they outweigh text at the other end of two sheets.
table End        | weight: Int {
  nothing        | 0
  heading        | 1
  text           | 2
  numbered_lines | 5
}

// `lean` is positive if the page numbers seem to be below their pages, and negative if above.
// They `are_unlined` if no end has numbered lines.
pub data Ends { lean: Int, are_unlined: Bool }

fn labels_at(sheet: Sheet, row: Int) -> List<Label> { labels.labels_in(sheet.rows[row].cells) }

fn is_in_a_tier(row: Int, on_sheet: [Tier]) -> Bool {
  on_sheet.any(tier => tier.top <= row <= tier.bottom)
}

// Whether a row has the page numbers that come next, going up (-1) or down (1) from `known`. Only
// the last tier can have fewer pages than the others.
fn comes_next(found: [Label], known: [Label], step: Int) -> Bool {
  (some(first), some(neighbor)) = (found.first(), known.first()) else return false
  is_paired = found is [left, right] and right.page - left.page is 1 | 2
  is_aligned = found.size == 1
    and (step > 0 or known.size == 1)
    and min((first.start - neighbor.start).abs(), (first.end - neighbor.end).abs())
      <= column_tolerance
  1 <= step * (first.page - neighbor.page) <= sheet_span
    and first.is_worded == neighbor.is_worded
    and (is_paired or is_aligned)
}

// The last row of page numbers, going up (-1) or down (1) from one that's known. `printed_on` has
// the line of the file on which each known number is.
fn outermost(
  sheet: Sheet,
  on_sheet: [Tier],
  from: Int,
  step: Int,
  printed_on: Map<Int, Int>,
) -> Int {
  var last = from, row = from + step
  while 0 <= row < sheet.rows.size {
    found = if is_in_a_tier(row, on_sheet) { [] } else { labels_at(sheet, row) }
    is_repeated = found.any(label => {
      printed_on.get(label.page) is some(line) and line != sheet.rows[row].file_line
    })

    if comes_next(found, labels_at(sheet, last), step) and not is_repeated { last = row }
    row += step
  }

  last
}

// What comes back between the tiers is a header or a footer, though there may be too few sheets
// for it to be marked as one.
fn wordings_between(sheets: [TieredSheet]) -> Set<Text> {
  var found = Set<Text>(), is_first = true
  for TieredSheet { sheet, tiers, .. } in sheets {
    for tier in tiers {
      if not replace(edit is_first, false) {
        found.extend(sheet.rows[tier.top - tier.room_above..tier.top].filter_map(titles.wording_of))
      }
    }
  }

  found
}

// What's beyond the numbers of `page_count` pages, in rows that have no line numbers and come
// nearest first. A page's lines are `gap` rows from its number, and fill `height` rows.
fn end_in(beyond: [Row], page_count: Int, gap: Int, height: Int, running: Set<Text>) -> End {
  var written = List<Int>()
  for index, row in beyond {
    is_running = titles.wording_of(row) is some(wording) and running.has(wording)
    is_sheet_number = labels.labels_in(row.cells).size == 1
    if not (row.cells.is_empty() or is_running or is_sheet_number) { written.push(index) }
  }

  [only] = written else return if written.is_empty() { :nothing } else { :text }

  // A header is a row or two away, where a page's only row would be its nearest or its furthest.
  is_in_place = only < gap or only + 2 >= gap + max(height, 3)
  is_on_each_page = leftovers.phrases_in(beyond[only].cells).size >= page_count
  if is_in_place and is_on_each_page {
    :text
  } else if is_in_place or is_on_each_page {
    :heading
  } else {
    :nothing
  }
}

// `number_rows` has the rows whose numbers were given to panels, by the sheet's number. The gaps
// are the usual rows from a panel's lines to the number above them, and to the one below.
pub fn compare(
  sheets: [TieredSheet],
  number_rows: Map<Int, List<Int>>,
  gap_above: Int,
  gap_below: Int,
) -> Ends {
  running = wordings_between(sheets)
  var printed_on = Map<Int, Int>(), all = List<(End, End)>()
  for TieredSheet { sheet, .. } in sheets {
    for row in number_rows.get(sheet.number) else continue {
      for label in labels_at(sheet, row) { printed_on[label.page] = sheet.rows[row].file_line }
    }
  }

  for TieredSheet { sheet, tiers: on_sheet, .. } in sheets {
    rows = Set.of(number_rows.get(sheet.number) else continue).keys().sorted()

    // Two rows are followed each way, since one may have the sheet's number.
    highest = rows.first_items(2).map(row => outermost(sheet, on_sheet, row, -1, printed_on))
    lowest = rows.last_items(2).map(row => outermost(sheet, on_sheet, row, 1, printed_on))
    (some(first), some(last)) = (highest.min(), lowest.max()) else continue
    (top, bottom) = (on_sheet[0], on_sheet[on_sheet.size - 1])
    height = top.bottom - top.top + 1

    // A page before the first number would have that below it, and one after the last, above it.
    head: End = if top.top < first {
      :numbered_lines
    } else {
      end_in(
        sheet.rows[..first].reversed(),
        labels_at(sheet, first).size,
        gap_below,
        height,
        running,
      )
    }

    foot: End = if bottom.bottom > last {
      :numbered_lines
    } else {
      end_in(sheet.rows[last + 1..], labels_at(sheet, last).size, gap_above, height, running)
    }

    all.push((head, foot))
  }

  Ends {
    lean: all.sum(((head, foot)) => head.weight - foot.weight),
    are_unlined: not all.is_empty()
      and all.all(((head, foot)) => head != :numbered_lines and foot != :numbered_lines),
  }
}
