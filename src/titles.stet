// Finds the headers and footers that a copy repeats from sheet to sheet. One may be printed just
// as a line of testimony is, and then only its coming back gives it away.
import unicode
import ./grid { Row, Sheet }
import ./labels
import ./runs { Run }

// A title is printed at least this often, and at least once for this many pages.
const min_repeats = 3
const max_pages_per_title = 8

// A row's words, whatever its numbers are, if it could be a title. That has a capital letter or a
// web address, and no page number.
pub fn wording_of(row: Row) -> Text? {
  is_like_a_name =
    row.cells.any(cell => cell.text != unicode.lower(cell.text) or cell.text.starts_with("www."))
  if not is_like_a_name or not labels.labels_in(row.cells).is_empty() { return none }

  row.cells
    .map(cell => if cell.text.bytes.any(b => b.is_digit()) { "#" } else { copy cell.text })
    .join(" ")
}

// Where a row is, compared with the margins. A title may have joined one as its last number, or
// may come between two spoken numbers that look like one.
type Standing = outside | doubtful | numbered

fn standings(sheet: Sheet, on_sheet: [Run]) -> List<Standing> {
  var found = List.filled(sheet.rows.size, Standing.outside)
  for run in on_sheet {
    if run.first().number > 1 or run.last().number >= 2 * run.entries.size { continue }
    for edit standing in found[run.first().row..run.last().row + 1] {
      if standing == :outside { standing = :doubtful }
    }

    for entry in run.entries[..run.entries.size - 1] { found[entry.row] = :numbered }
  }

  found
}

// Marks the rows that are running titles, and takes their numbers out of the runs.
pub fn set_aside(edit sheets: List<Sheet>, edit runs_by_sheet: List<List<Run>>) {
  var repeats = Map<Text, Int>(), suspects = List<(Int, Int, Text)>(), page_count = 0
  for index, sheet in sheets {
    page_count += runs_by_sheet[index].count(
      run => run.first().number == 1 and run.entries.size > 2
    )
    for row, standing in standings(sheet, runs_by_sheet[index]) {
      if standing == :numbered { continue }
      wording = wording_of(sheet.rows[row]) else continue
      if standing == :outside { repeats.increment(wording) }
      suspects.push((index, row, wording))
    }
  }

  for (index, row, wording) in suspects {
    count = repeats.get(wording) else continue
    sheets[index].rows[row].is_title = count >= max(min_repeats, page_count / max_pages_per_title)
  }

  for index, sheet in sheets {
    edit on_sheet = runs_by_sheet[index]
    for edit run in on_sheet {
      if run.entries.size > 1 and sheet.rows[run.last().row].is_title { run.drop_last() }
    }

    on_sheet.retain(run => not sheet.rows[run.first().row].is_title)
  }
}
