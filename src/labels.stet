// Reads the page numbers that are printed above or below panels.
import ./grid { Cell, Row }

// A printed page number, and the columns that it fills. It's `is_worded` if "Page" comes before it.
pub data Label { page: Int, start: Int, end: Int, is_worded: Bool }

const decoration = ascii_set("[]()-=*_:.")

fn bare_text(cell: Cell) -> Text { cell.text.trim_chars(decoration).lower_ascii() }

// The labels in a row that isn't a numbered line. "Page 7" may share its row with a running title,
// but a bare "7" may not, since titles have numbers too, as in "Day 7".
pub fn labels_in(cells: [Cell]) -> List<Label> {
  var worded = List<Label>(), bare = List<Label>(), has_other_text = false
  for index, cell in cells {
    if bare_text(cell).parse_digits(10) is some(page) {
      if index > 0 and bare_text(cells[index - 1]) is "page" | "pg" | "p" {
        worded.push(Label { page, start: cells[index - 1].start, end: cell.end, is_worded: true })
      } else {
        bare.push(Label { page, start: cell.start, end: cell.end, is_worded: false })
      }
    } else if cell.has_letter_or_digit() {
      has_other_text = true
    }
  }

  if worded.is_empty() and not has_other_text { bare } else { worded }
}

// Whether this is a footer such as "2 (Pages 5 to 8)", whose numbers belong to the sheet.
pub fn is_sheet_footer(row: Row) -> Bool {
  at = row.cells.find_where(cell => cell.text is "(Pages" | "(Page") else return false
  at == 1
    and row.cells[0].number() is not none
    and not row.is_set_off(at)
    and row.cells[at + 1..].first_items(3).any(cell => cell.text.ends_with(")"))
}
