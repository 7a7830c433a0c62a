// Lays the text of a copy out as sheets, rows and columns, so that other modules can ask what is
// printed under what.
import unicode

const tab_width = 8

// A piece of text with no space in it. It fills the columns from `start` up to `end`.
pub data Cell { text: Text, start: Int, end: Int }

// It `is_title` once it's known to be a header or a footer.
pub data Row { file_line: Int, cells: List<Cell>, is_title: Bool = false }

pub data Sheet { number: Int, rows: List<Row> }

// The cell's value, if it's nothing but digits.
pub fn Cell.number(self) -> Int? { @text.parse_digits(10) }

pub fn Cell.has_letter(self) -> Bool { @text.char_list().any(unicode.is_letter) }

pub fn Cell.has_letter_or_digit(self) -> Bool {
  @text.char_list().any(c => c.is_digit() or unicode.is_letter(c))
}

// Whether the cell at this index has more than an ordinary word space before it.
pub fn Row.is_set_off(self, index: Int) -> Bool {
  index == 0 or @cells[index].start - @cells[index - 1].end >= 2
}

// Whether some cell would be cut in two by a line drawn just before this column.
pub fn Row.crosses(self, column: Int) -> Bool { @cells.any(cell => cell.start < column < cell.end) }

// Frames are drawn with bars, and some printers fill their spaces with raised dots. A raised dot
// between digits is a decimal point.
fn is_filler(chars: [Char], at: Int) -> Bool {
  c = chars[at]
  if c == '·' {
    return not (0 < at < chars.size - 1 and chars[at - 1].is_digit() and chars[at + 1].is_digit())
  }

  c.is_space() or c.is_unsafe_to_print() or c is '|' | '\u{2500}'..='\u{257f}' | '\u{feff}'
}

fn read_cells(line: Str) -> List<Cell> {
  chars = line.char_list()
  var cells = List<Cell>(), column = 0, is_in_cell = false
  for at, c in chars {
    width = if c == '\t' { tab_width - column % tab_width } else { unicode.char_width(c) }
    if is_filler(chars, at) {
      is_in_cell = false
    } else {
      if not is_in_cell { cells.push(Cell { text: "", start: column, end: column }) }
      is_in_cell = true
      edit cell = cells[cells.size - 1]
      cell.text.push_char(c)
      cell.end = column + width
    }

    column += width
  }

  // A row with no letter or digit is a ruled line.
  if cells.any(cell => cell.has_letter_or_digit()) { cells } else { [] }
}

// Sheets are separated by form feeds. A copy without any is read as one long sheet.
pub fn read_sheets(text: Str) -> List<Sheet> {
  var sheets = List<Sheet>(), file_line = 1
  for printed in text.split('\u{c}') {
    var rows = List<Row>()
    for line in printed.split('\n') {
      if not rows.is_empty() { file_line += 1 }
      rows.push(Row { file_line, cells: read_cells(line) })
    }

    if rows.any(row => not row.cells.is_empty()) {
      sheets.push(Sheet { number: sheets.size + 1, rows })
    }
  }

  sheets
}
