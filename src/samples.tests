// Helpers that the tests of several modules share.
import ./citation { Place }
import ./grid { Sheet }
import ./pages { Line }
import ./runs { Run }

// One of the choices, by a number that a test has drawn.
pub fn pick<T: Copy>(choices: [T], choice: u8) -> T { choices[Int(choice) % choices.size] }

pub fn sheet_of(rows: [Str]) -> Sheet { grid.read_sheets(rows.join("\n"))[0] }

// Each run as its numbers and the rows that they're on.
pub fn numbers_and_rows(all: [Run]) -> List<Text> {
  all.map(run => run.entries.map(entry => "{entry.number}@{entry.row}").join(" "))
}

// A transcript's lines, for a test that needs no printed copy. There are five to a page, from
// page 1. A line that starts with "!" has missing lines before it, and one with "!!" has missing
// pages.
pub fn lines_of(texts: [Str]) -> List<Line> {
  List.filled_by(texts.size, index => {
    text = texts[index].trim_start_chars(ascii_set("!"))
    Line {
      place: Place { page: index / 5 + 1, line: index % 5 + 1 },
      text: text.trim(),
      indent: text.size - text.trim_start().size,
      gap_before: match texts[index].size - text.size {
        0 => none
        1 => :lines
        else => :pages
      },
    }
  })
}
