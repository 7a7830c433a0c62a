// Helpers for tests that start from a transcript's lines, and not from a printed copy.
import ./citation { Place }
import ./pages { Line }

// Five lines to a page, from page 1. A line that starts with "!" has missing lines before it, and
// one that starts with "!!" has missing pages.
pub fn lines_of(texts: [Str]) -> List<Line> {
  List.filled_by(texts.size, index => {
    text = texts[index].trim_start_chars(ascii_set("!"))
    Line {
      place: Place { page: index / 5 + 1, line: index % 5 + 1 },
      text: text.trim(),
      indent: text.size - text.trim_start().size,
      gap_before: match texts[index].size - text.size {
        0 => none
        1 => :lines
        else => :pages
      },
    }
  })
}
