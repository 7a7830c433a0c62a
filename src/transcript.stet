// Puts the pages of a copy in reading order.
import ./citation { Place }
import ./pages { Line, Page, Warning }
import ./unreadable { Unreadable }

pub type Transcript {
  pub readonly pages: List<Page>,
  pub readonly lines: List<Line>,
  pub readonly warnings: List<Warning>,
}
  // The lines are in the order of their printed numbers, so no citation can mean two of them.
  claim every i in 1..@lines.size { comes_before(@lines[i - 1].place, @lines[i].place) }

spec fn comes_before(a: Place, b: Place) -> Bool {
  a.page < b.page or (a.page == b.page and a.line < b.line)
}

fn missing_pages(after: Int, before: Int) -> Text {
  if after + 1 == before - 1 {
    "page {after + 1} is missing"
  } else {
    "pages {after + 1} to {before - 1} are missing"
  }
}

// The printed page numbers decide the order, whether the panels run down the sheet or across it.
pub fn read(text: Str) -> Transcript {
  found = pages.read_pages(text)
  if found.pages.is_empty() { fail Unreadable.no_pages }
  var ordered = found.pages.sorted_by(page => page.number), warnings = copy found.warnings
  for index in 1..ordered.size {
    (previous, previous_sheet) = (ordered[index - 1].number, ordered[index - 1].sheet)
    follows_a_gap = ordered[index - 1].is_cut_short
    edit page = ordered[index]
    if page.number == previous {
      fail Unreadable.repeated_page(previous, previous_sheet, page.sheet)
    }

    if follows_a_gap { page.lines[0].gap_before = :lines }
    if page.number - 1 > previous {
      page.lines[0].gap_before = :pages
      warnings.push(Warning {
        file_line: page.file_line,
        message: missing_pages(previous, page.number),
      })
    }
  }

  lines = in_one_list(ordered)
  Transcript { pages: ordered, lines, warnings: warnings.sorted_by(warning => warning.file_line) }
}

fn in_one_list(ordered: [Page]) -> List<Line> {
  claim every i in 1..result.size { comes_before(result[i - 1].place, result[i].place) }

  var lines = List<Line>()
  for page in ordered {
    for line in page.lines {
      if lines.last() is some(last) and last.place >= line.place {
        panic("a margin's numbers rise")
      }

      lines.push(line)
    }
  }

  lines
}
