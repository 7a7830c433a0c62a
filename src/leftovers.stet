// Looks over the text that no panel has taken. Headers, footers and page numbers are passed over,
// but what could be testimony has to be reported.
import unicode
import ./dates
import ./grid { Cell }
import ./gutter
import ./labels
import ./tags
import ./tiers { TieredSheet }

// Cells this many columns apart don't belong to one phrase.
const phrase_gap = 4

// A number that's further than this past the copy's last line isn't a line's.
const max_skipped_lines = 2

const endings: List<Text> = [".", "?", "!", ",", ".)", ".\"", ".”", "--", "—"]

// These end the names in a header or a footer, and not sentences.
const abbreviations: List<Text> = [
  "inc.", "ltd.", "llc.", "co.", "corp.", "v.", "vs.", "al.", "a.m.", "p.m.",
]

// Some or all of a row's cells.
pub data Leftover { file_line: Int, cells: List<Cell> }

// Where a copy's line numbers are, how high they go, and whether one may have just a space after
// it.
pub data Margins { columns: Set<Int> = Set(), last_line: Int = 0, are_cramped: Bool = false }

pub fn margins_of(sheets: [TieredSheet], pitch: Int) -> Margins {
  var found = Margins {}
  for TieredSheet { sheet, tiers, .. } in sheets {
    for tier in tiers {
      found.columns.extend([tier.margin.column(), tier.margin.column() + pitch])
      found.last_line = max(found.last_line, tier.margin.last().number)
      found.are_cramped = found.are_cramped or tier.margin.is_cramped(sheet)
    }
  }

  found
}

fn text_of(cells: [Cell]) -> Text { cells.map(cell => copy cell.text).join(" ") }

fn is_small_word(word: Str) -> Bool {
  word.size > 1 and word.char_list().all(unicode.is_letter) and word == unicode.lower(word)
}

// Whether a phrase has a speaker's tag, or starts or ends as only running speech does.
fn reads_like_speech(phrase: [Cell]) -> Bool {
  if not labels.labels_in(phrase).is_empty() { return false }
  (first, last) = (phrase[0].text[..], phrase[phrase.size - 1].text[..])
  tag = tags.tag_of(text_of(phrase))
  (tag?.speaker is some(:questioner | :witness | :named(_, true)) and first != "A")
    or is_small_word(first.trim_end_chars(ascii_set(".,;")))
    or (endings.any(ending => last.ends_with(ending)) and not abbreviations.has(last.lower_ascii()))
}

pub fn phrases_in(cells: [Cell]) -> List<List<Cell>> {
  var phrases = List<List<Cell>>()
  for index, cell in cells {
    if index == 0 or cell.start - cells[index - 1].end >= phrase_gap { phrases.push([]) }
    phrases[phrases.size - 1].push(cell)
  }

  phrases
}

// Whether the cells start with a number that's in a margin's column, and go on as a line would.
fn is_numbered_line(cells: [Cell], margins: Margins) -> Bool {
  [number, text, ..] = cells else return false
  is_apart = text.start - number.end >= 2
  (number.number() is some(line) and line <= margins.last_line + max_skipped_lines + 1)
    and [-1, 0, 1].any(nudge => margins.columns.has(number.start + nudge))
    and (is_apart or (margins.are_cramped and dates.after_date(text_of(cells), 0) is none))
    and (labels.labels_in(cells).is_empty() or text.start - number.end <= phrase_gap + 2)
}

// The column where the testimony starts, if there may be any.
pub fn Leftover.testimony(self, margins: Margins) -> Int? {
  start = try @cells.find_where(cell => not gutter.is_clock_time(cell.text))
  if is_numbered_line(@cells[start..], margins) { return @cells[start].start }
  after_number = if @cells[start].number() is none { start } else { start + 1 }
  phrases_in(@cells[after_number..]).first_where(reads_like_speech).map(phrase => phrase[0].start)
}
