// Writes what the commands print.
import ./transcript { Transcript }

// Every page in reading order, with the place of each line in front of it.
pub fn pages(transcript: Transcript) -> Text {
  var printed = ""
  for index, page in transcript.pages {
    if index > 0 { printed.add("\n") }
    printed.add("Page {page.number} (sheet {page.sheet}, {page.position})\n")
    spoken = page.lines.filter(line => not line.text.is_empty())
    least_indent = spoken.map(line => line.indent).min() else continue
    width = "{page.number}:".size + 2
    for line in spoken {
      indent = " ".repeat(line.indent - least_indent)
      printed.add("{line.place.text().pad_end(width)}  {indent}{line.text}\n")
    }
  }

  printed
}
