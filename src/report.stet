// Writes what the commands print.
import ./prompts
import ./transcript { Transcript }
import ./turns { Turn }

// Every page in reading order, with the place of each line in front of it.
pub fn pages(transcript: Transcript) -> Text {
  var printed = ""
  for index, page in transcript.pages {
    if index > 0 { printed.add("\n") }
    printed.add("Page {page.number} (sheet {page.sheet}, {page.position})\n")
    spoken = page.lines.filter(line => not line.text.is_empty())
    least_indent = spoken.map(line => line.indent).min() else continue
    width = "{page.number}:".size + 2
    for line in spoken {
      indent = " ".repeat(line.indent - least_indent)
      printed.add("{line.place.text().pad_end(width)}  {indent}{line.text}\n")
    }
  }

  printed
}

fn describe(turn: Turn) -> Text {
  match turn.role {
    :question | :answer | :remark => "{turn.role.name} by {turn.speaker}"
    :note | :heading => turn.role.name
    :unattributed => "said by {turn.speaker}"
  }
}

// Every turn on a line of its own: where it is, who speaks, what prompted it and what's said.
pub fn speakers(transcript: Transcript) -> Text {
  all = turns.follow(transcript.lines)
  prompted_by = prompts.find_prompts(all)
  citations = all.map(turn => turn.citation(transcript.lines).text())
  width = citations.map(citation => citation.size).max() else return ""
  var printed = ""
  for index, turn in all {
    prompt = prompted_by[index].map(question => " (after {citations[question]})") else ""
    printed.add(
      "{citations[index].pad_end(width)}  {describe(turn)}{prompt}: {turn.text.words().list().join(" ")}\n"
    )
  }

  printed
}
