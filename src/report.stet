// Prints a transcript, by its pages or by its speakers.
import ./pages { Line }
import ./prompts
import ./transcript { Transcript }
import ./turns { Turn }

// The lines that have text, each after `prefix` and its place.
pub fn numbered_lines(lines: [Line], prefix: Str) -> Text {
  spoken = lines.filter(line => not line.text.is_empty())
  least_indent = spoken.map(line => line.indent).min() else return ""
  width = "{spoken[spoken.size - 1].place.page}:".size + 2
  var printed = ""
  for line in spoken {
    indent = " ".repeat(line.indent - least_indent)
    printed.add("{prefix}{line.place.text().pad_end(width)}  {indent}{line.text}\n")
  }

  printed
}

// Every page in reading order.
pub fn by_page(transcript: Transcript) -> Text {
  var printed = ""
  for index, page in transcript.pages {
    if index > 0 { printed.add("\n") }
    printed.add("Page {page.number} (sheet {page.sheet}, {page.position})\n")
    printed.add(numbered_lines(page.lines, ""))
  }

  printed
}

pub fn describe(turn: Turn) -> Text {
  match turn.role {
    :question | :answer | :remark => "{turn.role.name} by {turn.speaker}"
    :note | :heading => turn.role.name
    :unattributed => "said by {turn.speaker}"
  }
}

// Every turn on a line of its own: where it is, who speaks, what prompted it and what's said.
pub fn by_speaker(transcript: Transcript) -> Text {
  all = turns.follow(transcript.lines)
  prompted_by = prompts.find_prompts(all)
  citations = all.map(turn => turn.citation(transcript.lines).text())
  width = citations.map(citation => citation.size).max() else return ""
  var printed = ""
  for index, turn in all {
    prompt = prompted_by[index].map(question => " (after {citations[question]})") else ""
    printed.add(
      "{citations[index].pad_end(width)}  {describe(turn)}{prompt}: {turn.text.words().list().join(" ")}\n"
    )
  }

  printed
}
