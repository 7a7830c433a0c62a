// Prints a passage of the transcript with the question that prompted it.
import ./citation { Citation }
import ./hearing { Hearing }
import ./pages { Line }
import ./report
import ./turns { Turn }

// What a quotation omits is printed too, unless it's longer than this.
const max_omitted_lines = 8

// An interruption is cut down to this many words.
const max_summary_words = 14

// A stretch of words in the hearing, including both ends.
pub data Span { first: Int, last: Int }

fn lines_in(record: Hearing, cited: Citation) -> List<Line> {
  from = record.lines.partition_point(line => line.place < cited.first)
  to = record.lines.partition_point(line => line.place <= cited.last)
  record.lines[from..to].filter(line => not line.text.is_empty())
}

fn quote_lines(record: Hearing, cited: Citation) -> Text {
  report.numbered_lines(lines_in(record, cited), "      ")
}

// Where a turn is, who speaks and how it begins.
pub fn summary(record: Hearing, turn: Turn) -> Text {
  words = turn.text.words().list()
  opening = words.first_items(max_summary_words).join(" ")
  speaker = if turn.is_speech() { "{turn.speaker}: " } else { "" }
  rest = if words.size > max_summary_words { " ..." } else { "" }
  "{turn.citation(record.lines).text()} {speaker}{opening}{rest}"
}

// The question in full, and a line for each turn between it and the turn `quoted`.
fn lead_in(record: Hearing, question: Int, quoted: Int) -> Text {
  var printed = ""
  for index in question..max(quoted, question + 1) {
    turn = record.turns[index]
    if index == question or turn.role == :question {
      label = if index == question { "Question" } else { "Question, continued" }
      printed.add(
        "    {label} ({turn.speaker}):\n{quote_lines(record, turn.citation(record.lines))}"
      )
    } else {
      printed.add("    Then {summary(record, turn)}\n")
    }
  }

  printed
}

fn question_for(record: Hearing, first_turn: Int, last_turn: Int) -> Text {
  turn = record.turns[first_turn]
  if record.prompts[first_turn] is some(question) { return lead_in(record, question, first_turn) }
  is_answered_in_passage = record.prompts[first_turn..last_turn + 1].has(first_turn)
  if is_answered_in_passage { return lead_in(record, first_turn, first_turn) }
  if turn.role == :question { "" } else { "    No question leads to it in this copy.\n" }
}

// Prints spans that belong with one question.
fn one_exchange(record: Hearing, spans: [Span]) -> Text {
  spoken = record.words
  var speakers = List<Text>()
  for span in spans {
    for word in spoken[span.first..span.last + 1] {
      speakers.push_unique(report.describe(record.turns[word.turn]))
    }
  }

  var printed =
    question_for(record, spoken[spans[0].first].turn, spoken[spans[spans.size - 1].last].turn)
  printed.add("    Passage ({speakers.join(", ")}):\n")
  var shown = Citation { first: spoken[spans[0].first].first, last: spoken[spans[0].last].last }
  for span in spans[1..] {
    first = spoken[span.first].first
    omitted = lines_in(record, Citation { first: shown.last, last: first }).size - 2
    if omitted > max_omitted_lines {
      printed.add("{quote_lines(record, shown)}      [{omitted} lines omitted]\n")
      shown.first = first
    }

    shown.last = spoken[span.last].last
  }

  printed + quote_lines(record, shown)
}

pub fn with_question(record: Hearing, spans: [Span]) -> Text {
  spans
    .chunks_by(span => record.exchange_of(span.first))
    .map(part => one_exchange(record, part))
    .join("")
}
