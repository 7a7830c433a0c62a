// Prints a passage of the transcript with the question that prompted it.
import ./citation { Citation }
import ./hearing { Hearing }
import ./pages { Line }
import ./report
import ./turns { Turn }

// What a quotation omits is printed too, unless it's longer than this.
const max_omitted_lines = 8

// An interruption is cut down to this many words.
const max_summary_words = 14

// A stretch of words in the hearing, including both ends.
pub data Span { first: Int, last: Int }

fn lines_in(record: Hearing, cited: Citation) -> List<Line> {
  from = record.lines.partition_point(line => line.place < cited.first)
  to = record.lines.partition_point(line => line.place <= cited.last)
  record.lines[from..to].filter(line => not line.text.is_empty())
}

fn quote_lines(record: Hearing, cited: Citation) -> Text {
  report.numbered_lines(lines_in(record, cited), "      ")
}

// Where a turn is, who speaks and how it begins.
pub fn summary(record: Hearing, turn: Turn) -> Text {
  words = turn.text.words().list()
  opening = words.first_items(max_summary_words).join(" ")
  speaker = if turn.is_speech() { "{turn.speaker}: " } else { "" }
  rest = if words.size > max_summary_words { " ..." } else { "" }
  "{turn.citation(record.lines).text()} {speaker}{opening}{rest}"
}

// The question in full, and a line for each turn between it and the turn `quoted`.
fn lead_in(record: Hearing, question: Int, quoted: Int) -> Text {
  var printed = ""
  for index in question..max(quoted, question + 1) {
    turn = record.turns[index]
    if index == question or turn.role == :question {
      label = if index == question { "Question" } else { "Question, continued" }
      printed.add(
        "    {label} ({turn.speaker}):\n{quote_lines(record, turn.citation(record.lines))}"
      )
    } else {
      printed.add("    Then {summary(record, turn)}\n")
    }
  }

  printed
}

// The turn to print as the question above a passage. That may start in an interruption, so its
// first answer has the say.
fn question_above(record: Hearing, first_turn: Int, last_turn: Int) -> Int? {
  require 0 <= first_turn <= last_turn < record.turns.size == record.prompts.size

  // The first answer's own question is printed above the passage, unless it's inside it.
  claim every answer in first_turn..last_turn + 1 {
    if record.turns[answer].role == :answer
        and (every earlier in first_turn..answer { record.turns[earlier].role != :answer })
        and record.prompts[answer] is some(question) {
      result == question or question > first_turn
    }
  }

  // Nothing is printed as the question unless it prompted part of the passage.
  claim if result is some(question) {
    any turn in first_turn..last_turn + 1 { record.prompts[turn] == question }
  }

  prompts = record.prompts[first_turn..last_turn + 1]
  answer = record.turns[first_turn..last_turn + 1].find_where(turn => turn.role == :answer)
  if answer is some(offset) and prompts[offset] is some(question) and question <= first_turn {
    return question
  }

  prompts[0] else if prompts.has(first_turn) { first_turn } else { none }
}

fn question_for(record: Hearing, first_turn: Int, last_turn: Int) -> Text {
  claim if question_above(record, first_turn, last_turn) is some(question) {
    result == lead_in(record, question, first_turn)
  }

  if question_above(record, first_turn, last_turn) is some(question) {
    return lead_in(record, question, first_turn)
  }

  if record.turns[first_turn].role == :question {
    ""
  } else {
    "    No question leads to it in this copy.\n"
  }
}

// Prints spans that belong with one question.
fn one_exchange(record: Hearing, spans: [Span]) -> Text {
  spoken = record.words
  var speakers = List<Text>()
  for span in spans {
    for word in spoken[span.first..span.last + 1] {
      speakers.push_unique(report.describe(record.turns[word.turn]))
    }
  }

  var printed =
    question_for(record, spoken[spans[0].first].turn, spoken[spans[spans.size - 1].last].turn)
  printed.add("    Passage ({speakers.join(", ")}):\n")
  var shown = Citation { first: spoken[spans[0].first].first, last: spoken[spans[0].last].last }
  for span in spans[1..] {
    first = spoken[span.first].first
    omitted = lines_in(record, Citation { first: shown.last, last: first }).size - 2
    if omitted > max_omitted_lines {
      printed.add("{quote_lines(record, shown)}      [{omitted} lines omitted]\n")
      shown.first = first
    }

    shown.last = spoken[span.last].last
  }

  printed + quote_lines(record, shown)
}

pub fn with_question(record: Hearing, spans: [Span]) -> Text {
  spans
    .chunks_by(span => record.exchange_of(span.first))
    .map(part => one_exchange(record, part))
    .join("")
}
