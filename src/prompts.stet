// Works out which question prompted each turn, through objections, rulings and other interruptions.
import ./tags
import ./turns { Turn }

// A longer remark is about something more than the course of the hearing.
const max_procedural_words = 12

const procedural_statements: List<Text> = [
  "answer", "continue", "go on", "go ahead", "proceed", "repeat", "slow down", "slowly", "speak up",
  "objection", "overruled", "sustained", "noted",
]

// These are narrower, since "Did you proceed to port?" is a real question.
const procedural_questions: List<Text> = [
  "answer that",
  "answer the question",
  "repeat that",
  "repeat the question",
  "repeat your answer",
  "speak up",
  "speak more slowly",
  "objection",
]

// These ask for evidence, whatever else is said.
const probing_words: List<Text> = [
  "did", "didn't", "had", "who", "why", "when", "where", "how", "explain", "describe",
]

const staff_offices: List<Text> = [
  "INTERPRETER", "REPORTER", "CLERK", "REGISTRAR", "SECRETARY", "VIDEOGRAPHER",
]

const bench_titles: List<Text> = [
  "THE", "JUDGE", "JUSTICE", "PRESIDENT", "CHAIRMAN", "CHAIR", "ARBITRATOR", "LORD", "LADY",
  "PROFESSOR", "SIR", "DAME",
]

pub fn asks(turn: Turn) -> Bool { turn.text.has('?') }
fn is_staff(turn: Turn) -> Bool { turn.speaker.words().any(word => staff_offices.has(word)) }
pub fn is_bench(turn: Turn) -> Bool { turn.speaker.words().any(word => bench_titles.has(word)) }

// The words in lower case, with a space on each side of each.
fn spaced(text: Str) -> Text {
  " {text.words().map(word => word.trim_chars(ascii_set(".,:;?!")).lower_ascii()).join(" ")} "
}

// The bench may go on from its ruling to a question of its own.
fn is_objection(turn: Turn) -> Bool {
  text = spaced(turn.text)
  not is_bench(turn)
    and (text.starts_with(" object ")
      or text.starts_with(" objection")
      or text.contains(" i object "))
}

// The last sentence that asks something, or else all that's said.
fn gist_of(turn: Turn) -> Text {
  (asked, some(_)) = turn.text.cut_last('?') else return turn.text
  sentences = asked.split('.').list()
  start = sentences[..sentences.size - 1].find_last_where(text => not tags.ends_with_title(text))
  sentences[(start else -1) + 1..].join(".")
}

// Whether a remark only keeps the hearing going, as "The witness may answer" does.
fn is_procedural(turn: Turn) -> Bool {
  if is_staff(turn) or is_objection(turn) { return true }
  gist = spaced(gist_of(turn))
  phrases = if asks(turn) { procedural_questions } else { procedural_statements }
  turn.text.words().count() <= max_procedural_words
    and phrases.any(phrase => gist.contains(" {phrase} "))
    and not probing_words.any(word => gist.contains(" {word} "))
}

// The state of an examination, between two turns.
type Exchange {
  question: Int? = none,
  is_open: Bool = false,    // the question has had no answer, or the answer was cut off
  remarks: List<Int> = [],  // since the last question or answer
}

// A remark may have put a new question to the witness. While one is open, only the bench or the
// examiner can replace it, since opposing counsel's questions are addressed to the bench.
fn Exchange.question_among_remarks(self, turns: [Turn]) -> Int? {
  claim if result is some(index) { @remarks.has(index) and not is_procedural(turns[index]) }

  var request: Int? = none
  for position, index in reverse @remarks {
    remark = turns[index]
    if is_procedural(remark) { continue }
    reply = @remarks.get(position + 1).map(next => turns[next])
    if reply is some(other) and other.speaker != remark.speaker and not is_procedural(other) {
      continue
    }

    is_examiner = @question is some(open) and turns[open].speaker == remark.speaker
    if asks(remark) and (not @is_open or is_bench(remark) or is_examiner) { return index }
    if not @is_open { request = request else index }
  }

  request
}

// A remark replies to a question in an earlier one, or else breaks in on the open question. That's
// how a witness is followed who is tagged by name.
fn Exchange.prompt_of_remark(self, remark: Turn, turns: [Turn], prompts: [Int?]) -> Int? {
  if remark.is_a_later_part()
      and @remarks.last_where(index => turns[index].speaker == remark.speaker) is some(own) {
    return prompts[own]
  }

  latest = @remarks.last_where(index => not is_procedural(turns[index]))
  if latest is some(index) and asks(turns[index]) and turns[index].speaker != remark.speaker {
    return index
  }

  if @is_open { @question } else { none }
}

// "BY MR OKAFOR:" only says that the examiner is speaking again, after an interruption.
fn starts_afresh(turn: Turn) -> Bool {
  turn.follows_a_gap
    or turn.dismisses_witness
    or (turn.role == :heading and not turn.text.lower_ascii().starts_with("by "))
}

// No gap in the copy, new witness or new examination comes after `from`, up to and including `to`.
spec fn is_unbroken(turns: [Turn], from: Int, to: Int) -> Bool {
  0 <= from <= to < turns.size and every i in from + 1..to + 1 { not starts_afresh(turns[i]) }
}

// A prompt is something that was said earlier, and never across a gap or to another witness.
spec fn are_within_reach(turns: [Turn], prompts: [Int?]) -> Bool {
  every i in 0..prompts.size {
    if prompts[i] is some(prompt) {
      prompt < i and is_unbroken(turns, prompt, i) and turns[prompt].role is :question | :remark
    }
  }
}

// Whatever interrupts, an answer has the latest question, or the first part of that, or a remark
// that was made since.
spec fn follow_the_questions(turns: [Turn], prompts: [Int?]) -> Bool {
  every i in 0..prompts.size {
    every asked in 0..i {
      if is_unbroken(turns, asked, i)
          and turns[asked].role == :question
          and turns[i].role == :answer {
        prompts[i] is some(prompt) and (prompt >= asked or prompts[asked] == prompt)
      }
    }
  }
}

// For each turn, the earlier turn that prompted it, if there's one. The later parts of a question
// that was interrupted point to its first part.
pub fn find_prompts(turns: [Turn]) -> List<Int?> {
  claim result.size == turns.size
  claim are_within_reach(turns, result)
  claim follow_the_questions(turns, result)

  // An objection, a ruling or the interpreter is never taken for an answer's question.
  claim every i in 0..turns.size {
    if turns[i].role == :answer and result[i] is some(prompt) and turns[prompt].role == :remark {
      not is_procedural(turns[prompt])
    }
  }

  // A question is a new one, unless it takes up one that was broken off or only urges an answer.
  claim every i in 0..turns.size {
    if turns[i].role == :question and result[i] is not none {
      turns[i].is_a_later_part() or is_procedural(turns[i])
    }
  }

  var prompts = List<Int?>(), exchange = Exchange {}
  for index, turn in turns {
    invariant every remark in exchange.remarks {
      is_unbroken(turns, remark, index - 1)
        and turns[remark].role == :remark
        and every later in remark..index { turns[later].role != :question }
    }

    invariant if exchange.question is some(open) {
      is_unbroken(turns, open, index - 1)
        and (turns[open].role == :question
          or (turns[open].role == :remark and not is_procedural(turns[open])))
    }

    invariant every asked in 0..index {
      if is_unbroken(turns, asked, index - 1) and turns[asked].role == :question {
        exchange.question is some(open) and (open >= asked or prompts[asked] == open)
      }
    }

    if starts_afresh(turn) { exchange = Exchange {} }
    var prompt: Int? = none
    match turn.role {
      :question => {
        if turn.is_a_later_part() or (exchange.is_open and is_procedural(turn)) {
          prompt = exchange.question
        }

        exchange = Exchange { question: prompt else index, is_open: true }
      }
      :answer => {
        new_question = if turn.is_a_later_part() {
          none
        } else {
          exchange.question_among_remarks(turns)
        }

        prompt = new_question else exchange.question
        exchange = Exchange { question: prompt, is_open: prompt is not none and turn.is_cut_off() }
      }
      :remark => {
        prompt = exchange.prompt_of_remark(turn, turns, prompts)
        exchange.remarks.push(index)
      }
      :note | :heading | :unattributed => {}
    }

    prompts.push(prompt)
  }

  prompts
}
