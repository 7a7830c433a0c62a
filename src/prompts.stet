// Works out which question prompted each turn, through objections, rulings and other interruptions.
import ./tags
import ./turns { Turn }

// A longer remark is about something more than the course of the hearing.
const max_procedural_words = 12

const procedural_statements: List<Text> = [
  "answer", "continue", "go on", "go ahead", "proceed", "repeat", "slow down", "slowly", "speak up",
  "objection", "overruled", "sustained", "noted",
]

// These are narrower, since "Did you proceed to port?" is a real question.
const procedural_questions: List<Text> = [
  "answer that",
  "answer the question",
  "repeat that",
  "repeat the question",
  "repeat your answer",
  "speak up",
  "speak more slowly",
  "objection",
]

// A witness puts no questions of fact, so theirs can be recognized by less.
const witness_questions: List<Text> =
  procedural_questions + ["i answer", "to answer", "repeat", "rephrase", "say that again"]

const sustaining_words: List<Text> = ["sustained", "sustain", "upheld", "uphold"]

// These ask for evidence, whatever else is said.
const probing_words: List<Text> = [
  "did", "didn't", "had", "who", "why", "when", "where", "how", "explain", "describe",
]

const staff_offices: List<Text> = [
  "INTERPRETER", "REPORTER", "CLERK", "REGISTRAR", "SECRETARY", "VIDEOGRAPHER",
]

const bench_titles: List<Text> = [
  "THE", "JUDGE", "JUSTICE", "PRESIDENT", "CHAIRMAN", "CHAIR", "ARBITRATOR", "LORD", "LADY",
  "PROFESSOR", "SIR", "DAME",
]

pub fn asks(turn: Turn) -> Bool { turn.text.has('?') }
fn is_staff(turn: Turn) -> Bool { turn.speaker.words().any(word => staff_offices.has(word)) }
pub fn is_bench(turn: Turn) -> Bool { turn.speaker.words().any(word => bench_titles.has(word)) }

// The words in lower case, with a space on each side of each.
fn spaced(text: Str) -> Text {
  " {text.words().map(word => word.trim_chars(ascii_set(".,:;?!")).lower_ascii()).join(" ")} "
}

// The bench may go on from its ruling to a question of its own.
fn is_objection(turn: Turn) -> Bool {
  text = spaced(turn.text)
  not is_bench(turn)
    and (text.starts_with(" object ")
      or text.starts_with(" objection")
      or text.contains(" i object "))
}

// The last sentence that asks something, or else all that's said.
fn gist_of(turn: Turn) -> Text {
  (asked, some(_)) = turn.text.cut_last('?') else return turn.text
  sentences = asked.split('.').list()
  start = sentences[..sentences.size - 1].find_last_where(text => not tags.ends_with_title(text))
  sentences[(start else -1) + 1..].join(".")
}

// Whether a turn is short, has one of these phrases and asks for no evidence.
fn only_says(turn: Turn, phrases: [Text]) -> Bool {
  gist = spaced(gist_of(turn))
  turn.text.words().count() <= max_procedural_words
    and phrases.any(phrase => gist.contains(" {phrase} "))
    and not probing_words.any(word => gist.contains(" {word} "))
}

// Whether a remark only keeps the hearing going, as "The witness may answer" does.
fn is_procedural(turn: Turn) -> Bool {
  if is_staff(turn) or is_objection(turn) { return true }
  only_says(turn, if asks(turn) { procedural_questions } else { procedural_statements })
}

// Whether the witness asks about the question, and has yet to answer it. "Does that answer the
// question?" comes afterward.
fn asks_back(answer: Turn) -> Bool {
  asks(answer)
    and only_says(answer, witness_questions)
    and not spaced(gist_of(answer)).starts_with(" does ")
}

type Ruling = sustained | overruled

// The last ruling in a remark from the bench.
fn ruling_in(remark: Turn) -> Ruling? {
  if not is_bench(remark) or is_staff(remark) { return none }
  for clause in reverse remark.text.split_in(ascii_set(".,;")).list() {
    if clause.has('?') { continue }
    words = spaced(clause)
    if words.contains(" overruled ") { return :overruled }
    at = sustaining_words.filter_map(word => words.find_bytes(" {word} ")).min() else continue
    is_denied = ["not ", "n't ", "n’t "].any(denial => words[..at + 1].contains(denial))
    return if is_denied { :overruled } else { :sustained }
  }

  none
}

// The bench's questions that come between an objection and that counsel's next remark, and so are
// for counsel. Each has the index of that remark.
fn find_questions_for_counsel(turns: [Turn]) -> Map<Int, Int> {
  var replies = Map<Int, Int>(), waiting = Map<Text, List<Int>>()
  for index, turn in turns {
    is_answer = turn.role == :answer and not (waiting.is_empty() or asks_back(turn))
    if starts_afresh(turn) or turn.role == :question or is_answer { waiting.clear() }
    if turn.role != :remark { continue }
    for question in waiting.swap_remove(turn.speaker) else [] {
      _ = replies.get_or_insert(question, index)
    }

    if is_objection(turn) {
      waiting[turn.speaker] = []
    } else if is_bench(turn) and asks(turn) {
      for _, edit questions in waiting { questions.push(index) }
    }
  }

  replies
}

// The state of an examination, between two turns.
type Exchange {
  question: Int? = none,
  is_open: Bool = false,       // the question has had no answer, or the answer was cut off
  is_ruled_out: Bool = false,  // an objection has been sustained since the last "Q."
  remarks: List<Int> = [],     // since the last question or answer
}

// A remark may have put a new question to the witness. While one is open, only the bench or the
// examiner can replace it, since opposing counsel's questions are addressed to the bench.
fn Exchange.question_among_remarks(self, turns: [Turn], for_counsel: Map<Int, Int>) -> Int? {
  claim if result is some(index) {
    @remarks.has(index) and not is_procedural(turns[index]) and not for_counsel.has(index)
  }

  var request: Int? = none
  for position, index in reverse @remarks {
    remark = turns[index]
    if is_procedural(remark) or for_counsel.has(index) { continue }
    reply = @remarks.get(position + 1).map(next => turns[next])
    if reply is some(other) and other.speaker != remark.speaker and not is_procedural(other) {
      continue
    }

    is_examiner = @question is some(open) and turns[open].speaker == remark.speaker
    if asks(remark) and (not @is_open or is_bench(remark) or is_examiner) { return index }
    if not @is_open { request = request else index }
  }

  request
}

// A remark replies to a question in an earlier one, or else breaks in on the open question. That's
// how a witness is followed who is tagged by name.
fn Exchange.prompt_of_remark(
  self,
  remark: Turn,
  turns: [Turn],
  prompts: [Int?],
  for_counsel: Map<Int, Int>,
) -> Int? {
  if remark.is_a_later_part()
      and @remarks.last_where(index => turns[index].speaker == remark.speaker) is some(own) {
    return prompts[own]
  }

  latest = @remarks.last_where(index => {
    has_had_its_reply = for_counsel.get(index) is some(reply) and reply < prompts.size
    not (is_procedural(turns[index]) or has_had_its_reply)
  })

  if latest is some(index) and asks(turns[index]) and turns[index].speaker != remark.speaker {
    return index
  }

  if @is_open { @question } else { none }
}

// "BY MR OKAFOR:" only says that the examiner is speaking again, after an interruption.
fn starts_afresh(turn: Turn) -> Bool {
  turn.follows_a_gap
    or turn.dismisses_witness
    or (turn.role == :heading and not turn.text.lower_ascii().starts_with("by "))
}

// No gap in the copy, new witness or new examination comes after `from`, up to and including `to`.
spec fn is_unbroken(turns: [Turn], from: Int, to: Int) -> Bool {
  0 <= from <= to < turns.size and every i in from + 1..to + 1 { not starts_afresh(turns[i]) }
}

// A prompt is something that was said earlier, and never across a gap or to another witness.
spec fn are_within_reach(turns: [Turn], prompts: [Int?]) -> Bool {
  every i in 0..prompts.size {
    if prompts[i] is some(prompt) {
      prompt < i and is_unbroken(turns, prompt, i) and turns[prompt].role is :question | :remark
    }
  }
}

// Whatever interrupts, an answer has the latest question, or the first part of that, or a remark
// that was made since.
spec fn follow_the_questions(turns: [Turn], prompts: [Int?]) -> Bool {
  every i in 0..prompts.size {
    every asked in 0..i {
      if is_unbroken(turns, asked, i)
          and turns[asked].role == :question
          and turns[i].role == :answer {
        prompts[i] is some(prompt) and (prompt >= asked or prompts[asked] == prompt)
      }
    }
  }
}

// The turn at `ruling` sustains an objection, and no "Q." or contrary ruling comes before `end`.
spec fn stands_until(turns: [Turn], ruling: Int, end: Int) -> Bool {
  is_unbroken(turns, ruling, end - 1)
    and turns[ruling].role == :remark
    and ruling_in(turns[ruling]) == :sustained
    and every later in ruling + 1..end {
      turns[later].role != :question and ruling_in(turns[later]) != :overruled
    }
}

// For each turn, the earlier turn that prompted it, if there's one. The later parts of a question
// that was interrupted point to its first part.
pub fn find_prompts(turns: [Turn]) -> List<Int?> {
  claim result.size == turns.size
  claim are_within_reach(turns, result)
  claim follow_the_questions(turns, result)

  // An objection, a ruling or the interpreter is never taken for an answer's question.
  claim every i in 0..turns.size {
    if turns[i].role == :answer and result[i] is some(prompt) and turns[prompt].role == :remark {
      not is_procedural(turns[prompt])
    }
  }

  // A question is a new one, unless it takes up one that was broken off or only urges an answer.
  claim every i in 0..turns.size {
    if turns[i].role == :question and result[i] is not none {
      turns[i].is_a_later_part() or is_procedural(turns[i])
    }
  }

  // No question is taken for more of one that was ruled out.
  claim every i in 0..turns.size {
    every ruling in 0..i {
      if turns[i].role == :question and stands_until(turns, ruling, i) { result[i] is none }
    }
  }

  for_counsel = find_questions_for_counsel(turns)
  var prompts = List<Int?>(), exchange = Exchange {}
  for index, turn in turns {
    invariant every remark in exchange.remarks {
      is_unbroken(turns, remark, index - 1)
        and turns[remark].role == :remark
        and every later in remark..index { turns[later].role != :question }
    }

    invariant if exchange.question is some(open) {
      is_unbroken(turns, open, index - 1)
        and (turns[open].role == :question
          or (turns[open].role == :remark and not is_procedural(turns[open])))
    }

    invariant every asked in 0..index {
      if is_unbroken(turns, asked, index - 1) and turns[asked].role == :question {
        exchange.question is some(open) and (open >= asked or prompts[asked] == open)
      }
    }

    invariant every ruling in 0..index {
      if stands_until(turns, ruling, index) { exchange.is_ruled_out }
    }

    if starts_afresh(turn) { exchange = Exchange {} }
    var prompt: Int? = none
    match turn.role {
      :question => {
        goes_on = turn.is_a_later_part() or (exchange.is_open and is_procedural(turn))
        if goes_on and not exchange.is_ruled_out { prompt = exchange.question }

        exchange = Exchange { question: prompt else index, is_open: true }
      }
      :answer => {
        new_question = if turn.is_a_later_part() {
          none
        } else {
          exchange.question_among_remarks(turns, for_counsel)
        }

        prompt = new_question else exchange.question
        is_open = prompt is not none and (turn.is_cut_off() or asks_back(turn))
        exchange = Exchange { question: prompt, is_open, is_ruled_out: exchange.is_ruled_out }
      }
      :remark => {
        prompt = exchange.prompt_of_remark(turn, turns, prompts, for_counsel)
        exchange.remarks.push(index)
        if ruling_in(turn) is some(ruling) { exchange.is_ruled_out = ruling == :sustained }
      }
      :note | :heading | :unattributed => {}
    }

    prompts.push(prompt)
  }

  prompts
}
