// Follows the speakers through a transcript's lines, from one page to the next.
import ./citation { Citation }
import ./letters { last_char }
import ./pages { Line }
import ./prompts
import ./tags { Heading, Tag }

// A note in parentheses, such as "(Pause.)", is no longer than this many lines.
const max_note_lines = 4

// Testimony that's read out is no longer than this many lines.
const max_reading_lines = 50

const reading_openings: List<Text> = ["\"Q.", "\"Q:", "\"QUESTION:", "\"Question:"]

// A heading may take this many lines after its first to say what it is.
const max_heading_run_on = 3

// Words that a letter often follows, so that the "A." of "Zone A." may start a line.
const lettered_things: List<Text> = [
  "mr.", "mrs.", "ms.", "dr.", "annex", "appendix", "area", "exhibit", "figure", "map", "point",
  "schedule", "section", "sector", "tab", "table", "zone",
]

// A remark is anything said by someone with a name in the transcript, apart from the witness.
pub type Role = question | answer | remark | note | heading | unattributed

// What one speaker says before another does.
pub data Turn {
  role: Role,
  speaker: Text,  // empty for a note or a heading
  text: Text,     // without the tag
  tag_size: Int,  // how many bytes of the first line are the tag
  first_line: Int,
  last_line: Int,
  follows_a_gap: Bool = false,
  dismisses_witness: Bool = false,  // it's a note after which someone else may answer
}

pub fn Turn.citation(self, lines: [Line]) -> Citation {
  Citation { first: lines[@first_line].place, last: lines[@last_line].place }
}

pub fn Turn.is_speech(self) -> Bool { @role is not :note | :heading }

fn ends_with_dash(text: Str) -> Bool {
  text.ends_with("--") or text.ends_with(" -") or text.ends_with("—") or text.ends_with("–")
}

pub fn Turn.is_cut_off(self) -> Bool {
  ends_with_dash(@text) or @text.ends_with("...") or @text.ends_with("…")
}

// Whether the speaker takes up what an interruption or a note broke off.
pub fn Turn.is_a_later_part(self) -> Bool {
  @tag_size == 0 or ["-", "—", "–", "...", "…"].any(mark => @text.starts_with(mark))
}

fn Turn.is_mid_sentence(self) -> Bool {
  if ["Mr.", "Mrs.", "Ms.", "Dr."].any(title => @text.ends_with(title)) { return @is_speech() }
  last = last_char(@text) else return false
  @is_speech()
    and not @is_cut_off()
    and last is not '.' | '?' | '!' | ')' | ']' | '"' | '”' | '\'' | '’'
}

type Follower {
  turns: List<Turn> = [],
  examiner: Text? = none,
  witness: Text? = none,
  unnamed: List<Text> = [],     // the kinds of people who have spoken with no name
  is_examined: Bool = false,    // the witness has been asked a question
  has_replied: Bool = false,    // or has answered one that's tagged with a name
  tag_indent: Int? = none,      // of the latest line that had a tag
  wrap_indent: Int? = none,     // of the latest that continued a speech
  held_until: Int = -1,         // the last line of the latest note, or of what was read out
  has_bare_tags: Bool = false,  // the latest question's tag was just "Q"
  is_after_gap: Bool = false,
  tagged: Set<Text> = Set(),   // the names in capitals that have been taken for tags
  refused: Set<Text> = Set(),  // and those that have been taken for speech
}

// Where a line starts, in a transcript that indents tags and the lines after them differently.
type Indent = as_tag | as_wrap | unclear

fn Follower.indent_of(self, line: Line) -> Indent {
  (some(tag), some(wrap)) = (@tag_indent, @wrap_indent) else return :unclear
  if (tag - wrap).abs() < 2 { return :unclear }
  (from_tag, from_wrap) = ((line.indent - tag).abs(), (line.indent - wrap).abs())
  if from_tag < from_wrap { :as_tag } else if from_wrap <= 1 { :as_wrap } else { :unclear }
}

fn Follower.current(self) -> read Turn? {
  if @is_after_gap { none } else { @turns.last() }
}

// Whether what looks like a tag is one, and not just where a sentence happened to wrap.
fn Follower.accepts(self, tag: Tag, line: Line) -> Bool {
  indent = @indent_of(line)
  is_mid_sentence = @current()?.is_mid_sentence() else false
  if tag.speaker is :named(name, is_certain) {
    is_known = tag.has_capital_name and @tagged.has(name)
    return is_certain or is_known or not (is_mid_sentence or indent == :as_wrap)
  }

  after = line.text[tag.size..]
  if line.text.starts_with("A ") and not after.starts_with("  ") {
    // This is far more often the article, unless an answer is due.
    is_due = @current()?.role is some(:question | :remark) and not is_mid_sentence
    return is_due
      and @has_bare_tags
      and indent != :as_wrap
      and not after.trim().bytes.first_items(1).any(b => b is 'a'..='z')
  }

  turn = @current() else return true
  is_one_letter = tag.size <= 2
  if not is_one_letter or not is_mid_sentence { return true }
  if indent != :unclear { return indent == :as_tag }
  is_same_role = turn.role == if tag.speaker == :witness { :answer } else { :question }
  last_word = turn.text.cut_last(' ').1 else turn.text
  not is_same_role and not lettered_things.has(last_word.lower_ascii())
}

fn Follower.take_tag(edit self, line: Line, next_line: Str) -> Tag? {
  claim @turns == old @turns and @is_after_gap == old @is_after_gap

  tag = try tags.tag_of(line.text, next_line)
  is_accepted = (@current()?.role == :unattributed and tag.size > 1) or @accepts(tag, line)
  if tag.has_capital_name and tag.speaker is :named(name, _) {
    if is_accepted { @tagged.add(name) } else { @refused.add(name) }
  }

  if is_accepted { tag } else { none }
}

fn Follower.heading_in(self, line: Line, following: [Str], can_break_in: Bool) -> Heading? {
  // What looks like an unfinished sentence may be a heading that isn't known.
  if not (can_break_in or tags.is_wholly_an_examination(line.text)) { return none }
  heading = try tags.heading_of(line.text, following)

  // Under "Examination by", the line "MS LEE (continued)" doesn't name a witness.
  is_examiner = heading is :witness(name)
    and @current()?.role == :heading
    and @examiner is some(examiner)
    and examiner.ends_with(name)
  if is_examiner { none } else { heading }
}

fn Follower.begin(edit self, role: Role, speaker: Str, at: Int, line: Line, tag_size: Int = 0) {
  @turns.push(Turn {
    role,
    speaker,
    text: line.text[tag_size..].trim(),
    tag_size,
    first_line: at,
    last_line: at,
    follows_a_gap: @is_after_gap,
  })

  @is_after_gap = false
}

// Each person whom the copy doesn't name is told from earlier ones by where they first speak.
fn Follower.name_for(edit self, kind: Str, line: Line) -> Text {
  claim @turns == old @turns and @is_after_gap == old @is_after_gap

  if @unnamed.has(kind) { return "{kind} from {line.place.text()}" }
  @unnamed.push(kind)
  kind
}

// As in "(BY MR OKAFOR) Where were you?" and "BY MR OKAFOR: Where were you?"
fn examiner_named_in(question: Str) -> Text? {
  if not (question.starts_with("(") or question.starts_with("BY ")) { return none }
  (aside, some(_)) = question.trim_prefix("(").cut_in(ascii_set("):")) else return none
  tags.examiner_in(aside.words().list())
}

fn Follower.has_been_asked(self) -> Bool { @is_examined or @has_replied }

// Whoever examined the last witness may not be the one to examine the next.
fn Follower.change_witness(edit self, take name: Text?) {
  claim @turns == old @turns and @is_after_gap == old @is_after_gap

  if @has_been_asked() and @witness != name { @examiner = none }
  @witness = name
  @is_examined = false
  @has_replied = false
}

// Each witness has one first examination, so another one is the next witness's.
fn Follower.apply_heading(edit self, heading: Heading) {
  claim @turns == old @turns and @is_after_gap == old @is_after_gap

  match heading {
    :first_examination(examiner) => {
      if @has_been_asked() { @change_witness(none) }
      @examiner = examiner
    }
    :examination(examiner) => @examiner = examiner
    :witness(name) => @change_witness(name)
  }
}

// A witness who is named in a heading may be sworn just after it.
fn Follower.begin_note(edit self, lines: [Line], at: Int, end: Int) {
  movement = tags.movement_in(lines[at..end + 1].map(line => line.text[..]).join(" "))
  @held_until = end
  @begin(:note, "", at, lines[at])
  if movement == :leaves or (movement == :is_sworn and @is_examined) {
    @change_witness(none)
    @turns[@turns.size - 1].dismisses_witness = true
  }
}

// The bench has questions for any witness before they're examined, such as "Can you hear us?"
fn Follower.follows_a_named_question(self) -> Bool {
  @current() is some(turn)
    and turn.role == :remark
    and prompts.asks(turn)
    and (@examiner is not none or not prompts.is_bench(turn))
}

fn Follower.begin_answer(edit self, speaker: Str, at: Int, line: Line, tag: Tag) {
  @has_replied = @has_replied or @follows_a_named_question()
  @begin(:answer, speaker, at, line, tag.size)
}

fn Follower.begin_speech(edit self, tag: Tag, at: Int, line: Line) {
  @tag_indent = line.indent
  match tag.speaker {
    :questioner => {
      @examiner = examiner_named_in(line.text[tag.size..].trim()) else @examiner
      @is_examined = true
      @has_bare_tags = tag.size == 1
      examiner = copy @examiner else @name_for("counsel", line)
      @examiner = examiner
      @begin(:question, examiner, at, line, tag.size)
    }
    :witness => {
      witness = copy @witness else @name_for("the witness", line)
      @witness = witness
      @begin_answer(witness, at, line, tag)
    }
    :named(name, _) => {
      witness = copy @witness else ""
      match if @examiner == name { :someone_else } else { tags.likeness(name, witness) } {
        :same => @begin_answer(witness, at, line, tag)
        :perhaps => @begin_answer(name, at, line, tag)
        :someone_else => @begin(:remark, name, at, line, tag.size)
      }
    }
  }
}

// The last line of the note that starts at this line, if one does.
fn end_of_note(lines: [Line], at: Int) -> Int? {
  closer = if lines[at].text.starts_with("(") {
    u8(')')
  } else if lines[at].text.starts_with("[") {
    u8(']')
  } else {
    return none
  }

  offset =
    try lines[at..].first_items(max_note_lines).find_where(line => line.text.bytes.has(closer))
  text = lines[at + offset].text.trim_suffix(".")
  if text.bytes.find(closer) == text.size - 1 { at + offset } else { none }
}

// The last line of the testimony that a speaker starts to read out in this line. Each of its lines
// may open the quotation again, and the next mark after that has to close it.
fn end_of_reading(lines: [Line], at: Int) -> Int? {
  first = lines[at].text.replace("“", "\"")
  if not reading_openings.any(opening => first.contains(opening)) { return none }
  for offset, line in lines[at..].first_items(max_reading_lines) {
    text = line.text.replace("“", "\"").replace("”", "\"")
    start = if offset == 0 {
      try reading_openings.filter_map(opening => text.find_bytes(opening)).min()
    } else {
      0
    }

    (quoted, some(_)) = text[start..].trim_prefix("\"").cut('"') else continue
    return if quoted.ends_with(" ") { none } else { at + offset }
  }

  none
}

fn Follower.continue_turn(edit self, at: Int, line: Line) {
  edit turn = @turns[@turns.size - 1]
  turn.text.add(if turn.text.is_empty() { copy line.text } else { " {line.text}" })
  turn.last_line = at
}

// After a note, speech with no tag is by whoever spoke last.
fn Follower.resume_speech(edit self, at: Int, line: Line) {
  earlier =
    @turns.last_where(turn => turn.role != :note or turn.follows_a_gap or turn.dismisses_witness)
  if not @is_after_gap and earlier is some(turn) and turn.is_speech() {
    @begin(turn.role, copy turn.speaker, at, line)
  } else {
    speaker = @name_for("an unknown speaker", line)
    @begin(:unattributed, speaker, at, line)
  }
}

// Of the first `count` lines, each that has any text belongs to exactly one turn, and no turn runs
// across a gap in the copy.
spec fn divide_up(all: [Turn], lines: [Line], count: Int) -> Bool {
  0 <= count <= lines.size
    and (every turn in all {
      0 <= turn.first_line <= turn.last_line < count
        and every at in turn.first_line + 1..turn.last_line + 1 { lines[at].gap_before is none }
    })
    and (every k in 1..all.size { all[k - 1].last_line < all[k].first_line })
    and every at in 0..count {
      lines[at].text.size == 0 or any turn in all { turn.first_line <= at <= turn.last_line }
    }
}

spec fn Follower.has_read(self, lines: [Line], count: Int) -> Bool {
  divide_up(@turns, lines, count)
    and (@is_after_gap
      or @turns.last() is not some(turn)
      or every at in turn.last_line + 1..count { lines[at].gap_before is none })
}

fn Follower.read_line(edit self, lines: [Line], at: Int) {
  proved require 0 <= at < lines.size and @has_read(lines, at)

  claim @has_read(lines, at + 1)

  line = lines[at]
  if line.gap_before is some(gap) {
    @is_after_gap = true
    if gap == :pages {
      @examiner = none
      @witness = none
    }
  }

  if line.text.is_empty() { return }
  if at <= @held_until and not @is_after_gap { return @continue_turn(at, line) }

  role = @current()?.role
  can_break_in = role == :unattributed or not (@current()?.is_mid_sentence() else false)
  following = lines[at + 1..].first_items(max_heading_run_on).map(next => next.text[..])
  if @heading_in(line, following, can_break_in) is some(heading) {
    @apply_heading(heading)
    @begin(:heading, "", at, line)
  } else if @take_tag(line, following.first() else "") is some(tag) {
    @begin_speech(tag, at, line)
  } else if can_break_in and end_of_note(lines, at) is some(end) {
    @begin_note(lines, at, end)
  } else if role is none or role == :note {
    @resume_speech(at, line)
  } else {
    if role is some(:question | :answer | :remark) { @wrap_indent = line.indent }
    @continue_turn(at, line)
  }

  if end_of_reading(lines, at) is some(end) { @held_until = end }
}

// A name may only turn out to be a tag further on, and then the lines are read again.
pub fn follow(lines: [Line]) -> List<Turn> {
  claim divide_up(result, lines, lines.size)

  var tagged = Set<Text>()
  loop {
    var follower = Follower { tagged }
    for at in 0..lines.size { follower.read_line(lines, at) }
    if not follower.refused.has_any(follower.tagged) { return follower.turns }
    tagged = follower.tagged
  }
}
