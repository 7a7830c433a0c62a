// Recognizes the lines that say who speaks: "Q.", "MR OKAFOR:", and the headings of an examination.
import unicode
import ./letters { starts_in_lower_case, starts_with_capital }

const max_name_words = 6
const punctuation = ascii_set(".,:;()[]")
const opening_brackets = ascii_set("([")
const closing_brackets = ascii_set(")]")

const titles: List<Text> = [
  "mr", "mrs", "ms", "miss", "mx", "m", "mme", "dr", "prof", "professor", "sir", "dame", "lord",
  "lady", "captain", "capt", "commander", "admiral", "ambassador", "judge", "justice", "president",
  "chairman", "chair", "arbitrator",
]

// These follow "the", as in "THE COURT REPORTER".
const offices: List<Text> = [
  "president", "vice-president", "chairman", "chairwoman", "chairperson", "chair", "court", "judge",
  "tribunal", "arbitrator", "witness", "interpreter", "reporter", "clerk", "registrar", "secretary",
  "videographer",
]

const examination_words: List<Text> = [
  "examination", "examination-in-chief", "cross-examination", "re-examination",
  "recross-examination", "examined", "cross-examined", "re-examined", "questions", "questioned",
]

const examination_kinds: List<Text> = [
  "direct", "cross", "redirect", "re-direct", "recross", "re-cross", "further", "tribunal",
]

const first_examination_words: List<Text> = ["examination", "examination-in-chief", "examined"]
const resumption_marks: List<Text> = ["continued", "resumed", "cont'd", "cont’d", "(cont"]

const calling_words: List<Text> = ["called", "recalled", "continued"]
const oath_openings: List<Text> = ["having", "being", "was", "duly", "previously"]
const leaving_words: List<Text> = ["withdrew", "withdraws", "excused", "released"]

const small_words: List<Text> = ["for", "of", "on", "behalf", "the"]
const sentence_words: List<Text> = small_words + ["and", "at", "in", "is", "to", "was", "were"]

pub type Speaker =
  | questioner
  | witness
  // "MR BERG:" is certain, but "Mr Berg:" may be quoted speech
  | named(name: Text, is_certain: Bool)

// A speaker's tag, which is the first `size` bytes of its line.
pub data Tag { speaker: Speaker, size: Int, has_capital_name: Bool = false }

fn plain(word: Str) -> Text { word.trim_chars(punctuation).lower_ascii() }

pub fn ends_with_title(text: Str) -> Bool { titles.has(plain(text.words().last() else "")) }

fn is_in_capitals(text: Str) -> Bool {
  chars = text.char_list()
  chars.any(unicode.is_upper) and not chars.any(unicode.is_lower)
}

// Names such as McKAY count too.
fn is_capital_name(words: [Str]) -> Bool {
  1 <= words.size <= max_name_words and words.all(word => {
    is_in_capitals(word.trim_prefix("Mc").trim_prefix("Mac"))
      and not word.bytes.any(b => b.is_digit())
  })
}

fn is_titled_name(words: [Str]) -> Bool {
  2 <= words.size <= max_name_words
    and (titles.has(plain(words[0]))
      or (plain(words[0]) == "the" and offices.has(plain(words[words.size - 1]))))
    and starts_with_capital(words[0])
    and starts_with_capital(words[words.size - 1])
    and words.count(word => not starts_with_capital(word)) <= 2  // as in "Mr van der Meer"
}

// One spelling for a name, so that "Mr. Berg" and "MR BERG" are the same person.
fn name_from(words: [Str]) -> Text {
  unicode.upper(words.map(word => word.trim_chars(punctuation)).join(" "))
}

// The words before any aside in brackets, such as "(through the interpreter)".
fn name_words(text: Str) -> List<Str> { text.cut_in(opening_brackets).0.words().list() }

// "Q." and "A." may lack their space, but "A.M." is no tag.
fn letter_tag(word: Str) -> Tag? {
  is_joined = word.bytes.first_items(4) is [_, '.', 'A'..='Z', 'a'..='z']
  tag = if is_joined { word[..2] } else { word }
  match tag {
    "Q." | "Q:" | "Q.:" | "Q" | "QUESTION:" => Tag { speaker: :questioner, size: tag.size }
    "A." | "A:" | "A.:" | "A" | "ANSWER:" => Tag { speaker: :witness, size: tag.size }
    else => none
  }
}

// The part of a line that's a name and a colon, if it has that form. An aside before the colon may
// run on to the next line, and then only the name counts.
fn up_to_colon(line: Str, next_line: Str) -> (Str, Int)? {
  if line.cut(':') is (before, some(after)) {
    return if after.is_empty() or after.starts_with(" ") { (before, before.size + 1) } else { none }
  }

  (aside_end, some(_)) = next_line.cut(':') else return none
  (name, aside) = line.cut_in(opening_brackets)
  is_open = if aside is some(text) {
    text.find_in(closing_brackets) is none
  } else {
    aside_end.find_in(opening_brackets) == 0
  }

  is_closed = aside_end.find_in(closing_brackets) == aside_end.size - 1
  if is_open and is_closed { (name, name.size) } else { none }
}

pub fn tag_of(line: Str, next_line: Str = "") -> Tag? {
  if letter_tag(try line.words().first()) is some(tag) { return tag }
  (before, size) = try up_to_colon(line, next_line)
  words = name_words(before)
  if not (starts_with_capital(before) and (is_capital_name(words) or is_titled_name(words))) {
    return none
  }

  name = name_from(words)
  has_capital_name = is_capital_name(words)
  is_certain = has_capital_name and is_titled_name(words)
  speaker: Speaker = if name == "THE WITNESS" { :witness } else { :named(name, is_certain) }
  Tag { speaker, size, has_capital_name }
}

pub type Likeness = same | perhaps | someone_else

// Whether a tag's name is the one in a heading. "MS BERG" may be INGRID BERG, but so may "MR BERG",
// for all that the names show.
pub fn likeness(tagged: Str, headed: Str) -> Likeness {
  (own, full) = (tagged.words().list(), headed.words().list())
  if own.last() != full.last() { return :someone_else }
  if own.all(word => full.has(word)) { return :same }
  is_only_titled = titles.has(plain(own[0]))
    and not offices.has(plain(own[0]))
    and not titles.has(plain(full[0]))
    and own[1..].all(word => full.has(word))
  if is_only_titled { :perhaps } else { :someone_else }
}

pub type Heading =
  | first_examination(examiner: Text?)  // plain, direct or in chief, and not taken up again
  | examination(examiner: Text?)        // any other
  | witness(name: Text)

// The name in "BY MR OKAFOR", if these words start that way.
pub fn examiner_in(words: [Str]) -> Text? {
  if not (plain(try words.first()) is "by" | "from") { return none }
  name = words[1..]
  if is_capital_name(name) or is_titled_name(name) { name_from(name) } else { none }
}

fn is_like_a_sentence(line: Str) -> Bool {
  not is_in_capitals(line) and (line.ends_with(".") or line.ends_with("?"))
}

// Whether no clause follows the name in a line. An aside in brackets may.
fn ends_at_its_name(line: Str) -> Bool {
  (text, aside) = line.trim_end_chars(ascii_set(".:")).cut_in(opening_brackets)
  text.trim().trim_suffix(":").find_in(ascii_set(":;?!")) is none
    and not text.ends_with(",")
    and (aside is not some(rest) or rest.find_in(closing_brackets) == rest.size - 1)
}

// As in "by Counsel for the Claimant" and "on behalf of Norway".
fn names_a_party(words: [Str]) -> Bool {
  words.size > 1
    and plain(words[0]) is "by" | "on"
    and words[1..].all(word => starts_with_capital(word) or small_words.has(word))
}

fn has_resumption_mark(text: Str) -> Bool {
  lower = text.lower_ascii()
  resumption_marks.any(mark => lower.contains(mark))
}

// The words of an examination's heading, without any aside or any mark such as "- continued".
fn heading_words(line: Str) -> List<Str> {
  var words = name_words(line)
  if has_resumption_mark(line) {
    words.retain(word => not has_resumption_mark(word) and word is not "-" | "--" | "–" | "—")
  }

  words
}

// Whether a heading is marked as resumed, in its own lines or in a "(continued)" or a "BY MR OKAFOR
// (continued):" just below them.
fn is_resumed(lines: [Str], own_count: Int) -> Bool {
  for at, line in lines {
    is_part = at < own_count
      or line.words().all(has_resumption_mark)
      or examiner_in(heading_words(line)) is not none
    if not is_part { break }
    if has_resumption_mark(line) { return true }
  }

  false
}

fn examination_heading(line: Str, following: [Str]) -> Heading? {
  if not starts_with_capital(line) { return none }
  next_line = following.first() else ""
  var words = heading_words(line)
  if plain(try words.first()) == "by" and (words[0] == "BY" or line.ends_with(":")) {
    return if is_like_a_sentence(line) { none } else { :examination(try examiner_in(words)) }
  }

  at = try words.find_where(word => not examination_kinds.has(plain(word)))
  if not examination_words.has(plain(words[at])) { return none }

  // As in "Questions continued", and then "for an hour."
  if words.size < name_words(line).size and starts_in_lower_case(next_line) { return none }
  last = words[words.size - 1]
  is_an_office = words.last_items(2).map(plain) is ["the", _]
  runs_on = plain(last) == "by" or (ends_with_title(last) and not is_an_office)
  if runs_on { words.append(heading_words(next_line)) }
  is_in_chief = words[at + 1..].first_items(2).map(plain) == ["in", "chief"]
  rest = words[at + if is_in_chief { 3 } else { 1 }..]
  if is_like_a_sentence(line)
      and (rest.is_empty() or not plain(words[at]).contains("examination")) {
    return none
  }

  examiner = examiner_in(rest)
  is_whole = rest.is_empty() or (names_a_party(rest) and not starts_in_lower_case(next_line))
  if examiner is none and not is_whole { return none }
  is_first = first_examination_words.has(plain(words[at]))
    and words[..at].all(kind => plain(kind) == "direct")
    and not is_resumed([line] + following, if runs_on { 2 } else { 1 })
  if is_first { :first_examination(examiner) } else { :examination(examiner) }
}

// Whether a line is an examination's heading, with the examiner's name and nothing more. Speech
// seldom wraps to such a line, unless it's in capitals, as "QUESTIONED BY THE POLICE" is.
pub fn is_wholly_an_examination(line: Str) -> Bool {
  heading = examination_heading(line, []) else return false
  (:first_examination(some(name)) | :examination(some(name))) = heading else return false
  words = heading_words(line)
  is_unlike_speech = line.lower_ascii().contains("examination")
    or if plain(words[0]) == "by" {
      line.has(':')
    } else {
      is_just_a_name(name.words().list()) and not line.ends_with(".")
    }

  is_unlike_speech and ends_at_its_name(line) and not titles.has(name.lower_ascii())
}

fn is_an_oath(word: Str) -> Bool { word is "sworn" | "affirmed" }

fn ends_a_phrase_with_an_oath(lines: [Str]) -> Bool {
  lines.any(line => {
    line.split_in(punctuation).any(phrase => is_an_oath(plain(phrase.words().last() else "")))
  })
}

// As in "RESPONDENT'S WITNESS, CALLED", where nothing goes on from the last word.
fn calls_a_witness(text: Str) -> Bool {
  (role, some(rest)) = text.cut(',') else return false
  plain(role.words().last() else "") == "witness"
    and calling_words.has(plain(rest.trim().cut_in(ascii_set(",(\n")).0.trim()))
}

// A name, and then "(sworn)" or the like, which may run on to the lines that follow.
fn witness_heading(line: Str, following: [Str]) -> Heading? {
  (name, rest) = line.cut_in(ascii_set(",("))
  words = name.words().list()
  is_a_name = is_capital_name(words)
    or (words.size <= max_name_words and words.all(starts_with_capital) and not name.ends_with("."))
  if words.size < 2 or not is_a_name or tag_of(line) is not none { return none }
  if rest is none and not (following.first() else "").starts_with("(") { return none }

  var after_name = copy rest else "", latest = line
  for text in following {
    if latest.bytes.last() is some('.' | ':' | '?' | ')') or tag_of(text) is not none { break }
    after_name.add("\n{text}")
    latest = text
  }

  oath = after_name.words().map(plain)
  opening = try oath.first()
  is_formal = (opening != "the" and oath.first_items(2).has("witness"))
    or (oath_openings.has(opening)
      and (is_capital_name(words) or oath.any(word => word is "duly" | "previously")))
  is_sworn = (is_an_oath(opening) or (is_formal and oath.any(is_an_oath)))
    and (is_capital_name(words) or ends_a_phrase_with_an_oath([line] + following))
  is_called = is_capital_name(words) and (calling_words.has(opening) or calls_a_witness(after_name))
  if is_sworn or is_called { :witness(name_from(words)) } else { none }
}

// In a copy that's all in capitals, only the small words tell a sentence from a name.
fn is_just_a_name(words: [Str]) -> Bool {
  is_titled_name(words)
    or (words.size <= max_name_words
      and words.first() != "A"  // Further on, that's an initial.
      and words.all(word => starts_with_capital(word) and not sentence_words.has(plain(word))))
}

// As in "TESTIMONY OF OLE DAHL".
fn evidence_heading(line: Str, following: [Str]) -> Heading? {
  (opening, some(after)) = line.cut(' ') else return none
  if not (starts_with_capital(opening) and opening.lower_ascii() is "testimony" | "evidence") {
    return none
  }

  (link, some(named)) = after.trim().cut(' ') else return none
  if link.lower_ascii() != "of" { return none }
  if witness_heading(named, following) is some(heading) { return heading }
  words = name_words(named)
  goes_on = not is_in_capitals(opening) and starts_in_lower_case(following.first() else "")
  is_whole = ends_at_its_name(line)
    and not (words.any(word => word.has(',')) or is_like_a_sentence(line) or goes_on)
  if is_whole and words.size >= 2 and is_just_a_name(words) {
    :witness(name_from(words))
  } else {
    none
  }
}

// `following` are the next few lines.
pub fn heading_of(line: Str, following: [Str]) -> Heading? {
  examination_heading(line, following)
    else evidence_heading(line, following)
    else witness_heading(line, following)
}

// What a note such as "(The witness withdrew.)" says of the witness.
pub type Movement = leaves | is_sworn

pub fn movement_in(note: Str) -> Movement? {
  words = note.words().map(plain)
  if words.any(word => word is "interpreter" | "interpreters") { return none }
  is_leaving = words.any(word => leaving_words.has(word))
    or (words.has("down") and words.any(word => word is "stood" | "stands" | "stepped" | "steps"))
  if words.has("witness") and is_leaving { return :leaves }
  if words.any(is_an_oath) { :is_sworn } else { none }
}
