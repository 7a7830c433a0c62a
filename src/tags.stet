// Recognizes the lines that say who speaks: "Q.", "MR OKAFOR:", and the headings of an examination.
import unicode

const max_name_words = 6
const punctuation = ascii_set(".,:;()[]")

const titles: List<Text> = [
  "mr", "mrs", "ms", "miss", "mx", "m", "mme", "dr", "prof", "professor", "sir", "dame", "lord",
  "lady", "captain", "capt", "commander", "admiral", "ambassador", "judge", "justice", "president",
  "chairman", "chair", "arbitrator",
]

// These follow "the", as in "THE COURT REPORTER".
const offices: List<Text> = [
  "president", "vice-president", "chairman", "chairwoman", "chairperson", "chair", "court", "judge",
  "tribunal", "arbitrator", "witness", "interpreter", "reporter", "clerk", "registrar", "secretary",
  "videographer",
]

const examination_words: List<Text> = [
  "examination", "examination-in-chief", "cross-examination", "re-examination",
  "recross-examination", "examined", "cross-examined", "re-examined", "questions", "questioned",
]

const examination_kinds: List<Text> = [
  "direct", "cross", "redirect", "recross", "further", "tribunal",
]

const swearing_words: List<Text> = ["sworn", "affirmed", "called", "recalled", "continued"]
const oath_openings: List<Text> = ["having", "being", "duly", "previously"]

pub type Speaker =
  | questioner
  | witness
  // "MR BERG:" is certain, but "Mr Berg:" may be quoted speech
  | named(name: Text, is_certain: Bool)

// A speaker's tag, which is the first `size` bytes of its line.
pub data Tag { speaker: Speaker, size: Int }

fn plain(word: Str) -> Text { word.trim_chars(punctuation).lower_ascii() }

pub fn starts_with_capital(word: Str) -> Bool {
  word.char_list().first() is some(c) and unicode.is_upper(c)
}

fn is_in_capitals(text: Str) -> Bool {
  chars = text.char_list()
  chars.any(unicode.is_upper) and not chars.any(unicode.is_lower)
}

// Names such as McKAY count too.
fn is_capital_name(words: [Str]) -> Bool {
  1 <= words.size <= max_name_words and words.all(word => {
    is_in_capitals(word.trim_prefix("Mc").trim_prefix("Mac"))
      and not word.bytes.any(b => b.is_digit())
  })
}

fn is_titled_name(words: [Str]) -> Bool {
  2 <= words.size <= max_name_words
    and (titles.has(plain(words[0]))
      or (plain(words[0]) == "the" and offices.has(plain(words[words.size - 1]))))
    and starts_with_capital(words[0])
    and starts_with_capital(words[words.size - 1])
    and words.count(word => not starts_with_capital(word)) <= 2  // as in "Mr van der Meer"
}

// One spelling for a name, so that "Mr. Berg" and "MR BERG" are the same person.
fn name_from(words: [Str]) -> Text {
  unicode.upper(words.map(word => word.trim_chars(punctuation)).join(" "))
}

// The words before any remark in parentheses, such as "(through the interpreter)".
fn name_words(text: Str) -> List<Str> { text.cut('(').0.words().list() }

pub fn tag_of(line: Str) -> Tag? {
  first = try line.words().first()
  if first is "Q." | "Q:" | "Q" | "QUESTION:" {
    return Tag { speaker: :questioner, size: first.size }
  }

  if first is "A." | "A:" | "A" | "ANSWER:" { return Tag { speaker: :witness, size: first.size } }

  (before, some(after)) = line.cut(':') else return none
  if not (after.is_empty() or after.starts_with(" ")) { return none }
  words = name_words(before)
  if not (is_capital_name(words) or is_titled_name(words)) { return none }
  name = name_from(words)
  is_certain = is_capital_name(words) and is_titled_name(words)
  Tag {
    speaker: if name == "THE WITNESS" { :witness } else { :named(name, is_certain) },
    size: before.size + 1,
  }
}

pub type Heading = examination(examiner: Text?) | witness(name: Text)

// The name in "BY MR OKAFOR", if these words start that way.
pub fn examiner_in(words: [Str]) -> Text? {
  if not (plain(try words.first()) is "by" | "from") { return none }
  name = words[1..]
  if is_capital_name(name) or is_titled_name(name) { name_from(name) } else { none }
}

fn examination_heading(line: Str) -> Heading? {
  words = name_words(line)
  if not starts_with_capital(try words.first()) { return none }
  if not is_in_capitals(line) and (line.ends_with(".") or line.ends_with("?")) { return none }
  if plain(words[0]) == "by" and (words[0] == "BY" or line.ends_with(":")) {
    return :examination(try examiner_in(words))
  }

  at = try words.find_where(word => not examination_kinds.has(plain(word)))
  if not examination_words.has(plain(words[at])) { return none }
  rest = words[at + 1..]
  if rest.is_empty() { :examination(none) } else { :examination(try examiner_in(rest)) }
}

// A name in capitals, and then "(sworn)" or the like, which may be on the next line after a comma.
fn witness_heading(line: Str, next_line: Str) -> Heading? {
  (name, some(rest)) = line.cut_in(ascii_set(",(")) else return none
  words = name.words().list()
  oath = (if rest.is_blank() { next_line } else { rest }).words().map(plain)
  opening = try oath.first()
  is_sworn = swearing_words.has(opening) or (oath_openings.has(opening) and oath.has("sworn"))
  if words.size < 2 or not is_capital_name(words) or not is_sworn { return none }
  if tag_of(line) is none { :witness(name_from(words)) } else { none }
}

pub fn heading_of(line: Str, next_line: Str) -> Heading? {
  examination_heading(line) else witness_heading(line, next_line)
}
