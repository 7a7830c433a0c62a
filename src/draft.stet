// Finds the quotations in a draft, and the citation that goes with each.
import unicode
import ./antecedents { Antecedents }
import ./brackets { Clause }
import ./dates
import ./day_names { DayName }
import ./documents
import ./extent
import ./mentions { Mention, Stretch }
import ./pages { Warning }
import ./prose { token_at }
import ./references { Reference, Target }
import ./short_forms

// With this many words in lower case after a quotation, its sentence says something of its own.
const min_prose_words = 3

// `start` and `end` are the byte offsets of the quotation with its marks.
pub data Quotation {
  text: Text,
  start: Int,
  end: Int,
  file_line: Int,
  reference: Reference? = none,
  cited_as: Text = "",             // that citation as it's written, from its "Id." or its day
  listed_with: List<Target> = [],  // the other citations that are given along with that one
  quoted_with: List<Text> = [],    // the quotations beside it that have no citation of their own
  has_prose_before_citation: Bool = false,
  shares_its_day: Bool = false,         // its citation's "Day 2" is another citation's too
  is_apart_from_its_day: Bool = false,  // or may be no part of it, as in "day 2 of the trip, 4:3"
  repeated_at: Int? = none,             // where an "Id." relies on its citation's pages and lines
  may_cite_another: Bool = false,       // its "Id." may refer back to a citation that isn't read
}

pub data Draft { quotations: List<Quotation>, warnings: List<Warning> }

// With one mark missing, every later quotation would be turned inside out.
pub data UnpairedMark { file_line: Int }

type Mark = opening | closing

// The characters on each side of the mark `c`.
fn neighbors(draft: Str, at: Int, c: Char) -> (Char, Char) {
  before = draft[..at].last_bytes(4).char_list().last() else ' '
  after = draft[at + c.utf8_size()..].first_bytes(4).char_list().first() else ' '
  (before, after)
}

// Whether a mark seems to open a quotation, where it isn't known whether one is open already.
fn seems_to_open(draft: Str, at: Int, c: Char) -> Bool {
  if c != '"' { return c == '“' }
  (before, after) = neighbors(draft, at, c)
  if before.is_digit() or after.is_space() { return false }
  is_set_off = before.is_space() or before is '(' | '[' | '-' | '–' | '—' | '/' | ':' | '*' | '_'
  is_punctuated = after is '.' | ',' | ';' | ')' | ']' | '/' | '—'
    and not draft[at + 1..].first_bytes(6).replace(" ", "").starts_with("...")
  unicode.is_letter(after) or (is_set_off and not is_punctuated)
}

// Whether the text between two marks has a "Tr.", an "Id." or a citation in brackets.
fn has_a_citation(text: Str) -> Bool {
  // The brackets may have opened before the first mark, or may close after the second.
  clauses = brackets.find_clauses("{text})")
  days = day_names.find_names(text)
  stretch = Stretch { text, clauses: [], days, forms: [], from: 0, to: text.size }
  text.split_in(word_breaks).any(word => word.lower_ascii().starts_with("tr."))
    or not short_forms.find_forms(text, text, []).is_empty()
    or stretch.references().any(reference => {
      (brackets.clause_at(clauses, reference.start) is not none
          or not stays_open(text[reference.end()..]))
        and not is_something_else(stretch, reference)
    })
}

// Whether the paragraph closes `depth` quotations from this offset on, before it opens or cites
// any.
fn closes_later(draft: Str, from: Int, depth: Int) -> Bool {
  var open = depth, at = from, since = from, is_line_blank = false
  for c in draft[from..].chars {
    if c == '\n' and is_line_blank { break }
    is_line_blank = c == '\n' or (is_line_blank and c.is_space())
    if c is '"' | '“' | '”' {
      if seems_to_open(draft, at, c) or has_a_citation(draft[since..at]) { break }
      (open, since) = (open - 1, at + c.utf8_size())
      if open == 0 { return true }
    }

    at += c.utf8_size()
  }

  false
}

// A straight mark opens or closes according to what's around it. `depth` is how many quotations
// are open.
fn mark_at(draft: Str, at: Int, c: Char, depth: Int) -> Mark? {
  if c == '“' { return :opening }
  if c is not '"' | '”' { return none }
  (before, after) = neighbors(draft, at, c)
  is_inside = depth > 0

  // Inches or seconds, as in 5" mesh.
  if before.is_digit() and (not is_inside or closes_later(draft, at + c.utf8_size(), depth)) {
    return none
  }

  if c == '”' { return :closing }
  starts_a_word = before.is_space() or before is '(' | '[' | '\u{feff}'
  if is_inside {
    if starts_a_word and (after.is_digit() or unicode.is_letter(after)) {
      :opening
    } else {
      :closing
    }
  } else if starts_a_word or not after.is_space() {
    :opening
  } else {
    :closing
  }
}

// Quotations inside another are part of it.
fn find_quotations(draft: Str) -> List<Quotation> {
  var found = List<Quotation>(), file_line = 1, depth = 0
  var start = 0, text_start = 0, start_line = 0
  for (at, c) in unicode.char_indices(draft) {
    if c == '\n' { file_line += 1 }
    match mark_at(draft, at, c, depth) else continue {
      :opening => {
        if depth == 0 {
          (start, text_start, start_line) = (at, at + c.utf8_size(), file_line)
        }

        depth += 1
      }
      :closing => {
        if depth == 0 { fail UnpairedMark { file_line } }
        depth -= 1
        if depth == 0 {
          found.push(Quotation {
            text: draft[text_start..at],
            start,
            end: at + c.utf8_size(),
            file_line: start_line,
          })
        }
      }
    }
  }

  if depth > 0 { fail UnpairedMark { file_line: start_line } }
  found
}

const punctuation = ascii_set(" \t\r\n.,;:()[]*_|-")
const word_breaks = ascii_set_where(c => c is not 'a'..='z' | 'A'..='Z' | '.')
const closers = ascii_set(")]*_")
const source_words: List<Text> = ["tr", "transcript", "p", "pp", "page", "pages"]
const lead_in_words: List<Text> = source_words + ["at", "see", "day", "hearing", "vol"]
const citing_words: List<Text> = ["and", "also", "in", "evidence", "testimony"]

const contrast_words: List<Text> = [
  "but", "cf", "compare", "contra", "contrary", "contrast", "unlike", "whereas",
]

const abbreviations: List<Text> = ["tr", "p", "pp", "vol", "mr", "mrs", "ms", "dr", "capt", "prof"]

fn bare_words(text: Str) -> List<Str> {
  text.split_in(punctuation).flat_map(unicode.words).filter(word => word is not "–" | "—")
}

// Whether a sentence or a paragraph ends in this text.
fn has_a_break(text: Str) -> Bool {
  lines = text.split('\n').list()
  if lines.size > 2 and lines[1..lines.size - 1].any(line => line.is_blank()) { return true }
  unicode.words(dates.without_dates(text)).any(word => {
    word.bytes.last() is some('.' | '?' | '!')
      and not abbreviations.has(word.trim_chars(punctuation).lower_ascii())
  })
}

fn is_in_brackets(before: Str) -> Bool {
  before.bytes.find_last_where(b => b is '(' | '[' | ')' | ']') is some(at)
    and before[at] is '(' | '['
}

// Whether the last "Tr." or "page" in this text is done with, as in "Tr. 2:4. At".
fn has_moved_on(before: Str) -> Bool {
  var at = 0, start = 0
  while at < before.size {
    word = token_at(before, at)
    if source_words.has(word.lower_ascii()) { start = at }
    at += word.size
  }

  since = before[start..]
  cited = references.find_references(since, 0).last()?.cited
  if not stays_open(since) { return true }

  // In brackets, a full stop may be an abbreviation's, and "at" may bring in one more of a list.
  if is_in_brackets(before) { return cited is not none and has_a_break(since) }
  has_a_break(since) or (cited is some(:lines(_)) and bare_words(since).last() == "at")
}

// Whether something that looks like a time of day is set out as only a citation would be. `before`
// is the text since the last quotation.
fn is_set_out_as_citation(before: Str) -> Bool {
  words = bare_words(before.cut_last('\n').1 else before).map(word => word.lower_ascii())
  words.is_empty()
    or (words.last_items(4).any(word => source_words.has(word)) and not has_moved_on(before))
    or before.trim_end().bytes.last() is some('(' | '[')
    or (is_in_brackets(before) and words.last_items(2).any(word => word is "day" | "see"))
}

// The same, for one that may start with its day.
fn is_led_as_citation(stretch: Stretch, reference: Reference) -> Bool {
  stretch.leading_day(reference, stretch.from) is some(start)
    and (brackets.clause_at(stretch.clauses, start) is not none
      or is_set_out_as_citation(stretch.text[stretch.from..start]))
}

// The text that may set a reference out as a citation. The "Tr." that masks an "Id." does that only
// for its own places, and not for the time in "Id. at 4, by 10:15".
fn text_leading_to(stretch: Stretch, reference: Reference) -> Str {
  Stretch { text, forms, from, .. } = stretch
  form = forms.get(forms.partition_point(form => form.end <= reference.start) - 1)
  if form is some(last) and last.rest is not :alone(_) and from <= last.start {
    since = text[last.end..reference.start]
    if since.replace("and", "").bytes.any(b => b.is_letter()) { return since }
  }

  text[from..reference.start]
}

// Whether a lone "3:1" is a noun of its sentence, as a ratio or a chart's scale is.
fn is_a_ratio(reference: Reference, before: Str, after: Str) -> Bool {
  (rest, word) = unicode.split_suffix_where(before.trim_end(), unicode.is_letter)
  reference.written.bytes.all(b => b.is_digit() or b == ':')
    and reference.written.has(':')
    and word.bytes.first() is some('a'..='z')
    and not (lead_in_words.has(word) or citing_words.has(word))
    and before[rest.size..].count("\n") < 2
    and not after.trim_start_chars(ascii_set(" :(")).starts_with("\"")
}

// Whether a reference is really a time or a ratio.
fn is_something_else(stretch: Stretch, reference: Reference) -> Bool {
  Stretch { text, from, .. } = stretch
  if not reference.looks_like_a_time() {
    return is_a_ratio(reference, text[from..reference.start], text[reference.end()..])
  }

  not (is_set_out_as_citation(text_leading_to(stretch, reference))
    or is_led_as_citation(stretch, reference))
}

// Whether the text between a quotation and a citation turns to other testimony, by a contrast or by
// quoting that in marks of another kind.
fn turns_elsewhere(between: Str) -> Bool {
  words = documents.words_in(between)
  words.any(word => contrast_words.has(word))
    or words.join(" ").contains("see also")
    or ["«", "‘", " '"].any(mark => between.contains(mark))
}

// Whether the text ends in a footnote or a paragraph that starts with its number. The "2" of "Day
// 2" may start a line too.
fn ends_in_a_numbered_item(text: Str) -> Bool {
  (earlier, some(line)) = text.cut_last('\n') else return false
  bare_words(dates.without_dates(line)).first() is some(first)
    and first.parse_digits(10) is not none
    and not is_in_brackets(earlier)
    and not bare_words(earlier).last_items(1).any(word => lead_in_words.has(word.lower_ascii()))
}

// Whether a citation is part of the sentence after the quotation's, and not a sentence by itself.
fn is_in_next_sentence(quoted: Str, before: Str, after: Str) -> Bool {
  (quoted.bytes.last() is some('.' | '?' | '!') or has_a_break(before))
    and not is_in_brackets(before)
    and after.trim_start_chars(ascii_set(" ")).get(0) is some('a'..='z')
}

// Whether this text, which follows a closing bracket and runs up to a quotation, is more of the
// same sentence.
fn carries_on(after: Str) -> Bool {
  rest = after.trim_start_chars(closers).trim_start()
  rest == "(" or rest.get(0) is some('a'..='z' | ',' | ':' | ';')
}

// Whether a citation's brackets come between two sentences, as in "She left. (Id.) He stayed."
fn is_between_sentences(stretch: Stretch, mention: Mention) -> Bool {
  Stretch { text, from, to, .. } = stretch
  clause = mention.clause else return false
  (some(before), some(after)) =
    (text.slice(from, clause.pair), text.slice(clause.end, to)) else return false

  // A line's first word may be the number of an item.
  [_, .., last_word] = unicode.words(before.cut_last('\n').1 else before) else return false
  has_a_full_stop = mention.short_form?.rest is some(:alone(_))
  has_a_break(last_word)
    and not carries_on(after)
    and (has_a_full_stop or not bare_words(after).is_empty())
}

// Whether a stretch's last citation ends its sentence, where no word of its own shows that. The
// full stop may be inside brackets, or have a footnote's mark after it.
fn ends_its_sentence(stretch: Stretch, mention: Mention) -> Bool {
  after = stretch.text[mention.end..stretch.to]
  after.trim_start_chars(closers).get(0) is some('.' | '?' | '!')
    or after.replace(".]", ".)").split_text(".)").list()[1..].any(rest => not carries_on(rest))
    or is_between_sentences(stretch, mention)
}

// Whether a citation is for the quotation after it. `between` is the text up to that.
fn points_forward(between: Str) -> Bool {
  rest = between.trim_start_chars(ascii_set(")], \r\n"))
  ends_a_clause =
    between.get(0) is some(')' | ']') and (rest.starts_with(";") or rest.words().first() == "and")
  not (has_a_break(between) or turns_elsewhere(between) or ends_a_clause)
}

fn only_leads_in(before: Str) -> Bool {
  bare_words(dates.without_dates(before)).all(word => {
    word != "At" and (lead_in_words.has(word.lower_ascii()) or word.parse_digits(10) is not none)
  })
}

// Whether a bracket that opened before this text is still open at its end.
fn stays_open(text: Str) -> Bool {
  var depth = 1
  for byte in text.bytes {
    if byte is '(' | '[' { depth += 1 }
    if byte is ')' | ']' { depth -= 1 }
    if depth == 0 { return false }
  }

  true
}

// Whether a citation comes straight after a quotation, or is in brackets that open there. `before`
// is the text between the two, and `after` is what follows the citation.
fn is_attached(quoted: Str, before: Str, after: Str) -> Bool {
  (gap, inside) = before.cut_in(ascii_set("(["))
  starts_an_item = gap.cut('\n').1 is some(line)
    and (line.has('\n') or ["- ", "* ", "|"].any(bullet => line.trim_start().starts_with(bullet)))
  if quoted.ends_with(";") or before.has(';') or not stays_open(gap) or starts_an_item {
    return false
  }

  // After a full stop, brackets may hold a sentence of their own.
  if inside is some(text) and bare_words(gap).is_empty() and stays_open(text) {
    is_prose = bare_words(text).count(word => word[0] is 'a'..='z') >= min_prose_words
    return not (is_prose and has_a_break(gap))
  }

  // It may start a clause or a line of its own, as in `"…", at 4:3 she denies it`.
  next = after.trim_start_chars(ascii_set(", "))
  starts_a_clause = (quoted.ends_with(",") or before.starts_with(","))
    and bare_words(before).has("at")
    and next.get(0) is some('a'..='z' | 'A'..='Z')
    and next.words().first() != "and"
  starts_a_line = before.has('\n') and next.get(0) is some(':' | 'A'..='Z')
  only_leads_in(before) and not (starts_a_clause or starts_a_line)
}

// Whether a citation that's attached to one quotation is set out to lead the next. `before` and
// `after` are the text on each side of it, as far as those.
fn leads_on(before: Str, after: Str) -> Bool {
  rest = after.trim_start_chars(ascii_set(")], \r\n"))
  if rest.starts_with(";") or rest.words().first() == "and" { return false }
  some(beyond) = after.cut_in(ascii_set(")]")).1 else return true
  if not is_in_brackets(before) { return true }
  (has_no_words, has_no_comma) = (bare_words(beyond).is_empty(), not beyond.starts_with(","))
  if before.has('\n') { has_no_words or has_no_comma } else { has_no_words and has_no_comma }
}

// Whether a citation is for the quotation before it, though it may not be attached. `before` is the
// text since that quotation, and `after` is the text up to the next one, if that might take the
// citation. The quotation `is_cited` if it has already taken one that came before it.
fn points_back(is_cited: Bool, before: Str, after: Str?) -> Bool {
  is_on_same_line = not before.has('\n')
  is_bracketed = is_in_brackets(before)
  follows_at_once = only_leads_in(before)
  if is_cited { return follows_at_once and is_bracketed and is_on_same_line }
  leads_its_line = after is some(text) and not text.has('\n')
  if follows_at_once and (is_on_same_line or is_bracketed or not leads_its_line) { return true }
  not has_a_break(before)
    and (is_bracketed or after is none or (is_on_same_line and not leads_its_line))
}

// Gives out the mentions in the stretch before the quotation at `next`, and returns those left
// over. One that isn't a citation is given out too, or its quotation would take a citation further
// off.
fn share_out(
  stretch: Stretch,
  quotations: [Quotation],
  edit given: List<Mention?>,
  edit earlier: Antecedents,
  next: Int,
) -> List<Mention> {
  Stretch { text, to, .. } = stretch
  var found = List<Reference>(), left_over = List<Mention>()
  for reference in stretch.references() {
    if is_something_else(stretch, reference) {
      left_over.push(mentions.just(reference))
    } else {
      found.push(reference)
    }
  }

  sorted_out = stretch.sort_out(earlier.read(stretch, stretch.mentions(found)))
  var candidates = copy sorted_out.candidates
  is_for_next = next < given.size
    and candidates.last() is some(last)
    and points_forward(text[last.end..to])
    and not ends_its_sentence(stretch, last)
  if candidates.first() is some(first) and edit given.get(next - 1) is some(previous) {
    (before, rest) = (stretch.text_before(first), text[first.end..to])
    after = if is_for_next and candidates.size == 1 { rest } else { none }
    quoted = quotations[next - 1].text
    is_one_list = first.listed_with.size == candidates.size - 1
    leads_next = is_for_next
      and is_one_list
      and leads_on(before, text[candidates[candidates.size - 1].end..to])
    is_its_own = (is_attached(quoted, before, rest) and not leads_next)
      or points_back(previous is not none, before, after)
    if is_its_own
        and not (turns_elsewhere(before) or ends_in_a_numbered_item(before))
        and not is_in_next_sentence(quoted, before, rest) {
      mention = candidates.remove(0)
      if mention.reading is :other_document and previous is not none {
        left_over.push(mention)
      } else if replace(edit previous, mention) is some(displaced) {
        left_over.push(displaced)
      }
    }
  }

  if is_for_next { given[next] = candidates.pop() }
  left_over + sorted_out.outranked + candidates
}

// The draft with nothing but marks in its quotations, whose brackets and numbers aren't citations.
fn blanked_out(draft: Str, quotations: [Quotation]) -> Text {
  var text = ""
  for quotation in quotations {
    text.add(draft[text.size..quotation.start])
    text.add("\"".repeat(quotation.end - quotation.start))
  }

  text + draft[text.size..]
}

// The uncited quotations that come just before or after the one at `index`, in its sentence.
fn uncited_beside(text: Str, quotations: [Quotation], index: Int) -> List<Text> {
  var found = List<Text>()
  for step in [-1, 1] {
    var at = index + step
    while quotations.get(at) is some(other) and other.reference is none {
      (earlier, later) = (quotations[min(at, at - step)], quotations[max(at, at - step)])
      if has_a_break(text[earlier.end..later.start]) { break }
      found.push(other.text)
      at += step
    }
  }

  found
}

// How many words start in lower case, outside brackets, from one offset of the text to another.
fn count_prose_words(text: Str, clauses: [Clause], from: Int, to: Int) -> Int {
  var prose = ""
  for (at, c) in unicode.char_indices(text[from..to]) {
    is_left_out = c is '–' | '—' or brackets.clause_at(clauses, from + at) is not none
    prose.push_char(if is_left_out { ' ' } else { c })
  }

  unicode.words(prose.replace("--", " ")).count(word => {
    word.char_list().first_where(c => c.is_digit() or unicode.is_letter(c)) is some(first)
      and unicode.is_lower(first)
  })
}

// The days that more than one citation relies on, whether or not those are checked.
fn shared_days(text: Str, clauses: [Clause], days: [DayName], all: [Mention]) -> Set<DayName> {
  var used = Set<DayName>(), shared = Set<DayName>()
  for mention in all {
    if mention.reading is :not_understood {
      shared.extend(
        day_names.days_of_numbers(text, days, mention.start, mention.end, mention.clause)
      )
    }

    day = mention.reference()?.day else continue

    // The 4:1 of "Day 1, 3:2, 4:1" names no day outside brackets, but a reader would give it one.
    heads_a_list = mention.clause is none and mention.listed_with.any(other => other.day is none)
    if heads_a_list or used.has(day) { shared.add(day) }
    used.add(day)
  }

  // The 4/1 of "(Day 1/3/2; 4/1)" isn't read as a citation at all.
  for clause in clauses {
    own = text[clause.start..clause.end]
    if not (own.has('/') and extent.has_a_loose_number(own)) { continue }
    relied_on = day_names.days_of_numbers(text, days, clause.start, clause.end, clause)
    shared.extend(relied_on.filter(day => day.end < clause.start))
  }

  shared
}

fn on_one_line(text: Str) -> Text { text.words().list().join(" ") }

fn shown_whole(draft: Str, mention: Mention, reason: Str) -> (Int, Text) {
  (start, end) = mention.whole()
  written = draft[start..end].trim_start()
  (end - written.size, "{on_one_line(written)} {reason}, so it isn't checked")
}

// Where the mention's warning points to, and what it says.
fn why_unchecked(draft: Str, mention: Mention) -> (Int, Text) {
  match mention.reading {
    :citation(reference) => {
      is_short = reference.short_form is not none
      start = if is_short or reference.style == :slashed {
        reference.opening()
      } else {
        reference.start
      }

      written = on_one_line(draft[start..reference.end()])
      message = if reference.looks_like_a_time() and not is_short {
        "{written} isn't checked. If it's a citation and not a time, write (Tr. {written}) after its quotation"
      } else {
        "{written} goes with no quotation in double quotation marks, so it isn't checked"
      }

      (start, message)
    }
    :other_document => shown_whole(draft, mention, "is taken for another document's page")
    :not_understood => shown_whole(draft, mention, "isn't understood as a citation")
  }
}

// Unless it `reads_days`, no citation has a day.
pub fn read(draft: Str, reads_days: Bool = false) -> Draft {
  var quotations = find_quotations(draft), unchecked = List<Mention>()
  var given = List<Mention?>.filled(quotations.size, none)
  var earlier = Antecedents()
  unquoted = blanked_out(draft, quotations)
  clauses = brackets.find_clauses(unquoted)
  forms = short_forms.find_forms(draft, unquoted, clauses)
  text = short_forms.masked(unquoted, forms)
  days = if reads_days { day_names.find_names(text) } else { [] }
  for next in 0..=quotations.size {
    from = quotations.get(next - 1)?.end else 0
    to = quotations.get(next)?.start else draft.size
    stretch = Stretch { text, clauses, days, forms, from, to }
    unchecked.append(share_out(stretch, quotations, edit given, edit earlier, next))
  }

  shared = shared_days(text, clauses, days, given.filter_map(mention => mention) + unchecked)
    .union(earlier.shared_days)
  for index in 0..given.size {
    mention = given[index] else continue
    quotations[index].reference = mention.reference()
    quotations[index].listed_with = mention.listed_with
    quotations[index].shares_its_day = mention.reference()?.day is some(day) and shared.has(day)
    if mention.reference() is none { unchecked.push(mention) }
  }

  for index in 0..quotations.size {
    reference = quotations[index].reference else continue
    (end, cited_at) = (quotations[index].end, reference.opening())
    quotations[index].cited_as = draft[cited_at..reference.end()]
    quotations[index].repeated_at = earlier.repeats.get(reference.start)
    quotations[index].is_apart_from_its_day = reference.short_form is none
      and reference.day is some(day)
      and not day.leads(text, reference.page_start(text))
    quotations[index].may_cite_another = earlier.doubted.has(reference.start)
    quotations[index].quoted_with = uncited_beside(text, quotations, index)
    quotations[index].has_prose_before_citation =
      end <= cited_at and count_prose_words(text, clauses, end, cited_at) >= min_prose_words
  }

  var reasons = unchecked.map(mention => why_unchecked(draft, mention)).sorted()
  reasons.dedup()
  var warnings = List<Warning>(), file_line = 1, counted_to = 0
  for (start, message) in reasons {
    file_line += draft[counted_to..start].count("\n")
    counted_to = start
    warnings.push(Warning { file_line, message })
  }

  Draft { quotations, warnings }
}
