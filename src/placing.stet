// Reads whether a citation points to the quotation before it or the one after.
import unicode
import ./brackets
import ./dates
import ./documents
import ./marks { Quoted }
import ./mentions { Mention, Stretch }
import ./sentences {
  bare_words, ends_in_brackets, has_a_sentence_end, lead_in_words, min_prose_words,
}

// A quotation, and the mention that goes with it. That may not be a citation of the transcript.
pub data Pairing { quoted: Quoted, mention: Mention? = none }

const closers = ascii_set(")]*_")

const contrast_words: List<Text> = [
  "but", "cf", "compare", "contra", "contrary", "contrast", "unlike", "whereas",
]

// Whether the text between a quotation and a citation turns to other testimony, by a contrast or by
// quoting that in marks of another kind.
pub fn turns_elsewhere(between: Str) -> Bool {
  words = documents.words_in(between)
  words.any(word => contrast_words.has(word))
    or words.join(" ").contains("see also")
    or ["«", "‘", " '"].any(mark => between.contains(mark))
}

// Whether the text ends in a footnote or a paragraph that starts with its number. The "2" of "Day
// 2" may start a line too.
pub fn ends_in_a_numbered_item(text: Str) -> Bool {
  (earlier, some(line)) = text.cut_last('\n') else return false
  bare_words(dates.without_dates(line)).first() is some(first)
    and first.parse_digits(10) is not none
    and not ends_in_brackets(earlier)
    and not bare_words(earlier).last_items(1).any(word => lead_in_words.has(word.lower_ascii()))
}

// Whether a citation is part of the sentence after the quotation's, and not a sentence by itself.
pub fn is_in_next_sentence(quoted: Str, before: Str, after: Str) -> Bool {
  (quoted.bytes.last() is some('.' | '?' | '!') or has_a_sentence_end(before))
    and not ends_in_brackets(before)
    and after.trim_start_chars(ascii_set(" ")).get(0) is some('a'..='z')
}

// Whether this text, which follows a closing bracket and runs up to a quotation, is more of the
// same sentence.
fn carries_on(after: Str) -> Bool {
  rest = after.trim_start_chars(closers).trim_start()
  rest == "(" or rest.get(0) is some('a'..='z' | ',' | ':' | ';')
}

// Whether a citation's brackets come between two sentences, as in "She left. (Id.) He stayed."
fn is_between_sentences(stretch: Stretch, mention: Mention) -> Bool {
  Stretch { text, from, to, .. } = stretch
  clause = mention.clause else return false
  (some(before), some(after)) =
    (text.slice(from, clause.pair), text.slice(clause.end, to)) else return false

  // A line's first word may be the number of an item.
  [_, .., last_word] = unicode.words(before.cut_last('\n').1 else before) else return false
  has_a_full_stop = mention.short_form?.rest is some(:alone(_))
  has_a_sentence_end(last_word)
    and not carries_on(after)
    and (has_a_full_stop or not bare_words(after).is_empty())
}

// Whether a stretch's last citation ends its sentence, where no word of its own shows that. The
// full stop may be inside brackets, or have a footnote's mark after it.
pub fn ends_its_sentence(stretch: Stretch, mention: Mention) -> Bool {
  after = stretch.text[mention.end..stretch.to]
  after.trim_start_chars(closers).get(0) is some('.' | '?' | '!')
    or after.replace(".]", ".)").split_text(".)").list()[1..].any(rest => not carries_on(rest))
    or is_between_sentences(stretch, mention)
}

// Whether a citation is for the quotation after it. `between` is the text up to that.
pub fn points_forward(between: Str) -> Bool {
  rest = between.trim_start_chars(ascii_set(")], \r\n"))
  ends_a_clause =
    between.get(0) is some(')' | ']') and (rest.starts_with(";") or rest.words().first() == "and")
  not (has_a_sentence_end(between) or turns_elsewhere(between) or ends_a_clause)
}

fn only_leads_in(before: Str) -> Bool {
  bare_words(dates.without_dates(before)).all(word => {
    word != "At" and (lead_in_words.has(word.lower_ascii()) or word.parse_digits(10) is not none)
  })
}

// Whether a citation comes straight after a quotation, or is in brackets that open there. `before`
// is the text between the two, and `after` is what follows the citation.
pub fn is_attached(quoted: Str, before: Str, after: Str) -> Bool {
  (gap, inside) = before.cut_in(ascii_set("(["))
  starts_an_item = gap.cut('\n').1 is some(line)
    and (line.has('\n') or ["- ", "* ", "|"].any(bullet => line.trim_start().starts_with(bullet)))
  if quoted.ends_with(";") or before.has(';') or not brackets.stays_open(gap) or starts_an_item {
    return false
  }

  // After a full stop, brackets may hold a sentence of their own.
  if inside is some(text) and bare_words(gap).is_empty() and brackets.stays_open(text) {
    is_prose = bare_words(text).count(word => word[0] is 'a'..='z') >= min_prose_words
    return not (is_prose and has_a_sentence_end(gap))
  }

  // It may start a clause or a line of its own, as in `"…", at 4:3 she denies it`.
  next = after.trim_start_chars(ascii_set(", "))
  starts_a_clause = (quoted.ends_with(",") or before.starts_with(","))
    and bare_words(before).has("at")
    and next.get(0) is some('a'..='z' | 'A'..='Z')
    and next.words().first() != "and"
  starts_a_line = before.has('\n') and next.get(0) is some(':' | 'A'..='Z')
  only_leads_in(before) and not (starts_a_clause or starts_a_line)
}

// Whether a citation that's attached to one quotation is set out to lead the next. `before` and
// `after` are the text on each side of it, as far as those.
pub fn leads_on(before: Str, after: Str) -> Bool {
  rest = after.trim_start_chars(ascii_set(")], \r\n"))
  if rest.starts_with(";") or rest.words().first() == "and" { return false }
  some(beyond) = after.cut_in(ascii_set(")]")).1 else return true
  if not ends_in_brackets(before) { return true }
  (has_no_words, has_no_comma) = (bare_words(beyond).is_empty(), not beyond.starts_with(","))
  if before.has('\n') { has_no_words or has_no_comma } else { has_no_words and has_no_comma }
}

// Whether a citation is for the quotation before it, though it may not be attached. `before` is the
// text since that quotation, and `after` is the text up to the next one, if that might take the
// citation. The quotation `is_cited` if it has already taken one that came before it.
pub fn points_back(is_cited: Bool, before: Str, after: Str?) -> Bool {
  is_on_same_line = not before.has('\n')
  is_bracketed = ends_in_brackets(before)
  follows_at_once = only_leads_in(before)
  if is_cited { return follows_at_once and is_bracketed and is_on_same_line }
  leads_its_line = after is some(text) and not text.has('\n')
  if follows_at_once and (is_on_same_line or is_bracketed or not leads_its_line) { return true }
  not has_a_sentence_end(before)
    and (is_bracketed or after is none or (is_on_same_line and not leads_its_line))
}
