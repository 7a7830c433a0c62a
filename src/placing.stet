// Decides which quotation a citation goes with. Of the mentions between two quotations, only the
// first can go with the one before, and only the last with the one after. The one before has first
// choice, by `Follower.goes_back`. The one after takes what's left, by `reaches_next_quotation`.
import unicode
import ./brackets
import ./dates
import ./marks { Quoted }
import ./mentions { Mention, Stretch }
import ./sentences { bare_words, ends_in_brackets, has_a_sentence_end, min_prose_words, words_in }
import ./vocabulary { lead_in_words }

const closers = ascii_set(")]*_")

const contrast_words: List<Text> = [
  "but", "cf", "compare", "contra", "contrary", "contrast", "unlike", "whereas",
]

// A quotation, and the mention that goes with it. That needn't be a citation of the transcript, or
// the quotation would take one from further off.
pub data Pairing { quoted: Quoted, mention: Mention? = none }

// Gives out the `candidates` of the stretch before the quotation at `next`, and returns the
// mentions that are left with no quotation.
pub fn share_out(
  stretch: Stretch,
  take candidates: List<Mention>,
  edit quotations: List<Pairing>,
  next: Int,
) -> List<Mention> {
  is_last_wanted = next < quotations.size
    and candidates.last() is some(last)
    and reaches_next_quotation(stretch, last)
  var left_over = List<Mention>()
  if not candidates.is_empty()
      and edit quotations.get(next - 1) is some(previous)
      and Follower(stretch, previous, candidates, is_last_wanted).goes_back() {
    if previous.offer(candidates.remove(0)) is some(loser) { left_over.push(loser) }
  }

  if is_last_wanted { quotations[next].mention = candidates.pop() }
  left_over + candidates
}

// Takes a mention in place of any earlier one, unless it's another document's. Returns the loser.
fn Pairing.offer(edit self, take mention: Mention) -> Mention? {
  if mention.reading is :other_document and @mention is not none { return mention }
  replace(edit @mention, mention)
}

// Whether a stretch's last mention is in the same sentence and clause as the quotation after it.
fn reaches_next_quotation(stretch: Stretch, mention: Mention) -> Bool {
  until_next = stretch.text[mention.end..stretch.to]
  ends_its_clause = until_next.get(0) is some(')' | ']') and starts_another_clause(until_next)
  not (has_a_sentence_end(until_next)
    or has_a_covered_full_stop(until_next)
    or is_between_sentences(stretch, mention)
    or ends_its_clause
    or turns_elsewhere(until_next))
}

// Whether the text after a citation goes on with a semicolon or "and", once its brackets close.
fn starts_another_clause(text: Str) -> Bool {
  rest = text.trim_start_chars(ascii_set(")], \r\n"))
  rest.starts_with(";") or rest.words().first() == "and"
}

// Whether the text after a citation has a full stop that isn't last in its word, so that
// `has_a_sentence_end` misses it. A bracket or a footnote's mark follows, as in ".)" and ".[1]".
fn has_a_covered_full_stop(text: Str) -> Bool {
  text.trim_start_chars(closers).get(0) is some('.' | '?' | '!')
    or text.replace(".]", ".)").split_text(".)").list()[1..].any(rest => not carries_on(rest))
}

// Whether the text from a closing bracket to a quotation is more of the same sentence.
fn carries_on(text: Str) -> Bool {
  rest = text.trim_start_chars(closers).trim_start()
  rest == "(" or rest.get(0) is some('a'..='z' | ',' | ':' | ';')
}

// Whether a citation's brackets come between two sentences, as in "She left. (Id.) He stayed."
fn is_between_sentences(stretch: Stretch, mention: Mention) -> Bool {
  Stretch { text, from, to, .. } = stretch
  clause = mention.clause else return false
  (some(before), some(after)) =
    (text.slice(from, clause.pair), text.slice(clause.end, to)) else return false

  // A line's first word may be the number of an item.
  [_, .., last_word] = unicode.words(before.cut_last('\n').1 else before) else return false
  has_a_full_stop = mention.short_form?.rest is some(:alone(_))
  has_a_sentence_end(last_word)
    and not carries_on(after)
    and (has_a_full_stop or not bare_words(after).is_empty())
}

// Whether the text between a quotation and a citation turns to other testimony, by a contrast or by
// quoting that in marks of another kind.
fn turns_elsewhere(between: Str) -> Bool {
  words = words_in(between)
  words.any(word => contrast_words.has(word))
    or words.join(" ").contains("see also")
    or ["«", "‘", " '"].any(mark => between.contains(mark))
}

// The first mention after a quotation, as the text around it shows it.
data Follower {
  quoted: Str,            // the quotation's words
  has_a_rival: Bool,      // the quotation has already taken a mention that comes before it
  since_quotation: Text,  // from the quotation to this mention
  until_next: Str,        // from this mention to the next quotation, or the draft's end
  is_wanted: Bool,        // the next quotation would take this mention
  // The text from the end of this mention's list, if the next quotation would take the list's last.
  after_wanted_list: Str?,
}

fn Follower.new(
  stretch: Stretch,
  previous: Pairing,
  candidates: [Mention],
  is_last_wanted: Bool,
) -> Follower {
  from stretch, previous

  (first, last) = (candidates[0], candidates[candidates.size - 1])
  is_list_wanted = is_last_wanted and first.listed_with.size == candidates.size - 1
  Follower {
    quoted: previous.quoted.text,
    has_a_rival: previous.mention is not none,
    since_quotation: stretch.text_before(first),
    until_next: stretch.text[first.end..stretch.to],
    is_wanted: is_last_wanted and candidates.size == 1,
    after_wanted_list: if is_list_wanted { stretch.text[last.end..stretch.to] } else { none },
  }
}

// Whether it goes with the quotation before it. Being cut off wins over any tie. It's only asked
// second because it reads all the text in between.
fn Follower.goes_back(self) -> Bool { @is_tied_to_quotation() and not @is_cut_off() }

// Whether the draft has moved on since the quotation, as in `"…" (but see Tr. 4:3)`.
fn Follower.is_cut_off(self) -> Bool {
  turns_elsewhere(@since_quotation) or @is_in_a_numbered_item() or @is_in_next_sentence()
}

// The first of these rules that applies decides.
fn Follower.is_tied_to_quotation(self) -> Bool {
  // 1. It is if it's set against the quotation, as in `"…" (Berg, Tr. 4:3)`. That holds even
  //    against a rival, but not if it may be meant to lead the next quotation.
  if @is_set_against_quotation() and not @is_set_to_lead_next() { return true }

  // 2. Otherwise it only displaces a rival from brackets on the same line, as in `"…" (4:3) "…"`.
  is_on_same_line = not @since_quotation.has('\n')
  is_bracketed = ends_in_brackets(@since_quotation)
  if @has_a_rival {
    return is_on_same_line and is_bracketed and @is_only_led_in()
  }

  // 3. With no rival, it is if nothing is said in between, as in `"…"; see Tr. 4:3`, unless it
  //    starts the next quotation's line.
  is_on_next_ones_line = @is_wanted and not @until_next.has('\n')
  if (is_on_same_line or is_bracketed or not is_on_next_ones_line) and @is_only_led_in() {
    return true
  }

  // 4. After other words, it has to be in the quotation's sentence, as in `"…", she said at 4:3`.
  //    If the next quotation would take it, it also needs brackets, or a line with only the first.
  not has_a_sentence_end(@since_quotation)
    and (not @is_wanted or is_bracketed or (is_on_same_line and not is_on_next_ones_line))
}

// Whether it's in a footnote or a paragraph that starts with its number. The "2" of "Day 2" may
// start a line too.
fn Follower.is_in_a_numbered_item(self) -> Bool {
  (earlier, some(line)) = @since_quotation.cut_last('\n') else return false
  bare_words(dates.without_dates(line)).first() is some(first)
    and first.parse_digits(10) is not none
    and not ends_in_brackets(earlier)
    and not bare_words(earlier).last_items(1).any(word => lead_in_words.has(word.lower_ascii()))
}

// Whether it's part of the sentence after the quotation's, and not a sentence by itself.
fn Follower.is_in_next_sentence(self) -> Bool {
  @until_next.trim_start_chars(ascii_set(" ")).get(0) is some('a'..='z')
    and not ends_in_brackets(@since_quotation)
    and (@quoted.bytes.last() is some('.' | '?' | '!') or has_a_sentence_end(@since_quotation))
}

// Whether only punctuation, numbers, dates and words such as "see" and "Tr." come before it.
fn Follower.is_only_led_in(self) -> Bool {
  bare_words(dates.without_dates(@since_quotation)).all(word => {
    word != "At" and (lead_in_words.has(word.lower_ascii()) or word.parse_digits(10) is not none)
  })
}

// Whether it's in brackets that open at the quotation, or else is only led in and starts nothing of
// its own.
fn Follower.is_set_against_quotation(self) -> Bool {
  (gap, inside) = @since_quotation.cut_in(ascii_set("(["))
  starts_an_item = gap.cut('\n').1 is some(line)
    and (line.has('\n') or ["- ", "* ", "|"].any(bullet => line.trim_start().starts_with(bullet)))
  follows_a_semicolon = @quoted.ends_with(";") or @since_quotation.has(';')
  if follows_a_semicolon or not brackets.stays_open(gap) or starts_an_item { return false }

  // After a full stop, brackets may hold a sentence of their own.
  if inside is some(text) and bare_words(gap).is_empty() and brackets.stays_open(text) {
    is_prose = bare_words(text).count(word => word[0] is 'a'..='z') >= min_prose_words
    return not (is_prose and has_a_sentence_end(gap))
  }

  // It may start a clause or a line of its own, as in `"…", at 4:3 she denies it`.
  next = @until_next.trim_start_chars(ascii_set(", "))
  starts_a_clause = (@quoted.ends_with(",") or @since_quotation.starts_with(","))
    and bare_words(@since_quotation).has("at")
    and next.get(0) is some('a'..='z' | 'A'..='Z')
    and next.words().first() != "and"
  starts_a_line = @since_quotation.has('\n') and next.get(0) is some(':' | 'A'..='Z')
  @is_only_led_in() and not (starts_a_clause or starts_a_line)
}

// Whether its list doesn't merely reach the next quotation, but is set out as that one's opening,
// as in `"…", at 3:4 "…"`. Words or a comma after its brackets part it from that quotation, and
// if it starts a line, it takes both.
fn Follower.is_set_to_lead_next(self) -> Bool {
  after_list = @after_wanted_list else return false
  if starts_another_clause(after_list) { return false }
  some(beyond) = after_list.cut_in(ascii_set(")]")).1 else return true
  if not ends_in_brackets(@since_quotation) { return true }
  (has_words, has_a_comma) = (not bare_words(beyond).is_empty(), beyond.starts_with(","))
  if @since_quotation.has('\n') {
    not (has_words and has_a_comma)
  } else {
    not (has_words or has_a_comma)
  }
}
