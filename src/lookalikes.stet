// Tells a citation from a time of day or a ratio that's written the same way, by how it's set out.
import unicode
import ./brackets
import ./mentions { Stretch }
import ./owners { Owners }
import ./prose { token_at }
import ./references { Reference }
import ./sentences { bare_words, ends_in_brackets, has_a_sentence_end }
import ./vocabulary { lead_in_words, source_words }

const citing_words: List<Text> = ["and", "also", "in", "evidence", "testimony"]

// Whether the last "Tr." or "page" in this text's last line is done with, as in "Tr. 2:4. At".
fn has_moved_on(before: Str) -> Bool {
  var at = before.size - (before.cut_last('\n').1 else before).size
  var start = at
  while at < before.size {
    word = token_at(before, at)
    if source_words.has(word.lower_ascii()) { start = at }
    at += word.size
  }

  since = before[start..]
  cited = references.find_references(since, 0).last()?.cited
  if not brackets.stays_open(since) { return true }

  // In brackets, a full stop may be an abbreviation's, and "at" may bring in one more of a list.
  if has_a_sentence_end(since) { return cited is not none or not ends_in_brackets(before) }
  cited is some(:lines(_)) and bare_words(since).last() == "at" and not ends_in_brackets(before)
}

// Whether something that looks like a time of day is set out as only a citation would be. `before`
// is the text since the last quotation.
fn is_set_out_as_citation(before: Str) -> Bool {
  words = bare_words(before.cut_last('\n').1 else before).map(word => word.lower_ascii())
  words.is_empty()
    or (words.last_items(4).any(word => source_words.has(word)) and not has_moved_on(before))
    or before.trim_end().bytes.last() is some('(' | '[')
    or (ends_in_brackets(before) and words.last_items(2).any(word => word is "day" | "see"))
}

// The same, for one that may start with its day.
fn is_led_as_citation(stretch: Stretch, reference: Reference) -> Bool {
  stretch.leading_day(reference, stretch.from) is some(start)
    and (brackets.clause_at(stretch.clauses, start) is not none
      or is_set_out_as_citation(stretch.text[stretch.from..start]))
}

// The text that may set a reference out as a citation. The "Tr." that masks an "Id." does that only
// for its own places, and not for the time in "Id. at 4, by 10:15".
fn text_leading_to(stretch: Stretch, reference: Reference) -> Str {
  Stretch { text, forms, from, .. } = stretch
  form = forms.get(forms.partition_point(form => form.end <= reference.start) - 1)
  if form is some(last) and last.rest is not :alone(_) and from <= last.start {
    since = text[last.end..reference.start]
    if since.replace("and", "").bytes.any(b => b.is_letter()) { return since }
  }

  text[from..reference.start]
}

// Whether a lone "3:1" is a noun of its sentence, as a ratio or a chart's scale is.
fn is_a_ratio(reference: Reference, before: Str, after: Str) -> Bool {
  (rest, word) = unicode.split_suffix_where(before.trim_end(), unicode.is_letter)
  reference.written.bytes.all(b => b.is_digit() or b == ':')
    and reference.written.has(':')
    and word.bytes.first() is some('a'..='z')
    and not (lead_in_words.has(word) or citing_words.has(word))
    and before[rest.size..].count("\n") < 2
    and not after.trim_start_chars(ascii_set(" :(")).starts_with("\"")
}

pub fn is_a_time_or_ratio(stretch: Stretch, owners: Owners, reference: Reference) -> Bool {
  Stretch { text, from, .. } = stretch
  if not reference.looks_like_a_time() {
    return is_a_ratio(reference, text[from..reference.start], text[reference.end()..])
  }

  not (is_set_out_as_citation(text_leading_to(stretch, reference))
    or is_led_as_citation(stretch, reference)
    or owners.is_straight_after_an_abbreviation(reference))
}
