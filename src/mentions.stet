// Reads each of a draft's references as a citation of this transcript, another document's place, or
// one that isn't understood. Only the first kind may be corrected.
import ./brackets { Clause }
import ./day_names { DayName }
import ./extent
import ./owners { Owners }
import ./references { Reference, Target }
import ./sentences { words_in }
import ./short_forms { ShortForm }
import ./vocabulary { transcript_names }

pub type Reading = citation(Reference) | other_document | not_understood

// Something in a draft that points to a page. It fills the bytes from `start` to `end`.
pub data Mention {
  reading: Reading,
  start: Int,
  end: Int,
  clause: Clause?,
  listed_with: List<Target> = [],
  short_form: ShortForm? = none,
}

// The part of a draft between two quotations. `text` is the whole draft with its quotations blanked
// out and its short forms masked, `clauses` are all that it has in brackets, `days` are all the
// days that it names, and `forms` are all its short forms.
pub data Stretch {
  text: Str,
  clauses: [Clause],
  days: [DayName],
  forms: [ShortForm],
  from: Int,
  to: Int,
}

// Its references in order, each with its day.
pub fn Stretch.references(self) -> List<Reference> {
  var found = references.find_references(@text[..@to], @from, @days)
  for edit reference in found {
    clause = brackets.clause_at(@clauses, reference.start)
    reference.day = day_names.day_at(@text, @days, reference.page_start(@text), clause)
  }

  found
}

pub fn Stretch.has_a_short_form_at(self, at: Int) -> Bool {
  @forms.get(@forms.partition_point(form => form.start < at))?.start == at
}

// Where the reference's day starts, if that leads it and isn't before the offset `from`.
pub fn Stretch.leading_day(self, reference: Reference, from: Int) -> Int? {
  day = try reference.day
  if from <= day.start and day.leads(@text, reference.page_start(@text)) { day.start } else { none }
}

// The text before a mention, in which its day reads the same with a space or without.
pub fn Stretch.text_before(self, mention: Mention) -> Text {
  if mention.reference()?.day is some(day) and @from <= day.start and day.end <= mention.start {
    "{@text[@from..day.start]}Day {day.digits} {@text[day.end..mention.start]}"
  } else {
    @text[@from..mention.start]
  }
}

pub fn just(reference: Reference) -> Mention {
  Mention {
    reading: :citation(reference),
    start: reference.start,
    end: reference.end(),
    clause: none,
  }
}

pub fn Mention.reference(self) -> Reference? {
  if @reading is :citation(reference) { reference } else { none }
}

// Where it starts and ends, with the rest of its clause and the full stop of its "Id."
pub fn Mention.whole(self) -> (Int, Int) {
  end = max(@end, @short_form?.word_end() else @end)
  (min(@clause?.start else @start, @start), max(@clause?.end else @end, end))
}

fn Stretch.whole_clause(self, clause: Clause, reading: Reading) -> Mention {
  Mention { reading, start: max(clause.start, @from), end: min(clause.end, @to), clause }
}

// Whether some other number in its clause may be the line of a page that has none. It can't be if
// the brackets cite this transcript by page and line, or if it's part of another document's place.
fn Stretch.may_have_a_line(
  self,
  owners: Owners,
  page: Reference,
  own: Clause,
  with_lines: [Reference],
) -> Bool {
  if not extent.has_a_loose_number(@text[page.end()..own.end]) { return false }
  var end = own.end
  for other in with_lines[with_lines.partition_point(other => other.start < own.pair)..] {
    clause = brackets.clause_at(@clauses, other.start)
    if clause?.pair != own.pair { break }
    if owners.span_with_document(other, @from, clause) is none { return false }
    if other.start >= page.end() { end = min(end, other.start) }
  }

  extent.has_a_loose_number(@text[page.end()..end])
}

// `from` is where the last mention ended. `with_lines` are the references by page and line.
fn Stretch.mention_of(
  self,
  owners: Owners,
  reference: Reference,
  from: Int,
  with_lines: [Reference],
) -> Mention {
  clause = brackets.clause_at(@clauses, reference.start)
  if clause is some(own) and owners.is_anothers_page(reference, own) {
    return @whole_clause(own, :other_document)
  }

  lead = reference.lead(@text)
  end = extent.end_of(@text[..@to], reference, clause is not none)
  var lines_before: Int? = none
  if reference.cited is :pages(_, _) {
    if clause is some(own) and @may_have_a_line(owners, reference, own, with_lines) {
      return @whole_clause(own, :not_understood)
    }

    lines_before = extent.lines_before(@text, from, lead)
  }

  day_start = @leading_day(reference, from)
  if end != reference.end() or lines_before is not none {
    return Mention {
      reading: :not_understood,
      start: day_start else lines_before else lead,
      end,
      clause,
    }
  }

  if owners.span_with_document(reference, from, clause) is some((start, name_end)) {
    return Mention { reading: :other_document, start, end: name_end, clause }
  }

  Mention { ..just(reference), start: day_start else reference.start, clause }
}

// The clauses that cite the transcript in a form that has no reference, as "Tr. Day 2, 4/3" does.
fn Stretch.unread_clauses(self, found: [Reference]) -> List<Mention> {
  first = @clauses.partition_point(clause => clause.start < @from)
  last = @clauses.partition_point(clause => clause.end <= @to)
  @clauses[first..max(first, last)]
    .filter(clause => {
      text = @text[clause.start..clause.end]
      words_in(text).first() is some(word)
        and transcript_names.has(word)
        and not found.any(reference => clause.start <= reference.start < clause.end)
        and extent.has_a_loose_number(text)
    })
    .map(clause => @whole_clause(clause, :not_understood))
}

// Whether two mentions are given together, as sources for the same words.
fn Stretch.stand_together(self, first: Mention, second: Mention) -> Bool {
  (some(a), some(b)) = (first.clause, second.clause) else {
    is_list = @text.slice(first.end, second.start)?.trim() is some("," | "and")
    return is_list and first.rank() == second.rank()
  }

  is_further_reading =
    words_in(@text[b.start..b.end]).any(word => word is "also" | "cf" | "but" | "compare")
  if first.reading is :not_understood and is_further_reading { return false }
  is_next_pair = a.end < b.pair and @text[a.end + 1..b.pair] is "" | " "
  a.pair == b.pair or (is_next_pair and (first.reference() is none or second.reference() is none))
}

// Of mentions that stand together, only those of the highest rank can be a quotation's citation.
fn Mention.rank(self) -> Int {
  match @reference()?.cited else return 0 {
    :pages(_, _) => 1
    :lines(_) => 2
  }
}

// Whether this is the "2" of "Tr. 2 at 4:3", which needs no warning.
fn Mention.is_volume_of(self, other: Mention) -> Bool {
  @reference()?.style == :numeric and @clause == other.clause and @start < other.start
}

// The mentions that might go with a quotation, and those that can't.
pub data Mentions { candidates: List<Mention> = [], set_aside: List<Mention> = [] }

// The candidates take up the room of those that give way, so nothing comes between them and their
// quotation.
fn Mentions.add_group(edit self, group: [Mention]) {
  best = group.max_by(mention => mention.rank()) else return
  var kept = group.filter(mention => mention.rank() == best.rank())
  for mention in group {
    if mention.rank() < best.rank() and not kept.any(other => mention.is_volume_of(other)) {
      @set_aside.push(mention)
    }
  }

  // Only the first or the last can be next to a quotation.
  last = kept.size - 1
  kept[0].start = group[0].start
  kept[0].listed_with = kept[1..].filter_map(mention => mention.reference()?.target())
  kept[last].end = group[group.size - 1].end
  kept[last].listed_with = kept[..last].filter_map(mention => mention.reference()?.target())
  @candidates.append(kept)
}

// Whether a later reference is just part of this mention.
fn Mention.takes_in(self, owners: Owners, reference: Reference) -> Bool {
  reference.start < @end
    and (@reading is :not_understood or owners.is_a_time_in_another(reference, @start))
}

// Whether the reference ends a range that the mention starts, as in "Day 2/4/3 to Day 2/5/2".
fn Stretch.ends_range_of(self, mention: Mention, reference: Reference) -> Bool {
  mention.reading is not :other_document
    and @leading_day(reference, mention.end) is some(start)
    and extent.is_range_link(@text[mention.end..start])
}

// Its mentions in order, without its short forms. `found` are its references, in order.
pub fn Stretch.mentions(self, owners: Owners, found: [Reference]) -> List<Mention> {
  with_lines = found
    .filter(reference => reference.cited is :lines(_))
    .filter(reference => extent.end_of(@text[..@to], reference, true) == reference.end())
  var all = List<Mention>()
  for reference in found {
    if all.last() is some(last) and last.takes_in(owners, reference) { continue }
    mention = @mention_of(owners, reference, all.last()?.end else @from, with_lines)
    if edit all.last() is some(last) and @ends_range_of(last, reference) {
      (last.reading, last.end) = (:not_understood, mention.end)
    } else {
      all.push(mention)
    }
  }

  (all + @unread_clauses(found)).sorted_by(mention => mention.start)
}

pub fn Stretch.sort_out(self, all: [Mention]) -> Mentions {
  var sorted_out = Mentions {}, first = 0
  for next in 1..=all.size {
    if next < all.size and @stand_together(all[next - 1], all[next]) { continue }
    sorted_out.add_group(all[first..next])
    first = next
  }

  sorted_out
}
