// Decides which of a draft's references cite this transcript. Only those may be corrected.
import unicode
import ./brackets { Clause }
import ./references { Reference }

pub type Reading = citation(Reference) | other_document

// Something in a draft that points to a page. It fills the bytes from `start` to `end`.
pub data Mention { reading: Reading, start: Int, end: Int, clause: Clause? }

// The part of a draft between two quotations. `text` is the whole draft with its quotations blanked
// out, and `clauses` are all that it has in brackets.
pub data Stretch { text: Str, clauses: [Clause], from: Int, to: Int }

pub fn just(reference: Reference) -> Mention {
  Mention {
    reading: :citation(reference),
    start: reference.start,
    end: reference.end(),
    clause: none,
  }
}

pub fn Mention.reference(self) -> Reference? {
  if @reading is :citation(reference) { reference } else { none }
}

// Where it starts and ends, with the rest of its clause.
pub fn Mention.whole(self) -> (Int, Int) {
  (min(@clause?.start else @start, @start), max(@clause?.end else @end, @end))
}

fn words_in(text: Str) -> List<Text> {
  unicode
    .split_where(text, c => not unicode.is_letter(c))
    .filter(word => not word.is_empty())
    .map(word => word.lower_ascii())
}

// Whether the words before a page, in its clause, name something other than the transcript.
fn names_another_document(before: Str) -> Bool {
  words = words_in(before)
  not words.is_empty() and not words.any(word => word is "tr" | "transcript" | "day")
}

fn Stretch.whole_clause(self, clause: Clause, reading: Reading) -> Mention {
  Mention { reading, start: max(clause.start, @from), end: min(clause.end, @to), clause }
}

fn Stretch.mention_of(self, reference: Reference) -> Mention {
  clause = brackets.clause_at(@clauses, reference.start)
  if reference.cited is :pages(_, _)
      and clause is some(own)
      and names_another_document(@text[own.start..reference.start]) {
    return @whole_clause(own, :other_document)
  }

  Mention { ..just(reference), clause }
}

// Whether two mentions are given together, as sources for the same words.
fn Stretch.stand_together(self, first: Mention, second: Mention) -> Bool {
  (some(a), some(b)) = (first.clause, second.clause) else return false
  is_next_pair = a.end < b.pair and @text[a.end + 1..b.pair] is "" | " "
  a.pair == b.pair or (is_next_pair and (first.reference() is none or second.reference() is none))
}

// Of mentions that stand together, only those of the highest rank can be a quotation's citation.
fn Mention.rank(self) -> Int {
  match @reference()?.cited else return 0 {
    :pages(_, _) => 1
    :lines(_) => 2
  }
}

// Whether this is the "2" of "Tr. 2 at 4:3", which needs no warning.
fn Mention.is_volume_of(self, other: Mention) -> Bool {
  @reference()?.style == :numeric and @clause == other.clause and @start < other.start
}

// The mentions that might go with a quotation, and those that give way to them.
pub data Mentions { candidates: List<Mention> = [], outranked: List<Mention> = [] }

// The candidates take up the room of those that give way, so nothing comes between them and their
// quotation.
fn Mentions.add_group(edit self, group: [Mention]) {
  best = group.max_by(mention => mention.rank()) else return
  var kept = group.filter(mention => mention.rank() == best.rank())
  for mention in group {
    if mention.rank() < best.rank() and not kept.any(other => mention.is_volume_of(other)) {
      @outranked.push(mention)
    }
  }

  kept[0].start = group[0].start
  kept[kept.size - 1].end = group[group.size - 1].end
  @candidates.append(kept)
}

// `found` are the references in the stretch, in order.
pub fn Stretch.mentions(self, found: [Reference]) -> Mentions {
  var all = List<Mention>()
  for reference in found {
    // After another document's page, as in "Logbook, p. 7, 10:15", what looks like a time is one.
    if all.last() is some(last)
        and reference.start < last.end
        and reference.looks_like_a_time()
        and names_another_document(@text[last.start..reference.start]) {
      continue
    }

    all.push(@mention_of(reference))
  }

  var sorted_out = Mentions {}, first = 0
  for next in 1..=all.size {
    if next < all.size and @stand_together(all[next - 1], all[next]) { continue }
    sorted_out.add_group(all[first..next])
    first = next
  }

  sorted_out
}
