// Decides whose a place is. It's this transcript's unless a rule here gives it to another document.
// documents.stet recognizes the names that the rules look for.
//
// - A place in full is tried by `is_anothers_page`, and if it's understood, by
//   `span_with_document`.
// - An "Id." is tried by `follows_an_abbreviation` and `end_of_name_after`. Failing those, it's
//   whoever's the citation before it is, as antecedents.stet works out.
// - What looks like a time is tried by `is_straight_after_an_abbreviation`.
// - Brackets in which nothing was read are tried by `cites_another_unread`.
import unicode
import ./brackets { Clause }
import ./documents
import ./mentions { Stretch }
import ./references { Reference }
import ./sentences { bare_words }

// A stretch's text has "Tr." for an "Id." that leads to a place, and most rules count it as one.
// But an "Id." mustn't excuse an abbreviation, as in "(Berg Decl., id. at 6:2)", or complete a name
// such as "Dep. Tr." So those two rules read the same bytes `as_written`.
pub data Owners { stretch: Stretch, as_written: Str }

// In brackets, any words make a page with no line another document's, as in "(Log, p. 6)", unless
// one of them means the transcript.
pub fn Owners.is_anothers_page(self, reference: Reference, own: Clause) -> Bool {
  reference.cited is :pages(_, _)
    and documents.names_another(@stretch.text[own.start..reference.start])
}

// If another document is named with the reference, where the two start and end. A name before it is
// looked for from the offset `from`.
pub fn Owners.span_with_document(
  self,
  reference: Reference,
  from: Int,
  clause: Clause?,
) -> (Int, Int)? {
  lead = reference.lead(@stretch.text)

  // An "Id." is tried by its own rules. After "Dep.", its "Tr." would pass for a deposition's here.
  if @stretch.has_a_short_form_at(lead) { return none }
  if documents.means_the_transcript(@stretch.text, lead) { return none }
  start = @start_of_name_before(reference, min(from, lead), lead, clause)
  end = @end_of_name_after(reference.end())
  if start is none and end is none { none } else { (start else lead, end else reference.end()) }
}

// A kind of document may come just before the reference's `lead`, as in "Report at 6:2". In
// brackets, a kind or an abbreviation may be anywhere earlier in the clause, which is then its
// name.
fn Owners.start_of_name_before(
  self,
  reference: Reference,
  from: Int,
  lead: Int,
  clause: Clause?,
) -> Int? {
  may_be_lower_case = reference.cited is :pages(_, _)
  if documents.named_at_end(@as_written[from..lead], may_be_lower_case) is some(offset) {
    return from + offset
  }

  own = try clause
  is_named = documents.names_a_kind_last(@stretch.text[own.start..lead])
    or @follows_an_abbreviation(reference.start)
  if is_named { max(own.start, from) } else { none }
}

// Where the name ends, if the place that ends at this offset is "of" another document.
pub fn Owners.end_of_name_after(self, at: Int) -> Int? {
  at + (try documents.named_at_start(@stretch.text[at..@stretch.to]))
}

// Whether an abbreviation in its brackets makes the place at this offset another document's.
pub fn Owners.follows_an_abbreviation(self, at: Int) -> Bool {
  brackets.clause_at(@stretch.clauses, at) is some(own)
    and documents.abbreviates_another(@as_written[own.start..at])
}

// What looks like a time is another document's place only if no more than "at" parts it from the
// abbreviation. So it is in "(Decl. at 6:12)", but not in "(Lt. Dahl called at 10:15)".
pub fn Owners.is_straight_after_an_abbreviation(self, reference: Reference) -> Bool {
  before = @stretch.text[@stretch.from..reference.start]
  (rest, links) = unicode.split_suffix_where(before, c => c != '.' and not c.is_digit())
  rest.ends_with(".")
    and bare_words(links) is [] | ["at"]
    and @follows_an_abbreviation(reference.start)
}

// After another document's page, as in "Logbook, p. 7, 10:15", what looks like a time is one. That
// page's mention starts at the offset `from`.
pub fn Owners.is_a_time_in_another(self, reference: Reference, from: Int) -> Bool {
  reference.looks_like_a_time() and documents.names_another(@stretch.text[from..reference.start])
}

// Whether a clause that has no mention still cites another document. "Exhibit C-12" does, and so
// does "Decl. of Berg, 6:12", whose place was taken for a time.
pub fn cites_another_unread(clause: Str) -> Bool {
  documents.has_a_kind(clause)
    or (references.find_references(clause, 0).last() is some(place)
      and documents.abbreviates_another(clause[..place.start]))
}
