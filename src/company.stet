// Finds what else a draft has along with a quotation and its citation. Any of it may be a reason to
// leave the citation as it's written.
import unicode
import ./antecedents { Antecedents }
import ./brackets { Clause }
import ./day_names { DayName }
import ./extent
import ./mentions { Mention }
import ./placing { Pairing }
import ./references { Reference, Target }
import ./sentences

pub data Company {
  listed_with: List<Target> = [],  // the other citations in the same list
  quoted_with: List<Text> = [],  // the quotations in the same sentence that have no citation
  has_prose_before_citation: Bool = false,  // the sentence goes on after the quotation
  shares_its_day: Bool = false,  // the citation's "Day 2" is another citation's too
  is_apart_from_its_day: Bool = false,  // or may be no part of it, as in "day 2 of the trip, 4:3"
  repeated_at: Int? = none,  // where an "Id." relies on the citation's pages and lines
  may_cite_another: Bool = false,  // it's an "Id." that may refer back to another document
}

// A draft whose mentions have all been given out. Its `text` is that of its stretches.
pub data Surroundings {
  text: Str,
  clauses: [Clause],
  quotations: [Pairing],
  shared_days: Set<DayName>,
  antecedents: Antecedents,
}

// The company of the quotation at `index`, whose citation is `reference`.
pub fn Surroundings.company_of(self, index: Int, reference: Reference) -> Company {
  claim if reference.referral is not none and reference.day is not none { result.shares_its_day }

  Pairing { quoted, mention } = @quotations[index]
  (cited_at, refers_back) = (reference.opening(), reference.referral is not none)
  Company {
    listed_with: mention?.listed_with else [],
    quoted_with: @uncited_beside(index),
    has_prose_before_citation: quoted.end <= cited_at
      and count_prose_words(@text, @clauses, quoted.end, cited_at) >= sentences.min_prose_words,
    shares_its_day: reference.day is some(day) and (refers_back or @shared_days.has(day)),
    is_apart_from_its_day: not refers_back
      and reference.day is some(day)
      and not day.leads(@text, reference.page_start(@text)),
    repeated_at: @antecedents.repeats.get(reference.start),
    may_cite_another: @antecedents.doubted.has(reference.start),
  }
}

// The uncited quotations that come just before or after the one at `index`, in its sentence.
fn Surroundings.uncited_beside(self, index: Int) -> List<Text> {
  var found = List<Text>()
  for step in [-1, 1] {
    var at = index + step
    while @quotations.get(at) is some(other) and other.mention?.reference() is none {
      (earlier, later) = (@quotations[min(at, at - step)], @quotations[max(at, at - step)])
      if sentences.has_a_sentence_end(@text[earlier.quoted.end..later.quoted.start]) { break }
      found.push(other.quoted.text)
      at += step
    }
  }

  found
}

// How many words start in lower case, outside brackets, from one offset of the text to another.
fn count_prose_words(text: Str, clauses: [Clause], from: Int, to: Int) -> Int {
  var prose = ""
  for (at, c) in unicode.char_indices(text[from..to]) {
    is_left_out = c is '–' | '—' or brackets.clause_at(clauses, from + at) is not none
    prose.push_char(if is_left_out { ' ' } else { c })
  }

  unicode.words(prose.replace("--", " ")).count(word => {
    word.char_list().first_where(c => c.is_digit() or unicode.is_letter(c)) is some(first)
      and unicode.is_lower(first)
  })
}

// The days that more than one citation relies on, whether or not those are checked.
pub fn shared_days(text: Str, clauses: [Clause], days: [DayName], all: [Mention]) -> Set<DayName> {
  var used = Set<DayName>(), shared = Set<DayName>()
  for mention in all {
    if mention.reading is :not_understood {
      shared.extend(
        day_names.days_of_numbers(text, days, mention.start, mention.end, mention.clause)
      )
    }

    day = mention.reference()?.day else continue

    // The 4:1 of "Day 1, 3:2, 4:1" names no day outside brackets, but a reader would give it one.
    heads_a_list = mention.clause is none and mention.listed_with.any(other => other.day is none)
    if heads_a_list or used.has(day) { shared.add(day) }
    used.add(day)
  }

  // The 4/1 of "(Day 1/3/2; 4/1)" isn't read as a citation at all.
  for clause in clauses {
    own = text[clause.start..clause.end]
    if not (own.has('/') and extent.has_a_loose_number(own)) { continue }
    relied_on = day_names.days_of_numbers(text, days, clause.start, clause.end, clause)
    shared.extend(relied_on.filter(day => day.end < clause.start))
  }

  shared
}
