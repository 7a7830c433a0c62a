// Decides whether a quotation is in the transcript, and whether it's cited to the right place.
import ./citation { Citation, Place }
import ./hearing { Hearing, Word }
import ./nearest
import ./references { Cited }
import ./search { Fragment, Passage, Wanted }

pub type Verdict =
  | confirmed(Passage)        // the words are there, on just the lines that are cited
  | corrected(Passage)        // the words are there, but the citation is wrong or isn't exact
  | located(Passage)          // the words are there, and the draft has no citation of them alone
  | doubtful(Passage)         // the words are there, but the citation may be meant for others
  | ambiguous(List<Passage>)  // they're in several places, and the citation doesn't say which
  | spliced(Passage)          // an omission joins the words of different speakers
  | absent

pub spec fn is_faithful(spoken: [Word], fragments: [Fragment], passage: Passage) -> Bool {
  search.appears_in(spoken, fragments, passage)
    and search.keeps_speakers_apart(spoken, fragments, passage.starts)
}

// Whether an omission takes the quotation from one question and its answer to another.
pub fn skips_to_another_exchange(record: Hearing, fragments: [Fragment], passage: Passage) -> Bool {
  for k in 1..fragments.size {
    before = passage.starts[k - 1] + fragments[k - 1].size - 1
    if record.exchange_of(before) != record.exchange_of(passage.starts[k]) { return true }
  }

  false
}

fn shares_a_line(found: Citation, cited: Cited?) -> Bool {
  cited is some(:lines(lines)) and found.first <= lines.last and lines.first <= found.last
}

pub fn shares_a_page(found: Citation, cited: Cited?) -> Bool {
  match cited else return false {
    :lines(lines) => found.first.page <= lines.last.page and lines.first.page <= found.last.page
    :pages(first, last) => found.first.page <= last and first <= found.last.page
  }
}

// Keeps the passages that pass the test, unless none does.
fn prefer(edit passages: List<Passage>, is_better: fn(Passage) -> Bool) {
  better = passages.filter(is_better)
  if not better.is_empty() { passages = better }
}

// A mistaken citation is usually close. But a passage of many pages is close to anything, so those
// that keep to one exchange come first.
fn likeliest(
  record: Hearing,
  fragments: [Fragment],
  cited: Cited?,
  all: [Passage],
) -> List<Passage> {
  claim every passage in result { all.has(passage) }
  claim result.is_empty() == all.is_empty()

  var passages = copy all
  prefer(edit passages, passage => not skips_to_another_exchange(record, fragments, passage))
  prefer(edit passages, passage => shares_a_line(passage.citation(record.words), cited))
  prefer(edit passages, passage => shares_a_page(passage.citation(record.words), cited))
  passages.dedup_by(passage => passage.citation(record.words))
  passages
}

// The passage that the drafter must have meant, if that hides a change of speaker. The faithful
// passages may be mere coincidences, which take their words from different exchanges.
fn hidden_splice(record: Hearing, fragments: [Fragment], faithful: [Passage]) -> Passage? {
  if fragments.size < 2
      or faithful.any(passage => not skips_to_another_exchange(record, fragments, passage)) {
    return none
  }

  search.find_passages(record.words, fragments, Wanted { may_change_speaker: true })
    .filter(
      passage => faithful.is_empty() or not skips_to_another_exchange(record, fragments, passage)
    )
    .min_by(passage => passage.last_word - passage.first_word)
}

fn takes_in_part(cited: Cited, found: Citation) -> Bool {
  if cited is :lines(_) { shares_a_line(found, cited) } else { shares_a_page(found, cited) }
}

// What else the draft has along with a quotation and its citation.
pub data Company {
  citations: List<Cited> = [],      // the others in the same list
  quotations: List<Text> = [],      // those in the same sentence that have no citation
  has_prose_between: Bool = false,  // the sentence goes on between the quotation and its citation
}

// Why a citation may be right, though it doesn't name just the lines of its quotation.
pub table Doubt   | reason: Str {
  one_of_a_list   | "it's one of several, and another points to these words"
  serves_another  | "it also points to another quotation in the sentence"
  not_in_the_copy | "it points to text that this copy lacks"
  nearly_there    | "the cited place has nearly these words"
  serves_the_rest | "it may be for the rest of the sentence"
}

fn points_to(cited: Cited, quotation: Str, spoken: [Word]) -> Bool {
  search.find_passages(spoken, search.fragments_of(quotation))
    .any(passage => takes_in_part(cited, passage.citation(spoken)))
}

fn lines_meant(cited: Cited) -> Citation {
  claim if cited is :lines(lines) { result == lines }

  // A page alone means every line on it, and no other.
  claim if cited is :pages(first, last) {
    every place: Place {
      if place.line >= 1 {
        (result.first <= place <= result.last) == (first <= place.page <= last)
      }
    }
  }

  match cited {
    :lines(lines) => lines
    :pages(first, last) => Citation {
      first: Place { page: first, line: 1 },
      last: Place { page: last, line: Int.max_value() },
    }
  }
}

fn takes_in_all(cited: Cited, found: Citation) -> Bool {
  meant = lines_meant(cited)
  meant.first <= found.first and found.last <= meant.last
}

// The words that are on these lines, wholly or in part.
fn words_on(spoken: [Word], lines: Citation) -> [Word] {
  rest = spoken[spoken.partition_point(word => word.last < lines.first)..]
  rest[..rest.partition_point(word => word.first <= lines.last)]
}

// What an ellipsis passes over isn't quoted.
fn has_a_quoted_word(
  lines: Citation,
  spoken: [Word],
  fragments: [Fragment],
  passage: Passage,
) -> Bool {
  for k, start in passage.starts {
    if not words_on(spoken[start..start + fragments[k].size], lines).is_empty() { return true }
  }

  false
}

// Whether the quotation would be called misquoted, if these were the only words.
fn is_misquoted_from(spoken: [Word], fragments: [Fragment]) -> Bool {
  search.find_passages(spoken, fragments, Wanted { may_change_speaker: true }).is_empty()
    and nearest.closest(spoken, fragments, _ => false) is not none
}

// A citation isn't corrected to the lines of `passage` if there's any doubt.
pub fn doubt_about(
  record: Hearing,
  fragments: [Fragment],
  passage: Passage,
  cited: Cited,
  company: Company,
) -> Doubt? {
  spoken = record.words
  (found, meant) = (passage.citation(spoken), lines_meant(cited))
  if company.citations.any(other => takes_in_part(other, found)) { return :one_of_a_list }
  if company.quotations.any(other => points_to(cited, other, spoken)) { return :serves_another }
  if not takes_in_part(cited, found) and record.lacks_part_of(meant) { return :not_in_the_copy }
  if not has_a_quoted_word(meant, spoken, fragments, passage)
      and is_misquoted_from(words_on(spoken, meant), fragments) {
    return :nearly_there
  }

  if company.has_prose_between { :serves_the_rest } else { none }
}

pub fn judge(
  record: Hearing,
  fragments: [Fragment],
  cited: Cited?,
  company: Company = Company {},
) -> Verdict {
  // Whatever is confirmed or given a citation has its words in order, with each omission marked.
  claim if result is :confirmed(passage)
      | :corrected(passage)
      | :located(passage)
      | :doubtful(passage) {
    is_faithful(record.words, fragments, passage)
  }

  claim if result is :ambiguous(passages) {
    passages.size > 1
      and every passage in passages { is_faithful(record.words, fragments, passage) }
  }

  claim if result is :confirmed(passage) {
    cited is some(:lines(lines)) and search.fills(record.words, passage, lines)
  }

  // A true quotation that's rightly cited is always confirmed, so a right citation is never
  // changed.
  claim if cited is some(:lines(lines)) and result is not :confirmed(_) {
    every passage: Passage {
      not (is_faithful(record.words, fragments, passage)
        and search.fills(record.words, passage, lines))
    }
  }

  // However it's cited, a true quotation is never called misquoted or missing.
  claim if result is :absent {
    every passage: Passage { not is_faithful(record.words, fragments, passage) }
  }

  // Only a citation that the draft has can be corrected, and not one that may be a paraphrase's.
  claim if result is :corrected(_) { cited is not none and not company.has_prose_between }

  spoken = record.words
  if cited is some(:lines(lines)) {
    if search.find_passages(spoken, fragments, Wanted { cited: lines }).first() is some(passage) {
      return :confirmed(passage)
    }
  }

  passages = search.find_passages(spoken, fragments)
  if hidden_splice(record, fragments, passages) is some(splice) { return :spliced(splice) }
  if passages.is_empty() { return :absent }

  likely = likeliest(record, fragments, cited, passages)
  [passage] = likely else return :ambiguous(likely)
  given = cited else return :located(passage)
  match doubt_about(record, fragments, passage, given, company) else return :corrected(passage) {
    :one_of_a_list | :serves_another | :not_in_the_copy => :located(passage)
    :serves_the_rest if takes_in_all(given, passage.citation(spoken)) => :located(passage)
    :serves_the_rest | :nearly_there => :doubtful(passage)
  }
}

// The citation that's given to a quotation is right: if the draft takes it, it's confirmed.
pub proof fn what_is_given_is_confirmed(
  record: Hearing,
  fragments: [Fragment],
  cited: Cited?,
  company: Company,
) {
  claim if judge(record, fragments, cited, company) returns first
      and first is :corrected(passage) | :located(passage) | :doubtful(passage)
      and judge(record, fragments, :lines(passage.citation(record.words)), company) returns second {
    second is :confirmed(_)
  }
}
