// Finds the passage that a misquotation was most likely taken from, and says how they differ.
import diff
import ./excerpt { Span }
import ./hearing { Word }
import ./search { Fragment, QuotedWord }

// A changed word, an added word and an unmarked omission each count as one slip. An omission costs
// a little more for each word, so that a whole interruption can be left out but not a whole page.
const slip_cost = 100
const omitted_word_cost = 2

// The cheapest way found to turn some of the quotation into a passage that starts at `start`.
data Alignment { cost: Int, start: Int }

fn Alignment.plus(self, cost: Int) -> Alignment { Alignment { cost: @cost + cost, start: @start } }

fn cheaper(a: Alignment, b: Alignment) -> Alignment {
  if b.cost < a.cost { b } else { a }
}

// A quotation's words in one list, and whether an omission is marked after each.
data Quoted { words: List<QuotedWord>, is_before_ellipsis: List<Bool> }

fn flatten(fragments: [Fragment]) -> Quoted {
  var quoted = Quoted { words: [], is_before_ellipsis: [] }
  for k, fragment in fragments {
    for i, word in fragment {
      quoted.words.push(word)
      quoted.is_before_ellipsis.push(i == fragment.size - 1 and k < fragments.size - 1)
    }
  }

  quoted
}

// A passage that's like a quotation. The lower its `cost`, the closer it is.
pub data Likeness { span: Span, cost: Int }

// The closest passage, if slips account for at most half of the quotation's words. Of equally close
// ones, it's one that `is_cited`, or else the first.
pub fn closest(spoken: [Word], fragments: [Fragment], is_cited: fn(Span) -> Bool) -> Likeness? {
  quoted = flatten(fragments)
  size = quoted.words.size
  if size < 3 { return none }

  // For each count of quoted words, the best alignment that ends at the current spoken word, and
  // the best one that ends by omitting that word.
  var best = List.filled_by(size + 1, count => Alignment { cost: count * slip_cost, start: 0 })
  var omitting = best.map(alignment => alignment.plus(slip_cost))
  var found: Span? = none, found_cost = size / 2 * slip_cost + slip_cost / 2
  for at, word in spoken {
    var diagonal = best[0]
    best[0] = Alignment { cost: 0, start: at + 1 }
    for i, own in quoted.words {
      opening_cost = if quoted.is_before_ellipsis[i] { 0 } else { slip_cost }
      omitting[i + 1] =
        cheaper(omitting[i + 1], best[i + 1].plus(opening_cost)).plus(omitted_word_cost)
      paired = diagonal.plus(if own.key == word.key { 0 } else { slip_cost })
      diagonal = best[i + 1]
      best[i + 1] = cheaper(cheaper(paired, best[i].plus(slip_cost)), omitting[i + 1])
    }

    whole = best[size]
    if whole.cost > found_cost or whole.start > at { continue }
    span = Span { first: whole.start, last: at }

    // A last word that's changed is as close as one that's added, and says more.
    is_better_tie = found is some(other)
      and (other.first == span.first or (is_cited(span) and not is_cited(other)))
    if whole.cost < found_cost or is_better_tie { (found, found_cost) = (span, whole.cost) }
  }

  Likeness { span: try found, cost: found_cost }
}

fn describe(quoted: [Text], said: [Word]) -> Text {
  transcript_has = said.map(word => copy word.shown).join(" ")
  if said.is_empty() { return "adds \"{quoted.join(" ")}\"" }
  place = said[0].first.text()
  if quoted.is_empty() {
    return "leaves out \"{transcript_has}\" at {place} without marking it"
  }

  "has \"{quoted.join(" ")}\" where {place} has \"{transcript_has}\""
}

// What the draft does to the passage, each as the end of a sentence that starts "The draft".
pub fn differences(spoken: [Word], fragments: [Fragment], span: Span) -> List<Text> {
  quoted = flatten(fragments)
  said = spoken[span.first..span.last + 1]
  changes = diff.items(said.map(word => copy word.key), quoted.words.map(word => copy word.key))
  var found = List<Text>(), is_marked = false
  for stretch in changes.chunks_by(change => change is :same(_, _)) {
    var removed = List<Word>(), added = List<Text>()
    for change in stretch {
      match change {
        :same(at, own) => {
          if at > 0 and said[at].follows_a_gap and not is_marked {
            found.push("runs over text that this copy lacks, before {said[at].first.text()}")
          }

          if said[at].is_tag and not quoted.words[own].may_be_tag {
            found.push("takes the speaker's tag at {said[at].first.text()} for a spoken word")
          }

          is_marked = quoted.is_before_ellipsis[own]
        }
        :removed(at) => removed.push(said[at])
        :added(own) => {
          added.push(quoted.words[own].shown)
          is_marked = is_marked or quoted.is_before_ellipsis[own]
        }
      }
    }

    if not added.is_empty() or (not removed.is_empty() and not is_marked) {
      found.push(describe(added, removed))
    }
  }

  found
}
