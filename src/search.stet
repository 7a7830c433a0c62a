// Finds the passages in which a quotation's words appear.
import ./citation { Citation }
import ./hearing { Word }
import ./tags
import ./words

pub data QuotedWord { key: Text, shown: Text, is_capitalized: Bool }

// A stretch of a quotation that has no omission marked in it.
pub type Fragment = List<QuotedWord> where it.size > 0

// Splits a quotation at its ellipses.
pub fn fragments_of(quotation: Str) -> List<Fragment> {
  var parts = List<List<QuotedWord>>()
  for token in words.tokens_of(quotation.char_list()) {
    if parts.is_empty() or token.follows_ellipsis { parts.push([]) }
    is_capitalized = tags.starts_with_capital(token.shown)
    parts[parts.size - 1].push(QuotedWord { key: token.key, shown: token.shown, is_capitalized })
  }

  parts.map(part => Fragment.of(part) else panic("a part is only begun for a word"))
}

// Where a quotation is. `starts` has the index of the first word of each fragment.
pub data Passage { starts: List<Int>, first_word: Int, last_word: Int }

pub fn Passage.citation(self, spoken: [Word]) -> Citation {
  Citation { first: spoken[@first_word].first, last: spoken[@last_word].last }
}

// The fragment's words are the transcript's from `at` on, with none between them and no text
// missing from the copy there. The article "a" doesn't pass for the tag "A.".
pub spec fn stands_at(spoken: [Word], fragment: [QuotedWord], at: Int) -> Bool {
  0 <= at and at + fragment.size <= spoken.size and every i in 0..fragment.size {
    spoken[at + i].key == fragment[i].key
      and (fragment[i].is_capitalized or not spoken[at + i].is_tag)
      and (i == 0 or not spoken[at + i].follows_a_gap)
  }
}

// Every fragment stands in the passage, each after the one before, and the passage runs from the
// first word of the quotation to its last.
pub spec fn appears_in(spoken: [Word], fragments: [Fragment], passage: Passage) -> Bool {
  fragments.size > 0
    and passage.starts.size == fragments.size
    and (every k in 0..fragments.size { stands_at(spoken, fragments[k], passage.starts[k]) })
    and (every k in 1..fragments.size {
      passage.starts[k - 1] + fragments[k - 1].size <= passage.starts[k]
    })
    and passage.first_word == passage.starts[0]
    and passage.last_word
      == passage.starts[fragments.size - 1] + fragments[fragments.size - 1].size - 1
}

// After each omission, the same person is speaking, or else the quotation says who is.
pub spec fn keeps_speakers_apart(spoken: [Word], fragments: [Fragment], starts: [Int]) -> Bool {
  every k in 1..fragments.size {
    k < starts.size
      and spoken.get(starts[k - 1] + fragments[k - 1].size - 1) is some(before)
      and spoken.get(starts[k]) is some(after)
      and (after.is_tag or after.speaker == before.speaker)
  }
}

// The passage's first word is on the citation's first line, and its last word on the last.
pub spec fn fills(spoken: [Word], passage: Passage, cited: Citation) -> Bool {
  spoken.get(passage.first_word)?.first == cited.first
    and spoken.get(passage.last_word)?.last == cited.last
}

fn matches_at(spoken: [Word], fragment: Fragment, at: Size) -> Bool {
  claim result == stands_at(spoken, fragment, at)

  if at + fragment.size > spoken.size { return false }
  for i, quoted in fragment {
    word = spoken[at + i]
    if word.key != quoted.key or (word.is_tag and not quoted.is_capitalized) { return false }
    if i > 0 and word.follows_a_gap { return false }
  }

  true
}

fn occurrences(spoken: [Word], fragment: Fragment) -> List<Int> {
  claim every at in result { stands_at(spoken, fragment, at) }
  claim every at in 0..spoken.size {
    if stands_at(spoken, fragment, at) { result.has(at) }
  }

  var found = List<Int>()
  for at in 0..spoken.size {
    if matches_at(spoken, fragment, at) { found.push(at) }
  }

  found
}

// Which passages are wanted.
pub data Wanted {
  cited: Citation? = none,  // only those that start and end on these lines
  may_change_speaker: Bool = false,
}

// The passage that starts at `start`, and leaves out as little as it can each time.
fn passage_from(
  spoken: [Word],
  fragments: [Fragment],
  choices: [List<Int>],
  start: Int,
  wanted: Wanted,
) -> Passage? {
  proved require fragments.size > 0 and choices.size == fragments.size
  proved require stands_at(spoken, fragments[0], start)
  proved require every k in 0..fragments.size {
    every at in choices[k] { stands_at(spoken, fragments[k], at) }
  }

  claim if result is some(passage) { appears_in(spoken, fragments, passage) }
  claim if result is some(passage) { passage.first_word == start }
  claim if result is some(passage) and fragments.size > 1 {
    choices[fragments.size - 1].has(passage.starts[fragments.size - 1])
  }

  claim if result is some(passage) and not wanted.may_change_speaker {
    keeps_speakers_apart(spoken, fragments, passage.starts)
  }

  var starts: List<Int> = [start], end = start + fragments[0].size
  for k in 1..fragments.size {
    speaker = spoken[end - 1].speaker
    later = choices[k][choices[k].partition_point(at => at < end)..]
    next = try later.first_where(at => {
      at >= end
        and (wanted.may_change_speaker or spoken[at].is_tag or spoken[at].speaker == speaker)
    })

    starts.push(next)
    end = next + fragments[k].size
  }

  Passage { starts, first_word: start, last_word: end - 1 }
}

// The passages that hold the quotation, in order. Of those that end together, only the shortest
// counts.
pub fn find_passages(
  spoken: [Word],
  fragments: [Fragment],
  wanted: Wanted = Wanted {},
) -> List<Passage> {
  claim every passage in result { appears_in(spoken, fragments, passage) }
  claim if not wanted.may_change_speaker {
    every passage in result { keeps_speakers_apart(spoken, fragments, passage.starts) }
  }

  claim if wanted.cited is some(cited) {
    every passage in result { fills(spoken, passage, cited) }
  }

  if fragments.is_empty() { return [] }
  var choices = fragments.map(fragment => occurrences(spoken, fragment))
  if wanted.cited is some(cited) {
    last = fragments.size - 1
    choices[0].retain(at => spoken[at].first == cited.first)
    choices[last].retain(at => spoken[at + fragments[last].size - 1].last == cited.last)
  }

  var found = List<Passage>()
  for start in choices[0] {
    passage = passage_from(spoken, fragments, choices, start, wanted) else continue
    if found.last()?.last_word == passage.last_word { _ = found.pop() }
    found.push(passage)
  }

  found
}
