// Finds the passages in which a quotation's words appear.
import ./citation { Citation }
import ./hearing { Word }
import ./letters { starts_with_capital }
import ./words { Token }

pub data QuotedWord { key: Text, shown: Text, may_be_tag: Bool }

// A stretch of a quotation that has no omission marked in it.
pub type Fragment = List<QuotedWord> where it.size > 0

// A tag keeps its capital. So does the "A" of "A few" or "Zone A", so that letter also has to be
// set off from the words that it leads.
fn may_be_tag(chars: [Char], token: Token, next: Token?) -> Bool {
  if not starts_with_capital(token.shown) { return false }
  if token.key != "a" { return true }
  following = next else return false
  between = chars[token.last + 1..following.start]
  if between.first() is some('.' | ':') { return true }
  not following.follows_ellipsis
    and (not following.is_lower_case() or between.any(c => c is '-' | '–' | '—'))
}

// The quotation with each word that's hyphenated over two lines put together.
fn rejoined(quotation: Str) -> Text {
  lines = quotation.lines().map(line => line.trim())
  var text = ""
  for index, runs_on in words.run_ons(lines) {
    text.add(lines[index])
    if not runs_on { text.push('\n') }
  }

  text
}

// Splits a quotation at its ellipses.
pub fn fragments_of(quotation: Str) -> List<Fragment> {
  var parts = List<List<QuotedWord>>()
  chars = rejoined(quotation).char_list()
  tokens = words.tokens_of(chars)
  for index, token in tokens {
    if parts.is_empty() or token.follows_ellipsis { parts.push([]) }
    parts[parts.size - 1].push(QuotedWord {
      key: token.key,
      shown: token.shown,
      may_be_tag: may_be_tag(chars, token, tokens.get(index + 1)),
    })
  }

  parts.map(part => Fragment.of(part) else panic("a part is only begun for a word"))
}

// Where a quotation is. `starts` has the index of the first word of each fragment.
pub data Passage { starts: List<Int>, first_word: Int, last_word: Int }

pub fn Passage.citation(self, spoken: [Word]) -> Citation {
  claim fills(spoken, self, result)

  Citation { first: spoken[@first_word].first, last: spoken[@last_word].last }
}

// The fragment's words are the transcript's from `at` on, with none between them and no text
// missing from the copy there. The article "a" doesn't pass for the tag "A.".
pub spec fn stands_at(spoken: [Word], fragment: [QuotedWord], at: Int) -> Bool {
  0 <= at and at + fragment.size <= spoken.size and every i in 0..fragment.size {
    spoken[at + i].key == fragment[i].key
      and (fragment[i].may_be_tag or not spoken[at + i].is_tag)
      and (i == 0 or not spoken[at + i].follows_a_gap)
  }
}

// Every fragment stands in the passage, each after the one before, and the passage runs from the
// first word of the quotation to its last.
pub spec fn appears_in(spoken: [Word], fragments: [Fragment], passage: Passage) -> Bool {
  fragments.size > 0
    and passage.starts.size == fragments.size
    and (every k in 0..fragments.size { stands_at(spoken, fragments[k], passage.starts[k]) })
    and (every k in 1..fragments.size {
      passage.starts[k - 1] + fragments[k - 1].size <= passage.starts[k]
    })
    and passage.first_word == passage.starts[0]
    and passage.last_word
      == passage.starts[fragments.size - 1] + fragments[fragments.size - 1].size - 1
}

// After each omission, the same person is speaking, or else the quotation says who is.
pub spec fn keeps_speakers_apart(spoken: [Word], fragments: [Fragment], starts: [Int]) -> Bool {
  every k in 1..fragments.size {
    k < starts.size
      and spoken.get(starts[k - 1] + fragments[k - 1].size - 1) is some(before)
      and spoken.get(starts[k]) is some(after)
      and (after.is_tag or after.speaker == before.speaker)
  }
}

// The passage's first word is on the citation's first line, and its last word on the last.
pub spec fn fills(spoken: [Word], passage: Passage, cited: Citation) -> Bool {
  spoken.get(passage.first_word)?.first == cited.first
    and spoken.get(passage.last_word)?.last == cited.last
}

fn matches_at(spoken: [Word], fragment: Fragment, at: Size) -> Bool {
  claim result == stands_at(spoken, fragment, at)

  if at + fragment.size > spoken.size { return false }
  for i, quoted in fragment {
    word = spoken[at + i]
    if word.key != quoted.key or (word.is_tag and not quoted.may_be_tag) { return false }
    if i > 0 and word.follows_a_gap { return false }
  }

  true
}

spec fn is_rising(starts: [Int]) -> Bool {
  every i in 0..starts.size {
    every j in i + 1..starts.size { starts[i] < starts[j] }
  }
}

// Which passages are wanted.
pub data Wanted {
  cited: Citation? = none,  // only those that start and end on these lines
  may_change_speaker: Bool = false,
}

pub spec fn is_wanted(
  spoken: [Word],
  fragments: [Fragment],
  passage: Passage,
  wanted: Wanted,
) -> Bool {
  appears_in(spoken, fragments, passage)
    and (wanted.may_change_speaker or keeps_speakers_apart(spoken, fragments, passage.starts))
    and (wanted.cited is not some(cited) or fills(spoken, passage, cited))
}

// After an omission that begins at the word `end`, the quotation may go on from the word `at`.
spec fn may_resume(spoken: [Word], end: Int, at: Int, wanted: Wanted) -> Bool {
  0 < end <= at < spoken.size
    and (wanted.may_change_speaker
      or spoken[at].is_tag
      or spoken[at].speaker == spoken[end - 1].speaker)
}

// The first of `starts` from which it may.
fn resumption(spoken: [Word], end: Int, starts: [Int], wanted: Wanted) -> Int? {
  proved require 0 < end <= spoken.size and is_rising(starts)
  proved require every at in starts { at < spoken.size }

  claim if result is some(at) { starts.has(at) and may_resume(spoken, end, at, wanted) }
  claim if result is none {
    every at in starts { not may_resume(spoken, end, at, wanted) }
  }

  speaker = spoken[end - 1].speaker
  starts[starts.partition_point(at => at < end)..].first_where(at => {
    wanted.may_change_speaker or spoken[at].is_tag or spoken[at].speaker == speaker
  })
}

// The fragment at index `k` could start at `at`, as far as its own words and lines go.
spec fn suits(spoken: [Word], fragments: [Fragment], k: Int, at: Int, wanted: Wanted) -> Bool {
  0 <= k < fragments.size
    and stands_at(spoken, fragments[k], at)
    and (wanted.cited is not some(cited)
      or ((k > 0 or spoken.get(at)?.first == cited.first)
        and (k < fragments.size - 1 or spoken.get(at + fragments[k].size - 1)?.last == cited.last)))
}

// Where the fragment at index `k` can start, if the next one has to be at one of `next`.
fn starts_of(
  spoken: [Word],
  fragments: [Fragment],
  k: Int,
  next: [Int],
  wanted: Wanted,
) -> List<Int> {
  proved require 0 <= k < fragments.size and is_rising(next)
  proved require every at in next { at < spoken.size }

  claim is_rising(result)
  claim every at in result { suits(spoken, fragments, k, at, wanted) }
  claim every at in result {
    k == fragments.size - 1
      or any later in next { may_resume(spoken, at + fragments[k].size, later, wanted) }
  }

  claim every at in 0..spoken.size {
    if suits(spoken, fragments, k, at, wanted)
        and (k == fragments.size - 1
          or any later in next { may_resume(spoken, at + fragments[k].size, later, wanted) }) {
      result.has(at)
    }
  }

  (size, is_last) = (fragments[k].size, k == fragments.size - 1)
  var starts = List<Int>()
  for at in 0..spoken.size {
    if not matches_at(spoken, fragments[k], at) { continue }
    if wanted.cited is some(cited) {
      if k == 0 and spoken[at].first != cited.first { continue }
      if is_last and spoken[at + size - 1].last != cited.last { continue }
    }

    if is_last or resumption(spoken, at + size, next, wanted) is not none { starts.push(at) }
  }

  starts
}

// From each of the choices for a fragment, from index `from` on, the rest of the quotation can
// follow.
spec fn lead_on(
  spoken: [Word],
  fragments: [Fragment],
  choices: [List<Int>],
  from: Int,
  wanted: Wanted,
) -> Bool {
  choices.size == fragments.size
    and from >= 0
    and (every k in from..fragments.size {
      is_rising(choices[k]) and every at in choices[k] { suits(spoken, fragments, k, at, wanted) }
    })
    and (every k in from..fragments.size - 1 {
      every at in choices[k] {
        any later in choices[k + 1] { may_resume(spoken, at + fragments[k].size, later, wanted) }
      }
    })
}

// Where each fragment can start. It works back from the last, since the nearest match of a fragment
// may end with a speaker who never says the next.
fn choices_for(spoken: [Word], fragments: [Fragment], wanted: Wanted) -> List<List<Int>> {
  proved require fragments.size > 0

  claim lead_on(spoken, fragments, result, 0, wanted)
  claim every passage: Passage {
    if is_wanted(spoken, fragments, passage, wanted) { result[0].has(passage.first_word) }
  }

  var choices = List.filled(fragments.size, List<Int>())
  for k in reverse 0..fragments.size {
    invariant every passage: Passage {
      if k < fragments.size and is_wanted(spoken, fragments, passage, wanted) {
        choices[k].has(passage.starts[k])
      }
    }

    next: [Int] = if k + 1 < fragments.size { choices[k + 1] } else { [] }
    choices[k] = starts_of(spoken, fragments, k, next, wanted)
  }

  choices
}

// The passage that starts at `start`, and leaves out as little as it can each time.
fn passage_from(
  spoken: [Word],
  fragments: [Fragment],
  choices: [List<Int>],
  start: Int,
  wanted: Wanted,
) -> Passage {
  proved require fragments.size > 0 and lead_on(spoken, fragments, choices, 0, wanted)
  proved require choices[0].has(start)

  claim is_wanted(spoken, fragments, result, wanted)

  var starts: List<Int> = [start], end = start + fragments[0].size
  for k in 1..fragments.size {
    next = resumption(spoken, end, choices[k], wanted) else panic("every choice leads on")
    starts.push(next)
    end = next + fragments[k].size
  }

  Passage { starts, first_word: start, last_word: end - 1 }
}

// The passages that hold the quotation, in order. Of those that end together, only the shortest
// counts.
pub fn find_passages(
  spoken: [Word],
  fragments: [Fragment],
  wanted: Wanted = Wanted {},
) -> List<Passage> {
  claim every passage in result { appears_in(spoken, fragments, passage) }
  claim if not wanted.may_change_speaker {
    every passage in result { keeps_speakers_apart(spoken, fragments, passage.starts) }
  }

  claim if wanted.cited is some(cited) {
    every passage in result { fills(spoken, passage, cited) }
  }

  // It comes back empty only if there's no such passage at all.
  claim if result.is_empty() {
    every passage: Passage { not is_wanted(spoken, fragments, passage, wanted) }
  }

  if fragments.is_empty() { return [] }
  choices = choices_for(spoken, fragments, wanted)
  var found = List<Passage>()
  for start in choices[0] {
    passage = passage_from(spoken, fragments, choices, start, wanted)
    if found.last()?.last_word == passage.last_word { _ = found.pop() }
    found.push(passage)
  }

  found
}
