// A transcript as one sequence of words, each of which knows where it is and who said it.
import ./citation { Citation, Place }
import ./pages { Line }
import ./prompts
import ./turns { Turn }
import ./words

// Tags such as "A." are words too, so a quotation can't pass from one speaker to the next unmarked.
pub data Word {
  key: Text,
  shown: Text,
  first: Place,
  last: Place,  // differs from `first` if the word is hyphenated over two lines
  turn: Int,
  speaker: Text,
  is_tag: Bool,
  follows_a_gap: Bool,
}

pub data Hearing { lines: List<Line>, turns: List<Turn>, prompts: List<Int?>, words: List<Word> }

fn add_words(edit all: List<Word>, index: Int, turn: Turn, lines: [Line]) {
  var chars = List<Char>(), places = List<Place>()
  own = lines[turn.first_line..turn.last_line + 1]
  runs_on = words.run_ons(own.map(line => line.text[..]))
  for at, line in own {
    chars.append(line.text.char_list())
    if not line.text.is_empty() and not runs_on[at] { chars.push(' ') }
    places.grow_to(chars.size, line.place)
  }

  tag_chars = lines[turn.first_line].text[..turn.tag_size].char_count()
  for token in words.tokens_of(chars) {
    all.push(Word {
      key: token.key,
      shown: token.shown,
      first: places[token.start],
      last: places[token.last],
      turn: index,
      speaker: turn.speaker,
      is_tag: token.start < tag_chars and not token.is_lower_case(),
      follows_a_gap: false,
    })
  }
}

pub fn Hearing.new(lines: [Line]) -> Hearing {
  all_turns = turns.follow(lines)
  var all_words = List<Word>(), is_after_gap = false
  for index, turn in all_turns {
    first = all_words.size
    add_words(edit all_words, index, turn, lines)

    // A turn may have no words, and then its gap falls before the next one's.
    is_after_gap = is_after_gap or turn.follows_a_gap
    if edit all_words.get(first) is some(word) {
      word.follows_a_gap = replace(edit is_after_gap, false)
    }
  }

  Hearing {
    lines: copy lines,
    prompts: prompts.find_prompts(all_turns),
    turns: all_turns,
    words: all_words,
  }
}

// Whether a known gap in the copy falls among these lines. A line whose own text was left out is
// part of the gap before it.
pub fn Hearing.lacks_part_of(self, cited: Citation) -> Bool {
  for index, line in @lines {
    if line.gap_before is none { continue }
    before = @lines.get(index - 1)?.place else Place { page: line.place.page, line: 0 }
    starts_in_time =
      cited.first < line.place or (cited.first == line.place and line.text.is_empty())
    if starts_in_time and before < cited.last { return true }
  }

  false
}

// The question that a word belongs with: the turn that prompted its own, or else its own.
pub fn Hearing.exchange_of(self, word: Int) -> Int {
  turn = @words[word].turn
  @prompts[turn] else turn
}
