import ./samples

fn words_in(texts: [Str]) -> List<Word> { Hearing(samples.lines_of(texts)).words }

test "words know their lines, even if they're hyphenated" {
  expect words_in(["A. Some by-", "catch, and fi-", "Q. Fish?"])
      .map(word => "{word.key} {word.first.line}-{word.last.line}")
    == ["a 1-1", "some 1-1", "bycatch 1-2", "and 2-2", "fi 2-2", "q 3-3", "fish 3-3"]
}

test "tags and gaps are marked" {
  found = words_in(["MS DAHL: No.", "!--", "A. Yes."])
  expect found.map(word => word.is_tag) == [true, true, false, true, false]
  expect found.map(word => word.follows_a_gap) == [false, false, false, true, false]
}
