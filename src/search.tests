import ./citation { Place }
import ./hearing { Hearing }
import ./samples { pick }

const testimony: List<Text> = [
  "Q. What did you see?",
  "A. Boat lights. We did not",
  "fish in the zone, and we",
  "were --",
  "MS DAHL: Objection.",
  "A. -- non-licensed. We did",
  "!fish.",
]

fn cited(quotation: Str, wanted: Wanted = Wanted {}) -> List<Text> {
  spoken = Hearing(samples.lines_of(testimony.map(line => line[..]))).words
  find_passages(spoken, fragments_of(quotation), wanted)
    .map(passage => passage.citation(spoken).text())
}

test "a quotation is found wherever its words stand" {
  expect cited("did not fish") == ["1:2-3"]
  expect cited("We did") == ["1:2", "2:1"]
  expect cited("... in the zone ...") == ["1:3"]
  expect cited("Q. What did you see? A. Boat lights.") == ["1:1-2"]
}

test "words that are changed, moved or left out unmarked aren't found" {
  expect cited(
    each(
      "did fish in",
      "the zone ... did not",
      "zone ... zone",
      "we were non-licensed",
      "licensed",
      "...",
      "",
    )
  ) == []
}

test "a marked omission may pass an interruption" {
  expect cited("we were ... non-licensed") == ["1:3-2:1"]
}

test "a change of speaker has to be shown" {
  expect cited(each("you see boat lights", "you see a boat", "you see ... boat lights")) == []
  expect cited("What did ... A. Boat lights") == ["1:1-2"]
  expect cited("you see ... boat lights", Wanted { may_change_speaker: true }) == ["1:1-2"]
}

test "the tag A. doesn't pass for a spoken A" {
  expect cited(each("A boat lights", "[A] boat", "A ... lights", "did you see A.")) == []
  expect cited(each("A. Boat lights", "A Boat lights", "A: boat lights")) == ["1:2"]
}

test "a true quotation is found, though it has a hanging hyphen, a [sic] or a tag in lower case" {
  lines = ["Mr van der Meer: In the pre-", "and post-season we had by-catch."]
  spoken = Hearing(samples.lines_of(lines)).words
  quotation =
    each("the pre- and post-season", "had by-\ncatch", "had[sic] by-catch", "Mr van der Meer: In")
  expect find_passages(spoken, fragments_of(quotation)).size == 1
}

test "text that the copy lacks is an omission too" { expect cited("We did fish") == [] }

test "a citation picks out a longer passage than the shortest" {
  expect cited("we ... non-licensed") == ["1:3-2:1"]
  longer = Citation { first: Place { page: 1, line: 2 }, last: Place { page: 2, line: 1 } }
  expect cited("we ... non-licensed", Wanted { cited: longer }) == ["1:2-2:1"]
}

type Fish = cod | ling | hake

test "finds a quotation just when a plain search does" (
  said: List<Fish>,
  quoted: List<(Fish, Bool)>,
) {
  text = quoted
    .map(((fish, is_omission)) => "{if is_omission { "... " } else { "" }}{fish.name}")
    .join(" ")
  spoken = Hearing(samples.lines_of(said.map(fish => fish.name))).words

  // The places where each word in turn could be.
  var places = List<Int>()
  for index, (fish, is_omission) in quoted {
    places = List.filled_by(said.size, at => at).filter(at => {
      said[at] == fish
        and (index == 0 or places.any(before => before == at - 1 or (is_omission and before < at)))
    })
  }

  expect find_passages(spoken, fragments_of(text)).is_empty() == places.is_empty()
}

test "a quotation in plain prose is only found where each of its words was spoken" (
  said: List<(Fish, u8)>,
  quoted: List<(Fish, Bool)>,
) {
  lines = said.map(((fish, tag)) => "{pick(["Q. ", "A. ", "THE WITNESS: "], tag)}{fish.name}.")
  spoken = Hearing(samples.lines_of(lines.map(line => line[..]))).words
  for size in 1..=min(quoted.size, 3) {
    text = quoted[..size].map(((fish, is_a)) => if is_a { "A" } else { fish.name }).join(" ")
    if text.contains("A") { expect find_passages(spoken, fragments_of(text)) == [] }
  }
}

const phrases: List<Str> = [
  "we", "by-|catch", "pre-_and_post-|season", "two-_or_three-|day", "cod,",
]

// A line may end at a "_", which is otherwise a space, or at a "|", which is otherwise nothing.
fn wrapped(text: Str, ends: [Bool]) -> Text {
  var done = "", count = 0
  for c in text.chars {
    if c is not '_' | '|' {
      done.push_char(c)
      continue
    }

    done.add(if ends.get(count) == true { "\n" } else if c == '_' { " " } else { "" })
    count += 1
  }

  done
}

test "a quotation is found wherever its lines and the transcript's end" (
  said: List<u8>,
  transcript_ends: List<Bool>,
  draft_ends: List<Bool>,
) {
  text = "So_{said.map(choice => pick(phrases, choice)).join("_")}"
  printed = wrapped("THE WITNESS (through the interpreter): {text}", transcript_ends)
  spoken = Hearing(samples.lines_of(printed.lines())).words
  quoted = wrapped("{each("", "THE WITNESS (through the interpreter): ")}{text}", draft_ends)
  expect find_passages(spoken, fragments_of(quoted)).size == 1
}
