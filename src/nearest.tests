import ./hearing { Hearing }
import ./samples

const testimony: List<Text> = [
  "A. We did not fish in the",
  "zone at any time, and the crew were --",
  "MS DAHL: Objection.",
  "A. -- already asleep below deck.",
  "We did not land in the",
  "!port that night.",
]

// The first line of the closest passage, and how the quotation differs from it.
fn slips(quotation: Str, cited_line: Int = 0) -> List<Text> {
  spoken = Hearing(samples.lines_of(testimony.map(line => line[..]))).words
  fragments = search.fragments_of(quotation)
  span = closest(spoken, fragments, span => spoken[span.first].first.line == cited_line)?.span
    else return []
  [spoken[span.first].first.text()] + differences(spoken, fragments, span)
}

test "each kind of slip is named" {
  expect slips("We did fish in the zone") == ["1:1", `leaves out "not" at 1:1 without marking it`]
  expect slips("not trawl in the zone") == ["1:1", `has "trawl" where 1:1 has "fish"`]
  expect slips("fish in the closed zone") == ["1:1", `adds "closed"`]
  expect slips("zone at any point") == ["1:2", `has "point" where 1:2 has "time"`]
  expect slips("a we did not fish") == ["1:1", "takes the speaker's tag at 1:1 for a spoken word"]
  expect slips("land in the port") == ["1:5", "runs over text that this copy lacks, before 2:1"]
}

test "an interruption is an omission too, and a marked one isn't a slip" {
  expect slips("the crew were already asleep below")
    == ["1:2", `leaves out "MS DAHL Objection A" at 1:3 without marking it`]
  expect slips("the crew were ... already dozing below")
    == ["1:2", `has "dozing" where 1:4 has "asleep"`]
}

test "the citation settles a tie" {
  expect slips("We did not sail in the")[0] == "1:1"
  expect slips("We did not sail in the", cited_line: 5)[0] == "1:5"
}

test "a passage that's mostly different isn't offered" {
  expect slips(each("the quota for herring was met", "fish quota", "")) == []
}
