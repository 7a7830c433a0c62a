import ./margins
import ./samples

// Each tier, as its rows and the columns of its margin and its rivals.
fn tiers_in(rows: [Str]) -> List<Text> {
  sheet = samples.sheet_of(rows)
  find_tiers(sheet, margins.runs_of([sheet])[0]).map(tier => {
    "{tier.top}-{tier.bottom} {tier.margin.column()} {tier.rivals.map(run => run.column())}"
  })
}

test "level margins share a tier" {
  expect tiers_in(["1 a     1 c", "2 b     2 d", "", "1 e", "2 f"]) == ["0-1 0 [8]", "3-4 0 []"]
}

test "a tier is as tall as its taller panel" {
  expect tiers_in(["1 a     1 c", "2 b     2 d", "        3 e"]) == ["0-2 0 [8]"]
}

test "a list in the testimony is only a rival, and makes no tier of its own" {
  expect tiers_in(["1  We had:", "2     1 net", "3     2 pots", "4     3 lines"]) == ["0-3 0 [6]"]
}

test "a date in a header is no panel, but a page of one line is" {
  expect tiers_in(["1 May 2026", "Page 8", "1 a", "2 b", "Page 9", "1 Yes."])
    == ["2-3 0 []", "5-5 0 []"]
  expect tiers_in(["Page 8", "1 May 2026", "1 a", "2 b"]) == ["2-3 0 []"]
}

test "the numbers in a word index make no tier" {
  expect tiers_in(["Page 1", "1 4:2", "10 5:1", "11 7:3", "12 9:9", "2 3:3"]) == []
}

test "a page number in the same column as a list stays outside the tier" {
  expect tiers_in(["     1", "1    2 nets", "2    3 pots"]) == ["1-2 0 [5]"]
  expect tiers_in(["1    1 net", "2    2 pots", "     7"]) == ["0-1 0 [5]"]
}

test "numbers that run on from one panel's testimony to the next don't join their tiers" {
  expect tiers_in(["1  a", "2  haul 2", "3  b", "", "1  c", "2  d", "3  haul 3"])
    == ["0-2 0 []", "4-6 0 []"]
}

test "a header's number doesn't stretch a tier by lining up with spoken ones" {
  expect tiers_in(["Day 2, part 1", "", "Page 5", "1  a", "2  we caught 2", "3  b"])
    == ["3-5 0 [12]"]
}

test "a panel that an unnumbered row has pushed down keeps its last line" {
  expect tiers_in(["1  a     1  c", "2  b     2  d", "3           e", "         3"])
    == ["0-3 0 [9]"]
  expect tiers_in(["1  a     1  c", "2  b     2  d", "3        ", "         3  see page 5"])
    == ["0-3 0 [9]"]
}

test "so does one that's double-spaced" {
  rows = [
    "1  a     1  c", "", "2  b     2  d", "", "3  e     3  f", "            g", "4  h",
    "         4",
  ]
  expect tiers_in(rows) == ["0-7 0 [9]"]
}

test "spoken numbers in the panel above don't stretch a tier" {
  expect tiers_in([
    "1  a    1  b",
    "2  a    2  b",
    "        3  b",
    "        4    2 nets",
    "Page 1",
    "1  c    1  d",
    "2  e    2  f",
    "3  g    3    3 pots",
  ]) == ["0-3 0 [8]", "5-7 0 [8, 13]"]
}

test "a page number isn't the last line of a list that stops short" {
  expect tiers_in(["1    1", "2    2", "3", each("Page 3", "     3")]) == ["0-2 0 [5]"]
}
