import ./samples

fn runs_in(rows: [Str]) -> List<Text> {
  samples.numbers_and_rows(find_runs(samples.sheet_of(rows)))
}

test "each margin is a run, and a new one starts at the next panel" {
  expect runs_in(["1 a      1 c", "2 b      2 d", "1 e", "2 f"])
    == ["1@0 2@1", "1@0 2@1", "1@2 2@3"]
}

test "numbers line up by either end" {
  expect runs_in([" 9  a", "10  b", "11  c"]) == ["9@0 10@1 11@2"]
  expect runs_in(["9 a", "10 b", "11 c"]) == ["9@0 10@1 11@2"]
}

test "a spoken number on an unnumbered row stays out of the margin" {
  expect runs_in(["1 we had", "  2 boats", "2 and a net"]) == ["1@0 2@2"]
  expect runs_in(["1       We had", "  2", "2 boats"]) == ["1@0 2@2"]
}

test "a spoken number doesn't stand in for a lost line number" {
  expect runs_in(["1  a", "2  we had", "   3 boats", "4  b", "5  c"]) == ["1@0 2@1 4@3 5@4"]
}

test "a number may stray if it stays clear of the text" {
  expect runs_in(["   1     a", " 2       b", "     3   c", "   4     d"]) == ["1@0 2@1 3@2 4@3"]
}

test "a sheet's number and a page's don't take a margin's lines for their own" {
  expect runs_in(["   1", "    2", "     1  a", "     2  b", "     3  c"])
    == ["1@0 2@1", "1@2 2@3 3@4"]
}
