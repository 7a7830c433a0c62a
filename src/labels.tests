import ./grid

fn row(line: Str) -> Row { grid.read_sheets(line)[0].rows[0] }
fn pages_in(line: Str) -> List<Int> { labels_in(row(line).cells).map(label => label.page) }

test "page numbers come in several styles" {
  expect pages_in("Page 5     PAGE 7") == [5, 7]
  expect pages_in("p. 5       Pg. 7") == [5, 7]
  expect pages_in("[Page 5]   Page 7 of 90") == [5, 7]
  expect pages_in("Day 3, Ms Berg   Page 5") == [5]
  expect pages_in("- 5 -      0007") == [5, 7]
}

test "other numbers aren't page numbers" {
  expect pages_in("Day 3      9 January 2027") == []
  expect pages_in("Pages 5 to 8") == []
}

test "a sheet's footer is recognized" {
  expect is_sheet_footer(row("2 (Pages 5 to 8)"))
  expect is_sheet_footer(row("3 (Page 9)     Acme Reporting"))
  expect not is_sheet_footer(row("2   (Pages 5 to 8 were handed up.)"))
}
