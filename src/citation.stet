// Places in a transcript, by printed page and line.

pub data Place { page: Int, line: Int }

pub Place is Ordered

pub fn Place.text(self) -> Text { "{@page}:{@line}" }

// The lines from `first` to `last`, including both.
pub data Citation { first: Place, last: Place }

// As in 12:3, 12:3-5 or 12:24-13:2.
pub fn Citation.text(self) -> Text {
  if @first == @last { return @first.text() }
  if @first.page == @last.page { return "{@first.text()}-{@last.line}" }
  "{@first.text()}-{@last.text()}"
}

test "a citation is written as briefly as it can be" {
  first = Place { page: 12, line: 3 }
  expect Citation { first, last: first }.text() == "12:3"
  expect Citation { first, last: Place { page: 12, line: 5 } }.text() == "12:3-5"
  expect Citation { first, last: Place { page: 13, line: 3 } }.text() == "12:3-13:3"
}
