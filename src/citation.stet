// Places in a transcript, by printed page and line.

pub data Place { page: Int, line: Int }

pub Place is Ordered

pub fn Place.text(self) -> Text { "{@page}:{@line}" }

// The lines from `first` to `last`, including both.
pub data Citation { first: Place, last: Place }

spec fn spelling_of(place: Place) -> [u8] {
  signed_decimal(place.page) + ":".bytes + signed_decimal(place.line)
}

// The text gives the first page and line, and as much of the last as differs.
pub spec fn spells(text: [u8], cited: Citation) -> Bool {
  text
    == spelling_of(cited.first)
      + if cited.first.page != cited.last.page {
        "-".bytes + spelling_of(cited.last)
      } else if cited.first.line != cited.last.line {
        "-".bytes + signed_decimal(cited.last.line)
      } else {
        []
      }
}

// As in 12:3, 12:3-5 or 12:24-13:2.
pub fn Citation.text(self) -> Text {
  claim spells(result, self)

  if @first == @last { return @first.text() }
  if @first.page == @last.page { return "{@first.text()}-{@last.line}" }
  "{@first.text()}-{@last.text()}"
}

test "a citation is written as briefly as it can be" {
  first = Place { page: 12, line: 3 }
  expect Citation { first, last: first }.text() == "12:3"
  expect Citation { first, last: Place { page: 12, line: 5 } }.text() == "12:3-5"
  expect Citation { first, last: Place { page: 13, line: 3 } }.text() == "12:3-13:3"
}
