// The reasons to refuse a copy.

pub type Unreadable =
  | no_pages
  // Each page number is midway between two panels, and the first panel or the last has none.
  | number_lacking
  // The same, with a number that could be for a page with no line numbers at either end.
  | number_to_spare
  | repeated_page(page: Int, first_sheet: Int, second_sheet: Int)

pub fn Unreadable.message(self) -> Text {
  match self {
    :no_pages => "found no panel that has a page number and numbered lines"
    :number_lacking => {
      "a panel has no page number, and there's no telling whether the others are above their panels or below them"
    }
    :number_to_spare => {
      "a page has no line numbers, and there's no telling whether the page numbers are above their panels or below them"
    }
    :repeated_page(page, first, second) => {
      "page {page} is printed twice, on sheets {first} and {second}, so a citation could mean either"
    }
  }
}
