import ./grid
import ./margins

// Each panel in a copy, as its page number and the column that its margin is in.
fn panels_of(rows: [Str]) -> Text {
  printed = grid.read_sheets(rows.join("\n"))
  sheets = tiers.of_sheets(printed, margins.runs_of(printed))
  layout = layout_of(sheets)
  var found = List<Text>()
  for tiered in sheets {
    for tier in tiered.tiers {
      for panel in panels_in(tier, tiered.sheet, layout) {
        found.push("{panel.page.map(page => "{page}") else "?"}@{margin_column(panel)}")
      }
    }
  }

  found.join(" ")
}

fn margin_column(panel: Panel) -> Int { panel.rows[0].cells[0].start - panel.rows[0].indent }

const lines = "1  Yes.                 1  No.\n2  Yes.                 2  No."

test "page numbers may be above their panels or below them" {
  top = "Page 5                  Page 7"
  bottom = "Page 6                  Page 8"
  expect panels_of([top, lines, bottom, lines]) == "5@0 7@24 6@0 8@24"
  expect panels_of([lines, top, lines, bottom]) == "5@0 7@24 6@0 8@24"
  expect panels_of([lines, "         5                       7"]) == "5@0 7@24"
}

test "the sheet's own number isn't taken for a page's" {
  top = "Page 5                  Page 7"
  expect panels_of([top, lines, "", "          Page 2 of 9"]) == "5@0 7@24"
  expect panels_of(["          Page 2 of 9", lines, top]) == "5@0 7@24"
  expect panels_of(["                        Page 2", "", "Page 5", lines]) == "5@0 ?@24"
  expect panels_of([
    "Page 1 of 1",
    lines,
    "         5                       6",
    "1  Yes.\n2  No.",
    "         7",
  ]) == "5@0 6@24 7@0"
}

test "page numbers needn't share a row" {
  expect panels_of(["Page 5", "                        Page 7", lines]) == "5@0 7@24"
}

test "a table that counts along with the margin isn't a panel" {
  expect panels_of([
    "Page 1                          Page 2",
    "1  Haul                 1       1  Haul     1",
    "2  Haul                 2       2  Haul     2",
    "Page 3",
    "1  Haul             1",
    "2  Haul             2",
  ]) == "1@0 2@32 3@0"
}

test "a panel with no page number isn't given one" {
  expect panels_of(["Page 5", lines]) == "5@0 ?@24"
  expect panels_of(["                        Page 7", lines]) == "?@0 7@24"
}

test "a page with no line numbers isn't part of its neighbor" {
  expect panels_of([
    "Page 5                  Page 7",
    "1  Yes.                 I certify",
    "2  Yes.                 this copy.",
  ]) == "5@0 7@24"
}

const one_panel = "1  Yes.\n2  No."

test "a panel with no page number doesn't take its neighbor's" {
  expect panels_of([one_panel, "Page 9", "", one_panel]) == "9@0 ?@0"
  expect panels_of([one_panel, "", "Page 9", one_panel]) == "?@0 9@0"
  top = "Page 5                  Page 6"
  expect panels_of([lines, top, one_panel]) == "5@0 6@24 ?@0"
  expect panels_of([lines, top, one_panel, "                        Page 8"]) == "5@0 6@24 ?@0"
}

test "a panel with no page number doesn't take the sheet's" {
  top = "Page 5                  Page 6"
  sheet_number = each("Page 2", "           Page 2", "2", "- 347 -")
  expect panels_of([lines, top, "", one_panel, "", "", sheet_number]) == "5@0 6@24 ?@0"
  expect panels_of([lines, top, "", lines, "Page 7", "                        Page 2"])
    == "5@0 6@24 7@0 ?@24"
  expect panels_of([lines, "", lines, "", sheet_number]) == "?@0 ?@24 ?@0 ?@24"
}

test "a number that's out of place is a page's if it carries on the others" {
  expect panels_of(["Page 5", one_panel, "         6", "", one_panel, "Page 7", one_panel])
    == "5@0 6@0 7@0"
  expect panels_of(["Page 5", "", one_panel, "Page 6", one_panel, "Page 7", one_panel])
    == "5@0 6@0 7@0"
}

test "a short page that's alone on the last sheet has the number at its foot" {
  tier = List
    .filled_by(12, line => "{line + 1}".pad_start(2) + "  Yes.")
    .map(row => row.pad_end(24) + row)
    .join("\n")
  expect panels_of([
    tier,
    "     Page 21                 Page 23\n",
    tier,
    "     Page 22                 Page 24\n",
    each("", "\u{c}") + "Skarv Bank Fisheries Arbitration\n",
    " 1  MR OKAFOR: No more questions.\n 2  (The witness withdrew.)",
    "\n".repeat(9),
    "     Page 25",
  ]) == "21@0 23@24 22@0 24@24 25@1"
}

test "a page of one line with no page number isn't part of its neighbor" {
  expect panels_of(["1  Yes.                 1  No.", "2  Yes.", "Page 5"]) == "5@0 ?@24"
  expect panels_of(["1  Haul                 1  net", "2  and then we hauled the next.", "Page 5"])
    == "5@0"
}

test "the sheets' numbers aren't pages' because they come between them" {
  sheet = [one_panel, "Page 13\n", one_panel, "Page 14\n"].join("\n")
  next = [one_panel, "Page 15\n", one_panel, "\n"].join("\n")
  last = [one_panel, "Page 17\n"].join("\n")
  expect panels_of(["Page 6\n", sheet, "Page 7\n", next, "Page 8\n", last])
    == "13@0 14@0 15@0 ?@0 17@0"
}

test "the sheet's number doesn't carry on from a page that's long past" {
  pages = [1, 2, 7, 8, 9].map(page => "{one_panel}\nPage {page}\n").join("\n")
  expect panels_of([pages, one_panel, "\n\nPage 3"]) == "1@0 2@0 7@0 8@0 9@0 ?@0"
}

test "a short page's foot may be a row out, or squeezed up, though pages are missing before it" {
  full = "1  a\n2  b\n3  c\n4  d\n5  e\nPage 5\n"
  expect panels_of([full, one_panel, each("", "\n\n\n"), "Page 9"]) == "5@0 9@0"
}
