import ./transcript

// A copy of sheets that each hold one page of three lines, and then this row. "#" is the sheet.
fn lines_with(last_row: Str, sheet_count: Int) -> List<Text> {
  sheets = List.filled_by(sheet_count, at => {
    "Page {at + 11}\n 1  a\n 2  b\n 3  c\n{last_row.replace("#", "{at + 1}")}\n"
  })

  found = transcript.read(sheets.join("\u{c}"))
  expect found.warnings == []
  found.lines.map(line => "{line.place.line} {line.text}")
}

test "a footer that keeps coming back isn't a line, or a page of one line, or the end of one" {
  footer = each(" #  Northern Reporting", "    Northern Reporting, sheet #")
  expect lines_with(footer, 6).join(", ") == List.filled(6, "1 a, 2 b, 3 c").join(", ")
}

test "testimony isn't a footer because it's repeated" {
  expect lines_with(" 4  A. Yes.", 6).count(line => line == "4 A. Yes.") == 6
  expect lines_with("    again.", 6).count(line => line == "3 c again.") == 6
  expect lines_with("    Ms Berg.", 2).count(line => line == "3 c Ms Berg.") == 2
}
