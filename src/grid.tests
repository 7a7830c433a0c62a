fn placed(line: Str) -> Text {
  read_cells(line).map(cell => "{cell.text}@{cell.start}").join(" ")
}

test "cells keep the columns that they're printed in" {
  expect placed(" 1  Q. Cod?\r") == "1@1 Q.@4 Cod?@7"
  expect placed("1\tcod\t2") == "1@0 cod@8 2@16"
  expect placed("Tromsø 2") == "Tromsø@0 2@7"
  expect placed("e\u{301} 鱈 2") == "e\u{301}@0 鱈@2 2@5"
  expect placed("\u{feff}1") == "1@0"
}

test "frames, rules and fillers are blank" {
  expect placed("|1 cod│2") == "1@1 cod@3 2@7"
  expect placed("+-----+-----+") == ""
  expect placed("·1· ·3·5 tonnes") == "1@1 3·5@5 tonnes@9"
}

test "form feeds separate sheets, and rows know their lines in the file" {
  sheets = read_sheets("a\nb\n\u{c}c\nd\n\u{c}")
  expect sheets.map(sheet => sheet.number) == [1, 2]
  expect sheets[1].rows.map(row => row.file_line) == [3, 4, 5]
}
