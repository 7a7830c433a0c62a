fn speaker_of(line: Str) -> Speaker? { tag_of(line).map(tag => tag.speaker) }

test "tags name the speaker" {
  expect tag_of("Q.  Where?") == Tag { speaker: :questioner, size: 2 }
  expect speaker_of("A: At sea.") == :witness
  expect speaker_of("THE WITNESS (through the interpreter): No.") == :witness
  expect speaker_of("MR. McKAY: Objection.") == :named("MR MCKAY", true)
  expect speaker_of("MS SØRENSEN:") == :named("MS SØRENSEN", true)
  expect speaker_of("Mr van der Meer: Yes.") == :named("MR VAN DER MEER", false)
}

test "other colons make no tag" {
  expect speaker_of(
    each("at 10:30 we left", "My log says: no.", "The log says: no.", "HAUL 2: cod", "")
  ) == none
}

test "headings name the examiner and the witness" {
  expect heading_of("BY MR. OKAFOR:", []) == :examination("MR OKAFOR")
  expect heading_of("Cross-examination by Ms Lindqvist (continued)", [])
    == :examination("MS LINDQVIST")
  expect heading_of("Questions from THE TRIBUNAL", []) == :examination("THE TRIBUNAL")
  expect heading_of("DIRECT EXAMINATION", []) == :first_examination(none)
  expect heading_of("MS INGRID BERG (sworn)", []) == :witness("MS INGRID BERG")
  expect heading_of("OLE DAHL,", ["having been duly sworn, said:"]) == :witness("OLE DAHL")
}

test "testimony isn't a heading" {
  expect heading_of(
    each(
      "By Captain Dahl.",
      "By Monday we had",
      "Examination of the nets took",
      "MR OKAFOR: OK, I called him.",
      "A. NO, I called him.",
      "Q. VMS, you called it?",
    ),
    [],
  ) == none
}
