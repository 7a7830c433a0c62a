// Which numbers in a draft are read as a citation, and how far one goes.
import server/scenarios
import ./tool { Correction, checked, correction_of, monday, with_tool }

test "a citation with no-break spaces is checked" with scenarios {
  with_tool(() => {
    expect correction_of("\"thick fog\" (p.\u{a0}4, l.\u{a0}3)").saved == `"thick fog" (p. 2, l. 2)`
  })
}

test "a date isn't taken for the page" with scenarios {
  with_tool(() => {
    right = """
      She said "That is not true" (Tr. 9 June 2026, 4:3).
      She said "thick fog until noon" (Tr. 9 June 2026, p. 2, lines 2-3).
      She said "That is not true" (Tr. 4:3, 9 June 2026).
      """
    expect correction_of(right) == Correction {
      verdicts: [
        "1. CONFIRMED 4:3 (draft line 1, cited as 4:3)",
        "2. CONFIRMED 2:2-3 (draft line 2, cited as p. 2, lines 2-3)",
        "3. CONFIRMED 4:3 (draft line 3, cited as 4:3)",
      ],
      saved: right,
    }

    expect correction_of(`"That is not true" (Tr. 9 June 2026, 4:1)`).saved
      == `"That is not true" (Tr. 9 June 2026, 4:3)`
  })
}

test "a time that starts the sentence after a citation is saved as written" with scenarios {
  with_tool(() => {
    text = `She blamed "thick fog." Tr. 2:4. At 10:15 she said "We stopped at once".`
    expect correction_of(text, monday) == Correction {
      verdicts: [
        "1. CONFIRMED 2:4 (draft line 1, cited as 2:4)",
        "2. LOCATED 4:1 (draft line 1, no citation)",
      ],
      warnings: [
        "1: warning: 10:15 isn't checked. If it's a citation and not a time, write (Tr. 10:15) after its quotation",
      ],
      saved: text,
    }
  })
}

test "a count after a citation isn't swallowed as the end of a range" with scenarios {
  with_tool(() => {
    text = `She saw "thick fog" at Tr. 2:2 - 10 boats were lost in it.`
    expect correction_of(text).saved == text
  })
}

test "a citation that isn't understood is saved as written, and shown whole" with scenarios {
  with_tool(() => {
    cited = each(
      "Tr. 4/3",
      "Tr. 4.3",
      "Tr. 2:4:3",
      "Tr. 3, lines 3-4",
      "page 4 at line 3",
      "p. 3 (lines 3-4)",
      "Tr. 2:2 to 3",
    )
    text =
      each("She said \"That is not true\" ({cited}).", "At {cited} she said \"That is not true\".")
    expect correction_of(text) == Correction {
      verdicts: ["1. LOCATED 4:3 (draft line 1, no citation)"],
      warnings: ["1: warning: {cited} isn't understood as a citation, so it isn't checked"],
      saved: text,
    }
  })
}
