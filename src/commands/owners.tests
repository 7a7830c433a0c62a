// Whose a place is. Another document's gets a warning, and is saved as written.
import server/scenarios { read_file, run_command }
import ./tool { Correction, checked, correction_of, monday, verdict_on, with_tool, with_two_days }

test "a volume, or another document's page, isn't taken for the transcript's page" with scenarios {
  with_tool(() => {
    right = """
      She said "I have the invoice" (Tr. 2 at 3:3-4).
      She said "I have the invoice" (Exhibit C-12, p. 7; Tr. 3:3-4).
      She said "thick fog until noon" (Berg Statement, p. 6).
      """
    expect correction_of(right) == Correction {
      verdicts: [
        "1. CONFIRMED 3:3-4 (draft line 1, cited as 3:3-4)",
        "2. CONFIRMED 3:3-4 (draft line 2, cited as 3:3-4)",
        "3. LOCATED 2:2-3 (draft line 3, no citation)",
      ],
      warnings: [
        "2: warning: Exhibit C-12, p. 7 is taken for another document's page, so it isn't checked",
        "3: warning: Berg Statement, p. 6 is taken for another document's page, so it isn't checked",
      ],
      saved: right,
    }

    wrong = """
      She said "That is not true" (Tr. 9 June 2026, 4:1).
      She said "I have the invoice" (Exhibit C-12, p. 7; Tr. 3:4).
      She said "thick fog until noon" (Tr. 2).
      She said "That is not true" (p. 4).
      She said "I have the invoice" (Transcript, Day 2, p. 3).
      """
    saved = correction_of(wrong).saved
    expect saved == """
      She said "That is not true" (Tr. 9 June 2026, 4:3).
      She said "I have the invoice" (Exhibit C-12, p. 7; Tr. 3:3-4).
      She said "thick fog until noon" (Tr. 2:2-3).
      She said "That is not true" (p. 4, l. 3).
      She said "I have the invoice" (Transcript, Day 2, p. 3, ll. 3-4).
      """
    expect correction_of(saved).verdicts.count(line => line.contains("CONFIRMED")) == 5
  })
}

test "a ratio, an article or another document's place isn't rewritten" with scenarios {
  with_tool(() => {
    text = each(
      `She saw "thick fog" on the 1:50000 chart.`,
      `She saw "thick fog" and a 3:1 majority agreed.`,
      `She saw "thick fog", which engages Article 3:1.`,
      `She saw "thick fog" (Berg Statement, p. 6, lines 2-3).`,
      `She saw "thick fog", as in Berg Statement, p. 6.`,
      `She saw "thick fog" and noted it on page 4 of the logbook.`,
    )
    correction = correction_of(text)
    expect correction.saved == text
    expect correction.verdicts == ["1. LOCATED 2:2 (draft line 1, no citation)"]
    expect correction.warnings.size == 1
  })
}

test "a place after a kind of document is saved as written, whatever comes between" with scenarios {
  with_tool(() => {
    cited = each(
      "Annex II, p. 6, line 2",
      "Berg Statement, 3 May 2025, p. 6, lines 2-3",
      "Statement of Ingrid Berg, p. 6, lines 2-3",
      "Exhibit C-12 (Logbook), p. 6, line 2",
      "Berg Deposition Transcript, 45:12-14",
    )
    text = "She blamed \"thick fog\" ({cited})."
    expect correction_of(text, monday) == Correction {
      verdicts: ["1. LOCATED 2:4 (draft line 1, no citation)"],
      warnings: ["1: warning: {cited} is taken for another document's page, so it isn't checked"],
      saved: text,
    }

    expect correction_of(`She blamed "thick fog" (Opening Statement, Tr. 2:4).`, monday).verdicts
      == ["1. CONFIRMED 2:4 (draft line 1, cited as 2:4)"]
  })
}

fn another_documents(line: Int, cited: Str) -> Text {
  "{line}: warning: {cited} is taken for another document's page, so it isn't checked"
}

test "a deposition's Tr. isn't this transcript's" with scenarios {
  with_tool(() => {
    text = """
      She blamed "thick fog" (Berg Dep. Tr. 45:12-14).

      She said "We stopped at once" (Ex. 4, Berg Depo. Tr. at 45:12).

      She fished "On the Skarv Bank" (Berg Deposition Tr. 46:2).

      She "never saw any buoy". Berg Deposition Tr. 47:1.
      """
    expect correction_of(text, monday) == Correction {
      verdicts: [
        "1. LOCATED 2:4 (draft line 1, no citation)",
        "2. LOCATED 4:1 (draft line 3, no citation)",
        "3. LOCATED 1:4 (draft line 5, no citation)",
        "4. LOCATED 2:2 (draft line 7, no citation)",
      ],
      warnings: [
        another_documents(1, "Berg Dep. Tr. 45:12-14"),
        another_documents(3, "Ex. 4, Berg Depo. Tr. at 45:12"),
        another_documents(5, "Berg Deposition Tr. 46:2"),
        another_documents(7, "Deposition Tr. 47:1"),
      ],
      saved: text,
    }
  })
}

test "a place after an abbreviation is saved as written" with scenarios {
  with_tool(() => {
    text = """
      She blamed "thick fog" (Berg Decl. 6:2-3).

      She said "We stopped at once" (Berg Aff. 6:2-3).

      She fished "On the Skarv Bank" (Cl. Mem., p. 6, line 2).

      She "never saw any buoy". (Berg Test. 2:2.)

      The survey met "thick fog" (ICES J. Mar. Sci. 12:45-67).

      Others met "thick fog" (Holm et al. 2019:45).
      """
    expect correction_of(text, monday) == Correction {
      verdicts: [
        "1. LOCATED 2:4 (draft line 1, no citation)",
        "2. LOCATED 4:1 (draft line 3, no citation)",
        "3. LOCATED 1:4 (draft line 5, no citation)",
        "4. LOCATED 2:2 (draft line 7, no citation)",
        "5. LOCATED 2:4 (draft line 9, no citation)",
        "6. LOCATED 2:4 (draft line 11, no citation)",
      ],
      warnings: [
        another_documents(1, "Berg Decl. 6:2-3"),
        another_documents(3, "Berg Aff. 6:2-3"),
        another_documents(5, "Cl. Mem., p. 6, line 2"),
        another_documents(7, "Berg Test. 2:2."),
        another_documents(9, "ICES J. Mar. Sci. 12:45-67"),
        another_documents(11, "Holm et al. 2019:45"),
      ],
      saved: text,
    }

    expect checked(text).exit_code == 0
  })
}

test "a place after an abbreviation displaces no citation, and passes to an Id." with scenarios {
  with_tool(() => {
    text = """
      At Tr. 2:4 she blamed "thick fog" (Berg Decl. 6:2-3).

      She said "We stopped at once" (Berg Decl. 7:1; Tr. 3:3).

      She fished "On the Skarv Bank" (Berg Aff. 2:5). She "never saw any buoy" (Id. at 3:1).
      """
    expect correction_of(text, monday) == Correction {
      verdicts: [
        "1. CONFIRMED 2:4 (draft line 1, cited as 2:4)",
        "2. CORRECTED 4:1 (draft line 3, cited as 3:3)",
        "3. LOCATED 1:4 (draft line 5, no citation)",
        "4. LOCATED 2:2 (draft line 5, no citation)",
      ],
      warnings: [
        another_documents(1, "Berg Decl. 6:2-3"),
        another_documents(3, "Berg Decl. 7:1"),
        another_documents(5, "Berg Aff. 2:5"),
        another_documents(5, "Id. at 3:1"),
      ],
      saved: text.replace("3:3", "4:1"),
    }
  })
}

test "an initial, a title, a date or a Tr. leaves a place to the transcript" with scenarios {
  with_tool(() => {
    source =
      each("I. Berg,", "Ms. Berg,", "Hrg. Tr.", "Vol. 2,", "9 Sept. 2026,", "Tr. (Cdr. Berg)")
    text = "She blamed \"thick fog\" ({source} 3:3)."
    expect correction_of(text, monday) == Correction {
      verdicts: ["1. CORRECTED 2:4 (draft line 1, cited as 3:3)"],
      saved: text.replace("3:3", "2:4"),
    }

    expect verdict_on(text.replace("3:3", "2:4")) == "0 1. CONFIRMED 2:4"
  })
}

test "a day leaves a place after an abbreviation to the transcript" with scenarios {
  with_two_days(() => {
    text = """
      She blamed "thick fog" (Berg Decl. 6:2-3).

      She said "We stopped at once" (Berg Test., Day 1, 3:3).

      She fished "On the Skarv Bank" (Day 1, Berg Dep. Tr. 45:12).
      """
    result = run_command("check-days - 1 mon.txt 2 tue.txt --corrected out", input: text)
    expect read_file("out") == text.replace("3:3", "4:1")
    expect result.exit_code == 1 and result.stderr.count("another document's page") == 2
    expect result.stdout.lines().filter(line => line.contains("(draft")) == [
      "1. LOCATED Day 1, 2:4 (draft line 1, no citation)",
      "2. CORRECTED Day 1, 4:1 (draft line 3, cited as Day 1, 3:3)",
      "3. LOCATED Day 1, 1:4 (draft line 5, no citation)",
    ]
  })
}
