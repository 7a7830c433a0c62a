// Which quotation a citation goes with.
import server/scenarios
import ./tool { Correction, correction_of, monday, with_tool }

test "a citation that's given for something else isn't the quotation's" with scenarios {
  with_tool(() => {
    text = each(
      "She said \"I was\".[1] Then \"That is not true\".[2]\n\n[1] Tr. 1:4.\n[2] Tr. 4:3.\n",
      "1. She saw \"thick fog\".\n\n2. Page 4 has the route.",
      `She saw "thick fog." Tr. 4:3 has her denial.`,
      `She saw "thick fog" (but see Tr. 3:1).`,
      `She was the master (Tr. 1:4) and saw "thick fog".`,
      `She said "I was" and 'thick fog' (Tr. 2:2).`,
    )
    correction = correction_of(text)
    expect correction.saved == text
    expect correction.verdicts.all(verdict => verdict.ends_with("no citation)"))
    expect not correction.warnings.is_empty()
  })
}

test "a quotation doesn't take the previous statement's citation" with scenarios {
  with_tool(() => {
    right = """
      She did not recall who kept the log. (Tr. 3:2-3.) She spoke of "thick fog." Tr. 2:4.

      She did not recall who kept the log. (Tr. 3:2-3.) "We stopped at once," she added (Tr. 4:1).

      She denied seeing the buoy (Tr. 2:2), blaming "thick fog." Id. at 2:4.

      She denied seeing the buoy (Tr. 2:2), blaming "thick fog" (Berg, Tr. 2:4).

      She denied seeing the buoy (Tr. 2:2), blaming "thick fog"
      (Tr. 2:4).

      See Tr. 2:4 ("thick fog"); Tr. 4:1 ("We stopped at once").

      At Tr. 2:4 she speaks of "thick fog"; at Tr. 4:1 she denies delay.
      """
    correction = correction_of(right, monday)
    expect correction.saved == right
    expect correction.verdicts == [
      "1. CONFIRMED 2:4 (draft line 1, cited as 2:4)",
      "2. CONFIRMED 4:1 (draft line 3, cited as 4:1)",
      "3. CONFIRMED 2:4 (draft line 5, cited as Id. at 2:4)",
      "4. CONFIRMED 2:4 (draft line 7, cited as 2:4)",
      "5. CONFIRMED 2:4 (draft line 9, cited as 2:4)",
      "6. CONFIRMED 2:4 (draft line 12, cited as 2:4)",
      "7. CONFIRMED 4:1 (draft line 12, cited as 4:1)",
      "8. CONFIRMED 2:4 (draft line 14, cited as 2:4)",
    ]
  })
}

test "a mistaken citation doesn't pass because the previous statement's is right" with scenarios {
  with_tool(() => {
    wrong = `She described the weather. (Tr. 2:4.) She blamed "thick fog." Tr. 3:3.`
    expect correction_of(wrong, monday) == Correction {
      verdicts: ["1. CORRECTED 2:4 (draft line 1, cited as 3:3)"],
      warnings: [
        "1: warning: 2:4 goes with no quotation in double quotation marks, so it isn't checked",
      ],
      saved: wrong.replace("3:3", "2:4"),
    }
  })
}
