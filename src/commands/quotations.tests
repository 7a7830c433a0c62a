// Where a quotation ends, what its verdict is, and how its passage is printed.
import server/scenarios { CommandResult, write_file }
import ./tool { Correction, checked, correction_of, monday, verdict_on, with_tool }

test "check prints a passage with its question, and what came between" with scenarios {
  with_tool(() => {
    expect checked(`"It signalled twice" (43:7)`) == CommandResult {
      stdout: """
        1. CONFIRMED 43:7 (draft line 1, cited as 43:7)
            "It signalled twice"
            Question (MR OKAFOR):
              43:1   Q. Did the patrol boat order
              43:2      you to stop?
            Then 43:3-4 MS LINDQVIST: Objection. That was asked yesterday.
            Then 43:5-6 THE PRESIDENT: The witness may answer.
            Passage (answer by INGRID BERG):
              43:7   A. It signalled twice, and we

        1 quotation: 1 confirmed

        """,
    }
  })
}

test "check exits with 1 if the draft has to change" with scenarios {
  with_tool(() => {
    expect verdict_on(`"about 2 miles"`) == "0 1. LOCATED 41:8-42:1"
    expect verdict_on(`"about 2 miles" (41:8)`) == "1 1. CORRECTED 41:8-42:1"
    expect verdict_on(`"tonnes"`) == "1 1. AMBIGUOUS: the words are in 2 places"
    expect verdict_on(`"marker buoy ... No" (45:1-2)`)
      == "1 1. SPLICED: an omission hides a change of speaker in 45:1-2"
    expect verdict_on(`"We did fish in Zone A" (42:2-3)`)
      == "1 1. MISQUOTED: the closest passage is 42:2-3"
    expect verdict_on(`"herring quota"`) == "1 1. NOT FOUND"
    expect verdict_on(`"..."`) == "1 1. NOT FOUND: the quotation has no words"
    expect checked(`"I was ... thick fog"`).stdout.contains("Take care")
  })
}

const with_inches = """
  Skarv Bank Fisheries Arbitration

   1  INGRID BERG, sworn                     1  Q. Who steered?
   2  Cross-examination by MR OKAFOR         2  A. I did.
   3  Q. What mesh did you use?              3  Q. For how long?
   4  A. We used 5" mesh in Zone 3.          4  A. All morning.
                   Page 1                                    Page 3

   1  Q. Where were you?                     1  Q. Thank you.
   2  A. We were at 62°15'30" north.         2  MS LEE: No questions.
   3  Q. When?                               3  THE PRESIDENT: We adjourn.
   4  A. At 06:15.                           4  (Adjourned.)
                   Page 2                                    Page 4

  """

test "a mark for inches or seconds doesn't end a quotation" with scenarios {
  with_tool(() => {
    text = """
      She said “We used 5" mesh in Zone 4” (Tr. 1:4).

      She said "We were at 62°15'30" north" (Tr. 2:2).

      She was “at 62°15’30” north” (Tr. 2:2).

      She fished "in Zone 3" (Tr. 1:4) with 5" mesh.
      """
    expect correction_of(text, with_inches) == Correction {
      verdicts: [
        "1. MISQUOTED: the closest passage is 1:4 (draft line 1, cited as 1:4)",
        "2. CONFIRMED 2:2 (draft line 3, cited as 2:2)",
        "3. CONFIRMED 2:2 (draft line 5, cited as 2:2)",
        "4. CONFIRMED 1:4 (draft line 7, cited as 1:4)",
      ],
      saved: text,
    }
  })
}

test "a false ending after a mark for inches isn't confirmed" with scenarios {
  with_tool(() => {
    write_file("hearing", with_inches)
    expect verdict_on(`“We used 5" mesh in Zone 4” (Tr. 1:4)`)
      == "1 1. MISQUOTED: the closest passage is 1:4"
  })
}

test "an omission may reach another answer, with a caution, but not another speaker"
    with scenarios {
  with_tool(() => {
    write_file("hearing", monday)
    text = """
      She said "We stopped at once ... We adjourn" (Tr. 4:1-3).
      She said "I never saw any buoy ... thick fog" (Tr. 2:2-4).

      """
    expect checked(text) == CommandResult {
      exit_code: 1,
      stdout: """
        1. SPLICED: an omission hides a change of speaker in 4:1-3 (draft line 1, cited as 4:1-3)
            "We stopped at once ... We adjourn"
            Take care: an omission joins words that don't belong with the same question.
            Question (MR OKAFOR):
              3:4   Q. When did you stop?
            Passage (answer by INGRID BERG):
              4:1   A. We stopped at once
            No question leads to it in this copy.
            Passage (remark by THE PRESIDENT):
              4:3   THE PRESIDENT: We adjourn.

        2. CONFIRMED 2:2-4 (draft line 2, cited as 2:2-4)
            "I never saw any buoy ... thick fog"
            Take care: an omission joins words that don't belong with the same question.
            Question (MR OKAFOR):
              2:1   Q. Did you see the buoy?
            Passage (answer by INGRID BERG):
              2:2   A. I never saw any buoy.
            Question (MR OKAFOR):
              2:3   Q. Why not?
            Passage (answer by INGRID BERG):
              2:4   A. There was thick fog

        2 quotations: 1 spliced, 1 confirmed

        """,
    }
  })
}

test "a long omission isn't printed, and a word may be split over two lines" with scenarios {
  with_tool(() => {
    copy_text = """
      Skarv Bank Fisheries Arbitration

       1  INGRID BERG, sworn                     1     and we shot the nets
       2  Cross-examination by MR OKAFOR         2     and hauled them twice
       3  Q. What did you do that day?           3     and had little to show
       4  A. We left the harbour at dawn         4     for all our trouble,
                       Page 1                                    Page 3

       1     and steamed north                   1     so we turned about
       2     for most of the morning,            2     and waited for the coast-
       3     with the wind behind us             3     guard to come alongside.
       4     and the sea getting up,             4  Q. Thank you.
                       Page 2                                    Page 4

      """
    write_file("hearing", copy_text)
    text = `"We left the harbour ... and waited for the coastguard" (Tr. 1:4-4:3).`
    expect checked(text) == CommandResult {
      stdout: """
        1. CONFIRMED 1:4-4:3 (draft line 1, cited as 1:4-4:3)
            "We left the harbour ... and waited for the coastguard"
            Question (MR OKAFOR):
              1:3   Q. What did you do that day?
            Passage (answer by INGRID BERG):
              1:4   A. We left the harbour at dawn
              [9 lines omitted]
              4:2   and waited for the coast-
              4:3   guard to come alongside.

        1 quotation: 1 confirmed

        """,
    }
  })
}

test "only the first ten places of an ambiguous quotation are listed" with scenarios {
  with_tool(() => {
    copy_text = """
      Skarv Bank Fisheries Arbitration

       1  INGRID BERG, sworn                     1  Q. Who checked the chart?
       2  Cross-examination by MR OKAFOR         2  A. I do not recall.
       3  Q. Who checked the nets?               3  Q. Who checked the radio?
       4  A. I do not recall.                    4  A. I do not recall.
                       Page 1                                    Page 3

       1  Q. Who checked the hold?               1  Q. Who checked the winch?
       2  A. I do not recall.                    2  A. I do not recall.
       3  Q. Who checked the log?                3  Q. Who checked the ice?
       4  A. I do not recall.                    4  A. I do not recall.
                       Page 2                                    Page 4

      \u{c}Skarv Bank Fisheries Arbitration

       1  Q. Who checked the fuel?
       2  A. I do not recall.
       3  Q. Who checked the crew?
       4  A. I do not recall.
                       Page 5

       1  Q. Who checked the buoy?
       2  A. I do not recall.
       3  Q. Who checked the flag?
       4  A. I do not recall.
                       Page 6

      """
    write_file("hearing", copy_text)
    text = `She kept saying "I do not recall".`
    expect checked(text) == CommandResult {
      exit_code: 1,
      stdout: """
        1. AMBIGUOUS: the words are in 11 places (draft line 1, no citation)
            "I do not recall"
            1:4 answer by INGRID BERG, after 1:3 MR OKAFOR: Who checked the nets?
            2:2 answer by INGRID BERG, after 2:1 MR OKAFOR: Who checked the hold?
            2:4 answer by INGRID BERG, after 2:3 MR OKAFOR: Who checked the log?
            3:2 answer by INGRID BERG, after 3:1 MR OKAFOR: Who checked the chart?
            3:4 answer by INGRID BERG, after 3:3 MR OKAFOR: Who checked the radio?
            4:2 answer by INGRID BERG, after 4:1 MR OKAFOR: Who checked the winch?
            4:4 answer by INGRID BERG, after 4:3 MR OKAFOR: Who checked the ice?
            5:2 answer by INGRID BERG, after 5:1 MR OKAFOR: Who checked the fuel?
            5:4 answer by INGRID BERG, after 5:3 MR OKAFOR: Who checked the crew?
            6:2 answer by INGRID BERG, after 6:1 MR OKAFOR: Who checked the buoy?
            and 1 more

        1 quotation: 1 ambiguous

        """,
    }
  })
}
