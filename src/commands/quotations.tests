// Where a quotation ends, what its verdict is, and how its passage is printed.
import server/scenarios { CommandResult, write_file }
import ./tool { Correction, checked, correction_of, verdict_on, with_tool }

test "check prints a passage with its question, and what came between" with scenarios {
  with_tool(() => {
    expect checked(`"It signalled twice" (43:7)`) == CommandResult {
      stdout: """
        1. CONFIRMED 43:7 (draft line 1, cited as 43:7)
            "It signalled twice"
            Question (MR OKAFOR):
              43:1   Q. Did the patrol boat order
              43:2      you to stop?
            Then 43:3-4 MS LINDQVIST: Objection. That was asked yesterday.
            Then 43:5-6 THE PRESIDENT: The witness may answer.
            Passage (answer by INGRID BERG):
              43:7   A. It signalled twice, and we

        1 quotation: 1 confirmed

        """,
    }
  })
}

test "check exits with 1 if the draft has to change" with scenarios {
  with_tool(() => {
    expect verdict_on(`"about 2 miles"`) == "0 1. LOCATED 41:8-42:1"
    expect verdict_on(`"about 2 miles" (41:8)`) == "1 1. CORRECTED 41:8-42:1"
    expect verdict_on(`"tonnes"`) == "1 1. AMBIGUOUS: the words are in 2 places"
    expect verdict_on(`"marker buoy ... No" (45:1-2)`)
      == "1 1. SPLICED: an omission hides a change of speaker in 45:1-2"
    expect verdict_on(`"We did fish in Zone A" (42:2-3)`)
      == "1 1. MISQUOTED: the closest passage is 42:2-3"
    expect verdict_on(`"herring quota"`) == "1 1. NOT FOUND"
    expect verdict_on(`"..."`) == "1 1. NOT FOUND: the quotation has no words"
    expect checked(`"I was ... thick fog"`).stdout.contains("Take care")
  })
}

const with_inches = """
  Skarv Bank Fisheries Arbitration

   1  INGRID BERG, sworn                     1  Q. Who steered?
   2  Cross-examination by MR OKAFOR         2  A. I did.
   3  Q. What mesh did you use?              3  Q. For how long?
   4  A. We used 5" mesh in Zone 3.          4  A. All morning.
                   Page 1                                    Page 3

   1  Q. Where were you?                     1  Q. Thank you.
   2  A. We were at 62°15'30" north.         2  MS LEE: No questions.
   3  Q. When?                               3  THE PRESIDENT: We adjourn.
   4  A. At 06:15.                           4  (Adjourned.)
                   Page 2                                    Page 4

  """

test "a mark for inches or seconds doesn't end a quotation" with scenarios {
  with_tool(() => {
    text = """
      She said “We used 5" mesh in Zone 4” (Tr. 1:4).

      She said "We were at 62°15'30" north" (Tr. 2:2).

      She was “at 62°15’30” north” (Tr. 2:2).

      She fished "in Zone 3" (Tr. 1:4) with 5" mesh.
      """
    expect correction_of(text, with_inches) == Correction {
      verdicts: [
        "1. MISQUOTED: the closest passage is 1:4 (draft line 1, cited as 1:4)",
        "2. CONFIRMED 2:2 (draft line 3, cited as 2:2)",
        "3. CONFIRMED 2:2 (draft line 5, cited as 2:2)",
        "4. CONFIRMED 1:4 (draft line 7, cited as 1:4)",
      ],
      saved: text,
    }
  })
}

test "a false ending after a mark for inches isn't confirmed" with scenarios {
  with_tool(() => {
    write_file("hearing", with_inches)
    expect verdict_on(`“We used 5" mesh in Zone 4” (Tr. 1:4)`)
      == "1 1. MISQUOTED: the closest passage is 1:4"
  })
}
