// The reasons to leave a citation as written, though it isn't exact.
import server/scenarios { CommandResult, read_file, run_command, write_file }
import ./tool { checked, correction_of, monday, verdict_on, with_tool }

test "one of a list of citations isn't corrected into another of them" with scenarios {
  with_tool(() => {
    text = each(
      `She said "I was" and "That is not true" (Tr. 1:4, 4:3).`,
      `She said "thick fog until noon" (Tr. 2:2, 2:3).`,
    )
    expect correction_of(text).saved == text
    expect checked(text).stdout.contains("it's one of several")
    expect correction_of(`"That is not true" (Tr. 4:1; see also 2:2)`).saved
      == `"That is not true" (Tr. 4:3; see also 2:2)`
  })
}

test "a citation that serves two quotations isn't narrowed to one of them" with scenarios {
  with_tool(() => {
    text = each(
      `There was "thick fog", she said, "until noon" (Tr. 2:2-3).`,
      `At Tr. 2:2-3 she said that "thick fog" lasted "until noon".`,
    )
    expect correction_of(text).saved == text
    expect checked(text).stdout.contains("another quotation in the sentence")
    expect correction_of(`She said "I was" and then "until noon" (Tr. 2:4).`).saved
      == `She said "I was" and then "until noon" (Tr. 2:3).`
  })
}

test "a citation of a page that the copy lacks isn't moved to a page that it has" with scenarios {
  with_tool(() => {
    write_file("hearing", "Page 1\n1  Q. When?\n2  A. I do not recall.\nPage 3\n1  Q. Why?\n2")
    write_file("draft", `"I do not recall" (Tr. 2:7)`)
    expect run_command("check hearing draft --corrected out").stdout.contains("this copy lacks")
    expect read_file("out") == read_file("draft")
  })
}

test "a citation of just a page is left alone if the page lacks a line" with scenarios {
  with_tool(() => {
    write_file(
      "hearing",
      """
        Skarv Bank Fisheries Arbitration

         1  INGRID BERG, sworn                     1  Q. Until when?
         2  Cross-examination by MR OKAFOR         2  A. Until noon.
         3  Q. Were you the master?                3  Q. And then?
         4  A. I was.                              4  A. It cleared.
                         Page 1                                    Page 3

         1  Q. Did you see the buoy?               1  Q. Did you stop?
         2  A. No.                                 2  A. We did.
            Q. Why not?                            3  Q. At once?
         4  A. There was thick fog.                4  A. At once.
                         Page 2                                    Page 4

        """,
    )
    result = checked(`"We did" (Tr. 2)`)
    expect result.exit_code == 0
    expect result.stdout == """
      1. LOCATED 4:2 (draft line 1, cited as 2)
          "We did"
          The citation is left as written: it points to text that this copy lacks.
          Question (MR OKAFOR):
            4:1   Q. Did you stop?
          Passage (answer by INGRID BERG):
            4:2   A. We did.

      1 quotation: 1 located

      """
  })
}

const two_witnesses = """
  Skarv Bank Fisheries Arbitration

   1  INGRID BERG, sworn                     1  OLE DAHL, sworn
   2  Cross-examination by MR OKAFOR         2  Examination by MS LINDQVIST
   3  Q. Were you the master?                3  Q. Did you pass it?
   4  A. I was.                              4  A. I never saw the buoy.
                   Page 1                                    Page 3

   1  Q. Did you see the buoy?               1  Q. Where was the Havbris?
   2  A. I never saw any buoy.               2  A. She was outside the zone,
   3  Q. Why not?                            3     and she stayed there.
   4  A. There was thick fog.                4  THE PRESIDENT: We adjourn.
                   Page 2                                    Page 4

  """

test "a citation isn't moved from a slight misquotation to someone else's words" with scenarios {
  with_tool(() => {
    write_file("hearing", two_witnesses)
    text = """
      Captain Berg said "I never saw the buoy" (Tr. 2:2).

      Captain Berg said "I never saw the buoy" (Tr. 2).

      Mr Dahl said "I never saw the buoy" (Tr. 1:4).

      """
    expect run_command("check hearing - --corrected out", input: text) == CommandResult {
      exit_code: 1,
      stdout: """
        1. DOUBTFUL 3:4 (draft line 1, cited as 2:2)
            "I never saw the buoy"
            The citation is left as written: the cited place has nearly these words.
            Question (MS LINDQVIST):
              3:3   Q. Did you pass it?
            Passage (answer by OLE DAHL):
              3:4   A. I never saw the buoy.

        2. DOUBTFUL 3:4 (draft line 3, cited as 2)
            "I never saw the buoy"
            The citation is left as written: the cited place has nearly these words.
            Question (MS LINDQVIST):
              3:3   Q. Did you pass it?
            Passage (answer by OLE DAHL):
              3:4   A. I never saw the buoy.

        3. CORRECTED 3:4 (draft line 5, cited as 1:4)
            "I never saw the buoy"
            Question (MS LINDQVIST):
              3:3   Q. Did you pass it?
            Passage (answer by OLE DAHL):
              3:4   A. I never saw the buoy.

        3 quotations: 2 doubtful, 1 corrected

        """,
    }

    expect read_file("out") == text.replace("1:4", "3:4")
    expect verdict_on(`"I never saw the buoy" (Tr. 2:2)`) == "1 1. DOUBTFUL 3:4"
  })
}

test "a paraphrase keeps its citation" with scenarios {
  with_tool(() => {
    write_file("hearing", two_witnesses)
    text = """
      The vessel was "outside the zone" and never entered it (Tr. 4:2-3).

      The "thick fog" hid the buoy from her (Tr. 2:2).

      "There was thick fog", she said (Tr. 2:2).

      There was "thick fog" for all of that morning (Tr. 2:4).

      """
    expect run_command("check hearing - --corrected out", input: text) == CommandResult {
      exit_code: 1,
      stdout: """
        1. LOCATED 4:2 (draft line 1, cited as 4:2-3)
            "outside the zone"
            The citation is left as written: it may be for the rest of the sentence.
            Question (MS LINDQVIST):
              4:1   Q. Where was the Havbris?
            Passage (answer by OLE DAHL):
              4:2   A. She was outside the zone,

        2. DOUBTFUL 2:4 (draft line 3, cited as 2:2)
            "thick fog"
            The citation is left as written: it may be for the rest of the sentence.
            Question (MR OKAFOR):
              2:3   Q. Why not?
            Passage (answer by INGRID BERG):
              2:4   A. There was thick fog.

        3. CORRECTED 2:4 (draft line 5, cited as 2:2)
            "There was thick fog"
            Question (MR OKAFOR):
              2:3   Q. Why not?
            Passage (answer by INGRID BERG):
              2:4   A. There was thick fog.

        4. CONFIRMED 2:4 (draft line 7, cited as 2:4)
            "thick fog"
            Question (MR OKAFOR):
              2:3   Q. Why not?
            Passage (answer by INGRID BERG):
              2:4   A. There was thick fog.

        4 quotations: 1 located, 1 doubtful, 1 corrected, 1 confirmed

        """,
    }

    expect read_file("out") == text.replace("she said (Tr. 2:2)", "she said (Tr. 2:4)")
    expect verdict_on(text.lines()[0]) == "0 1. LOCATED 4:2"
    expect verdict_on(text.lines()[2]) == "1 1. DOUBTFUL 2:4"
  })
}

test "the report says why a citation in a list, or of two quotations, is left as written"
    with scenarios {
  with_tool(() => {
    write_file("hearing", monday)
    text = """
      She blamed "thick fog" (Tr. 2:2, 2:4).

      She said "On the Skarv Bank", but see Tr. 2:2.

      "We stopped at once", she said, "and hauled the last net" (Tr. 4:1-2).

      """
    expect checked(text) == CommandResult {
      stdout: """
        1. LOCATED 2:4 (draft line 1, cited as 2:2)
            "thick fog"
            The citation is left as written: it's one of several, and another points to these words.
            Question (MR OKAFOR):
              2:3   Q. Why not?
            Passage (answer by INGRID BERG):
              2:4   A. There was thick fog

        2. LOCATED 1:4 (draft line 3, no citation)
            "On the Skarv Bank"
            Question (MR OKAFOR):
              1:3   Q. Where did you set your nets?
            Passage (answer by INGRID BERG):
              1:4   A. On the Skarv Bank.

        3. LOCATED 4:1 (draft line 5, no citation)
            "We stopped at once"
            Question (MR OKAFOR):
              3:4   Q. When did you stop?
            Passage (answer by INGRID BERG):
              4:1   A. We stopped at once

        4. LOCATED 4:2 (draft line 5, cited as 4:1-2)
            "and hauled the last net"
            The citation is left as written: it also points to another quotation in the sentence.
            Question (MR OKAFOR):
              3:4   Q. When did you stop?
            Passage (answer by INGRID BERG):
              4:2   and hauled the last net.

        4 quotations: 4 located

        """,
      stderr: "pageline: standard input:1: warning: 2:4 goes with no quotation in double quotation marks, so it isn't checked\npageline: standard input:3: warning: 2:2 goes with no quotation in double quotation marks, so it isn't checked\n",
    }
  })
}
