// What an "Id." or an "Ibid." stands for, and how it's corrected.
import server/scenarios { read_file, run_command, write_file }
import ./tool { Correction, checked, correction_of, monday, with_tool, with_two_days }

test "Id. and Ibid. refer back to the citation before" with scenarios {
  with_two_days(() => {
    write_file(
      "draft.txt",
      """
        Ms Berg said: "I never saw any buoy." Tr. 2:2. The word was "never." Id. She blamed "thick fog until noon." Id. at 2:4-3:1.

        It lasted "until noon" (Ibid., page 3, line 1). She was sure of "noon" (ibid.).

        """,
    )
    result = run_command("check mon.txt draft.txt")
    expect result.exit_code == 0
    expect result.stdout == """
      1. CONFIRMED 2:2 (draft line 1, cited as 2:2)
          "I never saw any buoy."
          Question (MR OKAFOR):
            2:1   Q. Did you see the buoy?
          Passage (answer by INGRID BERG):
            2:2   A. I never saw any buoy.

      2. CONFIRMED 2:2 (draft line 1, cited as Id.)
          "never."
          Question (MR OKAFOR):
            2:1   Q. Did you see the buoy?
          Passage (answer by INGRID BERG):
            2:2   A. I never saw any buoy.

      3. CONFIRMED 2:4-3:1 (draft line 1, cited as Id. at 2:4-3:1)
          "thick fog until noon."
          Question (MR OKAFOR):
            2:3   Q. Why not?
          Passage (answer by INGRID BERG):
            2:4   A. There was thick fog
            3:1      until noon.

      4. CONFIRMED 3:1 (draft line 3, cited as Ibid., page 3, line 1)
          "until noon"
          Question (MR OKAFOR):
            2:3   Q. Why not?
          Passage (answer by INGRID BERG):
            3:1   until noon.

      5. CONFIRMED 3:1 (draft line 3, cited as ibid.)
          "noon"
          Question (MR OKAFOR):
            2:3   Q. Why not?
          Passage (answer by INGRID BERG):
            3:1   until noon.

      5 quotations: 5 confirmed

      """
  })
}

test "a mistaken Id. is corrected, and the saved draft is then confirmed" with scenarios {
  with_two_days(() => {
    write_file(
      "draft.txt",
      """
        She said: "I never saw any buoy." Tr. 2:2. She blamed "thick fog until noon." Id. She said no more of it.

        She fished "On the Skarv Bank" (Tr. 1:4). Then "We stopped at once and hauled the last net" (ibid.).

        She said: "We stopped at once." Tr. 4:1. Of the log: "I do not recall." Id. at 13:30.

        She blamed "thick fog" (Tr. 2:4), and "never saw any buoy" (Id. at 2).

        """,
    )
    result = run_command("check mon.txt draft.txt --corrected out.txt")
    expect result.exit_code == 1
    expect result.stdout == """
      1. CONFIRMED 2:2 (draft line 1, cited as 2:2)
          "I never saw any buoy."
          Question (MR OKAFOR):
            2:1   Q. Did you see the buoy?
          Passage (answer by INGRID BERG):
            2:2   A. I never saw any buoy.

      2. CORRECTED 2:4-3:1 (draft line 1, cited as Id.)
          "thick fog until noon."
          Question (MR OKAFOR):
            2:3   Q. Why not?
          Passage (answer by INGRID BERG):
            2:4   A. There was thick fog
            3:1      until noon.

      3. CONFIRMED 1:4 (draft line 3, cited as 1:4)
          "On the Skarv Bank"
          Question (MR OKAFOR):
            1:3   Q. Where did you set your nets?
          Passage (answer by INGRID BERG):
            1:4   A. On the Skarv Bank.

      4. CORRECTED 4:1-2 (draft line 3, cited as ibid.)
          "We stopped at once and hauled the last net"
          Question (MR OKAFOR):
            3:4   Q. When did you stop?
          Passage (answer by INGRID BERG):
            4:1   A. We stopped at once
            4:2      and hauled the last net.

      5. CONFIRMED 4:1 (draft line 5, cited as 4:1)
          "We stopped at once."
          Question (MR OKAFOR):
            3:4   Q. When did you stop?
          Passage (answer by INGRID BERG):
            4:1   A. We stopped at once

      6. CORRECTED 3:3 (draft line 5, cited as Id. at 13:30)
          "I do not recall."
          Question (MR OKAFOR):
            3:2   Q. Who kept the log?
          Passage (answer by INGRID BERG):
            3:3   A. I do not recall.

      7. CONFIRMED 2:4 (draft line 7, cited as 2:4)
          "thick fog"
          Question (MR OKAFOR):
            2:3   Q. Why not?
          Passage (answer by INGRID BERG):
            2:4   A. There was thick fog

      8. CORRECTED 2:2 (draft line 7, cited as Id. at 2)
          "never saw any buoy"
          Question (MR OKAFOR):
            2:1   Q. Did you see the buoy?
          Passage (answer by INGRID BERG):
            2:2   A. I never saw any buoy.

      8 quotations: 4 confirmed, 4 corrected

      """
    expect read_file("out.txt") == """
      She said: "I never saw any buoy." Tr. 2:2. She blamed "thick fog until noon." Id. at 2:4-3:1. She said no more of it.

      She fished "On the Skarv Bank" (Tr. 1:4). Then "We stopped at once and hauled the last net" (ibid., 4:1-2).

      She said: "We stopped at once." Tr. 4:1. Of the log: "I do not recall." Id. at 3:3.

      She blamed "thick fog" (Tr. 2:4), and "never saw any buoy" (Id. at 2:2).

      """

    again = run_command("check mon.txt out.txt")
    expect again.exit_code == 0
    expect again.stdout == """
      1. CONFIRMED 2:2 (draft line 1, cited as 2:2)
          "I never saw any buoy."
          Question (MR OKAFOR):
            2:1   Q. Did you see the buoy?
          Passage (answer by INGRID BERG):
            2:2   A. I never saw any buoy.

      2. CONFIRMED 2:4-3:1 (draft line 1, cited as Id. at 2:4-3:1)
          "thick fog until noon."
          Question (MR OKAFOR):
            2:3   Q. Why not?
          Passage (answer by INGRID BERG):
            2:4   A. There was thick fog
            3:1      until noon.

      3. CONFIRMED 1:4 (draft line 3, cited as 1:4)
          "On the Skarv Bank"
          Question (MR OKAFOR):
            1:3   Q. Where did you set your nets?
          Passage (answer by INGRID BERG):
            1:4   A. On the Skarv Bank.

      4. CONFIRMED 4:1-2 (draft line 3, cited as ibid., 4:1-2)
          "We stopped at once and hauled the last net"
          Question (MR OKAFOR):
            3:4   Q. When did you stop?
          Passage (answer by INGRID BERG):
            4:1   A. We stopped at once
            4:2      and hauled the last net.

      5. CONFIRMED 4:1 (draft line 5, cited as 4:1)
          "We stopped at once."
          Question (MR OKAFOR):
            3:4   Q. When did you stop?
          Passage (answer by INGRID BERG):
            4:1   A. We stopped at once

      6. CONFIRMED 3:3 (draft line 5, cited as Id. at 3:3)
          "I do not recall."
          Question (MR OKAFOR):
            3:2   Q. Who kept the log?
          Passage (answer by INGRID BERG):
            3:3   A. I do not recall.

      7. CONFIRMED 2:4 (draft line 7, cited as 2:4)
          "thick fog"
          Question (MR OKAFOR):
            2:3   Q. Why not?
          Passage (answer by INGRID BERG):
            2:4   A. There was thick fog

      8. CONFIRMED 2:2 (draft line 7, cited as Id. at 2:2)
          "never saw any buoy"
          Question (MR OKAFOR):
            2:1   Q. Did you see the buoy?
          Passage (answer by INGRID BERG):
            2:2   A. I never saw any buoy.

      8 quotations: 8 confirmed

      """
  })
}

test "an Id. is on the day of the citation before, unless it names its own" with scenarios {
  with_two_days(() => {
    write_file(
      "draft.txt",
      """
        Mr Dahl said: "We signalled twice" (Day 2/3/2). Of the position, "I do not recall" (Id. at 2:4). He could not "recall" (Id.).

        Ms Berg blamed "thick fog" (Ibid., Day 1, 2:4). Of the log, "I do not recall" (Ibid., 3:3).

        """,
    )
    result = run_command("check-days draft.txt 1 mon.txt 2 tue.txt")
    expect result.exit_code == 0
    expect result.stdout == """
      1. CONFIRMED Day 2, 3:2 (draft line 1, cited as Day 2/3/2)
          "We signalled twice"
          Question (MS LINDQVIST):
            3:1   Q. What did you do?
          Passage (answer by OLE DAHL):
            3:2   A. We signalled twice.

      2. CONFIRMED Day 2, 2:4 (draft line 1, cited as Id. at 2:4)
          "I do not recall"
          Question (MS LINDQVIST):
            2:3   Q. Who took the position?
          Passage (answer by OLE DAHL):
            2:4   A. I do not recall.

      3. CONFIRMED Day 2, 2:4 (draft line 1, cited as Id.)
          "recall"
          Question (MS LINDQVIST):
            2:3   Q. Who took the position?
          Passage (answer by OLE DAHL):
            2:4   A. I do not recall.

      4. CONFIRMED Day 1, 2:4 (draft line 3, cited as Day 1, 2:4)
          "thick fog"
          Question (MR OKAFOR):
            2:3   Q. Why not?
          Passage (answer by INGRID BERG):
            2:4   A. There was thick fog

      5. CONFIRMED Day 1, 3:3 (draft line 3, cited as Ibid., 3:3)
          "I do not recall"
          Question (MR OKAFOR):
            3:2   Q. Who kept the log?
          Passage (answer by INGRID BERG):
            3:3   A. I do not recall.

      5 quotations: 5 confirmed

      """
  })
}

test "an Id. whose day is wrong, or wasn't given, isn't confirmed" with scenarios {
  with_two_days(() => {
    write_file(
      "draft.txt",
      """
        Ms Berg blamed "thick fog" (Tr. Day 1, 2:4). Mr Dahl said: "We signalled twice" (Id. at 3:2).

        The expert found "no reflector" (Tr. Day 3, 2:1), and "no light" (id. at 2:2).

        """,
    )
    result = run_command("check-days draft.txt 1 mon.txt 2 tue.txt")
    expect result.exit_code == 1
    expect result.stdout == """
      1. CONFIRMED Day 1, 2:4 (draft line 1, cited as Day 1, 2:4)
          "thick fog"
          Question (MR OKAFOR):
            2:3   Q. Why not?
          Passage (answer by INGRID BERG):
            2:4   A. There was thick fog

      2. DOUBTFUL Day 2, 3:2 (draft line 1, cited as Id. at 3:2)
          "We signalled twice"
          The citation is left as written: the words are on another day.
          Question (MS LINDQVIST):
            3:1   Q. What did you do?
          Passage (answer by OLE DAHL):
            3:2   A. We signalled twice.

      3. UNCHECKED: there is no copy of Day 3 (draft line 3, cited as Day 3, 2:1)
          "no reflector"

      4. UNCHECKED: there is no copy of Day 3 (draft line 3, cited as id. at 2:2)
          "no light"

      4 quotations: 1 confirmed, 1 doubtful, 2 unchecked

      """
  })
}

test "an Id. needs a citation before it, though not a quotation" with scenarios {
  with_two_days(() => {
    write_file(
      "draft.txt",
      """
        She blamed "thick fog" (Id. at 2:3).

        She was asked about the log (Tr. 3:3). Her answer was: "I do not recall." Id.

        """,
    )
    result = run_command("check mon.txt draft.txt")
    expect result.exit_code == 0
    expect result.stdout == """
      1. LOCATED 2:4 (draft line 1, no citation)
          "thick fog"
          Question (MR OKAFOR):
            2:3   Q. Why not?
          Passage (answer by INGRID BERG):
            2:4   A. There was thick fog

      2. CONFIRMED 3:3 (draft line 3, cited as Id.)
          "I do not recall."
          Question (MR OKAFOR):
            3:2   Q. Who kept the log?
          Passage (answer by INGRID BERG):
            3:3   A. I do not recall.

      2 quotations: 1 located, 1 confirmed

      """
    expect result.stderr
      == "pageline: draft.txt:1: warning: Id. at 2:3 isn't understood as a citation, so it isn't checked\n"
        + "pageline: draft.txt:3: warning: 3:3 goes with no quotation in double quotation marks, so it isn't checked\n"
  })
}

test "an Id. that may be a case's is saved as written" with scenarios {
  with_tool(() => {
    text = """
      She blamed "thick fog" (Tr. 2:4). See Smith v Jones, 12 F.3d 45. A master must have "stopped at once" (Id. at 48).

      She fished "On the Skarv Bank" (Tr. 1:4). On 14 May she "never saw any buoy" (Id. at 2:2). Of the log, "I do not recall" (Id. at 3:1).
      """
    expect correction_of(text, monday) == Correction {
      verdicts: [
        "1. CONFIRMED 2:4 (draft line 1, cited as 2:4)",
        "2. DOUBTFUL 4:1 (draft line 1, cited as Id. at 48)",
        "3. CONFIRMED 1:4 (draft line 3, cited as 1:4)",
        "4. CONFIRMED 2:2 (draft line 3, cited as Id. at 2:2)",
        "5. CORRECTED 3:3 (draft line 3, cited as Id. at 3:1)",
      ],
      saved: text.replace("3:1", "3:3"),
    }

    expect checked(text).stdout
      .contains("    The citation is left as written: it may be another document's.\n")
  })
}
