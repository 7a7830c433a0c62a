// Who is taken to be speaking, and which question an answer is shown under.
import server/scenarios { CommandResult, run_command, write_file }
import ./tool { checked, with_tool }

test "turns follows the speakers across the panels" with scenarios {
  with_tool(() => {
    result = run_command("turns hearing")
    expect result.exit_code == 0
    expect result.stdout.lines()[5]
      == "41:8-42:3  answer by INGRID BERG (after 41:6-7): On the Skarv Bank, about 2 miles outside the line. We did not fish in Zone A. We never have."
    expect result.stdout.lines()[13]
      == "44:3-4     answer by INGRID BERG (after 43:1-2): -- the last net, so we stopped at once."
  })
}

test "a witness who is called, or whose evidence is headed, answers under that name"
    with scenarios {
  with_tool(() => {
    text = """
      Skarv Bank Fisheries Arbitration

       1  INGRID BERG, sworn                           1  TESTIMONY OF ANNA LUND
       2  Cross-examination by MR OKAFOR               2  Cross-examination by MR OKAFOR
       3  Q. Were you the master?                      3  Q. Were you the cook?
       4  A. I was.                                    4  A. I was.
                          Page 1                                          Page 3

       1  OLE DAHL, RESPONDENT'S WITNESS, CALLED       1  Evidence of PER HOLM
       2  Cross-examination by MR OKAFOR               2  Cross-examination by MR OKAFOR
       3  Q. Were you the mate?                        3  Q. Were you the pilot?
       4  A. I was.                                    4  A. I was.
                          Page 2                                          Page 4

      """
    expect run_command("turns -", input: text) == CommandResult {
      stdout: """
        1:1  heading: INGRID BERG, sworn
        1:2  heading: Cross-examination by MR OKAFOR
        1:3  question by MR OKAFOR: Were you the master?
        1:4  answer by INGRID BERG (after 1:3): I was.
        2:1  heading: OLE DAHL, RESPONDENT'S WITNESS, CALLED
        2:2  heading: Cross-examination by MR OKAFOR
        2:3  question by MR OKAFOR: Were you the mate?
        2:4  answer by OLE DAHL (after 2:3): I was.
        3:1  heading: TESTIMONY OF ANNA LUND
        3:2  heading: Cross-examination by MR OKAFOR
        3:3  question by MR OKAFOR: Were you the cook?
        3:4  answer by ANNA LUND (after 3:3): I was.
        4:1  heading: Evidence of PER HOLM
        4:2  heading: Cross-examination by MR OKAFOR
        4:3  question by MR OKAFOR: Were you the pilot?
        4:4  answer by PER HOLM (after 4:3): I was.

        """,
    }
  })
}

test "a first examination starts a new witness, and no other does" with scenarios {
  with_tool(() => {
    text = """
      Skarv Bank Fisheries Arbitration

       1  INGRID BERG, sworn                           1  (Mr Dahl takes the stand.)
       2  Cross-examination by MR OKAFOR               2  Direct examination by MS LINDQVIST
       3  Q. Were you the master?                      3  Q. Were you the mate?
       4  A. I was.                                    4  A. I was.
                          Page 1                                          Page 3

       1  (Short break.)                               1  (Short break.)
       2  Re-examination by MS LINDQVIST               2  Examination by MS LINDQVIST (continued)
       3  Q. Since when?                               3  Q. Since when?
       4  A. Since May.                                4  A. Since June.
                          Page 2                                          Page 4

      """
    expect run_command("turns -", input: text) == CommandResult {
      stdout: """
        1:1  heading: INGRID BERG, sworn
        1:2  heading: Cross-examination by MR OKAFOR
        1:3  question by MR OKAFOR: Were you the master?
        1:4  answer by INGRID BERG (after 1:3): I was.
        2:1  note: (Short break.)
        2:2  heading: Re-examination by MS LINDQVIST
        2:3  question by MS LINDQVIST: Since when?
        2:4  answer by INGRID BERG (after 2:3): Since May.
        3:1  note: (Mr Dahl takes the stand.)
        3:2  heading: Direct examination by MS LINDQVIST
        3:3  question by MS LINDQVIST: Were you the mate?
        3:4  answer by the witness (after 3:3): I was.
        4:1  note: (Short break.)
        4:2  heading: Examination by MS LINDQVIST (continued)
        4:3  question by MS LINDQVIST: Since when?
        4:4  answer by the witness (after 4:3): Since June.

        """,
    }
  })
}

test "counsel who breaks in isn't read as more of the answer" with scenarios {
  with_tool(() => {
    text = """
      Skarv Bank Fisheries Arbitration

       1  INGRID BERG, sworn                           1  Q. What did the notice say?
       2  Cross-examination by MR OKAFOR               2  A. It had just the words
       3  Q. Were you the master?                      3  CLOSED AREA: keep out.
       4  A. I was.                                    4  MR OKAFOR: Thank you.
                          Page 1                                          Page 3

       1  Q. Where were you?                           1  (Pause.)
       2  A. We were inside                            2  MAITRE DUPONT: I have no questions.
       3  MAITRE DUPONT: That is not relevant.         3  THE PRESIDENT: We adjourn.
       4  THE PRESIDENT: Go on.                        4  (The hearing adjourned.)
                          Page 2                                          Page 4

      """
    expect run_command("turns -", input: text) == CommandResult {
      stdout: """
        1:1    heading: INGRID BERG, sworn
        1:2    heading: Cross-examination by MR OKAFOR
        1:3    question by MR OKAFOR: Were you the master?
        1:4    answer by INGRID BERG (after 1:3): I was.
        2:1    question by MR OKAFOR: Where were you?
        2:2    answer by INGRID BERG (after 2:1): We were inside
        2:3    remark by MAITRE DUPONT: That is not relevant.
        2:4    remark by THE PRESIDENT: Go on.
        3:1    question by MR OKAFOR: What did the notice say?
        3:2-3  answer by INGRID BERG (after 3:1): It had just the words CLOSED AREA: keep out.
        3:4    remark by MR OKAFOR: Thank you.
        4:1    note: (Pause.)
        4:2    remark by MAITRE DUPONT: I have no questions.
        4:3    remark by THE PRESIDENT: We adjourn.
        4:4    note: (The hearing adjourned.)

        """,
    }
  })
}

test "after missing pages, nobody keeps a name" with scenarios {
  with_tool(() => {
    write_file(
      "hearing",
      """
        Skarv Bank Fisheries Arbitration

         1  INGRID BERG, sworn                     1  Q. Until when?
         2  Cross-examination by MR OKAFOR         2  A. Until noon.
         3  Q. Were you the master?                3  Q. And then?
         4  A. I was.                              4  A. It cleared.
                         Page 1                                    Page 3

         1  Q. Did you see the buoy?               1  Q. Did you stop?
         2  A. No.                                 2  A. We did.
         3  Q. Why not?                            3  Q. At once?
         4  A. There was thick fog.                4  A. At once.
                         Page 2                                    Page 4

        \u{c}Skarv Bank Fisheries Arbitration

         1  Q. Were you the cook?
         2  A. I was the cook.
         3  Q. Since when?
         4  A. Since May.
                         Page 9

         1  Q. Did you go on deck?
         2  A. No.
         3  Q. Never?
         4  A. Never.
                        Page 10

        """,
    )
    result = checked(`"I was the cook" (Tr. 9:2)`)
    expect result.exit_code == 0
    expect result.stdout == """
      1. CONFIRMED 9:2 (draft line 1, cited as 9:2)
          "I was the cook"
          Question (counsel):
            9:1   Q. Were you the cook?
          Passage (answer by the witness):
            9:2   A. I was the cook.

      1 quotation: 1 confirmed

      """
  })
}

test "the reporter's question doesn't replace counsel's" with scenarios {
  with_tool(() => {
    write_file(
      "hearing",
      """
        Skarv Bank Fisheries Arbitration

         1  INGRID BERG, sworn                     1  Q. Until when?
         2  Cross-examination by MR OKAFOR         2  A. Until noon.
         3  Q. Were you the master?                3  Q. And then?
         4  A. I was.                              4  A. It cleared.
                         Page 1                                    Page 3

         1  Q. Where were you on the 14th?         1  Q. Did you stop?
         2  THE REPORTER: Was that the 14th?       2  A. We did.
         3  A. On the Skarv Bank.                  3  Q. At once?
         4  Q. Thank you.                          4  A. At once.
                         Page 2                                    Page 4

        """,
    )
    result = checked(`"On the Skarv Bank" (Tr. 2:3)`)
    expect result.exit_code == 0
    expect result.stdout == """
      1. CONFIRMED 2:3 (draft line 1, cited as 2:3)
          "On the Skarv Bank"
          Question (MR OKAFOR):
            2:1   Q. Where were you on the 14th?
          Then 2:2 THE REPORTER: Was that the 14th?
          Passage (answer by INGRID BERG):
            2:3   A. On the Skarv Bank.

      1 quotation: 1 confirmed

      """
  })
}

const with_objections = """
  Skarv Bank Fisheries Arbitration

   1  INGRID BERG, sworn                           1  Q. Did you fish in Zone A?
   2  Cross-examination by MR OKAFOR               2  MS LEE: Objection.
   3  Q. Where did you set your nets?              3  THE PRESIDENT: Sustained.
   4  MS LEE: Objection.                           4  Q. You were told to slow down.
   5  THE PRESIDENT: On what ground?               5  A. Yes, I was.
   6  MS LEE: I object to the form.                6  Q. Why?
                      Page 1                                          Page 3

   1  THE PRESIDENT: Overruled.                    1  MS LEE: Objection.
   2  A. Inside the zone.                          2  THE PRESIDENT: Overruled. Who told you?
   3  Q. Who gave the order?                       3  A. The patrol boat.
   4  A. Do I have to answer that?                 4  Q. Thank you.
   5  THE PRESIDENT: Yes, you do.                  5  THE PRESIDENT: We adjourn.
   6  A. The owner gave it.                        6  (Adjourned.)
                      Page 2                                          Page 4

  """

test "an answer is shown under its own question, through objections and rulings" with scenarios {
  with_tool(() => {
    write_file("hearing", with_objections)
    result = checked("""
      "Inside the zone" (Tr. 2:2).
      "The owner gave it" (Tr. 2:6).
      "Yes, I was" (Tr. 3:5).
      "The patrol boat" (Tr. 4:3).
      """)
    expect result.exit_code == 0
    expect result.stdout == """
      1. CONFIRMED 2:2 (draft line 1, cited as 2:2)
          "Inside the zone"
          Question (MR OKAFOR):
            1:3   Q. Where did you set your nets?
          Then 1:4 MS LEE: Objection.
          Then 1:5 THE PRESIDENT: On what ground?
          Then 1:6 MS LEE: I object to the form.
          Then 2:1 THE PRESIDENT: Overruled.
          Passage (answer by INGRID BERG):
            2:2   A. Inside the zone.

      2. CONFIRMED 2:6 (draft line 2, cited as 2:6)
          "The owner gave it"
          Question (MR OKAFOR):
            2:3   Q. Who gave the order?
          Then 2:4 INGRID BERG: Do I have to answer that?
          Then 2:5 THE PRESIDENT: Yes, you do.
          Passage (answer by INGRID BERG):
            2:6   A. The owner gave it.

      3. CONFIRMED 3:5 (draft line 3, cited as 3:5)
          "Yes, I was"
          Question (MR OKAFOR):
            3:4   Q. You were told to slow down.
          Passage (answer by INGRID BERG):
            3:5   A. Yes, I was.

      4. CONFIRMED 4:3 (draft line 4, cited as 4:3)
          "The patrol boat"
          Question (THE PRESIDENT):
            4:2   THE PRESIDENT: Overruled. Who told you?
          Passage (answer by INGRID BERG):
            4:3   A. The patrol boat.

      4 quotations: 4 confirmed

      """
  })
}

test "turns warns of missing pages, and carries no name or question past them" with scenarios {
  with_tool(() => {
    text = """
      Skarv Bank Fisheries Arbitration

       1  INGRID BERG, sworn                     1  Q. When did you stop?
       2  Cross-examination by MR OKAFOR         2  A. At noon.
       3  Q. Where did you set your nets?        3  Q. Where?
       4  A. On the Skarv Bank.                  4  A. Off the bank.
                       Page 1                                    Page 3

       1  Q. Did you see the buoy?               1  Q. Who was on watch?
       2  A. No.                                 2  A. The cook.
       3  Q. Why not?                            3  Q. Was he alone?
       4  A. It was dark.                        4  A. Yes.
                       Page 2                                    Page 4

      \u{c}Skarv Bank Fisheries Arbitration

       1  A. I do not recall.
       2  Q. Who kept the log?
       3  A. The mate.
       4  Q. Thank you.
                       Page 9

      """
    expect run_command("turns -", input: text) == CommandResult {
      exit_code: 1,
      stdout: """
        1:1  heading: INGRID BERG, sworn
        1:2  heading: Cross-examination by MR OKAFOR
        1:3  question by MR OKAFOR: Where did you set your nets?
        1:4  answer by INGRID BERG (after 1:3): On the Skarv Bank.
        2:1  question by MR OKAFOR: Did you see the buoy?
        2:2  answer by INGRID BERG (after 2:1): No.
        2:3  question by MR OKAFOR: Why not?
        2:4  answer by INGRID BERG (after 2:3): It was dark.
        3:1  question by MR OKAFOR: When did you stop?
        3:2  answer by INGRID BERG (after 3:1): At noon.
        3:3  question by MR OKAFOR: Where?
        3:4  answer by INGRID BERG (after 3:3): Off the bank.
        4:1  question by MR OKAFOR: Who was on watch?
        4:2  answer by INGRID BERG (after 4:1): The cook.
        4:3  question by MR OKAFOR: Was he alone?
        4:4  answer by INGRID BERG (after 4:3): Yes.
        9:1  answer by the witness: I do not recall.
        9:2  question by counsel: Who kept the log?
        9:3  answer by the witness (after 9:2): The mate.
        9:4  question by counsel: Thank you.

        """,
      stderr: "pageline: standard input:17: warning: pages 5 to 8 are missing\n",
    }
  })
}
