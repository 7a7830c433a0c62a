// These tests run the real main on a simulated machine.
import server/scenarios {
  CommandResult, check_all_or_nothing, read_file, run_command, start_command, write_file,
}
import ./commands/tool {
  Correction, checked, correction_of, monday, refusal, tuesday, verdict_on, with_tool,
  with_two_days,
}

test "a transcript that can't be read is refused" with scenarios {
  with_tool(() => {
    write_file("latin1", [u8(0xf8)])
    expect run_command("unpack x") == refusal("x: no such file or folder")
    expect run_command("unpack latin1") == refusal("latin1: this isn't UTF-8 text")
    expect run_command("unpack -", input: "%PDF-1.7")
      == refusal("standard input: this is a PDF, so convert it first with `pdftotext -layout`")
    expect run_command("unpack -", input: "Dear Sir")
      == refusal("standard input: found no panel that has a page number and numbered lines")
    expect run_command("--help").stdout.contains("usage")
  })
}

test "a reader that goes away ends the tool with 141" with scenarios {
  with_tool(() => {
    process = start_command("unpack hearing")
    process.close_output()
    expect process.wait_for_exit(1m) == 141
  })
}

test "a draft that can't be checked is refused" with scenarios {
  with_tool(() => {
    expect checked("Dear Sir") == refusal("standard input: found nothing in double quotation marks")
    expect checked("\n\"I was") == refusal("standard input:2: a quotation mark has no partner")
    expect run_command("check - -")
      == refusal("the transcript and the draft can't both be standard input")
  })
}

const sample_draft =
  "“I was” (Tr. 41:4–5);\r\n\"herring\" (1:1), \"about 2 miles\" (page 41), \"thick fog\" (45:2)."

test "--corrected changes mistaken citations and nothing else" with scenarios {
  with_tool(() => {
    write_file("draft", sample_draft)
    expect run_command("check hearing draft --corrected out").exit_code == 1
    expect read_file("out")
      == "“I was” (Tr. 41:5);\r\n\"herring\" (1:1), \"about 2 miles\" (page 41, line 8 to page 42, line 1), \"thick fog\" (45:2)."
    expect read_file("draft") == sample_draft
    expect run_command("check hearing out").stdout.ends_with("3 confirmed, 1 not found\n")
  })
}

test "--corrected doesn't overwrite an input, and reports a failure to save" with scenarios {
  with_tool(() => {
    write_file("draft", sample_draft)
    input = each("draft", "hearing")
    expect run_command("check hearing draft --corrected ./{input}")
      == refusal("--corrected would overwrite {input}")
    expect run_command("check hearing draft --corrected nowhere/out").exit_code == 3
  })
}

test "whatever fails, the corrected draft is saved whole or not at all" with scenarios {
  with_tool(() => {
    write_file("draft", `"I was" (41:5)`)
    write_file("out", "an earlier draft")
    check_all_or_nothing("check hearing draft --corrected out")
  })
}

test "a volume, or another document's page, isn't taken for the transcript's page" with scenarios {
  with_tool(() => {
    right = """
      She said "I have the invoice" (Tr. 2 at 3:3-4).
      She said "I have the invoice" (Exhibit C-12, p. 7; Tr. 3:3-4).
      She said "thick fog until noon" (Berg Statement, p. 6).
      """
    expect correction_of(right) == Correction {
      verdicts: [
        "1. CONFIRMED 3:3-4 (draft line 1, cited as 3:3-4)",
        "2. CONFIRMED 3:3-4 (draft line 2, cited as 3:3-4)",
        "3. LOCATED 2:2-3 (draft line 3, no citation)",
      ],
      warnings: [
        "2: warning: Exhibit C-12, p. 7 is taken for another document's page, so it isn't checked",
        "3: warning: Berg Statement, p. 6 is taken for another document's page, so it isn't checked",
      ],
      saved: right,
    }

    wrong = """
      She said "That is not true" (Tr. 9 June 2026, 4:1).
      She said "I have the invoice" (Exhibit C-12, p. 7; Tr. 3:4).
      She said "thick fog until noon" (Tr. 2).
      She said "That is not true" (p. 4).
      She said "I have the invoice" (Transcript, Day 2, p. 3).
      """
    saved = correction_of(wrong).saved
    expect saved == """
      She said "That is not true" (Tr. 9 June 2026, 4:3).
      She said "I have the invoice" (Exhibit C-12, p. 7; Tr. 3:3-4).
      She said "thick fog until noon" (Tr. 2:2-3).
      She said "That is not true" (p. 4, l. 3).
      She said "I have the invoice" (Transcript, Day 2, p. 3, ll. 3-4).
      """
    expect correction_of(saved).verdicts.count(line => line.contains("CONFIRMED")) == 5
  })
}

test "one of a list of citations isn't corrected into another of them" with scenarios {
  with_tool(() => {
    text = each(
      `She said "I was" and "That is not true" (Tr. 1:4, 4:3).`,
      `She said "thick fog until noon" (Tr. 2:2, 2:3).`,
    )
    expect correction_of(text).saved == text
    expect checked(text).stdout.contains("it's one of several")
    expect correction_of(`"That is not true" (Tr. 4:1; see also 2:2)`).saved
      == `"That is not true" (Tr. 4:3; see also 2:2)`
  })
}

test "a citation that serves two quotations isn't narrowed to one of them" with scenarios {
  with_tool(() => {
    text = each(
      `There was "thick fog", she said, "until noon" (Tr. 2:2-3).`,
      `At Tr. 2:2-3 she said that "thick fog" lasted "until noon".`,
    )
    expect correction_of(text).saved == text
    expect checked(text).stdout.contains("another quotation in the sentence")
    expect correction_of(`She said "I was" and then "until noon" (Tr. 2:4).`).saved
      == `She said "I was" and then "until noon" (Tr. 2:3).`
  })
}

test "a citation of a page that the copy lacks isn't moved to a page that it has" with scenarios {
  with_tool(() => {
    write_file("hearing", "Page 1\n1  Q. When?\n2  A. I do not recall.\nPage 3\n1  Q. Why?\n2")
    write_file("draft", `"I do not recall" (Tr. 2:7)`)
    expect run_command("check hearing draft --corrected out").stdout.contains("this copy lacks")
    expect read_file("out") == read_file("draft")
  })
}

test "a ratio, an article or another document's place isn't rewritten" with scenarios {
  with_tool(() => {
    text = each(
      `She saw "thick fog" on the 1:50000 chart.`,
      `She saw "thick fog" and a 3:1 majority agreed.`,
      `She saw "thick fog", which engages Article 3:1.`,
      `She saw "thick fog" (Berg Statement, p. 6, lines 2-3).`,
      `She saw "thick fog", as in Berg Statement, p. 6.`,
      `She saw "thick fog" and noted it on page 4 of the logbook.`,
    )
    correction = correction_of(text)
    expect correction.saved == text
    expect correction.verdicts == ["1. LOCATED 2:2 (draft line 1, no citation)"]
    expect correction.warnings.size == 1
  })
}

const two_witnesses = """
  Skarv Bank Fisheries Arbitration

   1  INGRID BERG, sworn                     1  OLE DAHL, sworn
   2  Cross-examination by MR OKAFOR         2  Examination by MS LINDQVIST
   3  Q. Were you the master?                3  Q. Did you pass it?
   4  A. I was.                              4  A. I never saw the buoy.
                   Page 1                                    Page 3

   1  Q. Did you see the buoy?               1  Q. Where was the Havbris?
   2  A. I never saw any buoy.               2  A. She was outside the zone,
   3  Q. Why not?                            3     and she stayed there.
   4  A. There was thick fog.                4  THE PRESIDENT: We adjourn.
                   Page 2                                    Page 4

  """

test "a citation isn't moved from a slight misquotation to someone else's words" with scenarios {
  with_tool(() => {
    write_file("hearing", two_witnesses)
    text = """
      Captain Berg said "I never saw the buoy" (Tr. 2:2).

      Captain Berg said "I never saw the buoy" (Tr. 2).

      Mr Dahl said "I never saw the buoy" (Tr. 1:4).

      """
    expect run_command("check hearing - --corrected out", input: text) == CommandResult {
      exit_code: 1,
      stdout: """
        1. DOUBTFUL 3:4 (draft line 1, cited as 2:2)
            "I never saw the buoy"
            The citation is left as written: the cited place has nearly these words.
            Question (MS LINDQVIST):
              3:3   Q. Did you pass it?
            Passage (answer by OLE DAHL):
              3:4   A. I never saw the buoy.

        2. DOUBTFUL 3:4 (draft line 3, cited as 2)
            "I never saw the buoy"
            The citation is left as written: the cited place has nearly these words.
            Question (MS LINDQVIST):
              3:3   Q. Did you pass it?
            Passage (answer by OLE DAHL):
              3:4   A. I never saw the buoy.

        3. CORRECTED 3:4 (draft line 5, cited as 1:4)
            "I never saw the buoy"
            Question (MS LINDQVIST):
              3:3   Q. Did you pass it?
            Passage (answer by OLE DAHL):
              3:4   A. I never saw the buoy.

        3 quotations: 2 doubtful, 1 corrected

        """,
    }

    expect read_file("out") == text.replace("1:4", "3:4")
    expect verdict_on(`"I never saw the buoy" (Tr. 2:2)`) == "1 1. DOUBTFUL 3:4"
  })
}

test "a paraphrase keeps its citation" with scenarios {
  with_tool(() => {
    write_file("hearing", two_witnesses)
    text = """
      The vessel was "outside the zone" and never entered it (Tr. 4:2-3).

      The "thick fog" hid the buoy from her (Tr. 2:2).

      "There was thick fog", she said (Tr. 2:2).

      There was "thick fog" for all of that morning (Tr. 2:4).

      """
    expect run_command("check hearing - --corrected out", input: text) == CommandResult {
      exit_code: 1,
      stdout: """
        1. LOCATED 4:2 (draft line 1, cited as 4:2-3)
            "outside the zone"
            The citation is left as written: it may be for the rest of the sentence.
            Question (MS LINDQVIST):
              4:1   Q. Where was the Havbris?
            Passage (answer by OLE DAHL):
              4:2   A. She was outside the zone,

        2. DOUBTFUL 2:4 (draft line 3, cited as 2:2)
            "thick fog"
            The citation is left as written: it may be for the rest of the sentence.
            Question (MR OKAFOR):
              2:3   Q. Why not?
            Passage (answer by INGRID BERG):
              2:4   A. There was thick fog.

        3. CORRECTED 2:4 (draft line 5, cited as 2:2)
            "There was thick fog"
            Question (MR OKAFOR):
              2:3   Q. Why not?
            Passage (answer by INGRID BERG):
              2:4   A. There was thick fog.

        4. CONFIRMED 2:4 (draft line 7, cited as 2:4)
            "thick fog"
            Question (MR OKAFOR):
              2:3   Q. Why not?
            Passage (answer by INGRID BERG):
              2:4   A. There was thick fog.

        4 quotations: 1 located, 1 doubtful, 1 corrected, 1 confirmed

        """,
    }

    expect read_file("out") == text.replace("she said (Tr. 2:2)", "she said (Tr. 2:4)")
    expect verdict_on(text.lines()[0]) == "0 1. LOCATED 4:2"
    expect verdict_on(text.lines()[2]) == "1 1. DOUBTFUL 2:4"
  })
}

test "a citation of just a page is left alone if the page lacks a line" with scenarios {
  with_tool(() => {
    write_file(
      "hearing",
      """
        Skarv Bank Fisheries Arbitration

         1  INGRID BERG, sworn                     1  Q. Until when?
         2  Cross-examination by MR OKAFOR         2  A. Until noon.
         3  Q. Were you the master?                3  Q. And then?
         4  A. I was.                              4  A. It cleared.
                         Page 1                                    Page 3

         1  Q. Did you see the buoy?               1  Q. Did you stop?
         2  A. No.                                 2  A. We did.
            Q. Why not?                            3  Q. At once?
         4  A. There was thick fog.                4  A. At once.
                         Page 2                                    Page 4

        """,
    )
    result = checked(`"We did" (Tr. 2)`)
    expect result.exit_code == 0
    expect result.stdout == """
      1. LOCATED 4:2 (draft line 1, cited as 2)
          "We did"
          The citation is left as written: it points to text that this copy lacks.
          Question (MR OKAFOR):
            4:1   Q. Did you stop?
          Passage (answer by INGRID BERG):
            4:2   A. We did.

      1 quotation: 1 located

      """
  })
}

test "each citation is confirmed by its own day's copy" with scenarios {
  with_two_days(() => {
    write_file(
      "draft.txt",
      """
        Berg said "I do not recall" (Tr. Day 1 (Berg), 3:3).
        Dahl also said "I do not recall" (Day 2, p. 2, l. 4).
        There was "thick fog until noon" [Day1/2/4-3/1].
        Dahl added "We signalled twice".

        """,
    )
    result = run_command("check-days draft.txt 2 tue.txt 1 mon.txt")
    expect result.exit_code == 0
    expect result.stdout == """
      1. CONFIRMED Day 1, 3:3 (draft line 1, cited as Day 1 (Berg), 3:3)
          "I do not recall"
          Question (MR OKAFOR):
            3:2   Q. Who kept the log?
          Passage (answer by INGRID BERG):
            3:3   A. I do not recall.

      2. CONFIRMED Day 2, 2:4 (draft line 2, cited as Day 2, p. 2, l. 4)
          "I do not recall"
          Question (MS LINDQVIST):
            2:3   Q. Who took the position?
          Passage (answer by OLE DAHL):
            2:4   A. I do not recall.

      3. CONFIRMED Day 1, 2:4-3:1 (draft line 3, cited as Day1/2/4-3/1)
          "thick fog until noon"
          Question (MR OKAFOR):
            2:3   Q. Why not?
          Passage (answer by INGRID BERG):
            2:4   A. There was thick fog
            3:1      until noon.

      4. LOCATED Day 2, 3:2 (draft line 4, no citation)
          "We signalled twice"
          Question (MS LINDQVIST):
            3:1   Q. What did you do?
          Passage (answer by OLE DAHL):
            3:2   A. We signalled twice.

      4 quotations: 3 confirmed, 1 located

      """
  })
}

test "a day or its lines are corrected, and the saved draft is then confirmed" with scenarios {
  with_two_days(() => {
    write_file(
      "draft.txt",
      """
        Dahl said "We signalled twice" (Tr. Day 1, 3:2).
        He went on, "We boarded her and sealed the hold" (Day 2/3/4).
        Berg fished "On the Skarv Bank" (Day 1 Tr. 1:3).

        """,
    )
    result = run_command("check-days draft.txt 1 mon.txt 2 tue.txt --corrected out.txt")
    expect result.exit_code == 1
    expect result.stdout == """
      1. CORRECTED Day 2, 3:2 (draft line 1, cited as Day 1, 3:2)
          "We signalled twice"
          Question (MS LINDQVIST):
            3:1   Q. What did you do?
          Passage (answer by OLE DAHL):
            3:2   A. We signalled twice.

      2. CORRECTED Day 2, 3:4-4:1 (draft line 2, cited as Day 2/3/4)
          "We boarded her and sealed the hold"
          Question (MS LINDQVIST):
            3:3   Q. And then?
          Passage (answer by OLE DAHL):
            3:4   A. We boarded her
            4:1      and sealed the hold.

      3. CORRECTED Day 1, 1:4 (draft line 3, cited as Day 1 Tr. 1:3)
          "On the Skarv Bank"
          Question (MR OKAFOR):
            1:3   Q. Where did you set your nets?
          Passage (answer by INGRID BERG):
            1:4   A. On the Skarv Bank.

      3 quotations: 3 corrected

      """
    expect read_file("out.txt") == """
      Dahl said "We signalled twice" (Tr. Day 2, 3:2).
      He went on, "We boarded her and sealed the hold" (Day 2/3/4-4/1).
      Berg fished "On the Skarv Bank" (Day 1 Tr. 1:4).

      """

    again = run_command("check-days out.txt 1 mon.txt 2 tue.txt")
    expect again.exit_code == 0
    expect again.stdout == """
      1. CONFIRMED Day 2, 3:2 (draft line 1, cited as Day 2, 3:2)
          "We signalled twice"
          Question (MS LINDQVIST):
            3:1   Q. What did you do?
          Passage (answer by OLE DAHL):
            3:2   A. We signalled twice.

      2. CONFIRMED Day 2, 3:4-4:1 (draft line 2, cited as Day 2/3/4-4/1)
          "We boarded her and sealed the hold"
          Question (MS LINDQVIST):
            3:3   Q. And then?
          Passage (answer by OLE DAHL):
            3:4   A. We boarded her
            4:1      and sealed the hold.

      3. CONFIRMED Day 1, 1:4 (draft line 3, cited as Day 1 Tr. 1:4)
          "On the Skarv Bank"
          Question (MR OKAFOR):
            1:3   Q. Where did you set your nets?
          Passage (answer by INGRID BERG):
            1:4   A. On the Skarv Bank.

      3 quotations: 3 confirmed

      """
  })
}

test "a citation whose words are on another day is left as written" with scenarios {
  with_two_days(() => {
    write_file(
      "draft.txt",
      """
        Berg said "I never saw the buoy" (Day 1, 2:2).
        She was "Two miles inside the zone" (Day 1, 4:1).
        The answer was "I do not recall" (Day 1, 2:4).
        Dahl said "We signalled twice" (Day 1, 3:2, 4:1).

        """,
    )
    result = run_command("check-days draft.txt 1 mon.txt 2 tue.txt")
    expect result.exit_code == 1
    expect result.stdout == """
      1. DOUBTFUL Day 2, 2:2 (draft line 1, cited as Day 1, 2:2)
          "I never saw the buoy"
          The citation is left as written: the cited place has nearly these words.
          Question (MS LINDQVIST):
            2:1   Q. Did you see the buoy?
          Passage (answer by OLE DAHL):
            2:2   A. I never saw the buoy.

      2. DOUBTFUL Day 2, 1:4 (draft line 2, cited as Day 1, 4:1)
          "Two miles inside the zone"
          The citation is left as written: the words are on another day.
          Question (MS LINDQVIST):
            1:3   Q. Where was the Havbris?
          Passage (answer by OLE DAHL):
            1:4   A. Two miles inside the zone.

      3. AMBIGUOUS: the words are in 2 places (draft line 3, cited as Day 1, 2:4)
          "I do not recall"
          Day 1, 3:3 answer by INGRID BERG, after 3:2 MR OKAFOR: Who kept the log?
          Day 2, 2:4 answer by OLE DAHL, after 2:3 MS LINDQVIST: Who took the position?

      4. DOUBTFUL Day 2, 3:2 (draft line 4, cited as Day 1, 3:2)
          "We signalled twice"
          The citation is left as written: the words are on another day.
          Question (MS LINDQVIST):
            3:1   Q. What did you do?
          Passage (answer by OLE DAHL):
            3:2   A. We signalled twice.

      4 quotations: 3 doubtful, 1 ambiguous

      """
  })
}

test "a citation with no day, or one whose day wasn't given, isn't confirmed" with scenarios {
  with_two_days(() => {
    write_file(
      "draft.txt",
      """
        Dahl said "We signalled twice" (Tr. 3:2).
        The answer was "I do not recall".
        Berg said "We stopped at once" (Day 3, 4:1).
        We heard of "fog ... signalled".

        """,
    )
    result = run_command("check-days draft.txt 2 tue.txt 1 mon.txt")
    expect result.exit_code == 1
    expect result.stdout == """
      1. DOUBTFUL Day 2, 3:2 (draft line 1, cited as 3:2)
          "We signalled twice"
          The citation is left as written: it names no day.
          Question (MS LINDQVIST):
            3:1   Q. What did you do?
          Passage (answer by OLE DAHL):
            3:2   A. We signalled twice.

      2. AMBIGUOUS: the words are in 2 places (draft line 2, no citation)
          "I do not recall"
          Day 1, 3:3 answer by INGRID BERG, after 3:2 MR OKAFOR: Who kept the log?
          Day 2, 2:4 answer by OLE DAHL, after 2:3 MS LINDQVIST: Who took the position?

      3. UNCHECKED: there is no copy of Day 3 (draft line 3, cited as Day 3, 4:1)
          "We stopped at once"

      4. NOT FOUND (draft line 4, no citation)
          "fog ... signalled"

      4 quotations: 1 doubtful, 1 ambiguous, 1 unchecked, 1 not found

      """
  })
}

test "where the pages run on from day to day, a citation needs no day" with scenarios {
  with_two_days(() => {
    var renumbered = copy tuesday
    for page in 1..=4 {
      renumbered = renumbered.replace("Page {page}", "Page {page + 4}")
    }

    write_file("tue.txt", renumbered)
    written = """
      Dahl said "We signalled twice" (Tr. 7:2).
      Berg said "We stopped at once" (Tr. 5:1).
      Dahl said "We boarded her and locked the hold" (Day 2, 7:4-8:1).

      """
    result = run_command("check-days - 1 mon.txt 2 tue.txt", input: written)
    expect result.exit_code == 1
    expect result.stdout == """
      1. CONFIRMED Day 2, 7:2 (draft line 1, cited as 7:2)
          "We signalled twice"
          Question (MS LINDQVIST):
            7:1   Q. What did you do?
          Passage (answer by OLE DAHL):
            7:2   A. We signalled twice.

      2. CORRECTED Day 1, 4:1 (draft line 2, cited as 5:1)
          "We stopped at once"
          Question (MR OKAFOR):
            3:4   Q. When did you stop?
          Passage (answer by INGRID BERG):
            4:1   A. We stopped at once

      3. MISQUOTED: the closest passage is Day 2, 7:4-8:1 (draft line 3, cited as Day 2, 7:4-8:1)
          "We boarded her and locked the hold"
          The draft has "locked" where 8:1 has "sealed".
          Question (MS LINDQVIST):
            7:3   Q. And then?
          Passage (answer by OLE DAHL):
            7:4   A. We boarded her
            8:1      and sealed the hold.

      3 quotations: 1 confirmed, 1 corrected, 1 misquoted

      """
  })
}

test "each copy needs a number of its own, and has to be a file" with scenarios {
  with_two_days(() => {
    write_file("draft.txt", `Dahl said "We signalled twice" (Day 1, 3:2).`)
    (copies, message) = each(
      ("1 mon.txt 1 tue.txt", "Day 1 is given twice"),
      ("1 mon.txt 01 tue.txt", "Day 1 is given twice"),
      ("0 mon.txt", "0 isn't a day's number, from 1 to 99"),
      ("100 mon.txt", "100 isn't a day's number, from 1 to 99"),
      ("+1 mon.txt", "+1 isn't a day's number, from 1 to 99"),
      ("mon.txt 1", "mon.txt isn't a day's number, from 1 to 99"),
      ("1 mon.txt 2", "Day 2 has no copy"),
      ("1 -", "only the draft can be standard input"),
      ("1 mon.txt 2 wed.txt", "wed.txt: no such file or folder"),
      ("--corrected out", "give at least one copy, after its day's number"),
    )
    expect run_command("check-days draft.txt {copies}") == refusal(message)
    expect run_command("check-days draft.txt 1 tue.txt 99 mon.txt").exit_code == 0
  })
}

test "check-days doesn't overwrite any input" with scenarios {
  with_two_days(() => {
    write_file("draft.txt", `Dahl said "We signalled twice" (Day 1, 3:2).`)
    input = each("draft.txt", "mon.txt", "tue.txt")
    expect run_command("check-days draft.txt 1 mon.txt 2 tue.txt --corrected {input}")
      == refusal("--corrected would overwrite {input}")
  })
}

test "no name or question carries over from one day to the next" with scenarios {
  with_two_days(() => {
    write_file("mon.txt", "Page 1\n1  INGRID BERG, sworn\n2  Q. Where?\n")
    write_file("tue.txt", "Page 2\n1  A. On the bank.\n2  Q. When?\n")
    printed = run_command("check-days - 1 mon.txt 2 tue.txt", input: `"On the bank"`).stdout
    expect printed.contains("No question leads to it") and not printed.contains("BERG")
  })
}

test "check takes no notice of days" with scenarios {
  with_two_days(() => {
    printed = run_command(
      "check tue.txt -",
      input: `"We signalled" (Day 1, 3:2). "her" (Day 2/3/4).`,
    ).stdout
    expect printed.lines().filter(line => line.contains("(draft line")) == [
      "1. CONFIRMED 3:2 (draft line 1, cited as 3:2)",
      "2. LOCATED 3:4 (draft line 1, no citation)",
    ]
  })
}

test "the order of the days changes neither the report nor the saved draft" with scenarios {
  with_two_days(() => {
    write_file(
      "draft.txt",
      """
        "I do not recall". "I do not remember". "the buoy ... never". "Did you see" (Tr. 2:1).
        "I do not recall" (Day 2, 3:3). "On the Skarv Bank" (Day 10, 1:4). "twice" (Day 2, 1:1).
        """,
    )
    first = run_command("check-days draft.txt 1 mon.txt 2 tue.txt 10 tue.txt --corrected first")
    expect first.stdout.ends_with("3 ambiguous, 1 misquoted, 1 spliced, 2 corrected\n")

    var copies: List<Str> = ["1 mon.txt", "2 tue.txt", "10 tue.txt"]
    order = [copies.remove(each(0..3)), copies.remove(each(0..2)), copies[0]].join(" ")
    expect run_command("check-days draft.txt {order} --corrected out") == first
    expect read_file("out") == read_file("first")
  })
}

test "Id. and Ibid. refer back to the citation before" with scenarios {
  with_two_days(() => {
    write_file(
      "draft.txt",
      """
        Ms Berg said: "I never saw any buoy." Tr. 2:2. The word was "never." Id. She blamed "thick fog until noon." Id. at 2:4-3:1.

        It lasted "until noon" (Ibid., page 3, line 1). She was sure of "noon" (ibid.).

        """,
    )
    result = run_command("check mon.txt draft.txt")
    expect result.exit_code == 0
    expect result.stdout == """
      1. CONFIRMED 2:2 (draft line 1, cited as 2:2)
          "I never saw any buoy."
          Question (MR OKAFOR):
            2:1   Q. Did you see the buoy?
          Passage (answer by INGRID BERG):
            2:2   A. I never saw any buoy.

      2. CONFIRMED 2:2 (draft line 1, cited as Id.)
          "never."
          Question (MR OKAFOR):
            2:1   Q. Did you see the buoy?
          Passage (answer by INGRID BERG):
            2:2   A. I never saw any buoy.

      3. CONFIRMED 2:4-3:1 (draft line 1, cited as Id. at 2:4-3:1)
          "thick fog until noon."
          Question (MR OKAFOR):
            2:3   Q. Why not?
          Passage (answer by INGRID BERG):
            2:4   A. There was thick fog
            3:1      until noon.

      4. CONFIRMED 3:1 (draft line 3, cited as Ibid., page 3, line 1)
          "until noon"
          Question (MR OKAFOR):
            2:3   Q. Why not?
          Passage (answer by INGRID BERG):
            3:1   until noon.

      5. CONFIRMED 3:1 (draft line 3, cited as ibid.)
          "noon"
          Question (MR OKAFOR):
            2:3   Q. Why not?
          Passage (answer by INGRID BERG):
            3:1   until noon.

      5 quotations: 5 confirmed

      """
  })
}

test "a mistaken Id. is corrected, and the saved draft is then confirmed" with scenarios {
  with_two_days(() => {
    write_file(
      "draft.txt",
      """
        She said: "I never saw any buoy." Tr. 2:2. She blamed "thick fog until noon." Id. She said no more of it.

        She fished "On the Skarv Bank" (Tr. 1:4). Then "We stopped at once and hauled the last net" (ibid.).

        She said: "We stopped at once." Tr. 4:1. Of the log: "I do not recall." Id. at 13:30.

        She blamed "thick fog" (Tr. 2:4), and "never saw any buoy" (Id. at 2).

        """,
    )
    result = run_command("check mon.txt draft.txt --corrected out.txt")
    expect result.exit_code == 1
    expect result.stdout == """
      1. CONFIRMED 2:2 (draft line 1, cited as 2:2)
          "I never saw any buoy."
          Question (MR OKAFOR):
            2:1   Q. Did you see the buoy?
          Passage (answer by INGRID BERG):
            2:2   A. I never saw any buoy.

      2. CORRECTED 2:4-3:1 (draft line 1, cited as Id.)
          "thick fog until noon."
          Question (MR OKAFOR):
            2:3   Q. Why not?
          Passage (answer by INGRID BERG):
            2:4   A. There was thick fog
            3:1      until noon.

      3. CONFIRMED 1:4 (draft line 3, cited as 1:4)
          "On the Skarv Bank"
          Question (MR OKAFOR):
            1:3   Q. Where did you set your nets?
          Passage (answer by INGRID BERG):
            1:4   A. On the Skarv Bank.

      4. CORRECTED 4:1-2 (draft line 3, cited as ibid.)
          "We stopped at once and hauled the last net"
          Question (MR OKAFOR):
            3:4   Q. When did you stop?
          Passage (answer by INGRID BERG):
            4:1   A. We stopped at once
            4:2      and hauled the last net.

      5. CONFIRMED 4:1 (draft line 5, cited as 4:1)
          "We stopped at once."
          Question (MR OKAFOR):
            3:4   Q. When did you stop?
          Passage (answer by INGRID BERG):
            4:1   A. We stopped at once

      6. CORRECTED 3:3 (draft line 5, cited as Id. at 13:30)
          "I do not recall."
          Question (MR OKAFOR):
            3:2   Q. Who kept the log?
          Passage (answer by INGRID BERG):
            3:3   A. I do not recall.

      7. CONFIRMED 2:4 (draft line 7, cited as 2:4)
          "thick fog"
          Question (MR OKAFOR):
            2:3   Q. Why not?
          Passage (answer by INGRID BERG):
            2:4   A. There was thick fog

      8. CORRECTED 2:2 (draft line 7, cited as Id. at 2)
          "never saw any buoy"
          Question (MR OKAFOR):
            2:1   Q. Did you see the buoy?
          Passage (answer by INGRID BERG):
            2:2   A. I never saw any buoy.

      8 quotations: 4 confirmed, 4 corrected

      """
    expect read_file("out.txt") == """
      She said: "I never saw any buoy." Tr. 2:2. She blamed "thick fog until noon." Id. at 2:4-3:1. She said no more of it.

      She fished "On the Skarv Bank" (Tr. 1:4). Then "We stopped at once and hauled the last net" (ibid., 4:1-2).

      She said: "We stopped at once." Tr. 4:1. Of the log: "I do not recall." Id. at 3:3.

      She blamed "thick fog" (Tr. 2:4), and "never saw any buoy" (Id. at 2:2).

      """

    again = run_command("check mon.txt out.txt")
    expect again.exit_code == 0
    expect again.stdout == """
      1. CONFIRMED 2:2 (draft line 1, cited as 2:2)
          "I never saw any buoy."
          Question (MR OKAFOR):
            2:1   Q. Did you see the buoy?
          Passage (answer by INGRID BERG):
            2:2   A. I never saw any buoy.

      2. CONFIRMED 2:4-3:1 (draft line 1, cited as Id. at 2:4-3:1)
          "thick fog until noon."
          Question (MR OKAFOR):
            2:3   Q. Why not?
          Passage (answer by INGRID BERG):
            2:4   A. There was thick fog
            3:1      until noon.

      3. CONFIRMED 1:4 (draft line 3, cited as 1:4)
          "On the Skarv Bank"
          Question (MR OKAFOR):
            1:3   Q. Where did you set your nets?
          Passage (answer by INGRID BERG):
            1:4   A. On the Skarv Bank.

      4. CONFIRMED 4:1-2 (draft line 3, cited as ibid., 4:1-2)
          "We stopped at once and hauled the last net"
          Question (MR OKAFOR):
            3:4   Q. When did you stop?
          Passage (answer by INGRID BERG):
            4:1   A. We stopped at once
            4:2      and hauled the last net.

      5. CONFIRMED 4:1 (draft line 5, cited as 4:1)
          "We stopped at once."
          Question (MR OKAFOR):
            3:4   Q. When did you stop?
          Passage (answer by INGRID BERG):
            4:1   A. We stopped at once

      6. CONFIRMED 3:3 (draft line 5, cited as Id. at 3:3)
          "I do not recall."
          Question (MR OKAFOR):
            3:2   Q. Who kept the log?
          Passage (answer by INGRID BERG):
            3:3   A. I do not recall.

      7. CONFIRMED 2:4 (draft line 7, cited as 2:4)
          "thick fog"
          Question (MR OKAFOR):
            2:3   Q. Why not?
          Passage (answer by INGRID BERG):
            2:4   A. There was thick fog

      8. CONFIRMED 2:2 (draft line 7, cited as Id. at 2:2)
          "never saw any buoy"
          Question (MR OKAFOR):
            2:1   Q. Did you see the buoy?
          Passage (answer by INGRID BERG):
            2:2   A. I never saw any buoy.

      8 quotations: 8 confirmed

      """
  })
}

test "an Id. is on the day of the citation before, unless it names its own" with scenarios {
  with_two_days(() => {
    write_file(
      "draft.txt",
      """
        Mr Dahl said: "We signalled twice" (Day 2/3/2). Of the position, "I do not recall" (Id. at 2:4). He could not "recall" (Id.).

        Ms Berg blamed "thick fog" (Ibid., Day 1, 2:4). Of the log, "I do not recall" (Ibid., 3:3).

        """,
    )
    result = run_command("check-days draft.txt 1 mon.txt 2 tue.txt")
    expect result.exit_code == 0
    expect result.stdout == """
      1. CONFIRMED Day 2, 3:2 (draft line 1, cited as Day 2/3/2)
          "We signalled twice"
          Question (MS LINDQVIST):
            3:1   Q. What did you do?
          Passage (answer by OLE DAHL):
            3:2   A. We signalled twice.

      2. CONFIRMED Day 2, 2:4 (draft line 1, cited as Id. at 2:4)
          "I do not recall"
          Question (MS LINDQVIST):
            2:3   Q. Who took the position?
          Passage (answer by OLE DAHL):
            2:4   A. I do not recall.

      3. CONFIRMED Day 2, 2:4 (draft line 1, cited as Id.)
          "recall"
          Question (MS LINDQVIST):
            2:3   Q. Who took the position?
          Passage (answer by OLE DAHL):
            2:4   A. I do not recall.

      4. CONFIRMED Day 1, 2:4 (draft line 3, cited as Day 1, 2:4)
          "thick fog"
          Question (MR OKAFOR):
            2:3   Q. Why not?
          Passage (answer by INGRID BERG):
            2:4   A. There was thick fog

      5. CONFIRMED Day 1, 3:3 (draft line 3, cited as Ibid., 3:3)
          "I do not recall"
          Question (MR OKAFOR):
            3:2   Q. Who kept the log?
          Passage (answer by INGRID BERG):
            3:3   A. I do not recall.

      5 quotations: 5 confirmed

      """
  })
}

test "an Id. whose day is wrong, or wasn't given, isn't confirmed" with scenarios {
  with_two_days(() => {
    write_file(
      "draft.txt",
      """
        Ms Berg blamed "thick fog" (Tr. Day 1, 2:4). Mr Dahl said: "We signalled twice" (Id. at 3:2).

        The expert found "no reflector" (Tr. Day 3, 2:1), and "no light" (id. at 2:2).

        """,
    )
    result = run_command("check-days draft.txt 1 mon.txt 2 tue.txt")
    expect result.exit_code == 1
    expect result.stdout == """
      1. CONFIRMED Day 1, 2:4 (draft line 1, cited as Day 1, 2:4)
          "thick fog"
          Question (MR OKAFOR):
            2:3   Q. Why not?
          Passage (answer by INGRID BERG):
            2:4   A. There was thick fog

      2. DOUBTFUL Day 2, 3:2 (draft line 1, cited as Id. at 3:2)
          "We signalled twice"
          The citation is left as written: the words are on another day.
          Question (MS LINDQVIST):
            3:1   Q. What did you do?
          Passage (answer by OLE DAHL):
            3:2   A. We signalled twice.

      3. UNCHECKED: there is no copy of Day 3 (draft line 3, cited as Day 3, 2:1)
          "no reflector"

      4. UNCHECKED: there is no copy of Day 3 (draft line 3, cited as id. at 2:2)
          "no light"

      4 quotations: 1 confirmed, 1 doubtful, 2 unchecked

      """
  })
}

test "an Id. needs a citation before it, though not a quotation" with scenarios {
  with_two_days(() => {
    write_file(
      "draft.txt",
      """
        She blamed "thick fog" (Id. at 2:3).

        She was asked about the log (Tr. 3:3). Her answer was: "I do not recall." Id.

        """,
    )
    result = run_command("check mon.txt draft.txt")
    expect result.exit_code == 0
    expect result.stdout == """
      1. LOCATED 2:4 (draft line 1, no citation)
          "thick fog"
          Question (MR OKAFOR):
            2:3   Q. Why not?
          Passage (answer by INGRID BERG):
            2:4   A. There was thick fog

      2. CONFIRMED 3:3 (draft line 3, cited as Id.)
          "I do not recall."
          Question (MR OKAFOR):
            3:2   Q. Who kept the log?
          Passage (answer by INGRID BERG):
            3:3   A. I do not recall.

      2 quotations: 1 located, 1 confirmed

      """
    expect result.stderr
      == "pageline: draft.txt:1: warning: Id. at 2:3 isn't understood as a citation, so it isn't checked\n"
        + "pageline: draft.txt:3: warning: 3:3 goes with no quotation in double quotation marks, so it isn't checked\n"
  })
}

test "a place after a kind of document is saved as written, whatever comes between" with scenarios {
  with_tool(() => {
    cited = each(
      "Annex II, p. 6, line 2",
      "Berg Statement, 3 May 2025, p. 6, lines 2-3",
      "Statement of Ingrid Berg, p. 6, lines 2-3",
      "Exhibit C-12 (Logbook), p. 6, line 2",
      "Berg Deposition Transcript, 45:12-14",
    )
    text = "She blamed \"thick fog\" ({cited})."
    expect correction_of(text, monday) == Correction {
      verdicts: ["1. LOCATED 2:4 (draft line 1, no citation)"],
      warnings: ["1: warning: {cited} is taken for another document's page, so it isn't checked"],
      saved: text,
    }

    expect correction_of(`She blamed "thick fog" (Opening Statement, Tr. 2:4).`, monday).verdicts
      == ["1. CONFIRMED 2:4 (draft line 1, cited as 2:4)"]
  })
}

fn another_documents(line: Int, cited: Str) -> Text {
  "{line}: warning: {cited} is taken for another document's page, so it isn't checked"
}

test "a deposition's Tr. isn't this transcript's" with scenarios {
  with_tool(() => {
    text = """
      She blamed "thick fog" (Berg Dep. Tr. 45:12-14).

      She said "We stopped at once" (Ex. 4, Berg Depo. Tr. at 45:12).

      She fished "On the Skarv Bank" (Berg Deposition Tr. 46:2).

      She "never saw any buoy". Berg Deposition Tr. 47:1.
      """
    expect correction_of(text, monday) == Correction {
      verdicts: [
        "1. LOCATED 2:4 (draft line 1, no citation)",
        "2. LOCATED 4:1 (draft line 3, no citation)",
        "3. LOCATED 1:4 (draft line 5, no citation)",
        "4. LOCATED 2:2 (draft line 7, no citation)",
      ],
      warnings: [
        another_documents(1, "Berg Dep. Tr. 45:12-14"),
        another_documents(3, "Ex. 4, Berg Depo. Tr. at 45:12"),
        another_documents(5, "Berg Deposition Tr. 46:2"),
        another_documents(7, "Deposition Tr. 47:1"),
      ],
      saved: text,
    }
  })
}

test "a place after an abbreviation is saved as written" with scenarios {
  with_tool(() => {
    text = """
      She blamed "thick fog" (Berg Decl. 6:2-3).

      She said "We stopped at once" (Berg Aff. 6:2-3).

      She fished "On the Skarv Bank" (Cl. Mem., p. 6, line 2).

      She "never saw any buoy". (Berg Test. 2:2.)

      The survey met "thick fog" (ICES J. Mar. Sci. 12:45-67).

      Others met "thick fog" (Holm et al. 2019:45).
      """
    expect correction_of(text, monday) == Correction {
      verdicts: [
        "1. LOCATED 2:4 (draft line 1, no citation)",
        "2. LOCATED 4:1 (draft line 3, no citation)",
        "3. LOCATED 1:4 (draft line 5, no citation)",
        "4. LOCATED 2:2 (draft line 7, no citation)",
        "5. LOCATED 2:4 (draft line 9, no citation)",
        "6. LOCATED 2:4 (draft line 11, no citation)",
      ],
      warnings: [
        another_documents(1, "Berg Decl. 6:2-3"),
        another_documents(3, "Berg Aff. 6:2-3"),
        another_documents(5, "Cl. Mem., p. 6, line 2"),
        another_documents(7, "Berg Test. 2:2."),
        another_documents(9, "ICES J. Mar. Sci. 12:45-67"),
        another_documents(11, "Holm et al. 2019:45"),
      ],
      saved: text,
    }

    expect checked(text).exit_code == 0
  })
}

test "a place after an abbreviation displaces no citation, and passes to an Id." with scenarios {
  with_tool(() => {
    text = """
      At Tr. 2:4 she blamed "thick fog" (Berg Decl. 6:2-3).

      She said "We stopped at once" (Berg Decl. 7:1; Tr. 3:3).

      She fished "On the Skarv Bank" (Berg Aff. 2:5). She "never saw any buoy" (Id. at 3:1).
      """
    expect correction_of(text, monday) == Correction {
      verdicts: [
        "1. CONFIRMED 2:4 (draft line 1, cited as 2:4)",
        "2. CORRECTED 4:1 (draft line 3, cited as 3:3)",
        "3. LOCATED 1:4 (draft line 5, no citation)",
        "4. LOCATED 2:2 (draft line 5, no citation)",
      ],
      warnings: [
        another_documents(1, "Berg Decl. 6:2-3"),
        another_documents(3, "Berg Decl. 7:1"),
        another_documents(5, "Berg Aff. 2:5"),
        another_documents(5, "Id. at 3:1"),
      ],
      saved: text.replace("3:3", "4:1"),
    }
  })
}

test "an initial, a title, a date or a Tr. leaves a place to the transcript" with scenarios {
  with_tool(() => {
    source =
      each("I. Berg,", "Ms. Berg,", "Hrg. Tr.", "Vol. 2,", "9 Sept. 2026,", "Tr. (Cdr. Berg)")
    text = "She blamed \"thick fog\" ({source} 3:3)."
    expect correction_of(text, monday) == Correction {
      verdicts: ["1. CORRECTED 2:4 (draft line 1, cited as 3:3)"],
      saved: text.replace("3:3", "2:4"),
    }

    expect verdict_on(text.replace("3:3", "2:4")) == "0 1. CONFIRMED 2:4"
  })
}

test "a day leaves a place after an abbreviation to the transcript" with scenarios {
  with_two_days(() => {
    text = """
      She blamed "thick fog" (Berg Decl. 6:2-3).

      She said "We stopped at once" (Berg Test., Day 1, 3:3).

      She fished "On the Skarv Bank" (Day 1, Berg Dep. Tr. 45:12).
      """
    result = run_command("check-days - 1 mon.txt 2 tue.txt --corrected out", input: text)
    expect read_file("out") == text.replace("3:3", "4:1")
    expect result.exit_code == 1 and result.stderr.count("another document's page") == 2
    expect result.stdout.lines().filter(line => line.contains("(draft")) == [
      "1. LOCATED Day 1, 2:4 (draft line 1, no citation)",
      "2. CORRECTED Day 1, 4:1 (draft line 3, cited as Day 1, 3:3)",
      "3. LOCATED Day 1, 1:4 (draft line 5, no citation)",
    ]
  })
}

test "an Id. that may be a case's is saved as written" with scenarios {
  with_tool(() => {
    text = """
      She blamed "thick fog" (Tr. 2:4). See Smith v Jones, 12 F.3d 45. A master must have "stopped at once" (Id. at 48).

      She fished "On the Skarv Bank" (Tr. 1:4). On 14 May she "never saw any buoy" (Id. at 2:2). Of the log, "I do not recall" (Id. at 3:1).
      """
    expect correction_of(text, monday) == Correction {
      verdicts: [
        "1. CONFIRMED 2:4 (draft line 1, cited as 2:4)",
        "2. DOUBTFUL 4:1 (draft line 1, cited as Id. at 48)",
        "3. CONFIRMED 1:4 (draft line 3, cited as 1:4)",
        "4. CONFIRMED 2:2 (draft line 3, cited as Id. at 2:2)",
        "5. CORRECTED 3:3 (draft line 3, cited as Id. at 3:1)",
      ],
      saved: text.replace("3:1", "3:3"),
    }

    expect checked(text).stdout
      .contains("    The citation is left as written: it may be another document's.\n")
  })
}

test "a day that isn't part of the citation is saved as written" with scenarios {
  with_two_days(() => {
    text = """
      He said "We signalled twice" (on day 1 of the trip, Tr. 3:2).

      He said "We signalled twice" (Day 1-2, 3:2).

      He said "We signalled twice" (Tr. Day 1 (Dahl), 3:2).
      """
    result = run_command("check-days - 1 mon.txt 2 tue.txt --corrected out", input: text)
    expect read_file("out") == text.replace("Day 1 (Dahl)", "Day 2 (Dahl)")
    expect result.exit_code == 1
    expect result.stdout.lines().filter(line => line.contains("(draft") or line.contains("left as"))
      == [
        "1. DOUBTFUL Day 2, 3:2 (draft line 1, cited as day 1 of the trip, Tr. 3:2)",
        "    The citation is left as written: the words are on another day.",
        "2. DOUBTFUL Day 2, 3:2 (draft line 3, cited as Day 1-2, 3:2)",
        "    The citation is left as written: the words are on another day.",
        "3. CORRECTED Day 2, 3:2 (draft line 5, cited as Day 1 (Dahl), 3:2)",
      ]
  })
}
