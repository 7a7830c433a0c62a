// These tests run the real main on a simulated machine.
import server/scenarios { check_all_or_nothing, read_file, run_command, start_command, write_file }
import ./commands/tool {
  Correction, checked, correction_of, monday, refusal, tuesday, with_tool, with_two_days,
}

test "a transcript that can't be read is refused" with scenarios {
  with_tool(() => {
    write_file("latin1", [u8(0xf8)])
    expect run_command("unpack x") == refusal("x: no such file or folder")
    expect run_command("unpack latin1") == refusal("latin1: this isn't UTF-8 text")
    expect run_command("unpack -", input: "%PDF-1.7")
      == refusal("standard input: this is a PDF, so convert it first with `pdftotext -layout`")
    expect run_command("unpack -", input: "Dear Sir")
      == refusal("standard input: found no panel that has a page number and numbered lines")
    expect run_command("--help").stdout.contains("usage")
  })
}

test "a reader that goes away ends the tool with 141" with scenarios {
  with_tool(() => {
    process = start_command("unpack hearing")
    process.close_output()
    expect process.wait_for_exit(1m) == 141
  })
}

test "a draft that can't be checked is refused" with scenarios {
  with_tool(() => {
    expect checked("Dear Sir") == refusal("standard input: found nothing in double quotation marks")
    expect checked("\n\"I was") == refusal("standard input:2: a quotation mark has no partner")
    expect run_command("check - -")
      == refusal("the transcript and the draft can't both be standard input")
  })
}

const sample_draft =
  "“I was” (Tr. 41:4–5);\r\n\"herring\" (1:1), \"about 2 miles\" (page 41), \"thick fog\" (45:2)."

test "--corrected changes mistaken citations and nothing else" with scenarios {
  with_tool(() => {
    write_file("draft", sample_draft)
    expect run_command("check hearing draft --corrected out").exit_code == 1
    expect read_file("out")
      == "“I was” (Tr. 41:5);\r\n\"herring\" (1:1), \"about 2 miles\" (page 41, line 8 to page 42, line 1), \"thick fog\" (45:2)."
    expect read_file("draft") == sample_draft
    expect run_command("check hearing out").stdout.ends_with("3 confirmed, 1 not found\n")
  })
}

test "--corrected doesn't overwrite an input, and reports a failure to save" with scenarios {
  with_tool(() => {
    write_file("draft", sample_draft)
    input = each("draft", "hearing")
    expect run_command("check hearing draft --corrected ./{input}")
      == refusal("--corrected would overwrite {input}")
    expect run_command("check hearing draft --corrected nowhere/out").exit_code == 3
  })
}

test "whatever fails, the corrected draft is saved whole or not at all" with scenarios {
  with_tool(() => {
    write_file("draft", `"I was" (41:5)`)
    write_file("out", "an earlier draft")
    check_all_or_nothing("check hearing draft --corrected out")
  })
}

test "each citation is confirmed by its own day's copy" with scenarios {
  with_two_days(() => {
    write_file(
      "draft.txt",
      """
        Berg said "I do not recall" (Tr. Day 1 (Berg), 3:3).
        Dahl also said "I do not recall" (Day 2, p. 2, l. 4).
        There was "thick fog until noon" [Day1/2/4-3/1].
        Dahl added "We signalled twice".

        """,
    )
    result = run_command("check-days draft.txt 2 tue.txt 1 mon.txt")
    expect result.exit_code == 0
    expect result.stdout == """
      1. CONFIRMED Day 1, 3:3 (draft line 1, cited as Day 1 (Berg), 3:3)
          "I do not recall"
          Question (MR OKAFOR):
            3:2   Q. Who kept the log?
          Passage (answer by INGRID BERG):
            3:3   A. I do not recall.

      2. CONFIRMED Day 2, 2:4 (draft line 2, cited as Day 2, p. 2, l. 4)
          "I do not recall"
          Question (MS LINDQVIST):
            2:3   Q. Who took the position?
          Passage (answer by OLE DAHL):
            2:4   A. I do not recall.

      3. CONFIRMED Day 1, 2:4-3:1 (draft line 3, cited as Day1/2/4-3/1)
          "thick fog until noon"
          Question (MR OKAFOR):
            2:3   Q. Why not?
          Passage (answer by INGRID BERG):
            2:4   A. There was thick fog
            3:1      until noon.

      4. LOCATED Day 2, 3:2 (draft line 4, no citation)
          "We signalled twice"
          Question (MS LINDQVIST):
            3:1   Q. What did you do?
          Passage (answer by OLE DAHL):
            3:2   A. We signalled twice.

      4 quotations: 3 confirmed, 1 located

      """
  })
}

test "a day or its lines are corrected, and the saved draft is then confirmed" with scenarios {
  with_two_days(() => {
    write_file(
      "draft.txt",
      """
        Dahl said "We signalled twice" (Tr. Day 1, 3:2).
        He went on, "We boarded her and sealed the hold" (Day 2/3/4).
        Berg fished "On the Skarv Bank" (Day 1 Tr. 1:3).

        """,
    )
    result = run_command("check-days draft.txt 1 mon.txt 2 tue.txt --corrected out.txt")
    expect result.exit_code == 1
    expect result.stdout == """
      1. CORRECTED Day 2, 3:2 (draft line 1, cited as Day 1, 3:2)
          "We signalled twice"
          Question (MS LINDQVIST):
            3:1   Q. What did you do?
          Passage (answer by OLE DAHL):
            3:2   A. We signalled twice.

      2. CORRECTED Day 2, 3:4-4:1 (draft line 2, cited as Day 2/3/4)
          "We boarded her and sealed the hold"
          Question (MS LINDQVIST):
            3:3   Q. And then?
          Passage (answer by OLE DAHL):
            3:4   A. We boarded her
            4:1      and sealed the hold.

      3. CORRECTED Day 1, 1:4 (draft line 3, cited as Day 1 Tr. 1:3)
          "On the Skarv Bank"
          Question (MR OKAFOR):
            1:3   Q. Where did you set your nets?
          Passage (answer by INGRID BERG):
            1:4   A. On the Skarv Bank.

      3 quotations: 3 corrected

      """
    expect read_file("out.txt") == """
      Dahl said "We signalled twice" (Tr. Day 2, 3:2).
      He went on, "We boarded her and sealed the hold" (Day 2/3/4-4/1).
      Berg fished "On the Skarv Bank" (Day 1 Tr. 1:4).

      """

    again = run_command("check-days out.txt 1 mon.txt 2 tue.txt")
    expect again.exit_code == 0
    expect again.stdout == """
      1. CONFIRMED Day 2, 3:2 (draft line 1, cited as Day 2, 3:2)
          "We signalled twice"
          Question (MS LINDQVIST):
            3:1   Q. What did you do?
          Passage (answer by OLE DAHL):
            3:2   A. We signalled twice.

      2. CONFIRMED Day 2, 3:4-4:1 (draft line 2, cited as Day 2/3/4-4/1)
          "We boarded her and sealed the hold"
          Question (MS LINDQVIST):
            3:3   Q. And then?
          Passage (answer by OLE DAHL):
            3:4   A. We boarded her
            4:1      and sealed the hold.

      3. CONFIRMED Day 1, 1:4 (draft line 3, cited as Day 1 Tr. 1:4)
          "On the Skarv Bank"
          Question (MR OKAFOR):
            1:3   Q. Where did you set your nets?
          Passage (answer by INGRID BERG):
            1:4   A. On the Skarv Bank.

      3 quotations: 3 confirmed

      """
  })
}

test "a citation whose words are on another day is left as written" with scenarios {
  with_two_days(() => {
    write_file(
      "draft.txt",
      """
        Berg said "I never saw the buoy" (Day 1, 2:2).
        She was "Two miles inside the zone" (Day 1, 4:1).
        The answer was "I do not recall" (Day 1, 2:4).
        Dahl said "We signalled twice" (Day 1, 3:2, 4:1).

        """,
    )
    result = run_command("check-days draft.txt 1 mon.txt 2 tue.txt")
    expect result.exit_code == 1
    expect result.stdout == """
      1. DOUBTFUL Day 2, 2:2 (draft line 1, cited as Day 1, 2:2)
          "I never saw the buoy"
          The citation is left as written: the cited place has nearly these words.
          Question (MS LINDQVIST):
            2:1   Q. Did you see the buoy?
          Passage (answer by OLE DAHL):
            2:2   A. I never saw the buoy.

      2. DOUBTFUL Day 2, 1:4 (draft line 2, cited as Day 1, 4:1)
          "Two miles inside the zone"
          The citation is left as written: the words are on another day.
          Question (MS LINDQVIST):
            1:3   Q. Where was the Havbris?
          Passage (answer by OLE DAHL):
            1:4   A. Two miles inside the zone.

      3. AMBIGUOUS: the words are in 2 places (draft line 3, cited as Day 1, 2:4)
          "I do not recall"
          Day 1, 3:3 answer by INGRID BERG, after 3:2 MR OKAFOR: Who kept the log?
          Day 2, 2:4 answer by OLE DAHL, after 2:3 MS LINDQVIST: Who took the position?

      4. DOUBTFUL Day 2, 3:2 (draft line 4, cited as Day 1, 3:2)
          "We signalled twice"
          The citation is left as written: the words are on another day.
          Question (MS LINDQVIST):
            3:1   Q. What did you do?
          Passage (answer by OLE DAHL):
            3:2   A. We signalled twice.

      4 quotations: 3 doubtful, 1 ambiguous

      """
  })
}

test "a citation with no day, or one whose day wasn't given, isn't confirmed" with scenarios {
  with_two_days(() => {
    write_file(
      "draft.txt",
      """
        Dahl said "We signalled twice" (Tr. 3:2).
        The answer was "I do not recall".
        Berg said "We stopped at once" (Day 3, 4:1).
        We heard of "fog ... signalled".

        """,
    )
    result = run_command("check-days draft.txt 2 tue.txt 1 mon.txt")
    expect result.exit_code == 1
    expect result.stdout == """
      1. DOUBTFUL Day 2, 3:2 (draft line 1, cited as 3:2)
          "We signalled twice"
          The citation is left as written: it names no day.
          Question (MS LINDQVIST):
            3:1   Q. What did you do?
          Passage (answer by OLE DAHL):
            3:2   A. We signalled twice.

      2. AMBIGUOUS: the words are in 2 places (draft line 2, no citation)
          "I do not recall"
          Day 1, 3:3 answer by INGRID BERG, after 3:2 MR OKAFOR: Who kept the log?
          Day 2, 2:4 answer by OLE DAHL, after 2:3 MS LINDQVIST: Who took the position?

      3. UNCHECKED: there is no copy of Day 3 (draft line 3, cited as Day 3, 4:1)
          "We stopped at once"

      4. NOT FOUND (draft line 4, no citation)
          "fog ... signalled"

      4 quotations: 1 doubtful, 1 ambiguous, 1 unchecked, 1 not found

      """
  })
}

test "where the pages run on from day to day, a citation needs no day" with scenarios {
  with_two_days(() => {
    var renumbered = copy tuesday
    for page in 1..=4 {
      renumbered = renumbered.replace("Page {page}", "Page {page + 4}")
    }

    write_file("tue.txt", renumbered)
    written = """
      Dahl said "We signalled twice" (Tr. 7:2).
      Berg said "We stopped at once" (Tr. 5:1).
      Dahl said "We boarded her and locked the hold" (Day 2, 7:4-8:1).

      """
    result = run_command("check-days - 1 mon.txt 2 tue.txt", input: written)
    expect result.exit_code == 1
    expect result.stdout == """
      1. CONFIRMED Day 2, 7:2 (draft line 1, cited as 7:2)
          "We signalled twice"
          Question (MS LINDQVIST):
            7:1   Q. What did you do?
          Passage (answer by OLE DAHL):
            7:2   A. We signalled twice.

      2. CORRECTED Day 1, 4:1 (draft line 2, cited as 5:1)
          "We stopped at once"
          Question (MR OKAFOR):
            3:4   Q. When did you stop?
          Passage (answer by INGRID BERG):
            4:1   A. We stopped at once

      3. MISQUOTED: the closest passage is Day 2, 7:4-8:1 (draft line 3, cited as Day 2, 7:4-8:1)
          "We boarded her and locked the hold"
          The draft has "locked" where 8:1 has "sealed".
          Question (MS LINDQVIST):
            7:3   Q. And then?
          Passage (answer by OLE DAHL):
            7:4   A. We boarded her
            8:1      and sealed the hold.

      3 quotations: 1 confirmed, 1 corrected, 1 misquoted

      """
  })
}

test "each copy needs a number of its own, and has to be a file" with scenarios {
  with_two_days(() => {
    write_file("draft.txt", `Dahl said "We signalled twice" (Day 1, 3:2).`)
    (copies, message) = each(
      ("1 mon.txt 1 tue.txt", "Day 1 is given twice"),
      ("1 mon.txt 01 tue.txt", "Day 1 is given twice"),
      ("0 mon.txt", "0 isn't a day's number, from 1 to 99"),
      ("100 mon.txt", "100 isn't a day's number, from 1 to 99"),
      ("+1 mon.txt", "+1 isn't a day's number, from 1 to 99"),
      ("mon.txt 1", "mon.txt isn't a day's number, from 1 to 99"),
      ("1 mon.txt 2", "Day 2 has no copy"),
      ("1 -", "only the draft can be standard input"),
      ("1 mon.txt 2 wed.txt", "wed.txt: no such file or folder"),
      ("--corrected out", "give at least one copy, after its day's number"),
    )
    expect run_command("check-days draft.txt {copies}") == refusal(message)
    expect run_command("check-days draft.txt 1 tue.txt 99 mon.txt").exit_code == 0
  })
}

test "check-days doesn't overwrite any input" with scenarios {
  with_two_days(() => {
    write_file("draft.txt", `Dahl said "We signalled twice" (Day 1, 3:2).`)
    input = each("draft.txt", "mon.txt", "tue.txt")
    expect run_command("check-days draft.txt 1 mon.txt 2 tue.txt --corrected {input}")
      == refusal("--corrected would overwrite {input}")
  })
}

test "no name or question carries over from one day to the next" with scenarios {
  with_two_days(() => {
    write_file("mon.txt", "Page 1\n1  INGRID BERG, sworn\n2  Q. Where?\n")
    write_file("tue.txt", "Page 2\n1  A. On the bank.\n2  Q. When?\n")
    printed = run_command("check-days - 1 mon.txt 2 tue.txt", input: `"On the bank"`).stdout
    expect printed.contains("No question leads to it") and not printed.contains("BERG")
  })
}

test "check takes no notice of days" with scenarios {
  with_two_days(() => {
    printed = run_command(
      "check tue.txt -",
      input: `"We signalled" (Day 1, 3:2). "her" (Day 2/3/4).`,
    ).stdout
    expect printed.lines().filter(line => line.contains("(draft line")) == [
      "1. CONFIRMED 3:2 (draft line 1, cited as 3:2)",
      "2. LOCATED 3:4 (draft line 1, no citation)",
    ]
  })
}

test "the order of the days changes neither the report nor the saved draft" with scenarios {
  with_two_days(() => {
    write_file(
      "draft.txt",
      """
        "I do not recall". "I do not remember". "the buoy ... never". "Did you see" (Tr. 2:1).
        "I do not recall" (Day 2, 3:3). "On the Skarv Bank" (Day 10, 1:4). "twice" (Day 2, 1:1).
        """,
    )
    first = run_command("check-days draft.txt 1 mon.txt 2 tue.txt 10 tue.txt --corrected first")
    expect first.stdout.ends_with("3 ambiguous, 1 misquoted, 1 spliced, 2 corrected\n")

    var copies: List<Str> = ["1 mon.txt", "2 tue.txt", "10 tue.txt"]
    order = [copies.remove(each(0..3)), copies.remove(each(0..2)), copies[0]].join(" ")
    expect run_command("check-days draft.txt {order} --corrected out") == first
    expect read_file("out") == read_file("first")
  })
}

test "Id. and Ibid. refer back to the citation before" with scenarios {
  with_two_days(() => {
    write_file(
      "draft.txt",
      """
        Ms Berg said: "I never saw any buoy." Tr. 2:2. The word was "never." Id. She blamed "thick fog until noon." Id. at 2:4-3:1.

        It lasted "until noon" (Ibid., page 3, line 1). She was sure of "noon" (ibid.).

        """,
    )
    result = run_command("check mon.txt draft.txt")
    expect result.exit_code == 0
    expect result.stdout == """
      1. CONFIRMED 2:2 (draft line 1, cited as 2:2)
          "I never saw any buoy."
          Question (MR OKAFOR):
            2:1   Q. Did you see the buoy?
          Passage (answer by INGRID BERG):
            2:2   A. I never saw any buoy.

      2. CONFIRMED 2:2 (draft line 1, cited as Id.)
          "never."
          Question (MR OKAFOR):
            2:1   Q. Did you see the buoy?
          Passage (answer by INGRID BERG):
            2:2   A. I never saw any buoy.

      3. CONFIRMED 2:4-3:1 (draft line 1, cited as Id. at 2:4-3:1)
          "thick fog until noon."
          Question (MR OKAFOR):
            2:3   Q. Why not?
          Passage (answer by INGRID BERG):
            2:4   A. There was thick fog
            3:1      until noon.

      4. CONFIRMED 3:1 (draft line 3, cited as Ibid., page 3, line 1)
          "until noon"
          Question (MR OKAFOR):
            2:3   Q. Why not?
          Passage (answer by INGRID BERG):
            3:1   until noon.

      5. CONFIRMED 3:1 (draft line 3, cited as ibid.)
          "noon"
          Question (MR OKAFOR):
            2:3   Q. Why not?
          Passage (answer by INGRID BERG):
            3:1   until noon.

      5 quotations: 5 confirmed

      """
  })
}

test "a mistaken Id. is corrected, and the saved draft is then confirmed" with scenarios {
  with_two_days(() => {
    write_file(
      "draft.txt",
      """
        She said: "I never saw any buoy." Tr. 2:2. She blamed "thick fog until noon." Id. She said no more of it.

        She fished "On the Skarv Bank" (Tr. 1:4). Then "We stopped at once and hauled the last net" (ibid.).

        She said: "We stopped at once." Tr. 4:1. Of the log: "I do not recall." Id. at 13:30.

        She blamed "thick fog" (Tr. 2:4), and "never saw any buoy" (Id. at 2).

        """,
    )
    result = run_command("check mon.txt draft.txt --corrected out.txt")
    expect result.exit_code == 1
    expect result.stdout == """
      1. CONFIRMED 2:2 (draft line 1, cited as 2:2)
          "I never saw any buoy."
          Question (MR OKAFOR):
            2:1   Q. Did you see the buoy?
          Passage (answer by INGRID BERG):
            2:2   A. I never saw any buoy.

      2. CORRECTED 2:4-3:1 (draft line 1, cited as Id.)
          "thick fog until noon."
          Question (MR OKAFOR):
            2:3   Q. Why not?
          Passage (answer by INGRID BERG):
            2:4   A. There was thick fog
            3:1      until noon.

      3. CONFIRMED 1:4 (draft line 3, cited as 1:4)
          "On the Skarv Bank"
          Question (MR OKAFOR):
            1:3   Q. Where did you set your nets?
          Passage (answer by INGRID BERG):
            1:4   A. On the Skarv Bank.

      4. CORRECTED 4:1-2 (draft line 3, cited as ibid.)
          "We stopped at once and hauled the last net"
          Question (MR OKAFOR):
            3:4   Q. When did you stop?
          Passage (answer by INGRID BERG):
            4:1   A. We stopped at once
            4:2      and hauled the last net.

      5. CONFIRMED 4:1 (draft line 5, cited as 4:1)
          "We stopped at once."
          Question (MR OKAFOR):
            3:4   Q. When did you stop?
          Passage (answer by INGRID BERG):
            4:1   A. We stopped at once

      6. CORRECTED 3:3 (draft line 5, cited as Id. at 13:30)
          "I do not recall."
          Question (MR OKAFOR):
            3:2   Q. Who kept the log?
          Passage (answer by INGRID BERG):
            3:3   A. I do not recall.

      7. CONFIRMED 2:4 (draft line 7, cited as 2:4)
          "thick fog"
          Question (MR OKAFOR):
            2:3   Q. Why not?
          Passage (answer by INGRID BERG):
            2:4   A. There was thick fog

      8. CORRECTED 2:2 (draft line 7, cited as Id. at 2)
          "never saw any buoy"
          Question (MR OKAFOR):
            2:1   Q. Did you see the buoy?
          Passage (answer by INGRID BERG):
            2:2   A. I never saw any buoy.

      8 quotations: 4 confirmed, 4 corrected

      """
    expect read_file("out.txt") == """
      She said: "I never saw any buoy." Tr. 2:2. She blamed "thick fog until noon." Id. at 2:4-3:1. She said no more of it.

      She fished "On the Skarv Bank" (Tr. 1:4). Then "We stopped at once and hauled the last net" (ibid., 4:1-2).

      She said: "We stopped at once." Tr. 4:1. Of the log: "I do not recall." Id. at 3:3.

      She blamed "thick fog" (Tr. 2:4), and "never saw any buoy" (Id. at 2:2).

      """

    again = run_command("check mon.txt out.txt")
    expect again.exit_code == 0
    expect again.stdout == """
      1. CONFIRMED 2:2 (draft line 1, cited as 2:2)
          "I never saw any buoy."
          Question (MR OKAFOR):
            2:1   Q. Did you see the buoy?
          Passage (answer by INGRID BERG):
            2:2   A. I never saw any buoy.

      2. CONFIRMED 2:4-3:1 (draft line 1, cited as Id. at 2:4-3:1)
          "thick fog until noon."
          Question (MR OKAFOR):
            2:3   Q. Why not?
          Passage (answer by INGRID BERG):
            2:4   A. There was thick fog
            3:1      until noon.

      3. CONFIRMED 1:4 (draft line 3, cited as 1:4)
          "On the Skarv Bank"
          Question (MR OKAFOR):
            1:3   Q. Where did you set your nets?
          Passage (answer by INGRID BERG):
            1:4   A. On the Skarv Bank.

      4. CONFIRMED 4:1-2 (draft line 3, cited as ibid., 4:1-2)
          "We stopped at once and hauled the last net"
          Question (MR OKAFOR):
            3:4   Q. When did you stop?
          Passage (answer by INGRID BERG):
            4:1   A. We stopped at once
            4:2      and hauled the last net.

      5. CONFIRMED 4:1 (draft line 5, cited as 4:1)
          "We stopped at once."
          Question (MR OKAFOR):
            3:4   Q. When did you stop?
          Passage (answer by INGRID BERG):
            4:1   A. We stopped at once

      6. CONFIRMED 3:3 (draft line 5, cited as Id. at 3:3)
          "I do not recall."
          Question (MR OKAFOR):
            3:2   Q. Who kept the log?
          Passage (answer by INGRID BERG):
            3:3   A. I do not recall.

      7. CONFIRMED 2:4 (draft line 7, cited as 2:4)
          "thick fog"
          Question (MR OKAFOR):
            2:3   Q. Why not?
          Passage (answer by INGRID BERG):
            2:4   A. There was thick fog

      8. CONFIRMED 2:2 (draft line 7, cited as Id. at 2:2)
          "never saw any buoy"
          Question (MR OKAFOR):
            2:1   Q. Did you see the buoy?
          Passage (answer by INGRID BERG):
            2:2   A. I never saw any buoy.

      8 quotations: 8 confirmed

      """
  })
}

test "an Id. is on the day of the citation before, unless it names its own" with scenarios {
  with_two_days(() => {
    write_file(
      "draft.txt",
      """
        Mr Dahl said: "We signalled twice" (Day 2/3/2). Of the position, "I do not recall" (Id. at 2:4). He could not "recall" (Id.).

        Ms Berg blamed "thick fog" (Ibid., Day 1, 2:4). Of the log, "I do not recall" (Ibid., 3:3).

        """,
    )
    result = run_command("check-days draft.txt 1 mon.txt 2 tue.txt")
    expect result.exit_code == 0
    expect result.stdout == """
      1. CONFIRMED Day 2, 3:2 (draft line 1, cited as Day 2/3/2)
          "We signalled twice"
          Question (MS LINDQVIST):
            3:1   Q. What did you do?
          Passage (answer by OLE DAHL):
            3:2   A. We signalled twice.

      2. CONFIRMED Day 2, 2:4 (draft line 1, cited as Id. at 2:4)
          "I do not recall"
          Question (MS LINDQVIST):
            2:3   Q. Who took the position?
          Passage (answer by OLE DAHL):
            2:4   A. I do not recall.

      3. CONFIRMED Day 2, 2:4 (draft line 1, cited as Id.)
          "recall"
          Question (MS LINDQVIST):
            2:3   Q. Who took the position?
          Passage (answer by OLE DAHL):
            2:4   A. I do not recall.

      4. CONFIRMED Day 1, 2:4 (draft line 3, cited as Day 1, 2:4)
          "thick fog"
          Question (MR OKAFOR):
            2:3   Q. Why not?
          Passage (answer by INGRID BERG):
            2:4   A. There was thick fog

      5. CONFIRMED Day 1, 3:3 (draft line 3, cited as Ibid., 3:3)
          "I do not recall"
          Question (MR OKAFOR):
            3:2   Q. Who kept the log?
          Passage (answer by INGRID BERG):
            3:3   A. I do not recall.

      5 quotations: 5 confirmed

      """
  })
}

test "an Id. whose day is wrong, or wasn't given, isn't confirmed" with scenarios {
  with_two_days(() => {
    write_file(
      "draft.txt",
      """
        Ms Berg blamed "thick fog" (Tr. Day 1, 2:4). Mr Dahl said: "We signalled twice" (Id. at 3:2).

        The expert found "no reflector" (Tr. Day 3, 2:1), and "no light" (id. at 2:2).

        """,
    )
    result = run_command("check-days draft.txt 1 mon.txt 2 tue.txt")
    expect result.exit_code == 1
    expect result.stdout == """
      1. CONFIRMED Day 1, 2:4 (draft line 1, cited as Day 1, 2:4)
          "thick fog"
          Question (MR OKAFOR):
            2:3   Q. Why not?
          Passage (answer by INGRID BERG):
            2:4   A. There was thick fog

      2. DOUBTFUL Day 2, 3:2 (draft line 1, cited as Id. at 3:2)
          "We signalled twice"
          The citation is left as written: the words are on another day.
          Question (MS LINDQVIST):
            3:1   Q. What did you do?
          Passage (answer by OLE DAHL):
            3:2   A. We signalled twice.

      3. UNCHECKED: there is no copy of Day 3 (draft line 3, cited as Day 3, 2:1)
          "no reflector"

      4. UNCHECKED: there is no copy of Day 3 (draft line 3, cited as id. at 2:2)
          "no light"

      4 quotations: 1 confirmed, 1 doubtful, 2 unchecked

      """
  })
}

test "an Id. needs a citation before it, though not a quotation" with scenarios {
  with_two_days(() => {
    write_file(
      "draft.txt",
      """
        She blamed "thick fog" (Id. at 2:3).

        She was asked about the log (Tr. 3:3). Her answer was: "I do not recall." Id.

        """,
    )
    result = run_command("check mon.txt draft.txt")
    expect result.exit_code == 0
    expect result.stdout == """
      1. LOCATED 2:4 (draft line 1, no citation)
          "thick fog"
          Question (MR OKAFOR):
            2:3   Q. Why not?
          Passage (answer by INGRID BERG):
            2:4   A. There was thick fog

      2. CONFIRMED 3:3 (draft line 3, cited as Id.)
          "I do not recall."
          Question (MR OKAFOR):
            3:2   Q. Who kept the log?
          Passage (answer by INGRID BERG):
            3:3   A. I do not recall.

      2 quotations: 1 located, 1 confirmed

      """
    expect result.stderr
      == "pageline: draft.txt:1: warning: Id. at 2:3 isn't understood as a citation, so it isn't checked\n"
        + "pageline: draft.txt:3: warning: 3:3 goes with no quotation in double quotation marks, so it isn't checked\n"
  })
}

test "an Id. that may be a case's is saved as written" with scenarios {
  with_tool(() => {
    text = """
      She blamed "thick fog" (Tr. 2:4). See Smith v Jones, 12 F.3d 45. A master must have "stopped at once" (Id. at 48).

      She fished "On the Skarv Bank" (Tr. 1:4). On 14 May she "never saw any buoy" (Id. at 2:2). Of the log, "I do not recall" (Id. at 3:1).
      """
    expect correction_of(text, monday) == Correction {
      verdicts: [
        "1. CONFIRMED 2:4 (draft line 1, cited as 2:4)",
        "2. DOUBTFUL 4:1 (draft line 1, cited as Id. at 48)",
        "3. CONFIRMED 1:4 (draft line 3, cited as 1:4)",
        "4. CONFIRMED 2:2 (draft line 3, cited as Id. at 2:2)",
        "5. CORRECTED 3:3 (draft line 3, cited as Id. at 3:1)",
      ],
      saved: text.replace("3:1", "3:3"),
    }

    expect checked(text).stdout
      .contains("    The citation is left as written: it may be another document's.\n")
  })
}

test "a day that isn't part of the citation is saved as written" with scenarios {
  with_two_days(() => {
    text = """
      He said "We signalled twice" (on day 1 of the trip, Tr. 3:2).

      He said "We signalled twice" (Day 1-2, 3:2).

      He said "We signalled twice" (Tr. Day 1 (Dahl), 3:2).
      """
    result = run_command("check-days - 1 mon.txt 2 tue.txt --corrected out", input: text)
    expect read_file("out") == text.replace("Day 1 (Dahl)", "Day 2 (Dahl)")
    expect result.exit_code == 1
    expect result.stdout.lines().filter(line => line.contains("(draft") or line.contains("left as"))
      == [
        "1. DOUBTFUL Day 2, 3:2 (draft line 1, cited as day 1 of the trip, Tr. 3:2)",
        "    The citation is left as written: the words are on another day.",
        "2. DOUBTFUL Day 2, 3:2 (draft line 3, cited as Day 1-2, 3:2)",
        "    The citation is left as written: the words are on another day.",
        "3. CORRECTED Day 2, 3:2 (draft line 5, cited as Day 1 (Dahl), 3:2)",
      ]
  })
}
