// A draft that's checked against several days' copies.
import server/scenarios { read_file, run_command, write_file }
import ./tool { tuesday, with_two_days }

test "each citation is confirmed by its own day's copy" with scenarios {
  with_two_days(() => {
    write_file(
      "draft.txt",
      """
        Berg said "I do not recall" (Tr. Day 1 (Berg), 3:3).
        Dahl also said "I do not recall" (Day 2, p. 2, l. 4).
        There was "thick fog until noon" [Day1/2/4-3/1].
        Dahl added "We signalled twice".

        """,
    )
    result = run_command("check-days draft.txt 2 tue.txt 1 mon.txt")
    expect result.exit_code == 0
    expect result.stdout == """
      1. CONFIRMED Day 1, 3:3 (draft line 1, cited as Day 1 (Berg), 3:3)
          "I do not recall"
          Question (MR OKAFOR):
            3:2   Q. Who kept the log?
          Passage (answer by INGRID BERG):
            3:3   A. I do not recall.

      2. CONFIRMED Day 2, 2:4 (draft line 2, cited as Day 2, p. 2, l. 4)
          "I do not recall"
          Question (MS LINDQVIST):
            2:3   Q. Who took the position?
          Passage (answer by OLE DAHL):
            2:4   A. I do not recall.

      3. CONFIRMED Day 1, 2:4-3:1 (draft line 3, cited as Day1/2/4-3/1)
          "thick fog until noon"
          Question (MR OKAFOR):
            2:3   Q. Why not?
          Passage (answer by INGRID BERG):
            2:4   A. There was thick fog
            3:1      until noon.

      4. LOCATED Day 2, 3:2 (draft line 4, no citation)
          "We signalled twice"
          Question (MS LINDQVIST):
            3:1   Q. What did you do?
          Passage (answer by OLE DAHL):
            3:2   A. We signalled twice.

      4 quotations: 3 confirmed, 1 located

      """
  })
}

test "a day or its lines are corrected, and the saved draft is then confirmed" with scenarios {
  with_two_days(() => {
    write_file(
      "draft.txt",
      """
        Dahl said "We signalled twice" (Tr. Day 1, 3:2).
        He went on, "We boarded her and sealed the hold" (Day 2/3/4).
        Berg fished "On the Skarv Bank" (Day 1 Tr. 1:3).

        """,
    )
    result = run_command("check-days draft.txt 1 mon.txt 2 tue.txt --corrected out.txt")
    expect result.exit_code == 1
    expect result.stdout == """
      1. CORRECTED Day 2, 3:2 (draft line 1, cited as Day 1, 3:2)
          "We signalled twice"
          Question (MS LINDQVIST):
            3:1   Q. What did you do?
          Passage (answer by OLE DAHL):
            3:2   A. We signalled twice.

      2. CORRECTED Day 2, 3:4-4:1 (draft line 2, cited as Day 2/3/4)
          "We boarded her and sealed the hold"
          Question (MS LINDQVIST):
            3:3   Q. And then?
          Passage (answer by OLE DAHL):
            3:4   A. We boarded her
            4:1      and sealed the hold.

      3. CORRECTED Day 1, 1:4 (draft line 3, cited as Day 1 Tr. 1:3)
          "On the Skarv Bank"
          Question (MR OKAFOR):
            1:3   Q. Where did you set your nets?
          Passage (answer by INGRID BERG):
            1:4   A. On the Skarv Bank.

      3 quotations: 3 corrected

      """
    expect read_file("out.txt") == """
      Dahl said "We signalled twice" (Tr. Day 2, 3:2).
      He went on, "We boarded her and sealed the hold" (Day 2/3/4-4/1).
      Berg fished "On the Skarv Bank" (Day 1 Tr. 1:4).

      """

    again = run_command("check-days out.txt 1 mon.txt 2 tue.txt")
    expect again.exit_code == 0
    expect again.stdout == """
      1. CONFIRMED Day 2, 3:2 (draft line 1, cited as Day 2, 3:2)
          "We signalled twice"
          Question (MS LINDQVIST):
            3:1   Q. What did you do?
          Passage (answer by OLE DAHL):
            3:2   A. We signalled twice.

      2. CONFIRMED Day 2, 3:4-4:1 (draft line 2, cited as Day 2/3/4-4/1)
          "We boarded her and sealed the hold"
          Question (MS LINDQVIST):
            3:3   Q. And then?
          Passage (answer by OLE DAHL):
            3:4   A. We boarded her
            4:1      and sealed the hold.

      3. CONFIRMED Day 1, 1:4 (draft line 3, cited as Day 1 Tr. 1:4)
          "On the Skarv Bank"
          Question (MR OKAFOR):
            1:3   Q. Where did you set your nets?
          Passage (answer by INGRID BERG):
            1:4   A. On the Skarv Bank.

      3 quotations: 3 confirmed

      """
  })
}

test "a citation whose words are on another day is left as written" with scenarios {
  with_two_days(() => {
    write_file(
      "draft.txt",
      """
        Berg said "I never saw the buoy" (Day 1, 2:2).
        She was "Two miles inside the zone" (Day 1, 4:1).
        The answer was "I do not recall" (Day 1, 2:4).
        Dahl said "We signalled twice" (Day 1, 3:2, 4:1).

        """,
    )
    result = run_command("check-days draft.txt 1 mon.txt 2 tue.txt")
    expect result.exit_code == 1
    expect result.stdout == """
      1. DOUBTFUL Day 2, 2:2 (draft line 1, cited as Day 1, 2:2)
          "I never saw the buoy"
          The citation is left as written: the cited place has nearly these words.
          Question (MS LINDQVIST):
            2:1   Q. Did you see the buoy?
          Passage (answer by OLE DAHL):
            2:2   A. I never saw the buoy.

      2. DOUBTFUL Day 2, 1:4 (draft line 2, cited as Day 1, 4:1)
          "Two miles inside the zone"
          The citation is left as written: the words are on another day.
          Question (MS LINDQVIST):
            1:3   Q. Where was the Havbris?
          Passage (answer by OLE DAHL):
            1:4   A. Two miles inside the zone.

      3. AMBIGUOUS: the words are in 2 places (draft line 3, cited as Day 1, 2:4)
          "I do not recall"
          Day 1, 3:3 answer by INGRID BERG, after 3:2 MR OKAFOR: Who kept the log?
          Day 2, 2:4 answer by OLE DAHL, after 2:3 MS LINDQVIST: Who took the position?

      4. DOUBTFUL Day 2, 3:2 (draft line 4, cited as Day 1, 3:2)
          "We signalled twice"
          The citation is left as written: the words are on another day.
          Question (MS LINDQVIST):
            3:1   Q. What did you do?
          Passage (answer by OLE DAHL):
            3:2   A. We signalled twice.

      4 quotations: 3 doubtful, 1 ambiguous

      """
  })
}

test "a day that isn't part of the citation is saved as written" with scenarios {
  with_two_days(() => {
    text = """
      He said "We signalled twice" (on day 1 of the trip, Tr. 3:2).

      He said "We signalled twice" (Day 1-2, 3:2).

      He said "We signalled twice" (Tr. Day 1 (Dahl), 3:2).
      """
    result = run_command("check-days - 1 mon.txt 2 tue.txt --corrected out", input: text)
    expect read_file("out") == text.replace("Day 1 (Dahl)", "Day 2 (Dahl)")
    expect result.exit_code == 1
    expect result.stdout.lines().filter(line => line.contains("(draft") or line.contains("left as"))
      == [
        "1. DOUBTFUL Day 2, 3:2 (draft line 1, cited as day 1 of the trip, Tr. 3:2)",
        "    The citation is left as written: the words are on another day.",
        "2. DOUBTFUL Day 2, 3:2 (draft line 3, cited as Day 1-2, 3:2)",
        "    The citation is left as written: the words are on another day.",
        "3. CORRECTED Day 2, 3:2 (draft line 5, cited as Day 1 (Dahl), 3:2)",
      ]
  })
}

test "a citation with no day, or one whose day wasn't given, isn't confirmed" with scenarios {
  with_two_days(() => {
    write_file(
      "draft.txt",
      """
        Dahl said "We signalled twice" (Tr. 3:2).
        The answer was "I do not recall".
        Berg said "We stopped at once" (Day 3, 4:1).
        We heard of "fog ... signalled".

        """,
    )
    result = run_command("check-days draft.txt 2 tue.txt 1 mon.txt")
    expect result.exit_code == 1
    expect result.stdout == """
      1. DOUBTFUL Day 2, 3:2 (draft line 1, cited as 3:2)
          "We signalled twice"
          The citation is left as written: it names no day.
          Question (MS LINDQVIST):
            3:1   Q. What did you do?
          Passage (answer by OLE DAHL):
            3:2   A. We signalled twice.

      2. AMBIGUOUS: the words are in 2 places (draft line 2, no citation)
          "I do not recall"
          Day 1, 3:3 answer by INGRID BERG, after 3:2 MR OKAFOR: Who kept the log?
          Day 2, 2:4 answer by OLE DAHL, after 2:3 MS LINDQVIST: Who took the position?

      3. UNCHECKED: there is no copy of Day 3 (draft line 3, cited as Day 3, 4:1)
          "We stopped at once"

      4. NOT FOUND (draft line 4, no citation)
          "fog ... signalled"

      4 quotations: 1 doubtful, 1 ambiguous, 1 unchecked, 1 not found

      """
  })
}

test "where the pages run on from day to day, a citation needs no day" with scenarios {
  with_two_days(() => {
    var renumbered = copy tuesday
    for page in 1..=4 {
      renumbered = renumbered.replace("Page {page}", "Page {page + 4}")
    }

    write_file("tue.txt", renumbered)
    written = """
      Dahl said "We signalled twice" (Tr. 7:2).
      Berg said "We stopped at once" (Tr. 5:1).
      Dahl said "We boarded her and locked the hold" (Day 2, 7:4-8:1).

      """
    result = run_command("check-days - 1 mon.txt 2 tue.txt", input: written)
    expect result.exit_code == 1
    expect result.stdout == """
      1. CONFIRMED Day 2, 7:2 (draft line 1, cited as 7:2)
          "We signalled twice"
          Question (MS LINDQVIST):
            7:1   Q. What did you do?
          Passage (answer by OLE DAHL):
            7:2   A. We signalled twice.

      2. CORRECTED Day 1, 4:1 (draft line 2, cited as 5:1)
          "We stopped at once"
          Question (MR OKAFOR):
            3:4   Q. When did you stop?
          Passage (answer by INGRID BERG):
            4:1   A. We stopped at once

      3. MISQUOTED: the closest passage is Day 2, 7:4-8:1 (draft line 3, cited as Day 2, 7:4-8:1)
          "We boarded her and locked the hold"
          The draft has "locked" where 8:1 has "sealed".
          Question (MS LINDQVIST):
            7:3   Q. And then?
          Passage (answer by OLE DAHL):
            7:4   A. We boarded her
            8:1      and sealed the hold.

      3 quotations: 1 confirmed, 1 corrected, 1 misquoted

      """
  })
}

test "no name or question carries over from one day to the next" with scenarios {
  with_two_days(() => {
    write_file("mon.txt", "Page 1\n1  INGRID BERG, sworn\n2  Q. Where?\n")
    write_file("tue.txt", "Page 2\n1  A. On the bank.\n2  Q. When?\n")
    printed = run_command("check-days - 1 mon.txt 2 tue.txt", input: `"On the bank"`).stdout
    expect printed.contains("No question leads to it") and not printed.contains("BERG")
  })
}

test "check takes no notice of days" with scenarios {
  with_two_days(() => {
    printed = run_command(
      "check tue.txt -",
      input: `"We signalled" (Day 1, 3:2). "her" (Day 2/3/4).`,
    ).stdout
    expect printed.lines().filter(line => line.contains("(draft line")) == [
      "1. CONFIRMED 3:2 (draft line 1, cited as 3:2)",
      "2. LOCATED 3:4 (draft line 1, no citation)",
    ]
  })
}

test "the order of the days changes neither the report nor the saved draft" with scenarios {
  with_two_days(() => {
    write_file(
      "draft.txt",
      """
        "I do not recall". "I do not remember". "the buoy ... never". "Did you see" (Tr. 2:1).
        "I do not recall" (Day 2, 3:3). "On the Skarv Bank" (Day 10, 1:4). "twice" (Day 2, 1:1).
        """,
    )
    first = run_command("check-days draft.txt 1 mon.txt 2 tue.txt 10 tue.txt --corrected first")
    expect first.stdout.ends_with("3 ambiguous, 1 misquoted, 1 spliced, 2 corrected\n")

    var copies: List<Str> = ["1 mon.txt", "2 tue.txt", "10 tue.txt"]
    order = [copies.remove(each(0..3)), copies.remove(each(0..2)), copies[0]].join(" ")
    expect run_command("check-days draft.txt {order} --corrected out") == first
    expect read_file("out") == read_file("first")
  })
}
