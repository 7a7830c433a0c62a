// How a copy's pages are found, numbered and put in order, and what's reported as left out.
import tasks
import server/scenarios { CommandResult, run_command, write_file }
import /src/report
import /src/transcript
import ./tool { Correction, correction_of, example, monday, refusal, verdict_on, with_tool }

test "unpack prints the pages in order" with scenarios {
  with_tool(() => {
    result = run_command("unpack hearing")
    expect result.exit_code == 0 and result.stderr == ""
    expect result.stdout.lines().filter(line => line.starts_with("Page")) == [
      "Page 41 (sheet 1, top left)",
      "Page 42 (sheet 1, bottom left)",
      "Page 43 (sheet 1, top right)",
      "Page 44 (sheet 1, bottom right)",
      "Page 45 (sheet 2, top left)",
    ]
    expect result.stdout.contains("42:6      Haul 1       6 tonnes\n")
  })
}

test "what's left out is reported, and the rest is still printed" with scenarios {
  with_tool(() => {
    expect run_command("unpack -", input: "Page 1\n1  a\n2  b\nPage 3\n1  c\n2\n")
      == CommandResult {
        exit_code: 1,
        stdout: "Page 1 (sheet 1, top left)\n1:1   a\n1:2   b\n\nPage 3 (sheet 1, bottom left)\n3:1   c\n",
        stderr: "pageline: standard input:5: warning: page 2 is missing\n",
      }
  })
}

const short_last_page = """
  Skarv Bank Fisheries Arbitration

   1  INGRID BERG, affirmed
   2  Cross-examination by MR OKAFOR
   3  Q. Were you the master?
   4  A. I was.
   5  Q. Did you see the buoy?
   6  A. There was thick fog
   7     until noon.
   8  Q. Was the radar working?
   9  A. It was working well.
  10  Q. Who repaired the plotter?
  11  A. The agent did, and I have
  12     the invoice.
                   Page 9

   1  Q. Were you inside the zone?
   2  A. That is not true.
   3  MR OKAFOR: No more questions.
  \n\n\n\n\n\n\n
                  Page 10

  """

test "a last page that ends early has the number at its foot" with scenarios {
  with_tool(() => {
    write_file("hearing", short_last_page + each("", "\u{c}"))
    result = run_command("unpack hearing")
    expect result.exit_code == 0 and result.stderr == ""
    expect result.stdout.starts_with("Page 9 (sheet 1, top left)\n9:1   INGRID BERG, affirmed\n")
    expect result.stdout.ends_with("""
      9:12     the invoice.

      Page 10 (sheet 1, bottom left)
      10:1   Q. Were you inside the zone?
      10:2   A. That is not true.
      10:3   MR OKAFOR: No more questions.

      """)
    expect verdict_on(`"That is not true" (Tr. 10:2)`) == "0 1. CONFIRMED 10:2"
  })
}

const with_a_cover = """
      SKARV BANK ARBITRATION                    APPEARANCES
      Hearing of 9 June 2026                    Mr Okafor
                                                Ms Lee

                  Page 1                                    Page 2
   1  INGRID BERG, sworn                     1  Q. Did you see the buoy?
   2  Cross-examination by MR OKAFOR         2  A. I never saw any buoy.
   3  Q. Where did you set your nets?        3  Q. Why not?
   4  A. On the Skarv Bank.                  4  A. There was thick fog.
                  Page 3                                    Page 4
   1  Q. Who kept the log?                   1  Q. Who steered?
   2  A. I do not recall.                    2  A. I had the wheel.
   3  Q. When did you stop?                  3  Q. For how long?
   4  A. We stopped at once.                 4  A. All morning.
                  Page 5                                    Page 6
   1  Q. Who gave the order?                 1  Q. Thank you.
   2  A. The owner gave it.                  2  MS LEE: No questions.
   3  Q. Did you obey?                       3  THE PRESIDENT: We adjourn.
   4  A. I had no choice.                    4  (Adjourned.)
                  Page 7                                    Page 8

  """

test "the pages after a cover have their own numbers" with scenarios {
  with_tool(() => {
    text = """
      She fished "On the Skarv Bank" (Tr. 3:4).

      She blamed "thick fog" (Tr. 2:4).

      She "had no choice" (Tr. 7:4).
      """
    expect correction_of(text, with_a_cover) == Correction {
      verdicts: [
        "1. CONFIRMED 3:4 (draft line 1, cited as 3:4)",
        "2. CORRECTED 4:4 (draft line 3, cited as 2:4)",
        "3. CONFIRMED 7:4 (draft line 5, cited as 7:4)",
      ],
      saved: text.replace("2:4", "4:4"),
    }
  })
}

test "a copy that's cut short has a gap where it stops" with scenarios {
  with_tool(() => {
    cut = example.find_bytes(" 4  Q. What did you land") else panic("it's in the example")
    write_file("hearing", example[..cut])
    expect run_command("unpack hearing").stderr.contains("the copy stops before the end of page 42")
    expect verdict_on(`"We never have. Q. Did the patrol boat"`).contains("MISQUOTED")
  })
}

// Changes one byte of a valid copy, or truncates the copy there.
test "a damaged copy doesn't hang or crash the program" (position: u16, new_byte: u8?) {
  var input = copy example
  index = Int(position) % input.size
  if new_byte is some(byte) { input[index] = byte } else { input.truncate(index) }
  _ = tasks.isolated(limits: tasks.Limits { cpu: :total(1s), memory: 1 << 28 }, () => {
    damaged = transcript.read(input.utf8_lossy()) catch _ { return 0 }
    report.by_page(damaged).size + report.by_speaker(damaged).size
  })
}

test "a copy that has a page twice is refused" with scenarios {
  with_tool(() => {
    expect run_command("unpack -", input: "{monday}\u{c}{monday}") == refusal(
      "standard input: page 1 is printed twice, on sheets 1 and 2, so a citation could mean either"
    )
  })
}

test "a copy is refused if its page numbers could be for either of two panels" with scenarios {
  with_tool(() => {
    text = """
       1  Q. Did you see the buoy?     1  Q. When did you stop?
       2  A. There was thick fog.      2  A. We stopped at once.
       3  Q. Until when?               3  Q. Who kept the log?
       4  A. Until noon.               4  A. The mate.
                  Page 1                      Page 3
       1  Q. Where were you?           1  Q. Was he alone?
       2  A. On the bank.              2  A. He was.
       3  Q. Were you fishing?         3  Q. Thank you.
       4  A. We were.                  4  (Adjourned.)

      """
    expect run_command("unpack -", input: text) == refusal(
      "standard input: a panel has no page number, and there's no telling whether the others are above their panels or below them"
    )
  })
}
