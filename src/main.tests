// What main does with its arguments, files and streams. The tests in commands/ run it too, with a
// file for each kind of rule.
import server/scenarios { check_all_or_nothing, read_file, run_command, start_command, write_file }
import ./commands/tool { checked, refusal, with_tool, with_two_days }

test "a transcript that can't be read is refused" with scenarios {
  with_tool(() => {
    write_file("latin1", [u8(0xf8)])
    expect run_command("unpack x") == refusal("x: no such file or folder")
    expect run_command("unpack latin1") == refusal("latin1: this isn't UTF-8 text")
    expect run_command("unpack -", input: "%PDF-1.7")
      == refusal("standard input: this is a PDF, so convert it first with `pdftotext -layout`")
    expect run_command("unpack -", input: "Dear Sir")
      == refusal("standard input: found no panel that has a page number and numbered lines")
    expect run_command("--help").stdout.contains("usage")
  })
}

test "a draft that can't be checked is refused" with scenarios {
  with_tool(() => {
    expect checked("Dear Sir") == refusal("standard input: found nothing in double quotation marks")
    expect checked("\n\"I was") == refusal("standard input:2: a quotation mark has no partner")
    expect checked(
      "She blamed \"thick fog\" (Tr. 2:4).\nShe said \"We stopped at once (Tr. 4:1).\n"
    ) == refusal("standard input:2: a quotation mark has no partner")
    expect run_command("check - -")
      == refusal("the transcript and the draft can't both be standard input")
  })
}

test "each copy needs a number of its own, and has to be a file" with scenarios {
  with_two_days(() => {
    write_file("draft.txt", `Dahl said "We signalled twice" (Day 1, 3:2).`)
    (copies, message) = each(
      ("1 mon.txt 1 tue.txt", "Day 1 is given twice"),
      ("1 mon.txt 01 tue.txt", "Day 1 is given twice"),
      ("0 mon.txt", "0 isn't a day's number, from 1 to 99"),
      ("100 mon.txt", "100 isn't a day's number, from 1 to 99"),
      ("+1 mon.txt", "+1 isn't a day's number, from 1 to 99"),
      ("mon.txt 1", "mon.txt isn't a day's number, from 1 to 99"),
      ("1 mon.txt 2", "Day 2 has no copy"),
      ("1 -", "only the draft can be standard input"),
      ("1 mon.txt 2 wed.txt", "wed.txt: no such file or folder"),
      ("--corrected out", "give at least one copy, after its day's number"),
    )
    expect run_command("check-days draft.txt {copies}") == refusal(message)
    expect run_command("check-days draft.txt 1 tue.txt 99 mon.txt").exit_code == 0
  })
}

const sample_draft =
  "“I was” (Tr. 41:4–5);\r\n\"herring\" (1:1), \"about 2 miles\" (page 41), \"thick fog\" (45:2)."

test "--corrected changes mistaken citations and nothing else" with scenarios {
  with_tool(() => {
    write_file("draft", sample_draft)
    expect run_command("check hearing draft --corrected out").exit_code == 1
    expect read_file("out")
      == "“I was” (Tr. 41:5);\r\n\"herring\" (1:1), \"about 2 miles\" (page 41, line 8 to page 42, line 1), \"thick fog\" (45:2)."
    expect read_file("draft") == sample_draft
    expect run_command("check hearing out").stdout.ends_with("3 confirmed, 1 not found\n")
  })
}

const readme: Str = embed "../README.md"
const letter: Str = embed "../examples/letter.txt"

fn as_a_block(text: Str) -> Text {
  text.lines().map(line => if line.is_empty() { "\n" } else { "    {line}\n" }).join("")
}

test "the README's example runs as it's shown" with scenarios {
  with_tool(() => {
    write_file("letter", letter)
    result = run_command("check hearing letter --corrected out")
    expect result.exit_code == 1 and result.stderr == ""
    saved = read_file("out") else panic("the draft wasn't saved")
    for shown in [copy letter, copy result.stdout, saved] {
      expect readme.contains(":\n\n{as_a_block(shown)}\n")
    }
  })
}

test "--corrected doesn't overwrite an input, and reports a failure to save" with scenarios {
  with_tool(() => {
    write_file("draft", sample_draft)
    input = each("draft", "hearing")
    expect run_command("check hearing draft --corrected ./{input}")
      == refusal("--corrected would overwrite {input}")
    expect run_command("check hearing draft --corrected nowhere/out").exit_code == 3
  })
}

test "check-days doesn't overwrite any input" with scenarios {
  with_two_days(() => {
    write_file("draft.txt", `Dahl said "We signalled twice" (Day 1, 3:2).`)
    input = each("draft.txt", "mon.txt", "tue.txt")
    expect run_command("check-days draft.txt 1 mon.txt 2 tue.txt --corrected {input}")
      == refusal("--corrected would overwrite {input}")
  })
}

test "whatever fails, the corrected draft is saved whole or not at all" with scenarios {
  with_tool(() => {
    write_file("draft", `"I was" (41:5)`)
    write_file("out", "an earlier draft")
    check_all_or_nothing("check hearing draft --corrected out")
  })
}

test "a reader that goes away ends the tool with 141" with scenarios {
  with_tool(() => {
    process = start_command("unpack hearing")
    process.close_output()
    expect process.wait_for_exit(1m) == 141
  })
}
