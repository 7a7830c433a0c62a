// These tests run the real main on a simulated machine.
import tasks
import server/scenarios { CommandResult, run_command, start_command }

const hearing: [u8] = embed "../examples/hearing.txt"

fn with_tool(scene: fn()) {
  scenarios.run(main, autostart: false, () => {
    scenarios.write_file("hearing", hearing)
    scene()
  })
}

test "unpack prints the pages in order" with scenarios {
  with_tool(() => {
    result = run_command("unpack hearing")
    expect result.exit_code == 0 and result.stderr == ""
    expect result.stdout.lines().filter(line => line.starts_with("Page")) == [
      "Page 41 (sheet 1, top left)",
      "Page 42 (sheet 1, bottom left)",
      "Page 43 (sheet 1, top right)",
      "Page 44 (sheet 1, bottom right)",
      "Page 45 (sheet 2, top left)",
    ]
    expect result.stdout.contains("42:6      Haul 1       6 tonnes\n")
  })
}

test "turns follows the speakers across the panels" with scenarios {
  with_tool(() => {
    result = run_command("turns hearing")
    expect result.exit_code == 0
    expect result.stdout.lines()[5]
      == "41:8-42:3  answer by INGRID BERG (after 41:6-7): On the Skarv Bank, about 2 miles outside the line. We did not fish in Zone A. We never have."
    expect result.stdout.lines()[13]
      == "44:3-4     answer by INGRID BERG (after 43:1-2): -- the last net, so we stopped at once."
  })
}

test "what's left out is reported, and the rest is still printed" with scenarios {
  with_tool(() => {
    expect run_command("unpack -", input: "Page 1\n1  a\n2  b\nPage 3\n1  c\n2\n")
      == CommandResult {
        exit_code: 1,
        stdout: "Page 1 (sheet 1, top left)\n1:1   a\n1:2   b\n\nPage 3 (sheet 1, bottom left)\n3:1   c\n",
        stderr: "pageline: standard input:5: warning: page 2 is missing\n",
      }
  })
}

fn refusal(message: Str) -> CommandResult {
  CommandResult { exit_code: 2, stderr: "pageline: {message}\n" }
}

test "a transcript that can't be read is refused" with scenarios {
  with_tool(() => {
    scenarios.write_file("latin1", [u8(0xf8)])
    expect run_command("unpack x") == refusal("x: no such file or folder")
    expect run_command("unpack latin1") == refusal("latin1: this isn't UTF-8 text")
    expect run_command("unpack -", input: "%PDF-1.7")
      == refusal("standard input: this is a PDF, so convert it first with `pdftotext -layout`")
    expect run_command("unpack -", input: "Dear Sir")
      == refusal("standard input: found no panel that has a page number and numbered lines")
    expect run_command("--help").stdout.contains("usage")
  })
}

// Changes one byte of a valid copy, or truncates the copy there.
test "a damaged copy doesn't hang or crash the program" (position: u16, new_byte: u8?) {
  var input = copy hearing
  index = Int(position) % input.size
  if new_byte is some(byte) { input[index] = byte } else { input.truncate(index) }
  _ = tasks.isolated(limits: tasks.Limits { cpu: :total(1s), memory: 1 << 28 }, () => {
    damaged = transcript.read(input.utf8_lossy()) catch _ { return 0 }
    report.by_page(damaged).size + report.by_speaker(damaged).size
  })
}

test "a reader that goes away ends the tool with 141" with scenarios {
  with_tool(() => {
    process = start_command("unpack hearing")
    process.close_output()
    expect process.wait_for_exit(1m) == 141
  })
}
