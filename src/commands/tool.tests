// Helpers for the tests in this folder and main.tests, which run the real main on a simulated
// machine.
import server/scenarios { CommandResult, read_file, run_command, write_file }
import /src/main

pub const example: [u8] = embed "../../examples/hearing.txt"
pub const monday: Str = embed "../../examples/mon.txt"
pub const tuesday: Str = embed "../../examples/tue.txt"

pub fn with_tool(scene: fn()) {
  scenarios.run(main.main, autostart: false, () => {
    write_file("hearing", example)
    scene()
  })
}

pub fn with_two_days(scene: fn()) {
  with_tool(() => {
    write_file("mon.txt", monday)
    write_file("tue.txt", tuesday)
    scene()
  })
}

pub fn refusal(message: Str) -> CommandResult {
  CommandResult { exit_code: 2, stderr: "pageline: {message}\n" }
}

pub fn checked(draft_text: Str) -> CommandResult {
  run_command("check hearing -", input: draft_text)
}

// The exit code, and the first line of the report.
pub fn verdict_on(draft_text: Str) -> Text {
  result = checked(draft_text)
  "{result.exit_code} {result.stdout.lines()[0].cut_text(" (draft").0}"
}

const four_pages = """
  Skarv Bank Fisheries Arbitration

   1  INGRID BERG, affirmed                1  A. It was working well.
   2  Cross-examination by MR OKAFOR       2  Q. Who repaired the plotter?
   3  Q. Were you the master?              3  A. The agent did, and I have
   4  A. I was.                            4     the invoice.
                   Page 1                                  Page 3

   1  Q. Did you see the buoy?             1  Q. You knew that you were
   2  A. There was thick fog               2     inside the zone?
   3     until noon.                       3  A. That is not true.
   4  Q. Was the radar working?            4  MR OKAFOR: No more questions.
                   Page 2                                  Page 4

  """

// The first line of each finding, the warnings, and the draft as it's saved.
pub data Correction { verdicts: List<Text>, warnings: List<Text> = [], saved: Text }

pub fn correction_of(draft_text: Str, copy_text: Str = four_pages) -> Correction {
  write_file("hearing", copy_text)
  result = run_command("check hearing - --corrected out", input: draft_text)
  Correction {
    verdicts: result.stdout.lines()
      .filter(line => line.contains("(draft line"))
      .map(line => copy line),
    warnings: result.stderr.lines().map(line => copy line.trim_prefix("pageline: standard input:")),
    saved: read_file("out") else panic("the draft wasn't saved"),
  }
}
