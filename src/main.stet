// pageline: reads the arguments and files, and leaves the rest to modules that use no ports.
import cli
import io
import system
import ./check
import ./days { Day, Days }
import ./draft { Draft }
import ./hearing { Hearing }
import ./pages { Warning }
import ./report
import ./transcript { Transcript }

// What's saved is just what `corrected_draft` returned.
claim before io.save(_, saved, _) {
  any check.corrected_draft(_, _, _) returned corrected { saved == corrected }
}

// Unpacks a hearing transcript that's printed four pages to a sheet, and checks quotations from it.
type Command =
  | unpack(transcript: cli.FileOrDash)  // print the pages in order, by page and line
  | turns(transcript: cli.FileOrDash)   // print who says what, and in reply to which question
  // check a draft's quotations and their citations
  | check(transcript: cli.FileOrDash, draft: cli.FileOrDash, CheckOptions)
  // the same for a hearing of several days, as in: draft.txt 1 mon.txt 2 tue.txt
  | check_days(draft: cli.FileOrDash, day_and_copy: List<cli.FileOrDash>, CheckOptions)

data CheckOptions {
  corrected: cli.File?,  // also save the draft as FILE, with its citations corrected
}

Command is cli.Cli
CheckOptions is cli.Cli { corrected as "--corrected FILE" }

type DayNumber = Int where 1 <= it <= 99

// The ways that a run can fail. Each one holds the message for the user.
type Failure = bad_input(Text) | lost_output(Text)

// What a command has to print, and whether any of it needs the user's attention.
data Outcome { printed: Text, needs_attention: Bool }

fn name_of(file: cli.FileOrDash) -> Text {
  if file.path() is none { "standard input" } else { file.text() }
}

fn read_text(file: cli.FileOrDash) -> Text {
  bytes = io.reader_or_stdin(file.path()).read_all() catch e {
    fail Failure.bad_input("{e.unquoted()}")
  }

  if bytes.starts_with("%PDF-") {
    fail Failure.bad_input(
      "{name_of(file)}: this is a PDF, so convert it first with `pdftotext -layout`"
    )
  }

  bytes.into_text() else fail Failure.bad_input("{name_of(file)}: this isn't UTF-8 text")
}

fn warn(file: cli.FileOrDash, warnings: [Warning]) {
  for warning in warnings {
    io.print_error("pageline: {name_of(file)}:{warning.file_line}: warning: {warning.message}")
  }
}

fn read_transcript(file: cli.FileOrDash) -> Transcript {
  text = read_text(file)
  unpacked = transcript.read(text) catch e {
    fail Failure.bad_input("{name_of(file)}: {e.message()}")
  }

  warn(file, unpacked.warnings)
  unpacked
}

fn show(file: cli.FileOrDash, view: fn(Transcript) -> Text) -> Outcome {
  unpacked = read_transcript(file)
  Outcome { printed: view(unpacked), needs_attention: not unpacked.warnings.is_empty() }
}

fn read_draft(file: cli.FileOrDash, text: Str, reads_days: Bool) -> Draft {
  found = draft.read(text, reads_days) catch e {
    fail Failure.bad_input("{name_of(file)}:{e.file_line}: a quotation mark has no partner")
  }

  warn(file, found.warnings)
  if found.quotations.is_empty() {
    fail Failure.bad_input("{name_of(file)}: found nothing in double quotation marks")
  }

  found
}

// Standard input may be redirected from a file, which can only be told before it's read.
fn would_overwrite(out: cli.File, input: cli.FileOrDash) -> Bool {
  if input.path() is some(path) { return io.is_same_file(path, out.path()) }
  system.Stdin.stat_file() is :ok(redirected)
    and io.stat(out.path()) is some(existing)
    and existing.is_same_file(redirected)
}

fn refuse_to_overwrite(out: cli.File, input: cli.FileOrDash) {
  is_input = would_overwrite(out, input) catch e { fail Failure.lost_output("{e.unquoted()}") }
  if is_input {
    fail Failure.bad_input("--corrected would overwrite {name_of(input)}")
  }
}

fn check_draft(
  transcript_file: cli.FileOrDash,
  draft_file: cli.FileOrDash,
  options: CheckOptions,
) -> Outcome {
  if transcript_file.path() is none and draft_file.path() is none {
    fail Failure.bad_input("the transcript and the draft can't both be standard input")
  }

  if options.corrected is some(out) {
    for input in [transcript_file, draft_file] { refuse_to_overwrite(out, input) }
  }

  days = Days.of_one(Hearing(read_transcript(transcript_file).lines))
  check_against(days, draft_file, options, reads_days: false)
}

fn day_number(text: Str) -> DayNumber? { DayNumber.of(try text.parse_digits(10)) }

// Pairs each copy with the number before it, in order of day.
fn numbered_copies(operands: [cli.FileOrDash]) -> List<(DayNumber, cli.FileOrDash)> {
  if operands.is_empty() {
    fail Failure.bad_input("give at least one copy, after its day's number")
  }

  var copies = List<(DayNumber, cli.FileOrDash)>()
  for pair in operands.chunks(2) {
    number = day_number(pair[0].text())
      else fail Failure.bad_input("{pair[0].text()} isn't a day's number, from 1 to 99")
    file = pair.get(1) else fail Failure.bad_input("Day {number} has no copy")
    if file.path() is none {
      fail Failure.bad_input("only the draft can be standard input")
    }

    if copies.any(other => other.0 == number) {
      fail Failure.bad_input("Day {number} is given twice")
    }

    copies.push((number, file))
  }

  copies.sorted_by(each => each.0)
}

fn check_days(
  draft_file: cli.FileOrDash,
  operands: [cli.FileOrDash],
  options: CheckOptions,
) -> Outcome {
  copies = numbered_copies(operands)
  if options.corrected is some(out) {
    refuse_to_overwrite(out, draft_file)
    for (_, file) in copies { refuse_to_overwrite(out, file) }
  }

  var all = List<Day>()
  for (number, file) in copies {
    all.push(Day { number, record: Hearing(read_transcript(file).lines) })
  }

  check_against(Days(all), draft_file, options, reads_days: true)
}

fn check_against(
  days: Days,
  draft_file: cli.FileOrDash,
  options: CheckOptions,
  reads_days: Bool,
) -> Outcome {
  text = read_text(draft_file)
  findings = check.examine_all(days, read_draft(draft_file, text, reads_days).quotations)
  if options.corrected is some(out) {
    io.save(out.path(), check.corrected_draft(text, days, findings)) catch e {
      fail Failure.lost_output("{e.unquoted()}")
    }
  }

  Outcome {
    printed: check.report_on(days, findings),
    needs_attention: findings.any(finding => finding.needs_attention()),
  }
}

fn run(command: Command) -> Outcome {
  match command {
    :unpack(file) => show(file, report.by_page)
    :turns(file) => show(file, report.by_speaker)
    :check(transcript_file, draft_file, options) =>
      check_draft(transcript_file, draft_file, options)
    :check_days(draft_file, operands, options) => check_days(draft_file, operands, options)
  }
}

fn report_error(exit_code: u8, message: Str) -> u8 {
  io.report(exit_code, "pageline: {system.unquoted_line(message)}")
}

fn main() -> u8 {
  command = cli.read<Command>("pageline") catch e { return cli.report(e) }
  outcome = run(command) catch failure {
    return match failure {
      :bad_input(message) => report_error(2, message)
      :lost_output(message) => report_error(3, message)
    }
  }

  io.with_stdout(printer => printer(outcome.printed)) catch e {
    return report_error(3, "the output is incomplete: {e.text()}")
  }

  if outcome.needs_attention { 1 } else { 0 }
}
