// The command line, and all that touches files. The other modules only compute.
import cli
import io
import system
import ./attempts { BadHeader, LogReader, Row }
import ./catalog { Template }
import ./digest { Intake }
import ./known { Known }
import ./report { Top }
import ./rules { Rules }
import ./scope { Percent }

const max_bad_rows_shown = 10

// Digests logs of delivery attempts. With no LOG, it reads standard input.
data Options {
  logs: List<cli.FileOrDash>,
  rules: cli.File?,         // the team's phrase rules, in place of the default ones
  known: cli.File?,         // the templates seen before, so that the digest can show new ones
  remember: Bool,           // add this run's templates to the --known file, creating it if need be
  threshold: Percent = 10,  // the percentage of a customer's pairs at which it's affected
  top: Top = 10,            // how many entries each list shows
} where not remember or known is not none, "--remember needs --known"

Options is cli.Cli { logs as "LOG" }

// The ways that a run can fail. Each one holds the message for the user.
type Failure = bad_input(Text) | write_failed(Text)

fn warn(message: Str) { Log.line("bounce-digest: {system.unquoted_line(message)}") }

fn read_rules(file: cli.File?) -> Rules {
  named = file else return Rules.default()
  text = io.read_text(named.path()) catch e { fail Failure.bad_input("{e.unquoted()}") }
  Rules.parse(text) catch bad {
    fail Failure.bad_input("{named.text()}:{bad.line}: {bad.reason}")
  }
}

fn read_known(file: cli.File, may_be_missing: Bool) -> Known {
  contents = io.read(file.path()) catch e {
    if e.reason is :missing and may_be_missing { return Known.empty() }
    fail Failure.bad_input("{e.unquoted()}")
  }

  parse_known(file, contents)
}

fn parse_known(file: cli.File, contents: [u8]) -> Known {
  Known.parse(contents) catch _ {
    fail Failure.bad_input("{file.text()}: this isn't a file of known templates")
  }
}

fn with_templates(file: cli.File, contents: [u8], templates: [Template]) -> Text {
  // A file without an @ never gains one.
  claim if succeeds and not contents.has('@') { not result.has('@') }

  var known = parse_known(file, contents)
  for template in templates { known.add(template.text) }
  known.file_text()
}

// The file is read again, since another run may have added to it meanwhile.
fn remember(file: cli.File, templates: [Template]) {
  io.update(
    file.path(),
    contents => with_templates(file, contents else "", templates).bytes,
  ) catch io.Error(e) {
    fail Failure.write_failed("the templates may not have been remembered: {e.unquoted()}")
  }
}

fn print_digest(text: Str) {
  io.write_stdout(text) catch e {
    fail Failure.write_failed("the digest is incomplete: {e.unquoted()}")
  }
}

fn add_row(edit intake: Intake, log_name: Str, row: Row) {
  match row {
    :attempt(attempt) => intake.add(attempt)
    :bad(bad) => {
      intake.add_bad_row()
      if intake.bad_rows <= max_bad_rows_shown { warn("{log_name}:{bad.line}: {bad.reason}") }
    }
  }
}

// Reads standard input if there's no file.
fn read_log(edit intake: Intake, file: cli.File?) {
  name = file?.text() else "standard input"
  var reader = LogReader.new()
  {
    io.reader_or_stdin(file?.path()).each_line(line => {
      reader.add_line(line, row => add_row(edit intake, name, row))
    })

    reader.finish(row => add_row(edit intake, name, row))
  } catch e {
    match e {
      BadHeader(header) => fail Failure.bad_input("{name}: {header.reason}")
      io.Error(error) => fail Failure.bad_input("{error.unquoted()}")
    }
  }
}

fn run(options: Options) -> u8 {
  // A template only stops being new once its digest has been printed, and only on request.
  claim before remember(_, _) { io.write_stdout returned _ }
  claim if not options.remember { remember never called }
  claim never uses files except [files.read, remember]

  known = options.known.map(file => read_known(file, may_be_missing: options.remember))
  var intake = Intake.new(read_rules(options.rules))
  if options.logs.is_empty() { read_log(edit intake, none) }
  for log in options.logs { read_log(edit intake, log.file()) }

  digest = intake.digest(options.threshold, known)
  print_digest(report.render(digest, options.top))
  if options.remember and options.known is some(file) { remember(file, digest.templates) }

  if intake.bad_rows == 0 { return 0 }
  warn("left out {intake.bad_rows.with_noun("bad row", "bad rows")}")
  1
}

fn main() -> u8 {
  options = cli.read<Options>("bounce-digest") catch e { return cli.report(e) }
  run(options) catch failure {
    (exit_code, message) = match failure {
      :bad_input(message) => (u8(2), message)
      :write_failed(message) => (u8(3), message)
    }

    warn(message)
    exit_code
  }
}
