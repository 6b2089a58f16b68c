// The command line, and all that touches files. The other modules only compute.
import cli
import io
import system
import ./attempts { BadHeader, LogReader, Row, met_bad_row }
import ./catalog { Template }
import ./digest { Digest }
import ./intake { Intake }
import ./known { Known }
import ./report { Top }
import ./rules { Rules }
import ./scope { Percent }
import ./windows { Minutes }

const max_bad_rows_shown = 10

// Digests logs of delivery attempts. With no LOG, it reads standard input.
data Options {
  logs: List<cli.FileOrDash>,
  rules: cli.File?,         // the team's phrase rules, in place of the default ones
  known: cli.File?,         // the templates seen before, so that the digest can show new ones
  remember: Bool,           // add this run's templates to the --known file, creating it if need be
  threshold: Percent = 10,  // the percentage of a customer's pairs at which it's affected
  top: Top = 10,            // how many entries each list shows; --remember shows all new templates
  incidents: Minutes?,      // show incidents, judging the mail in windows of this many minutes
  ids: Bool,                // show the id of the message behind each template's example
} where not remember or known is not none, "--remember needs --known"

Options is cli.Cli { logs as "LOG", incidents as "--incidents MINUTES" }

// The ways that a run can fail. Each one holds the message for the user.
type Failure = bad_input(Text) | write_failed(Text)

fn warn(message: Str) { Log.line("bounce-digest: {system.unquoted_line(message)}") }

fn read_rules(file: cli.File?) -> Rules {
  named = file else return Rules.default()
  text = io.read_text(named.path()) catch e { fail Failure.bad_input("{e.unquoted()}") }
  Rules.parse(text) catch bad {
    fail Failure.bad_input("{named.text()}:{bad.line}: {bad.reason}")
  }
}

fn read_known(file: cli.File, may_be_missing: Bool) -> Known {
  contents = io.read(file.path()) catch e {
    if e.reason is :missing and may_be_missing { return Known.empty() }
    fail Failure.bad_input("{e.unquoted()}")
  }

  parse_known(file, contents)
}

fn parse_known(file: cli.File, contents: [u8]) -> Known {
  Known.parse(contents) catch _ {
    fail Failure.bad_input("{file.text()}: this isn't a file of known templates")
  }
}

fn with_templates(file: cli.File, contents: [u8], templates: [Template]) -> Text {
  // A file without an @ never gains one.
  claim if succeeds and not contents.has('@') { not result.has('@') }

  var known = parse_known(file, contents)
  for template in templates { known.add(template.text) }
  known.file_text()
}

// The file is read again, since another run may have added to it meanwhile.
fn remember(file: cli.File, templates: [Template]) {
  io.update(
    file.path(),
    contents => with_templates(file, contents else "", templates).bytes,
  ) catch io.Error(e) {
    fail Failure.write_failed("the templates may not have been remembered: {e.unquoted()}")
  }
}

fn print_digest(text: Str) {
  io.write_stdout(text) catch e {
    fail Failure.write_failed("the digest is incomplete: {e.unquoted()}")
  }
}

fn add_row(edit intake: Intake, edit bad_rows_seen: Int, log_name: Str, row: Row) {
  claim intake.bad_rows == old intake.bad_rows

  match row {
    :attempt(attempt) => intake.add(attempt)
    :bad(bad) => {
      bad_rows_seen += 1
      if bad_rows_seen <= max_bad_rows_shown { warn("{log_name}:{bad.line}: {bad.reason}") }
    }
  }
}

// Reads standard input if there's no file.
fn read_log(edit intake: Intake, file: cli.File?) {
  // A bad row always shows in the count, whether it's in this log or an earlier one.
  claim if succeeds {
    (intake.bad_rows > 0) == (old intake.bad_rows > 0 or met_bad_row())
  }

  // It reads to the end, or fails.
  claim if succeeds {
    io.Reader.each_line returned _ and LogReader.finish returned _
  }

  name = file?.text() else "standard input"
  var reader = LogReader.new(), bad_rows_seen: Int = intake.bad_rows
  {
    io.reader_or_stdin(file?.path()).each_line(line => {
      reader.add_line(line, row => add_row(edit intake, edit bad_rows_seen, name, row))
    })

    reader.finish(row => add_row(edit intake, edit bad_rows_seen, name, row))
  } catch e {
    match e {
      BadHeader(header) => fail Failure.bad_input("{name}: {header.reason}")
      io.Error(error) => fail Failure.bad_input("{error.unquoted()}")
    }
  }

  intake.add_bad_rows(reader.bad_rows)
}

fn run(options: Options) -> u8 {
  // A template only stops being new once its digest has been printed, and only on request.
  claim before remember(_, _) { io.write_stdout returned _ }
  claim if not options.remember { remember never called }
  claim never uses files except [files.read, remember]

  // No template is remembered as new without being shown.
  claim before remember(_, templates) {
    last io.write_stdout(text) returned _ and report.shows_all_new(text, templates)
  }

  // A digest that left out a row says so, and so does the exit code.
  claim before io.write_stdout(text) {
    if met_bad_row() { report.is_marked_incomplete(text) }
  }

  claim if succeeds { result == u8(met_bad_row()) }

  // There's no digest until each log has been read.
  claim before io.write_stdout(_) {
    read_log never failed and read_log.calls.size == max(options.logs.size, 1)
  }

  known = options.known.map(file => read_known(file, may_be_missing: options.remember))
  var intake = Intake.new(read_rules(options.rules))
  if options.logs.is_empty() { read_log(edit intake, none) }
  for log in options.logs { read_log(edit intake, log.file()) }

  digest =
    Digest.of(intake, options.threshold, known, window: options.incidents, with_ids: options.ids)
  print_digest(report.render(digest, options.top, lists_all_new: options.remember))
  if options.remember and options.known is some(file) { remember(file, digest.templates) }

  if intake.bad_rows == 0 { return 0 }
  warn("left out {intake.bad_rows.with_noun("bad row", "bad rows")}")
  1
}

fn main() -> u8 {
  options = cli.read<Options>("bounce-digest") catch e { return cli.report(e) }
  run(options) catch failure {
    (exit_code, message) = match failure {
      :bad_input(message) => (u8(2), message)
      :write_failed(message) => (u8(3), message)
    }

    warn(message)
    exit_code
  }
}
