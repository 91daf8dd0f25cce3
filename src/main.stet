// carry NOTICES --glossary FILE --review FILE [--out FILE] [--decisions FILE]... [--keep-going]
//
// Reads the files, and saves what the reports module builds from them.
import cli
import io
import system
import ./decisions { Decision, Decisions }
import ./inputs { FilledRow, InputError }
import ./reports { Reports }

// Carries the bold spans and links of each original notice onto its plain translation.
data Options {
  notices: cli.File,          // a CSV file with the columns id, original and translation
  glossary: cli.File,         // a CSV file with the columns original and translation
  review: cli.File,           // where to list the weak and unplaced spans
  out: cli.File?,             // where to write the marked translations, in place of standard output
  decisions: List<cli.File>,  // a review with ok or drop in its decision column
  keep_going: Bool,           // set aside a notice with bad tags, and carry on with the rest
}

Options is cli.Cli {
  notices as "NOTICES",
  glossary as "-g --glossary",
  review as "-r --review",
  out as "-o --out",
  decisions as "-d --decisions",
  keep_going as "-k --keep-going"
}

// Each case holds the message for the user.
type Failure = bad_input(Text) | write_failed(Text)

// Files are changed only by `write`, which only `run` calls.
claim never uses files except [files.read, write]
claim never uses write except [run]

fn describe(file: cli.File, error: InputError) -> Text {
  "{file.text()}: line {error.line}: {error.message}"
}

fn read<T: Owned>(file: cli.File, parse: fn(Str) -> T fails InputError) -> T {
  text = io.read_text(file.path()) catch e { fail Failure.bad_input(e.unquoted()) }
  parse(text) catch e { fail Failure.bad_input(describe(file, e)) }
}

spec fn is_known_apart(output: cli.File, other: cli.File) -> Bool {
  io.is_same_file(output.path(), other.path()) returned false
}

// `is_within` also recognizes two names for a file that doesn't exist yet.
fn refuse_overwrite(output: cli.File, others: [cli.File]) {
  claim if succeeds {
    every other in others { is_known_apart(output, other) }
  }

  for other in others {
    is_same = (io.is_same_file(output.path(), other.path())
        or io.is_within(output.path(), other.path())) catch e {
      fail Failure.bad_input(e.unquoted())
    }

    if is_same {
      fail Failure.bad_input("writing {output.text()} would overwrite {other.text()}")
    }
  }
}

// Only an ordinary file is read, since a pipe or a terminal would wait for input.
fn filled_rows_in(review: cli.File) -> List<FilledRow> {
  text = {
    if io.stat(review.path())?.kind != :file { return [] }
    io.read_text(review.path())
  } catch e {
    if e.reason is :not_utf8 | :denied { return [] }
    fail Failure.bad_input(e.unquoted())
  }

  inputs.read_filled_rows(text)
}

fn refuse_loss(review: cli.File, reviewed: Decisions) {
  claim if succeeds {
    any filled_rows_in(file) returned filled { file == review and reviewed.has_all(filled) }
  }

  line = reviewed.find_missing(filled_rows_in(review)) else return
  message = "a decision would be lost, since no --decisions file has it"
  fail Failure.bad_input(describe(review, InputError { line, message }))
}

fn write(file: cli.File?, text: Str) {
  claim never uses files except [io.save_or_print]
  claim before io.save_or_print(path, _) { path == file?.path() }

  io.save_or_print(file?.path(), add => add(text)) catch e {
    fail Failure.write_failed(e.unquoted())
  }
}

fn read_decisions(files: [cli.File]) -> Decisions {
  var rows = List<Decision>()
  for file in files { rows.append(read(file, text => inputs.read_decisions(text))) }
  Decisions(rows)
}

// `unused` counts the decisions that fit no span, and `mistakes` has one for each notice set aside.
data Summary { tally: reports.Tally, unused: Size, mistakes: List<InputError> }

fn run(options: Options) -> Summary {
  // An output is written only once it's known to be no input.
  claim before write(file, _) {
    if file is some(output) {
      is_known_apart(output, options.notices)
        and is_known_apart(output, options.glossary)
        and every input in options.decisions { is_known_apart(output, input) }
    }
  }

  // Nothing is written unless the run was given every decision that's in the old review.
  claim before write(_, _) {
    any read_decisions(files) returned given {
      files == options.decisions and any filled_rows_in(file) returned filled {
        file == options.review and given.has_all(filled)
      }
    }
  }

  // The review is saved before anything else is written.
  claim before write(file, text) {
    any reports.build(_, _, _) returned built {
      (file == options.review and text == built.review)
        or (file == options.out
          and text == built.marked
          and write(options.review, built.review) returned _)
    }
  }

  claim if succeeds {
    any reports.build(notices, _, _) returned built {
      (any inputs.read_notices(_, keep_going) returned all_read {
        all_read == notices and keep_going == options.keep_going
      })
        and write(options.review, built.review) returned _
        and write(options.out, built.marked) returned _
        and result.tally == built.tally
    }
  }

  glossary = read(options.glossary, text => inputs.read_glossary(text))
  notices = read(options.notices, text => inputs.read_notices(text, options.keep_going))
  reviewed = read_decisions(options.decisions)
  input_files = [options.notices, options.glossary] + options.decisions
  refuse_overwrite(options.review, input_files)
  if options.out is some(out) { refuse_overwrite(out, input_files + [options.review]) }

  Reports { marked, review, tally } = reports.build(notices, glossary, reviewed)
  refuse_loss(options.review, reviewed)

  // The review goes first, so that no weak match is written without its warning.
  write(options.review, review)

  // If one output is a link to the other, that may only show once the review exists.
  if options.out is some(out) { refuse_overwrite(out, [options.review]) }
  write(options.out, marked)
  mistakes =
    notices.filter_map(row => if row is :set_aside(notice) { some(notice.error) } else { none })
  Summary { tally, unused: reviewed.count_unused(notices), mistakes }
}

fn log(message: Str) { Log.line("carry: {system.unquoted_line(message)}") }

fn report(exit_code: u8, message: Str) -> u8 {
  log(message)
  exit_code
}

fn main() -> u8 {
  claim every run(_) returned summary {
    result == if reports.flagged_count(summary.tally) == 0 { 0 } else { 1 }
  }

  claim if run failed _ { result >= 2 }

  options = cli.read<Options>("carry") catch e { return cli.report(e) }
  Summary { tally, unused, mistakes } = run(options) catch failure {
    return match failure {
      :bad_input(message) => report(2, message)
      :write_failed(message) => report(3, message)
    }
  }

  for mistake in mistakes { log(describe(options.notices, mistake)) }
  exit_code: u8 = if tally.weak == 0 and tally.unplaced == 0 and tally.set_aside == 0 {
    0
  } else {
    1
  }

  var message = "{tally.sure} sure, {tally.weak} weak, {tally.unplaced} unplaced"
  if not options.decisions.is_empty() {
    message.add(", {tally.approved + tally.dropped} decided, {unused} unused")
  }

  if options.keep_going { message.add(", {tally.set_aside} set aside") }
  report(exit_code, message)
}
