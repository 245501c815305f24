// unplot [--cautious] [--csv ranges|bigger] [--places N] [--archive [--unit m|cm|ft]] [FILE...]
//
// Exits with 1 if a plot was refused, left out or can't be read or a file has none, with 2 for a
// wrong option or a file that can't be read, and with 3 if output was lost.
import cli
import io
import system
import ./archive { Archive }
import ./figures { Places }
import ./plot { Plot }
import ./problem { Problem }
import ./report
import ./sheet { Sheet }
import ./units { Unit }

// Recovers wave heights from plots that are printed in characters, and lists the times when one
// beach was definitely bigger. Reads standard input if there's no FILE.
data Options {
  files: List<cli.File>,
  csv: Sheet?,        // write one of the two lists as CSV
  places: Places?,    // write heights with N decimal places, from 0 to 6, rounding ranges outward
  is_cautious: Bool,  // don't assume that evenly spaced labels are in the middle of their cells
  is_archive: Bool,   // join all the plots by date and time, and compare beaches across them
  unit: Unit?,        // with --archive, the unit of plots that don't give their own
} where is_archive or unit is none, "--unit needs --archive"

Options is cli.Cli {
  files as "FILE",
  csv as "--csv",
  places as "--places N",
  is_cautious as "--cautious",
  is_archive as "--archive",
  unit as "--unit"
}

type NotText {}

fn read_text(file: cli.File?) -> Text {
  io.reader_or_stdin(file?.path()).read_all().into_text() else fail NotText {}
}

fn complain(exit_code: u8, message: Str) -> u8 {
  io.report(exit_code, "unplot: {system.unquoted_line(message)}")
}

fn complain_of(exit_code: u8, name: Str, problem: Problem) -> u8 {
  kind = if exit_code == 0 { "warning: " } else { "" }
  complain(exit_code, "{name}, line {problem.row + 1}: {kind}{problem.message}")
}

// Passes on each plot that can be read, reports the others, and returns the exit code.
fn each_plot<E>(options: Options, handle: fn(Str, Plot) fails E) -> u8 {
  var inputs: List<cli.File?> = options.files.map(file => some(file))
  if inputs.is_empty() { inputs.push(none) }
  var exit_code: u8 = 0
  for input in inputs {
    exit_code = max(exit_code, each_plot_in(input, options, handle))
  }

  exit_code
}

fn each_plot_in<E>(file: cli.File?, options: Options, handle: fn(Str, Plot) fails E) -> u8 {
  name = file?.text() else "standard input"
  text = read_text(file) catch e {
    return match e {
      NotText(_) => complain(2, "{name}: it isn't UTF-8 text")
      io.Error(error) => complain(2, error.unquoted())
    }
  }

  outcomes = plot.read_all(text, options.is_cautious, for_archive: options.is_archive)
  if outcomes.is_empty() { return complain(1, "{name}: no plot was found") }
  var exit_code: u8 = 0
  for outcome in outcomes {
    match outcome {
      :recovered(plot) => {
        for warning in plot.warnings { _ = complain_of(0, name, warning) }
        handle(name, plot)
      }
      :refused(problems) => for problem in problems { exit_code = complain_of(1, name, problem) }
    }
  }

  exit_code
}

fn write_each(options: Options, write: fn([u8]) fails io.Error) -> u8 {
  var is_first = true
  if options.csv is some(sheet) { write(sheet.header()) }
  each_plot(options, (name, plot) => {
    if options.csv is some(sheet) {
      write(sheet.rows(name, plot, options.places))
    } else {
      if not is_first { write("\n") }
      write(report.text(name, plot, options.places))
    }

    is_first = false
  })
}

fn write_archive(options: Options, write: fn([u8]) fails io.Error) -> u8 {
  var archive = Archive(), joining_code: u8 = 0
  reading_code = each_plot(options, (name, plot) => {
    for problem in archive.add(name, plot, options.unit) {
      joining_code = complain_of(1, name, problem)
    }
  })

  for each in archive.disagreements() { _ = complain_of(0, each.above.file, each.warning()) }

  entries = archive.entries()
  if options.csv is some(sheet) {
    write(sheet.archive_header())
    for entry in entries { write(sheet.archive_rows(entry, options.places)) }
  } else {
    write(report.archive_text(entries))
  }

  max(reading_code, joining_code)
}

fn run(options: Options, write: fn([u8]) fails io.Error) -> u8 {
  if options.is_archive { write_archive(options, write) } else { write_each(options, write) }
}

fn main() -> u8 {
  options = cli.read<Options>("unplot") catch e { return cli.report(e) }
  var exit_code: u8 = 0
  io.with_stdout(write => { exit_code = run(options, write) }) catch e {
    return complain(3, "the output is incomplete: {e.text()}")
  }

  exit_code
}
