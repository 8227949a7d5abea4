// The command. Only this module writes anything, and only it and save_guard read files.
import cli
import io
import system
import ./chart
import ./pattern
import ./reader
import ./report
import ./save_guard { Refusal }

// Charts a sweater's finished measurements against body sizes as an SVG, and proposes better
// counts.
data Options {
  pattern: cli.File,  // the pattern file
  out: cli.File?,     // save to this file instead of printing
  text: Bool,         // write a text table instead of the chart
}

Options is cli.Cli { pattern as "PATTERN", out as "-o --out FILE" }

type Failure = bad_pattern(Text) | read_failed(Text) | write_failed(Text)

// Nothing is written anywhere else, so the claims of `run` cover every save.
claim never uses files except [files.read, run]

fn load(file: cli.File) -> pattern.Pattern {
  bytes = io.reader(file.path()).read_all() catch e { fail Failure.read_failed("{e}") }
  name = file.text()
  text = bytes.utf8() else fail Failure.bad_pattern("{name}: this isn't UTF-8 text")
  reader.read_pattern(text) catch mistake {
    place: Text = if mistake.line is some(line) { "{name}:{line}" } else { name }
    fail Failure.bad_pattern("{place}: {mistake.message}")
  }
}

fn run(options: Options) {
  // A file is saved only once the system has said that it isn't the pattern, and what it holds has
  // been found safe to lose.
  claim never uses files except [files.read, io.save_or_print]
  claim before io.save_or_print(to, _) {
    if to is some(target) {
      last io.is_same_file(options.pattern.path(), target) returned false
    }
  }

  claim before io.save_or_print(to, _) {
    if to is some(target) { last save_guard.is_safe_to_save(target) returned true }
  }

  sweater = load(options.pattern)
  out = options.out?.path()
  if out is some(target) {
    save_guard.check_is_not_pattern(options.pattern.path(), target)
  }

  output = if options.text { report.write(sweater) } else { chart.draw(sweater) }

  // The search can be slow, so the file is looked at after it, just before it's replaced.
  if out is some(target) { save_guard.check_contents(target) }
  io.save_or_print(out, add => add(output)) catch e { fail Failure.write_failed("{e}") }
}

fn report_error(exit_code: u8, message: Str) -> u8 {
  io.report(exit_code, "sweater-chart: {system.unquoted_line(message)}")
}

fn main() -> u8 {
  options = cli.read<Options>("sweater-chart") catch e { return cli.report(e) }
  run(options) catch failure {
    return match failure {
      Failure(:bad_pattern(message)) => report_error(1, message)
      Failure(:read_failed(message)) | Refusal(:cannot_read(message)) => report_error(2, message)
      Refusal(:is_the_pattern) => report_error(2, "--out names the pattern file itself")
      Refusal(:not_an_output) => report_error(2, "--out names a file that isn't a chart or a table")
      Failure(:write_failed(message)) | Refusal(:cannot_compare(message)) =>
        report_error(3, message)
    }
  }

  0
}
