// The command. This is the only module that reads or writes anything.
import cli
import io
import system
import ./chart
import ./pattern
import ./reader
import ./report

// Charts a sweater's finished measurements against body sizes as an SVG, and proposes better
// counts.
data Options {
  pattern: cli.File,  // the pattern file
  out: cli.File?,     // save to this file instead of printing
  text: Bool,         // write a text table instead of the chart
}

Options is cli.Cli { pattern as "PATTERN", out as "-o --out FILE" }

type Failure =
  | bad_pattern(Text)
  | read_failed(Text)
  | would_overwrite
  | not_an_output
  | write_failed(Text)

// Nothing is written anywhere else, so the claims of `run` cover every save.
claim never uses files except [files.read, run]

fn load(file: cli.File) -> pattern.Pattern {
  bytes = io.reader(file.path()).read_all() catch e { fail Failure.read_failed("{e}") }
  name = file.text()
  text = bytes.utf8() else fail Failure.bad_pattern("{name}: this isn't UTF-8 text")
  reader.read_pattern(text) catch mistake {
    place: Text = if mistake.line is some(line) { "{name}:{line}" } else { name }
    fail Failure.bad_pattern("{place}: {mistake.message}")
  }
}

// These are only added to, even if the shell has sent them to an ordinary file.
const standard_streams: List<Text> = [
  "/dev/stdout", "/dev/fd/1", "/proc/self/fd/1", "/dev/stderr", "/dev/fd/2", "/proc/self/fd/2",
]

// Whether saving here would lose nothing but an earlier chart or table.
fn is_safe_to_save(path: Path) -> Bool {
  standard_streams.has(path.display()) or io.stat(path)?.kind != :file or is_empty_or_output(path)
}

fn is_empty_or_output(path: Path) -> Bool {
  var file = io.reader(path)
  if file.fill("<svg".size) == 0 or file.buffered().starts_with("<svg") { return true }

  // The first line may be of any length, so it's skipped a piece at a time.
  while file.fill(1) > 0 and file.buffered()[0] != '\n' {
    file.skip(file.buffered().find_or_end('\n'))
  }

  _ = file.fill("\n{report.legend}\r\n".size)
  file.buffered().utf8_lossy().lines().get(1) == report.legend
}

fn run(options: Options) {
  // A file is saved only once the system has said that it isn't the pattern, and what it holds has
  // been found safe to lose.
  claim never uses files except [files.read, io.save_or_print]
  claim before io.save_or_print(to, _) {
    if to is some(target) {
      last io.is_same_file(options.pattern.path(), target) returned false
    }
  }

  claim before io.save_or_print(to, _) {
    if to is some(target) { last is_safe_to_save(target) returned true }
  }

  sweater = load(options.pattern)
  out = options.out?.path()
  is_input = (out is some(target) and io.is_same_file(options.pattern.path(), target)) catch e {
    fail Failure.write_failed("{e}")
  }

  if is_input { fail Failure.would_overwrite }
  output = if options.text { report.write(sweater) } else { chart.draw(sweater) }

  // The search can be slow, so the file is looked at after it, just before it's replaced.
  if out is some(target) {
    is_safe = is_safe_to_save(target) catch e { fail Failure.read_failed("{e}") }
    if not is_safe { fail Failure.not_an_output }
  }

  io.save_or_print(out, add => add(output)) catch e { fail Failure.write_failed("{e}") }
}

fn report_error(exit_code: u8, message: Str) -> u8 {
  io.report(exit_code, "sweater-chart: {system.unquoted_line(message)}")
}

fn main() -> u8 {
  options = cli.read<Options>("sweater-chart") catch e { return cli.report(e) }
  run(options) catch failure {
    return match failure {
      :bad_pattern(message) => report_error(1, message)
      :read_failed(message) => report_error(2, message)
      :would_overwrite => report_error(2, "--out names the pattern file itself")
      :not_an_output => report_error(2, "--out names a file that isn't a chart or a table")
      :write_failed(message) => report_error(3, message)
    }
  }

  0
}
