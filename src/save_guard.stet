// Keeps --out from replacing a pattern, which is rule 6 of NOTES.md. This only looks at files.
import io
import ./report
import ./svg

// A target is refused if it fails either check, or if a system error keeps that from being made.
pub type Refusal = is_the_pattern | cannot_compare(Text) | not_an_output | cannot_read(Text)

// Refuses the pattern that's being charted, under any of its names.
pub fn check_is_not_pattern(pattern: Path, target: Path) {
  is_same = io.is_same_file(pattern, target) catch e { fail Refusal.cannot_compare("{e}") }
  if is_same { fail Refusal.is_the_pattern }
}

// Refuses a file that holds anything but an earlier chart or table.
pub fn check_contents(target: Path) {
  is_safe = is_safe_to_save(target) catch e { fail Refusal.cannot_read("{e}") }
  if not is_safe { fail Refusal.not_an_output }
}

// Saving to one of these writes to the stream that the shell opened, and replaces no file. What's
// lost is then up to the shell: `>>` adds to its file, but `1<>` writes over the start of it.
const standard_streams: List<Text> = [
  "/dev/stdout", "/dev/fd/1", "/proc/self/fd/1", "/dev/stderr", "/dev/fd/2", "/proc/self/fd/2",
]

// Only an existing ordinary file is replaced, so nothing else is read. This is public for the claim
// in main.stet.
pub fn is_safe_to_save(path: Path) -> Bool {
  standard_streams.has(path.display()) or io.stat(path)?.kind != :file or is_empty_or_output(path)
}

fn is_empty_or_output(path: Path) -> Bool {
  var file = io.reader(path)
  is_empty = file.fill(svg.opening.size) == 0
  is_empty or file.buffered().starts_with(svg.opening) or has_second_line(edit file, report.legend)
}

fn has_second_line(edit file: io.Reader, wanted: Str) -> Bool {
  // The first line may be of any length, so it's skipped a piece at a time, as far as its LF.
  while file.fill(1) > 0 and file.buffered()[0] != '\n' {
    file.skip(file.buffered().find_or_end('\n'))
  }

  // This reads far enough to see the wanted line end. How much it got doesn't matter, since a file
  // may end with that line, and one that ends sooner fails the comparison.
  _ = file.fill("\n{wanted}\r\n".size)
  file.buffered().utf8_lossy().lines().get(1) == wanted
}
