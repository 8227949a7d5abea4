// Reads a pattern file, which README.md describes.
import unicode
import ./pattern { Body, Count, Ease, Edge, Fabric, GarmentSize, Gauge, Inches, Part, PartKind }
import ./pattern { Pattern, Repeat }

// There's no line number if something is missing from the file as a whole.
pub data Mistake { line: Int?, message: Text }

data Entry { line: Int, key: Text, value: Text }

// The lines under one heading. Those above the first heading have no kind.
data Section { kind: PartKind?, line: Int?, entries: Map<Text, Entry> = Map() }

const top_keys: List<Text> = ["title", "gauge", "sizes", "sample"]

const part_keys: List<Text> = [
  "gauge", "repeat", "edge", "other edges", "least ease", "most ease", "body", "stitches",
]

// Only the chest says which size is larger, so an arm or a neck may go down.
spec fn is_smallest_first(part: Part) -> Bool {
  if part.kind == :chest {
    every at in 1..part.sizes.size { part.sizes[at - 1].body <= part.sizes[at].body }
  }
}

pub fn read_pattern(text: Str) -> Pattern {
  claim if succeeds {
    every part in result.parts { is_smallest_first(part) }
  }

  sections = read_sections(text.trim_prefix("\u{FEFF}"))
  top = sections[0]
  names = read_names(top.required("sizes"))
  gauge = read_gauge(top.required("gauge"))
  sample = top.entries.get("sample").map(entry => read_sample(entry, names))

  var parts = List<Part>()
  for kind in PartKind.all {
    section = sections.first_where(each => each.kind == kind)
      else fail Mistake { line: none, message: "there's no [{kind.name}] section" }
    parts.push(read_part(section, kind, names, gauge, sample))
  }

  Pattern { title: top.entries.get("title")?.value else "Sweater", parts }
}

// Pasted text may end its lines in other ways than LF and CR LF.
fn lines_of(text: Str) -> List<Str> {
  text.lines().flat_map(
    line => unicode.split_where(
      line,
      c => c is '\r' | '\u{B}' | '\u{C}' | '\u{85}' | '\u{2028}' | '\u{2029}',
    )
  )
}

fn read_sections(text: Str) -> List<Section> {
  var sections: List<Section> = [Section { kind: none, line: none }]
  for index, whole_line in lines_of(text) {
    line = index + 1
    content = unicode.trim(whole_line)
    if content.is_empty() or content.starts_with("#") { continue }

    if content.starts_with("[") {
      kind = PartKind.all.first_where(each => content.equals_no_case_ascii("[{each.name}]"))
        else fail Mistake { line, message: "expected [chest], [arm] or [neck]" }
      if sections.any(section => section.kind == kind) {
        fail Mistake { line, message: "[{kind.name}] is given twice" }
      }

      sections.push(Section { kind, line })
    } else {
      (key, some(value)) = content.cut(':')
        else fail Mistake { line, message: "expected a name and a colon, as in \"gauge: 5.5\"" }
      entry = Entry { line, key: unicode.trim(key).lower_ascii(), value: unicode.trim(value) }
      sections[sections.size - 1].add(entry)
    }
  }

  sections
}

fn Section.add(edit self, take entry: Entry) {
  keys = if @kind is none { top_keys } else { part_keys }
  if not keys.has(entry.key) { fail entry.mistake("expected one of {keys.join(", ")}") }
  if @entries.has(entry.key) { fail entry.mistake("this is given twice") }
  if entry.value.is_empty() { fail entry.mistake("there's nothing after the colon") }
  @entries[entry.key] = entry
}

fn Section.required(self, key: Str) -> Entry {
  place: Text = if @kind is some(kind) { "[{kind.name}]" } else { "the top of the file" }
  @entries.get(key) else fail Mistake { line: @line, message: "{place} has no \"{key}:\" line" }
}

fn read_names(entry: Entry) -> List<Text> {
  names = entry.words()
  if names.is_empty() { fail entry.mistake("there has to be at least one") }
  var seen = Set<Text>()
  for name in names {
    if seen.has(name) { fail entry.mistake("\"{name}\" is there twice") }
    seen.add(name)
  }

  names
}

// Returns the sample's position among the sizes.
fn read_sample(entry: Entry, names: [Text]) -> Int {
  words = entry.words()
  [name] = words else fail entry.mistake("expected one size, but found {words.size}")
  names.find(name) else fail entry.mistake("\"{name}\" isn't one of the sizes")
}

fn read_gauge(entry: Entry) -> Gauge {
  Gauge.of(entry.decimal<pattern.PerInch>(entry.value))
    else fail entry.out_of_range(entry.value, "0.001 to 100")
}

fn read_part(
  section: Section,
  kind: PartKind,
  names: [Text],
  main_gauge: Gauge,
  sample: Int?,
) -> Part {
  claim if succeeds { is_smallest_first(result) }

  fabric = read_fabric(section, main_gauge)
  bodies = section.required("body")
  least_eases = section.required("least ease")
  most_eases = section.required("most ease")
  counts = section.required("stitches")

  body = bodies.for_each_size(names).map(word => bodies.body(word))
  least = least_eases.eases(names)
  most = most_eases.eases(names)
  stitches = counts.for_each_size(names).map(word => counts.count(word))

  var sizes = List<GarmentSize>()
  for at, name in names {
    if kind == :chest and at > 0 and body[at] < body[at - 1] {
      fail bodies.mistake(
        "the chest for {name} is below the one before it, but sizes go smallest first"
      )
    }

    if most[at] < least[at] {
      fail most_eases.mistake("this is below the least ease for {name}")
    }

    sizes.push(GarmentSize {
      name,
      body: body[at],
      least_ease: least[at],
      most_ease: most[at],
      stitches: stitches[at],
    })
  }

  Part { kind, fabric, sizes, sample }
}

fn read_fabric(section: Section, main_gauge: Gauge) -> Fabric {
  gauge = if section.entries.get("gauge") is some(own) { read_gauge(own) } else { main_gauge }
  entry = section.required("repeat")
  repeat =
    Repeat.of(entry.whole(entry.value)) else fail entry.out_of_range(entry.value, "1 to 1000")
  edge: Edge = if section.entries.get("edge") is some(usual) { usual.edge(usual.value) } else { 0 }
  others = section.entries.get("other edges") else return Fabric { gauge, repeat, edge }
  Fabric { gauge, repeat, edge, other_edges: read_other_edges(others, repeat, edge) }
}

fn read_other_edges(entry: Entry, repeat: Repeat, usual: Edge) -> List<Edge> {
  edges = entry.words().map(word => entry.edge(word)).sorted()
  if edges.is_empty() { fail entry.mistake("there has to be at least one") }
  for at, edge in edges {
    if edge == usual { fail entry.mistake("{edge} is the usual edge") }
    if at > 0 and edge == edges[at - 1] { fail entry.mistake("{edge} is there twice") }
  }

  narrowest = min(edges[0], usual)
  widest = max(edges[edges.size - 1], usual)
  if widest - narrowest >= repeat {
    fail entry.mistake("edges of {narrowest} and {widest} are a whole repeat or more apart")
  }

  edges
}

// Commas and parentheses count as spaces, so that "170 (186, 202)" can be pasted from a pattern.
fn Entry.words(self) -> List<Text> {
  unicode
    .split_where(@value, c => c.is_space() or c is ',' | '(' | ')')
    .filter(word => not word.is_empty())
    .map(word => "{word}")
}

fn Entry.for_each_size(self, names: [Text]) -> List<Text> {
  words = @words()
  if words.size != names.size {
    fail @mistake(
      "expected {names.size.with_noun("number", "numbers")}, one for each size, but found {words.size}"
    )
  }

  words
}

fn Entry.for_each_or_all(self, names: [Text]) -> List<Text> {
  if @words() is [only] { List.filled(names.size, only) } else { @for_each_size(names) }
}

// With two sizes, "1,5" could be one ease for both, or one for each.
fn Entry.eases(self, names: [Text]) -> List<Ease> {
  if names.size == 2 and has_comma_between_digits(@value) {
    fail @mistake(
      "a comma between digits is unclear, so use a decimal point, or a space after the comma"
    )
  }

  @for_each_or_all(names).map(word => @ease(word))
}

fn has_comma_between_digits(text: Str) -> Bool {
  any at in 1..text.size - 1 {
    text[at] == ',' and text[at - 1].is_digit() and text[at + 1].is_digit()
  }
}

fn Entry.body(self, word: Str) -> Body {
  Body.of(@decimal<Inches>(word)) else fail @out_of_range(word, "0.001 to 1000")
}

fn Entry.ease(self, word: Str) -> Ease {
  Ease.of(@decimal<Inches>(word)) else fail @out_of_range(word, "-50 to 50")
}

fn Entry.edge(self, word: Str) -> Edge {
  Edge.of(@whole(word)) else fail @out_of_range(word, "0 to 1000")
}

fn Entry.count(self, word: Str) -> Count {
  Count.of(@whole(word)) else fail @out_of_range(word, "1 to 1000000")
}

fn Entry.decimal<D: Decimal>(self, word: Str) -> D {
  D.read(word) else fail @mistake("\"{word}\" isn't a number with at most 3 decimal places")
}

fn Entry.whole(self, word: Str) -> Int {
  word.to_int() else fail @mistake("\"{word}\" isn't a whole number")
}

fn Entry.out_of_range(self, word: Str, range: Str) -> Mistake {
  @mistake("{word} is outside the range {range}")
}

fn Entry.mistake(self, problem: Str) -> Mistake {
  Mistake { line: @line, message: "{@key}: {problem}" }
}
