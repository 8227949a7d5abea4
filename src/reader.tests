import ./fixtures { small_file }

test "reads each part of a pattern" {
  read = read_pattern(small_file)
  expect read.title == "Test Pullover"
  expect read.parts.map(part => part.kind) == [:chest, :arm, :neck]
  expect read.parts.map(part => part.fabric) == [
    Fabric { gauge: 5, repeat: 8, edge: 2 },
    Fabric { gauge: 5, repeat: 6, edge: 0 },
    Fabric { gauge: 6, repeat: 4, edge: 0 },
  ]
  expect read.parts[1].sizes[0]
    == GarmentSize { name: "S", body: 10.25, least_ease: 1.5, most_ease: 2, stitches: 60 }
  expect read.parts[2].sizes[2]
    == GarmentSize { name: "L", body: 16, least_ease: -1, most_ease: 0, stitches: 96 }
}

test "a byte-order mark, CR LF, capitals, tabs and no-break spaces make no difference" {
  untidy = "\u{FEFF}" + small_file
    .replace("\n", " \r\n")
    .replace("[arm]", "[Arm]")
    .replace("body: 32 36 ", "Body :32\t36\u{A0}")
  expect read_pattern(untidy) == read_pattern(small_file)
}

const line_endings: List<Text> = [
  "\n",
  "\r\n",
  "\r",
  "\u{B}",
  "\u{C}",
  "\u{85}",
  "\u{2028}",
  "\u{2029}",
]

// The space keeps a CR and a blank line's LF from making one ending.
fn with_endings(lines: [Str], picks: [u8]) -> Text {
  var text = ""
  for at, line in lines {
    text.add("{line} {line_endings[Int(picks[at]) % line_endings.size]}")
  }

  text
}

test "any mix of line endings gives the same pattern, and the same line numbers" (
  picks: [u8; 32],
  place: u8,
) {
  var lines = small_file.lines()
  expect read_pattern(with_endings(lines, picks)) == read_pattern(small_file)

  at = Int(place) % lines.size
  lines[at] = "[leg]"
  expect mistake_in(with_endings(lines, picks)) == "{at + 1}: expected [chest], [arm] or [neck]"
}

test "two endings in a row make two lines, unless they're CR LF" {
  endings = each(line_endings) + each(line_endings)
  expect mistake_in("{endings}[leg]")
    == "{if endings == "\r\n" { 2 } else { 3 }}: expected [chest], [arm] or [neck]"
}

test "no other character ends a line" {
  var comment = "#"
  for code in 0..=0x10FFFF {
    letter = Char.of(u32(code)) else continue
    if not line_endings.has("{letter}") { comment.push_char(letter) }
  }

  expect read_pattern("{comment}.\n{small_file}") == read_pattern(small_file)
}

test "the title may be left out" {
  expect read_pattern(small_file.replace("title: Test Pullover", "")).title == "Sweater"
}

fn mistake_in(text: Str) -> Text {
  _ = read_pattern(text) catch e {
    return if e.line is some(line) { "{line}: {e.message}" } else { e.message }
  }

  "accepted"
}

// The message for the small pattern after one change to it.
fn complaint(before: Str, after: Str) -> Text { mistake_in(small_file.replace(before, after)) }

test complaint {
  "gauge: 5", ""                     => `the top of the file has no "gauge:" line`
  "gauge: 5", "gauge 5"              => `3: expected a name and a colon, as in "gauge: 5.5"`
  "gauge: 5", "guage: 5"             => "3: guage: expected one of title, gauge, sizes, sample"
  "gauge: 5", "gauge:"               => "3: gauge: there's nothing after the colon"
  "gauge: 5", "gauge: 0"             => "3: gauge: 0 is outside the range 0.001 to 100"
  "gauge: 5", "gauge: 5,5"           => `3: gauge: "5,5" isn't a number with at most 3 decimal places`
  "gauge: 5", "gauge: 100.001"       => "3: gauge: 100.001 is outside the range 0.001 to 100"
  "S (M, L)", "()"                   => "4: sizes: there has to be at least one"
  "S (M, L)", "S M S"                => `4: sizes: "S" is there twice`
  "[arm]", "[leg]"                   => "14: expected [chest], [arm] or [neck]"
  "[arm]", "[chest]"                 => "14: [chest] is given twice"
  "repeat: 8", ""                    => `6: [chest] has no "repeat:" line`
  "repeat: 8", "repeat: 0"           => "7: repeat: 0 is outside the range 1 to 1000"
  "repeat: 8", "repeat: 1001"        => "7: repeat: 1001 is outside the range 1 to 1000"
  "edge: 2", "edge: 1001"            => "8: edge: 1001 is outside the range 0 to 1000"
  "edge: 2", "repeat: 2"             => "8: repeat: this is given twice"
  "edge: 2", "edge: -1"              => "8: edge: -1 is outside the range 0 to 1000"
  "ease: 1.5", "ease: -50.001"       => "16: least ease: -50.001 is outside the range -50 to 50"
  "most ease: 6", "most ease: 51"    => "10: most ease: 51 is outside the range -50 to 50"
  "most ease: 6", "most ease: 6 1 6" => "10: most ease: this is below the least ease for M"
  "most ease: 6", "most ease: 6 6"   => "10: most ease: expected 3 numbers, one for each size, but found 2"
  "32 36 40", "32"                   => "11: body: expected 3 numbers, one for each size, but found 1"
  "32 36 40", "32 0 40"              => "11: body: 0 is outside the range 0.001 to 1000"
  "32 36 40", "32 36.0625 40"        => `11: body: "36.0625" isn't a number with at most 3 decimal places`
  "32 36 40", "32 36 1000.001"       => "11: body: 1000.001 is outside the range 0.001 to 1000"
  "32 36 40", "32 36 40 44"          => "11: body: expected 3 numbers, one for each size, but found 4"
  "178", "1000001"                   => "12: stitches: 1000001 is outside the range 1 to 1000000"
  "178", "178.5"                     => `12: stitches: "178.5" isn't a whole number`
  "178", "0"                         => "12: stitches: 0 is outside the range 1 to 1000000"
}

test "other edges are listed in any order, before or after the usual one" {
  lines = each("edge: 2\nother edges: 7, 0 (3)", "Other Edges: 0 3 7\nedge: 2")
  expect read_pattern(small_file.replace("edge: 2", lines)).parts[0].fabric
    == Fabric { gauge: 5, repeat: 8, edge: 2, other_edges: [0, 3, 7] }
}

// The chest has a repeat of 8.
fn edges_complaint(usual: Int, others: Str) -> Text {
  complaint("edge: 2", "other edges: {others}\nedge: {usual}")
}

test edges_complaint {
  2, ""       => "8: other edges: there's nothing after the colon"
  2, "( , )"  => "8: other edges: there has to be at least one"
  2, "3 1.5"  => `8: other edges: "1.5" isn't a whole number`
  2, "3 -1"   => "8: other edges: -1 is outside the range 0 to 1000"
  999, "1001" => "8: other edges: 1001 is outside the range 0 to 1000"
  999, "1000" => "accepted"
  2, "5 3 05" => "8: other edges: 5 is there twice"
  2, "5 2"    => "8: other edges: 2 is the usual edge"
  2, "9"      => "accepted"
  2, "10"     => "8: other edges: edges of 2 and 10 are a whole repeat or more apart"
  9, "2"      => "accepted"
  9, "1"      => "8: other edges: edges of 1 and 9 are a whole repeat or more apart"
  5, "9 2"    => "accepted"
  5, "9 1"    => "8: other edges: edges of 1 and 9 are a whole repeat or more apart"
}

test "an edge that's left out is 0, which the other edges can't be" {
  expect complaint("edge: 2", "other edges: 0") == "8: other edges: 0 is the usual edge"
}

test "the sample is named before or after the sizes, and is the same in every part" {
  lines = each("sample: M\nsizes: S (M, L)", "sizes: S (M, L)\nSample : M")
  read = read_pattern(small_file.replace("sizes: S (M, L)", lines))
  expect read.parts.map(part => part.sample) == [1, 1, 1]
}

fn sample_complaint(name: Str) -> Text { complaint("sizes:", "sample: {name}\nsizes:") }

test sample_complaint {
  "L"            => "accepted"
  "m"            => `4: sample: "m" isn't one of the sizes`
  "XL"           => `4: sample: "XL" isn't one of the sizes`
  "1"            => `4: sample: "1" isn't one of the sizes`
  "M L"          => "4: sample: expected one size, but found 2"
  "M,M"          => "4: sample: expected one size, but found 2"
  "()"           => "4: sample: expected one size, but found 0"
  ""             => "4: sample: there's nothing after the colon"
  "M\nsample: L" => "5: sample: this is given twice"
}

test "a part can't have a sample of its own" {
  expect complaint("edge: 2", "sample: M").starts_with("8: sample: expected one of gauge, repeat")
}

test "the first chest that's below the one before it is named" {
  (bodies, name) = each(("40 36 32", "M"), ("32 63 40", "L"), ("32 32 31.999", "L"))
  expect complaint("32 36 40", bodies)
    == "11: body: the chest for {name} is below the one before it, but sizes go smallest first"
}

test "chests may be equal, and arms, necks and ease may go down" {
  expect complaint("32 36 40", "36 36 36") == "accepted"
  expect complaint("10.25 11 12.5", "12.5 11 10.25") == "accepted"
  expect complaint("14 15 16", "16 15 14") == "accepted"
  expect complaint("ease: 2\nmost ease: 6", "ease: 12 6 0\nmost ease: 14 8 2") == "accepted"
}

test "all three parts are needed" {
  expect read_pattern(small_file.cut_text("[neck]").0) fails Mistake {
    line: none,
    message: "there's no [neck] section",
  }
}

// One size's chest, arm and neck.
type Rows = List<[GarmentSize; 3]> where 1 <= it.size <= 12

fn written_out(part: Part) -> Text {
  others = part.fabric.other_edges.reversed().map(edge => "{edge}")
  """
    [{part.kind.name}]
    gauge: {part.fabric.gauge}
    repeat: {part.fabric.repeat}
    edge: {part.fabric.edge}
    {if others.is_empty() { "#" } else { "other edges:" }} {others.join(" ")}
    least ease: {part.sizes.map(size => "{size.least_ease}").join(" ")}
    most ease: {part.sizes.map(size => "{size.most_ease}").join(" ")}
    body: {part.sizes.map(size => "{size.body}").join(" ")}
    stitches: {part.sizes.map(size => "{size.stitches}").join(", ")}

    """
}

test "any pattern reads back as it was written, whichever part comes first" (
  fabrics: [Fabric; 3],
  rows: Rows,
  is_reversed: Bool,
  pick: u8?,
) {
  names = List.filled_by(rows.size, at => "{at}X")
  sample = pick.map(number => Int(number) % rows.size)
  by_chest = rows.sorted_by(row => row[0].body)
  parts = PartKind.all.map(kind => Part {
    kind,
    fabric: fabrics[Int(kind)],
    sizes: List.filled_by(rows.size, at => GarmentSize {
      ..by_chest[at][Int(kind)],
      name: names[at],
    }),
    sample,
  })

  var sections = parts.map(part => written_out(part))
  if is_reversed { sections.reverse() }
  var top = "title: Any\ngauge: 7\nsizes: {names.join(" ")}\n"
  if sample is some(at) { top.add("sample: {names[at]}\n") }
  expect read_pattern(top + sections.join("")) == Pattern { title: "Any", parts }
}

// This many sizes, in which every list has this number for each of them.
fn uniform_file(sizes: Int, number: Str) -> Text {
  list = List.filled(sizes, "{number}").join(" ")
  counts = List.filled_by(sizes, at => "{at + 1}").join(" ")
  section = "repeat: 9\nother edges: 1 2\nleast ease: {list}\nmost ease: {list}\nbody: {list}\nstitches: {counts}"
  "gauge: 5\nsizes: {counts}\n[chest]\n{section}\n[arm]\n{section}\n[neck]\n{section}"
}

type PositiveEase = Inches where 0 < it <= 50

test "a comma in any list is a space, unless it's between digits in an ease for two sizes" (
  number: PositiveEase,
) {
  for sizes in 2..=4 {
    file = uniform_file(sizes, number.text().without_trailing_zeros())
    for at, line in file.lines() {
      (key, some(list)) = line.cut_text(": ") else continue
      if not list.has(' ') { continue }
      for comma in [",", ", ", " ,", ",(", ",,"] {
        var lines = file.lines().map(each => "{each}")
        lines[at] = "{key}: {list.replace(" ", comma)}"
        if sizes == 2 and key.ends_with("ease") and comma == "," {
          expect mistake_in(lines.join("\n")).starts_with("{at + 1}: {key}: a comma between digits")
        } else {
          expect read_pattern(lines.join("\n")) == read_pattern(file)
        }
      }
    }
  }
}

fn is_unclear_for_two(ease: Str) -> Bool {
  file = uniform_file(2, "9").replace("least ease: 9 9", "least ease: {ease}")
  mistake_in(file).contains("a comma between digits")
}

test is_unclear_for_two {
  "-0,5"    => true
  "(1,5)"   => true
  "1,5 2,5" => true
  "1, 2,5"  => true
  "1,-2"    => false
  ",1 2,"   => false
  ","       => false
}
