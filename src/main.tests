// These tests run the real main on a simulated machine.
import file_details
import server/scenarios { CommandResult, read_file, read_file_bytes, run_command, write_file }
import ./fixtures { small_file }

const small_report: Str = embed "../test/expected/small.txt"

fn with_tool(scene: fn()) {
  scenarios.run(main, autostart: false, files: [("small.txt", small_file)], scene)
}

fn refusal(exit_code: u8, message: Str) -> CommandResult {
  CommandResult { exit_code, stderr: "sweater-chart: {message}\n" }
}

test "the chart is printed" with scenarios {
  with_tool(() => {
    expect run_command("small.txt")
      == CommandResult { stdout: chart.draw(reader.read_pattern(small_file)) }
  })
}

test "--out saves what would have been printed" with scenarios {
  with_tool(() => {
    expect run_command("small.txt --out saved") == CommandResult {}
    expect read_file("saved") == run_command("small.txt").stdout
  })
}

test "the pattern file is never overwritten" with scenarios {
  with_tool(() => {
    expect run_command("small.txt -o ./small.txt")
      == refusal(2, "--out names the pattern file itself")
    expect read_file("small.txt") == small_file
  })
}

const not_an_output = "--out names a file that isn't a chart or a table"

test "another pattern isn't overwritten, as by --out *.txt" with scenarios {
  with_tool(() => {
    write_file("a.txt", small_file)
    expect run_command("--out a.txt small.txt") == refusal(2, not_an_output)
    expect read_file("a.txt") == small_file
  })
}

const table_legend = "Measurements are in inches, and ! marks an uneven jump."

// Files that are made of these include patterns, charts, tables and near misses of each.
const file_pieces: List<Text> = [
  "\n",
  "\r\n",
  "\r",
  "# ",
  "\u{FEFF}",
  "<sv",
  "<svg",
  table_legend,
  "\n{table_legend}",
  "\n{table_legend}\n",
  small_file,
]

fn expect_only_outputs_replaced(contents: Str) {
  with_tool(() => {
    write_file("old", contents)
    file_details.make_symlink("old", "link")
    result = run_command("small.txt --text --out {each("old", "link")}")

    if contents.is_empty()
        or contents.starts_with("<svg")
        or contents.lines().get(1) == table_legend {
      expect (result, read_file("old")) == (CommandResult {}, small_report)

      // Rule 6 of NOTES.md: what was lost wasn't a pattern.
      expect reader.read_pattern(contents) fails reader.Mistake { .. }
    } else {
      expect (result, read_file("old")) == (refusal(2, not_an_output), contents)
    }
  })
}

test "a file is replaced exactly when it's empty, a chart or a table" (picks: List<u8>)
    with scenarios {
  expect_only_outputs_replaced(
    picks.map(pick => file_pieces[Int(pick) % file_pieces.size]).join("")
  )
}

test "the same holds for every file of two pieces, alone or above a pattern" with scenarios {
  expect_only_outputs_replaced(each(file_pieces) + each(file_pieces) + each("", "\n{small_file}"))
}

test "a saved chart or table is replaced by either, however long its title" with scenarios {
  with_tool(() => {
    // A file is first read 4,096 bytes at a time.
    title = "é".repeat(each(1, 2019, 2020, 2040, 2048, 50_000))
    write_file("p.txt", small_file.replace("Test Pullover", title))
    expect run_command("p.txt -o saved {each("", "--text")}") == CommandResult {}
    second = "small.txt {each("", "--text")}"
    expect run_command("{second} -o saved") == CommandResult {}
    expect read_file("saved") == run_command(second).stdout
  })
}

test "a file that isn't text is left alone" with scenarios {
  with_tool(() => {
    photo: List<u8> = [255, 216, 10, 255, 0]
    write_file("photo", photo)
    expect run_command("small.txt -o photo") == refusal(2, not_an_output)
    expect read_file_bytes("photo") == photo
  })
}

test "a file that can be written but not read is left alone" with scenarios {
  with_tool(() => {
    contents = each("", "<svg", small_file)
    write_file("locked", contents)
    file_details.chmod("locked", 0o200)
    expect run_command("small.txt -o locked") == refusal(2, `"locked": access is denied`)
    file_details.chmod("locked", 0o600)
    expect read_file("locked") == contents
  })
}

test "nothing is saved if the output can't be told from the pattern" with scenarios {
  with_tool(() => {
    expect run_command("small.txt -o small.txt/chart")
      == refusal(3, `"small.txt/chart": it isn't a folder`)
    expect read_file("small.txt") == small_file
  })
}

test "a mistake in the pattern is reported, and leaves the last output alone" with scenarios {
  with_tool(() => {
    write_file("saved", "earlier")
    write_file("typo.txt", small_file.replace("repeat: 8", "repeat: B"))
    expect run_command("typo.txt -o saved")
      == refusal(1, `typo.txt:7: repeat: "B" isn't a whole number`)
    expect read_file("saved") == "earlier"

    write_file("empty", "")
    expect run_command("empty") == refusal(1, `empty: the top of the file has no "sizes:" line`)
    write_file("binary", [u8(255)])
    expect run_command("binary") == refusal(1, "binary: this isn't UTF-8 text")
  })
}

test "a file that can't be read or written is reported" with scenarios {
  with_tool(() => {
    expect run_command("absent") == refusal(2, `"absent": no such file or folder`)
    expect run_command("small.txt -o no/folder")
      == refusal(3, `"no/folder": no such file or folder`)
  })
}

// Each pattern has a file of the same name with what --text prints: its report, or its mistake.
const patterns = embed "../test/patterns/"
const answers = embed "../test/expected/"

expect patterns.map(file => file.0) == answers.map(file => file.0)

test "each pattern gives the owner's report, or is refused for its mistake" with scenarios {
  with_tool(() => {
    at = each(0..patterns.size)
    (name, contents) = patterns[at]
    answer = answers[at].1.utf8_lossy()
    wanted = if answer.starts_with("sweater-chart: ") {
      CommandResult { exit_code: 1, stderr: answer }
    } else {
      CommandResult { stdout: answer }
    }

    write_file("p.txt", contents)
    expect (name, run_command("p.txt --text")) == (name, wanted)
  })
}

const pasted: Str = embed "../test/patterns/pasted.txt"
const pasted_typo: Str = embed "../test/patterns/pasted-typo.txt"

test "no editor has tidied away the line endings of the pasted patterns" {
  expect pasted.contains(
    each("\r\n", "note\redge", "\u{B}", "\u{C}", "\u{85}", "\u{2028}", "\u{2029}")
  )
  expect pasted_typo.contains(each("\r\n", "\r#", "\u{2029}"))
}

const order_and_ties: Str = embed "../test/patterns/order-and-ties.txt"

test "a missing part, a band that's upside down and a wrong file are refused" with scenarios {
  with_tool(() => {
    write_file("p.txt", order_and_ties)
    expect run_command("p.txt --out ./p.txt") == refusal(2, "--out names the pattern file itself")
    expect run_command("absent.txt --text") == refusal(2, `"absent.txt": no such file or folder`)

    write_file("p.txt", order_and_ties.cut_text("[neck]").0)
    expect run_command("p.txt --text") == refusal(1, "p.txt: there's no [neck] section")

    write_file("p.txt", order_and_ties.replace("most ease: 3.25 2.5", "most ease: 3.25 -0.75"))
    expect run_command("p.txt --text")
      == refusal(1, "p.txt:14: most ease: this is below the least ease for M")
  })
}

const one_size: Str = embed "../test/patterns/one-size.txt"

test "a mistake in the other edges is reported on their line" with scenarios {
  with_tool(() => {
    for (edges, problem) in [
      ("19 1", "edges of 1 and 19 are a whole repeat or more apart"),
      ("5 9", "9 is the usual edge"),
      ("5 -1", "-1 is outside the range 0 to 1000"),
    ] {
      write_file("p.txt", one_size.replace("edges: 18 1", "edges: {edges}"))
      expect run_command("p.txt --text") == refusal(1, "p.txt:6: other edges: {problem}")
    }
  })
}

const raglan: Str = embed "../test/patterns/sample-raglan.txt"

test "a mistake in the sample is reported on its line" with scenarios {
  with_tool(() => {
    for (name, problem) in [
      ("m", `"m" isn't one of the sizes`),
      ("M L", "expected one size, but found 2"),
    ] {
      write_file("p.txt", raglan.replace("sample: M", "sample: {name}"))
      expect run_command("p.txt --text") == refusal(1, "p.txt:4: sample: {problem}")
    }
  })
}

test "a sample that can't be kept in one part is still kept in the others" with scenarios {
  with_tool(() => {
    // L's chest is loose though other counts fit, and its arm breaks the repeat.
    write_file("p.txt", raglan.replace("sample: M", "sample: L"))
    write_file("no-sample.txt", raglan.replace("sample: M", ""))
    var wanted = run_command("no-sample.txt --text").stdout
    for (without, with_sample) in [
      (
        "43.20  +3.20  fits\nXL",
        "43.20  +3.20  fits  Sample not kept: another count fits better than 232.\nXL",
      ),
      ("70 breaks the repeat.", "Sample not kept: 70 breaks the repeat."),
      ("18.40  +0.80  fits\nXL", "18.40  +0.80  fits  Kept as the sample.\nXL"),
    ] {
      expect wanted.count(without) == 1
      wanted = wanted.replace(without, with_sample)
    }

    expect run_command("p.txt --text") == CommandResult { stdout: wanted }
  })
}
