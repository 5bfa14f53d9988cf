// Checks the command's files, streams and exit codes, by running it on a simulated machine.
import random
import server/scenarios {
  CommandResult, check_all_or_nothing, read_file, read_file_bytes, run_command, start_command,
  write_file,
}
import ./helpers { fill }
import ./samples { random_listing }

const doubling = "A1 5\nA2 6\nB1 =A1*2\nB2 =A2*2\n"

const doubling_outline = """
  2 references in 2 formulas: 2 blocks, 0 odd cells, 0 circular references

  A1:A2: input, 2 typed values
    5 … 6

  B1:B2: final figure, 2 copies
    =A1*2
    row by row: A1:A2

  """

fn with_tool(scene: fn()) {
  scenarios.run(main, autostart: false, files: [("in", doubling)], scene)
}

test "the listing comes from a file or from standard input" with scenarios {
  with_tool(() => {
    expect run_command("in --text") == CommandResult { stdout: doubling_outline }
    expect run_command("", input: doubling) == run_command("in")
    expect run_command("-", input: doubling) == run_command("in")
  })
}

test "each failure has its message and its exit code" with scenarios {
  with_tool(() => {
    expect run_command("", input: "A1 5\nB1 =SUM(A1")
      == CommandResult { exit_code: 1, stderr: "formula-map: line 2: the brackets don't match\n" }
    expect run_command("x")
      == CommandResult { exit_code: 2, stderr: "formula-map: \"x\": no such file or folder\n" }
    expect run_command("x -o in") == run_command("x")
  })
}

test "the picture can be saved, but not over the listing" with scenarios {
  with_tool(() => {
    expect run_command("in --title Doubling -o map.svg") == CommandResult {}
    expect read_file("map.svg") is some(svg) and svg.contains("<title>Doubling</title>")
    expect run_command("in -o ./in")
      == CommandResult { exit_code: 2, stderr: "formula-map: --out could overwrite the listing\n" }
    expect read_file("in") == doubling
  })
}

test "the picture isn't saved over a listing that came through a pipe" with scenarios {
  with_tool(() => {
    expect run_command("-o in", input: doubling)
      == CommandResult { exit_code: 2, stderr: "formula-map: --out could overwrite the listing\n" }
    expect read_file("in") == doubling
    expect run_command("-o in", input: doubling.replace("5", "7")).exit_code == 2
    expect read_file("in") == doubling
  })
}

test "a listing isn't taken for a map because it mentions a circular reference" with scenarios {
  form = "1040!A1 Check for circular references\n1040!B2 100\n1040!B3 =B2*2\n"
  with_tool(() => {
    write_file("l.txt", form)
    expect run_command("-o l.txt", input: form)
      == CommandResult { exit_code: 2, stderr: "formula-map: --out could overwrite the listing\n" }
    expect run_command("l.txt --text").stdout == """
      1 reference in 1 formula: 2 blocks, 0 odd cells, 0 circular references

      B2: input, 1 typed value
        100

      B3: final figure, 1 formula
        =B2*2
        one cell: B2

      """
  })
}

test "whatever a piped listing was made from is kept" (seed: u64, other: List<u8>) with scenarios {
  // It may be a listing, or something that the pipe turned into one.
  source = each(random_listing(seed).into_bytes(), [0xff, 0xfe] + other)
  with_tool(() => {
    write_file("source", source)
    expect run_command(each("-o source", "- -o source"), input: doubling).exit_code == 2
    expect read_file_bytes("source") == source
  })
}

test "a listing is kept, though its first line quotes a map" (seed: u64) with scenarios {
  var rng = random.new(seed)
  rest = random_listing(seed).replace("\r", "\n")
  sheet = ["", "1040", "2", "svg"][rng.below(4)]
  with_tool(() => {
    (line, _) = run_command(each("", "--text"), input: rest).stdout.cut('\n')
    quoted = line.last_bytes(line.size - rng.below(2) * rng.below(line.size))
    first =
      ["# {quoted}", "{sheet}{if sheet == "" { "" } else { "!" }}Z99 See {quoted}"][rng.below(2)]
    source = "{first}\n{doubling}"
    write_file("source", source)
    expect run_command("source").exit_code == 0
    expect run_command("-o source", input: source).exit_code == 2
    expect read_file("source") == source
  })
}

test "a listing is kept if it's saved while it's being piped in, as tee does" with scenarios {
  with_tool(() => {
    if each(true, false) { write_file("saved", "") }
    process = start_command("-o saved")
    expect process.wait_for_exit(1s) is none
    write_file("saved", doubling)
    process.type_text(doubling)
    process.close_input()
    expect process.wait_for_exit(1m) == 2
    expect read_file("saved") == doubling
  })
}

test "the map of a piped listing replaces an earlier map, or an empty file" with scenarios {
  with_tool(() => {
    write_file("map", "")
    for input in ["", "A1 =B1", fill("A1:A1000", "=B#"), doubling] {
      for options in ["", "--text"] {
        expect run_command("-o map {options}".trim(), input) == CommandResult {}
        expect read_file("map") == run_command(options, input).stdout
      }
    }
  })
}

test "the map of a named listing replaces any other file" with scenarios {
  with_tool(() => {
    write_file("map", "stale")
    expect run_command("in --text -o map") == CommandResult {}
    expect read_file("map") == doubling_outline
  })
}

test "whatever fails, the picture is saved whole or not at all" with scenarios {
  with_tool(() => check_all_or_nothing("in -o map.svg"))
}

test "a reader that goes away ends the tool with 141" with scenarios {
  with_tool(() => {
    process = start_command("in")
    process.close_output()
    expect process.wait_for_exit(1m) == 141
  })
}

test "a bad place is refused, naming its option" with scenarios {
  option = each("--to", "--from")
  (written, problem) = each(
    ("B3", "an address needs its sheet, since the listing has several"),
    ("Assets!Z9", "nothing is listed there"),
    ("Profit", "expected a cell, a range or a defined name"),
  )
  sheets = "[Assets]\nB3 2,000\n[Return]\nA3 Profit\nB3 =9000-Assets!B3\n"
  with_tool(() => {
    expect run_command("--text {option} {written} -o map", input: sheets)
      == CommandResult { exit_code: 2, stderr: "formula-map: {option}: {problem}\n" }
    expect read_file("map") is none
  })
}

test "a trace can be saved, and replaces an earlier one" with scenarios {
  with_tool(() => {
    for options in ["--text --to B2", "--from A1", "--from A1 --to B2", "--text --from A2"] {
      expect run_command("-o map {options}", input: doubling) == CommandResult {}
      expect read_file("map") is some(saved) and saved.contains("Traced ")
      expect read_file("map") == run_command(options, input: doubling).stdout
    }
  })
}
