// These tests run the real main on a simulated machine.
import server/scenarios {
  CommandResult, check_all_or_nothing, read_file, read_file_bytes, run_command, start_command,
  write_file,
}
import ./model { Model }
import ./spelling

const doubling = "A1 5\nA2 6\nB1 =A1*2\nB2 =A2*2\n"

const doubling_outline = """
  2 references in 2 formulas: 2 blocks, 0 odd cells, 0 circular references

  A1:A2: input, 2 typed values
    5 … 6

  B1:B2: final figure, 2 copies
    =A1*2
    row by row: A1:A2

  """

fn with_tool(scene: fn()) {
  scenarios.run(main, autostart: false, files: [("in", doubling)], scene)
}

test "the listing comes from a file or from standard input" with scenarios {
  with_tool(() => {
    expect run_command("in --text") == CommandResult { stdout: doubling_outline }
    expect run_command("", input: doubling) == run_command("in")
    expect run_command("-", input: doubling) == run_command("in")
  })
}

test "each failure has its message and its exit code" with scenarios {
  with_tool(() => {
    expect run_command("", input: "A1 5\nB1 =SUM(A1")
      == CommandResult { exit_code: 1, stderr: "formula-map: line 2: the brackets don't match\n" }
    expect run_command("x")
      == CommandResult { exit_code: 2, stderr: "formula-map: \"x\": no such file or folder\n" }
    expect run_command("x -o in") == run_command("x")
  })
}

test "the picture can be saved, but not over the listing" with scenarios {
  with_tool(() => {
    expect run_command("in --title Doubling -o map.svg") == CommandResult {}
    expect read_file("map.svg") is some(svg) and svg.contains("<title>Doubling</title>")
    expect run_command("in -o ./in")
      == CommandResult { exit_code: 2, stderr: "formula-map: --out could overwrite the listing\n" }
    expect read_file("in") == doubling
  })
}

test "nor is it saved over a listing that came through a pipe" with scenarios {
  with_tool(() => {
    expect run_command("-o in", input: doubling)
      == CommandResult { exit_code: 2, stderr: "formula-map: --out could overwrite the listing\n" }
    expect read_file("in") == doubling
    expect run_command("-o in", input: doubling.replace("5", "7")).exit_code == 2
    expect read_file("in") == doubling
  })
}

test "whatever a piped listing was made from is kept" (seed: u64, other: List<u8>) with scenarios {
  // It may be a listing, or something that the pipe turned into one.
  source = each(spelling.listing_of(Model.random(seed), seed).into_bytes(), [0xff, 0xfe] + other)
  with_tool(() => {
    write_file("source", source)
    expect run_command(each("-o source", "- -o source"), input: doubling).exit_code == 2
    expect read_file_bytes("source") == source
  })
}

test "the map of a piped listing replaces an earlier map, or an empty file" with scenarios {
  with_tool(() => {
    write_file("map", "")
    for input in ["", "A1 =B1", doubling] {
      for options in ["", "--text"] {
        expect run_command("-o map {options}".trim(), input) == CommandResult {}
        expect read_file("map") == run_command(options, input).stdout
      }
    }
  })
}

test "the map of a named listing replaces any other file" with scenarios {
  with_tool(() => {
    write_file("map", "stale")
    expect run_command("in --text -o map") == CommandResult {}
    expect read_file("map") == doubling_outline
  })
}

test "whatever fails, the picture is saved whole or not at all" with scenarios {
  with_tool(() => check_all_or_nothing("in -o map.svg"))
}

test "a reader that goes away ends the tool with 141" with scenarios {
  with_tool(() => {
    process = start_command("in")
    process.close_output()
    expect process.wait_for_exit(1m) == 141
  })
}
