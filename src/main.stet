// The command. Only this module reads or writes anything.
import cli
import io
import system
import ./formula_map { FormulaMap }
import ./listing
import ./outline
import ./picture

const program = "formula-map"

// Maps a worksheet's formulas as a few connected blocks.
data Options {
  file: cli.FileOrDash?,        // the listing of cells, or else standard input
  text: Bool,                   // write an outline in plain text, and not an SVG
  title: Text = "Formula map",  // the picture's heading
}

Options is cli.Cli { file as "LISTING" }

table Trouble  | exit_code: u8 {
  bad_listing  | 1
  read_failed  | 2
  write_failed | 3
}

data Failure { trouble: Trouble, message: Text }

fn run(options: Options) {
  input = io.reader_or_stdin(options.file?.path()).read_all() catch e {
    fail Failure { trouble: :read_failed, message: "{e}" }
  }

  book = listing.parse(input) catch e {
    fail Failure { trouble: :bad_listing, message: "line {e.line_number}: {e.message}" }
  }

  map = FormulaMap.of(book)
  output = if options.text { outline.write(map) } else { picture.draw(map, options.title) }
  io.with_stdout(add => add(output)) catch e {
    fail Failure { trouble: :write_failed, message: "{e}" }
  }
}

fn main() -> u8 {
  options = cli.read<Options>(program) catch e { return cli.report(e) }
  run(options) catch failure {
    return io.report(
      failure.trouble.exit_code,
      "formula-map: {system.unquoted_line(failure.message)}",
    )
  }

  0
}
