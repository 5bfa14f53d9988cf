// The command. Only this module reads or writes anything.
import cli
import io
import system
import ./formula_map { FormulaMap }
import ./listing
import ./outline
import ./picture

const program = "formula-map"

// Nothing is written until both checks have found that --out isn't the listing.
claim never uses files except [files.read, io.save_or_print]

claim before io.save_or_print(_, _) {
  would_overwrite_listing returned false and holds_listing returned false
}

// Maps a worksheet's formulas as a few connected blocks.
data Options {
  file: cli.FileOrDash?,        // the listing of cells, or else standard input
  out: cli.File?,               // save to this file, and print nothing
  text: Bool,                   // write an outline in plain text, and not an SVG
  title: Text = "Formula map",  // the picture's heading
}

Options is cli.Cli { file as "LISTING", out as "-o --out FILE" }

table Trouble  | exit_code: u8 {
  bad_listing  | 1
  bad_option   | 2
  read_failed  | 2
  write_failed | 3
}

data Failure { trouble: Trouble, message: Text }

// Standard input counts too, if it was redirected from the file.
fn would_overwrite_listing(options: Options) -> Bool {
  out = options.out else return false
  if options.file?.path() is some(path) { return io.is_same_file(path, out.path()) }
  redirected = io.open_stdin() else return false
  io.stat(out.path()) is some(existing) and existing.is_same_file(redirected.stat())
}

// A pipe doesn't say where it comes from, so after `cat listing |` only the contents can tell.
fn holds_listing(out: cli.File?, input: [u8]) -> Bool {
  file = out else return false
  existing = io.stat(file.path()) else return false
  existing.kind is :file
    and not input.is_empty()
    and existing.size == input.size
    and io.read(file.path()) == input
}

fn read_listing(options: Options) -> List<u8> {
  refusal = Failure { trouble: :bad_option, message: "--out would overwrite the listing" }
  if would_overwrite_listing(options) { fail refusal }
  input = io.reader_or_stdin(options.file?.path()).read_all()
  if holds_listing(options.out, input) { fail refusal }
  input
}

fn run(options: Options) {
  input = read_listing(options) catch io.Error(e) {
    fail Failure { trouble: :read_failed, message: "{e}" }
  }

  book = listing.parse(input) catch e {
    fail Failure { trouble: :bad_listing, message: "line {e.line_number}: {e.message}" }
  }

  map = FormulaMap.of(book)
  output = if options.text { outline.write(map) } else { picture.draw(map, options.title) }
  io.save_or_print(options.out?.path(), add => add(output)) catch e {
    fail Failure { trouble: :write_failed, message: "{e}" }
  }
}

fn main() -> u8 {
  options = cli.read<Options>(program) catch e { return cli.report(e) }
  run(options) catch failure {
    return io.report(
      failure.trouble.exit_code,
      "formula-map: {system.unquoted_line(failure.message)}",
    )
  }

  0
}
