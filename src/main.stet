// The command. Only this module reads or writes anything.
import cli
import io
import system
import ./formula_map { FormulaMap }
import ./grid { Area }
import ./listing
import ./outline
import ./picture
import ./place
import ./tracing { Ends, Trace }
import ./workbook { Workbook }

const program = "formula-map"

// Nothing is written to a path until it has been found not to hold the listing.
claim never uses files except [files.read, io.save_or_print]
claim before io.save_or_print(saved, _) { may_hold_listing(out: saved) returned false }

// Maps a worksheet's formulas as a few connected blocks.
data Options {
  file: cli.FileOrDash?,        // the listing of cells, or else standard input
  out: cli.File?,               // save to this file, and print nothing
  text: Bool,                   // write an outline in plain text, and not an SVG
  title: Text = "Formula map",  // the picture's heading
  to: Text?,                    // keep only this cell, range or name, and all that it reads
  from: Text?,                  // keep only this cell, range or name, and all that reads it
}

Options is cli.Cli {
  file as "LISTING", out as "-o --out FILE", to as "--to PLACE", from as "--from PLACE"
}

table Trouble  | exit_code: u8 {
  bad_listing  | 1
  bad_option   | 2
  read_failed  | 2
  write_failed | 3
}

data Failure { trouble: Trouble, message: Text }

// A pipe doesn't say where it comes from, and may have changed what went through it. So unless the
// listing is a named file, any file may be its source, other than an empty one or an earlier map.
fn may_hold_listing(out: Path?, listing_file: Path?) -> Bool {
  path = out else return false
  existing = io.stat(path) else return false
  if listing_file is some(named) and io.stat(named) is some(source) and source.kind is :file {
    return existing.is_same_file(source)
  }

  existing.kind is :file and io.reader(path).read_line() is some(line) and not begins_map(line)
}

fn begins_map(line: [u8]) -> Bool { picture.is_first_line(line) or outline.is_first_line(line) }

fn read_listing(file: Path?, out: Path?) -> List<u8> {
  // This comes first, since a pipe may be saving the listing as it goes through.
  input = io.reader_or_stdin(file).read_all()
  if may_hold_listing(out, file) {
    fail Failure { trouble: :bad_option, message: "--out could overwrite the listing" }
  }

  input
}

fn read_place(book: Workbook, option: Str, text: Text?) -> Area? {
  written = try text
  place.parse(book, written) catch problem {
    fail Failure { trouble: :bad_option, message: "{option}: {problem.message}" }
  }
}

fn run(options: Options) {
  out = options.out?.path()
  input = read_listing(options.file?.path(), out) catch io.Error(e) {
    fail Failure { trouble: :read_failed, message: "{e}" }
  }

  book = listing.parse(input) catch e {
    fail Failure { trouble: :bad_listing, message: "line {e.line_number}: {e.message}" }
  }

  ends = Ends {
    from: read_place(book, "--from", options.from),
    to: read_place(book, "--to", options.to),
  }

  map = FormulaMap.of(book)
  traced = if ends.is_empty() { none } else { some(Trace.of(map, ends)) }
  output = if options.text {
    outline.write(map, traced)
  } else {
    picture.draw(map, options.title, traced)
  }

  io.save_or_print(out, add => add(output)) catch e {
    fail Failure { trouble: :write_failed, message: "{e}" }
  }
}

fn main() -> u8 {
  options = cli.read<Options>(program) catch e { return cli.report(e) }
  run(options) catch failure {
    return io.report(
      failure.trouble.exit_code,
      "formula-map: {system.unquoted_line(failure.message)}",
    )
  }

  0
}
