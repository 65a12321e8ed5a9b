// holematch BRACKET PLATE [--tolerance LENGTH] [--wall LENGTH] [--oversize LENGTH] [--top N]
//
// Reads the two patterns, searches, and prints the placements.
import cli
import io
import system
import ./job { Job, OversizeTooLarge }
import ./limits { Listing, listing }
import ./measures { Allowance, Length }
import ./pattern { InvalidLine, Pattern }
import ./plate { Plate }
import ./report

// Lists every way to lay a bracket on a plate so that two or more holes line up.
// Each file has a line "X Y DIAMETER" for each hole. It may also have one "outline SHAPE"
// and any number of "nodrill SHAPE", where SHAPE is "circle X Y DIAMETER" or "polygon X Y X Y ...".
data Options {
  bracket: cli.File,  // the holes of the part that's moved
  plate: cli.File,  // the holes of the part that stays still, and may be drilled
  tolerance: AllowanceArgument = zero,  // how much the diameters of matching holes may differ
  wall: AllowanceArgument = zero,  // the least metal to leave around a new hole
  // how much larger in diameter to drill a new hole than the bracket's
  oversize: AllowanceArgument = zero,
  top: Count?,  // print only the best N placements
}

// A length on the command line, of either sign. It words its own refusal, since a plain Length
// would be refused for its decimal places even when it's only too large.
data LengthArgument { length: Length }

LengthArgument is Shown {
  fn text(self) -> Text { @length.text() }
}

LengthArgument is FromText {
  misfit = "has to be a number from 0 to 9223372036854.775807, with at most 6 decimal places"

  fn read(text: Str) -> LengthArgument? { LengthArgument { length: try Length.read(text) } }
}

// One that's also an Allowance. A negative length is read first, so that it gets this message.
type AllowanceArgument = LengthArgument
  where Allowance.of(it.length) is not none, "can't be negative"

const zero: AllowanceArgument = LengthArgument { length: 0 }

type Count = Int where it >= 1, "must be 1 or more"

Options is cli.Cli {
  bracket as "BRACKET",
  plate as "PLATE",
  tolerance as "--tolerance LENGTH",
  wall as "--wall LENGTH",
  oversize as "--oversize LENGTH",
  top as "--top N"
}

// Each case holds the message for the user.
type Failure = bad_input(Text) | write_failed(Text)

fn read_pattern(file: cli.File) -> Pattern {
  text = io.read_text(file.path()) catch e { fail Failure.bad_input("{e.unquoted()}") }
  Pattern.parse(text) catch InvalidLine { number, problem } {
    fail Failure.bad_input("{file.text()}: line {number}: {problem.message}")
  }
}

// A pipe that's named as both files would be empty when it was read again.
fn is_one_pipe(options: Options) -> Bool {
  (bracket, plate) = (options.bracket.path(), options.plate.path())
  (io.is_same_file(bracket, plate) and io.stat(plate)?.kind == :pipe) catch e {
    fail Failure.bad_input("{e.unquoted()}")
  }
}

fn read_job(options: Options) -> Job {
  bracket = read_pattern(options.bracket)
  plate = Plate.new(if is_one_pipe(options) { bracket } else { read_pattern(options.plate) })
  Job(
    bracket,
    plate,
    tolerance: options.tolerance.length,
    wall: options.wall.length,
    oversize: options.oversize.length,
  ) catch OversizeTooLarge {} {
    fail Failure.bad_input(
      "--oversize: adding it to a hole of the bracket gives too large a diameter"
    )
  }
}

// Returns true if there's a placement.
fn run(options: Options) -> Bool {
  job = read_job(options)
  Listing { fits, left_out } = listing(job)
  shown = fits.first_items(options.top else fits.size)
  io.with_stdout(add => {
    add(report.heading(fits.size, shown.size))
    add(report.left_out_line(left_out))
    for at, fit in shown { add(report.entry(at + 1, fit, job)) }
  }) catch e {
    fail Failure.write_failed("the output is incomplete: {e.text()}")
  }

  not fits.is_empty()
}

fn report_error(exit_code: u8, message: Str) -> u8 {
  io.report(exit_code, "holematch: {system.unquoted_line(message)}")
}

fn main() -> u8 {
  options = cli.read<Options>("holematch") catch e { return cli.report(e) }
  is_found = run(options) catch failure {
    return match failure {
      :bad_input(message) => report_error(2, message)
      :write_failed(message) => report_error(3, message)
    }
  }

  if is_found { 0 } else { 1 }
}
