// protoplan [--effort N] [--without NAME]... [FILE]
//
// Reads a test program from the named file, or from standard input if there's none, and prints a
// plan for it.
import cli
import io
import ./effort { Effort, ticks_per_effort }
import ./jobs { Impossible }
import ./parse
import ./planner { GaveUp }
import ./program { Program }
import ./report
import ./rig_planner { TooFewPlaces }
import ./rules { has_no_plan }
import ./solution { Solution }
import ./waivers { Remainder, is_without }

// Plans a test program on as few prototypes as it can.
data Options {
  file: cli.FileOrDash?,
  effort: Effort = 1,          // search N times as long before giving up
  without: List<cli.AnyText>,  // plan without this test
}

Options is cli.Cli { file as "FILE", without as "--without NAME" }

// A run that ends without a plan on standard output.
type Failure { exit_code: u8, message: Text, is_about_rigs: Bool = false }

fn bad_input(message: Str) -> Failure { Failure { exit_code: 2, message } }

fn no_plan(reason: Str, details: [Text]) -> Failure {
  lines: List<Text> = ["no plan exists: {reason}"] + details
  Failure { exit_code: 1, message: lines.join("\n  ") }
}

fn read_program(file: cli.FileOrDash?) -> Program {
  bytes = io.reader_or_stdin(file?.path()).read_all() catch e { fail bad_input("{e}") }
  text = bytes.utf8() else fail bad_input("the test program isn't UTF-8 text")
  parse.parse(text) catch e {
    fail bad_input(if e.line is some(line) { "line {line}: {e.message}" } else { e.message })
  }
}

fn leave_out(program: Program, names: [Text]) -> Remainder {
  proved require program.is_well_formed()
  claim if succeeds {
    result.program.is_well_formed() and is_without(program, names, result.program)
  }

  waivers.leave_out(program, names) catch e { fail bad_input("--without: {e.message}") }
}

fn solve(program: Program, ticks: Int) -> Solution {
  proved require program.is_well_formed()
  claim if succeeds { result.plan.program == program }

  // Exit code 1, and its "no plan exists", are never given for a search that only gave up. Where
  // it's the rigs that are blamed, that's only tested.
  claim if fails Failure { exit_code: 1, is_about_rigs: false, .. } { has_no_plan(program) }
  claim if fails Failure { is_about_rigs: true, .. } { program.uses_rigs() }

  planner.solve(program, ticks) catch e {
    fail match e {
      Impossible(why) => no_plan(why.reason, why.details)
      TooFewPlaces(why) => Failure { ..no_plan(why.reason, why.details), is_about_rigs: true }
      GaveUp(gave_up) => {
        outcome = if gave_up.has_a_plan {
          "a plan was found, but not whether the rigs call for all of its prototypes"
        } else {
          "no plan was found, though there may be one"
        }

        Failure { exit_code: 4, message: "{outcome}; try a higher --effort" }
      }
    }
  }
}

fn run(options: Options) {
  rest = leave_out(read_program(options.file), options.without.map(name => name.text()))
  output = report.text(solve(rest.program, options.effort * ticks_per_effort), rest.left_out)
  io.with_stdout(printer => printer(output)) catch e {
    fail Failure { exit_code: 3, message: "the output is incomplete: {e.text()}" }
  }
}

fn main() -> u8 {
  options = cli.read<Options>("protoplan") catch e { return cli.report(e) }
  run(options) catch failure {
    io.print_error("protoplan: {failure.message}")
    return failure.exit_code
  }

  0
}
