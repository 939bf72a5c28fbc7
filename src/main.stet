// protoplan [FILE]
//
// Reads a test program from the named file, or from standard input if there's none.
import cli
import io
import system
import ./parse
import ./program { Program }

// Plans a test program on as few prototypes as it can.
data Options { file: cli.FileOrDash? }

Options is cli.Cli { file as "FILE" }

// A run that ends without a plan on standard output.
type Failure { exit_code: u8, message: Text }

fn bad_input(message: Str) -> Failure { Failure { exit_code: 2, message } }

fn read_program(file: cli.FileOrDash?) -> Program {
  bytes = io.reader_or_stdin(file?.path()).read_all() catch e { fail bad_input("{e}") }
  text = bytes.utf8() else fail bad_input("the test program isn't UTF-8 text")
  parse.parse(text) catch e {
    fail bad_input(if e.line is some(line) { "line {line}: {e.message}" } else { e.message })
  }
}

fn run(options: Options) {
  program = read_program(options.file)
  output = "{program.tests.size.with_noun("test", "tests")}\n"
  io.with_stdout(printer => printer(output)) catch e {
    fail Failure { exit_code: 3, message: "the output is incomplete: {e.text()}" }
  }
}

fn main() -> u8 {
  options = cli.read<Options>("protoplan") catch e { return cli.report(e) }
  run(options) catch failure {
    return io.report(failure.exit_code, "protoplan: {system.unquoted_line(failure.message)}")
  }

  0
}
