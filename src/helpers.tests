import ./parse
import ./program { Program }

// Reads a program that's written compactly, with semicolons between its lines. It has one option
// and three conditions to use.
pub fn listing(deadline: Int, lines: Str) -> Program {
  start = "deadline: {deadline}\noption door: steel, glass, wood\nconditions: worn, wet, dented\n"
  parse.parse(start + lines.replace(";", "\n"))
}
