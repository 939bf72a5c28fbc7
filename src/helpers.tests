import ./fit { Problem }
import ./parse
import ./program { Program }
import ./search { Units }

// Reads a program that's written compactly, with semicolons between its lines. It has one option
// and three conditions to use.
pub fn listing(deadline: Int, lines: Str) -> Program {
  start = "deadline: {deadline}\noption door: steel, glass, wood\nconditions: worn, wet, dented\n"
  parse.parse(start + lines.replace(";", "\n"))
}

// Every set of jobs that fits on one unit, in its order.
pub fn possible_units(problem: Problem) -> Units {
  var sets: Units = [[]]
  for job in problem.all_jobs() { sets.append(sets.map(jobs => jobs + [job])) }
  sets[1..].filter(jobs => problem.fit(jobs) is :in_order(_)).map(jobs => problem.in_order(jobs))
}
