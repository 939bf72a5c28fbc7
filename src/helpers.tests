import ./fit { Problem }
import ./model
import ./parse
import ./program { Program }
import ./reason_facts
import ./rig_facts { Dated }
import ./rig_model { Calendar }
import ./search { Units }
import ./solution { Solution }
import ./timetable { Schedule }

// No search of a small program gives up with this many ticks.
pub const plenty = 100_000_000

// Reads a program that's written compactly, with semicolons between its lines. It has one option
// and three conditions to use.
pub fn listing(deadline: Int, lines: Str) -> Program {
  start = "deadline: {deadline}\noption door: steel, glass, wood\nconditions: worn, wet, dented\n"
  parse.parse(start + lines.replace(";", "\n"))
}

// Every set of jobs that fits on one unit, in its order.
pub fn possible_units(problem: Problem) -> Units {
  var sets: Units = [[]]
  for job in problem.all_jobs() { sets.append(sets.map(jobs => jobs + [job])) }
  sets[1..].filter(jobs => problem.fit(jobs) is :in_order(_)).map(jobs => problem.in_order(jobs))
}

// The schedules as the facts take them.
pub fn dated_tests(problem: Problem, schedules: [Schedule]) -> List<Dated> {
  schedules.map(schedule => {
    schedule.runs.map(run => (problem.jobs[run.job].tests[run.step], run.start + 1))
  })
}

// The model allows each schedule's order and days, and they all fit into the calendar.
pub fn expect_sound(problem: Problem, calendar: Calendar, schedules: [Schedule]) {
  program = problem.program
  var booked = copy calendar
  for schedule in schedules {
    tests = schedule.runs.map(run => problem.jobs[run.job].tests[run.step])
    expect schedule.order().sorted() == schedule.jobs.sorted()
    expect model.orders(Program { ..program, tests }).has(tests)
    var ready = 0
    for at, run in schedule.runs {
      expect ready <= run.start <= program.deadline - tests[at].days
      booked = rig_model.with_booking(program, booked, tests[at], run.start + 1)
      ready = run.start + tests[at].days
    }
  }

  expect rig_model.has_room(program, booked)
}

// The schedules are also a whole plan, on no more than so many units.
pub fn expect_complete(problem: Problem, schedules: [Schedule], unit_count: Int) {
  expect_sound(problem, rig_model.empty_calendar(problem.program), schedules)
  expect schedules.size <= unit_count
  for at, job in problem.jobs {
    expect schedules.count(schedule => schedule.jobs.has(at)) == job.samples
  }
}

// All that's said of a plan with rigs is true, and it keeps the rules that the check doesn't cover.
pub fn expect_a_proper_plan(solution: Solution) {
  (program, units) = (solution.plan.program, rig_facts.dated(solution.plan))
  rig_facts.expect_no_needless_waiting(program, units)
  rig_facts.expect_lowest_places(solution.plan)
  rig_facts.expect_first_booked_first(solution.plan)
  reason_facts.expect_true_reasons(program, units, solution.reasons)
}
