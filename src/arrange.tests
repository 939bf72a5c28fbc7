import random
import ./draw
import ./helpers { expect_sound, possible_units }
import ./lab { Step }
import ./program { Program, Rig, Test }
import ./rig_model { Calendar }

// Books some days in each rig, as other units might have.
fn some_bookings(problem: Problem, lab: Lab, seed: Int) -> (Load, Calendar) {
  program = problem.program
  var rng = random.new(seed), load = Load(lab), calendar = rig_model.empty_calendar(program)
  for _ in 0..6 {
    job = rng.below(problem.jobs.size)
    start = load.earliest(lab, lab.steps[job][0], rng.below(lab.deadline)) else continue
    load.book(lab.steps[job][0], start)
    calendar = rig_model.with_booking(program, calendar, problem.jobs[job].tests[0], start + 1)
  }

  (load, calendar)
}

test "a unit is arranged around other bookings just when the model can do it" {
  set_time_limit(120s)
  var found = 0, impossible = 0, by_a_few = 0
  for seed, drawn in draw.programs(100) {
    problem = Problem(draw.with_rigs(drawn, seed)) catch _ { continue }
    lab = Lab(problem)
    (load, calendar) = some_bookings(problem, lab, seed)
    for unit in possible_units(problem) {
      var ticks = 1_000_000, ticks_for_a_few = 1_000_000
      is_stuck = is_stuck_on_a_few(problem, lab, load, unit, edit ticks_for_a_few)
      by_a_few += Int(is_stuck)
      if arrange(problem, lab, load, unit.reversed(), edit ticks) is :found(schedule) {
        expect schedule.jobs.sorted() == unit.sorted() and not is_stuck
        expect_sound(problem, calendar, [schedule])
        found += Int(unit.size > 2)
      } else {
        expect ticks >= 0
        expect not rig_model.can_be_fitted_in(problem.program, calendar, problem.tests(unit))
        impossible += Int(unit.size > 2)
      }
    }
  }

  expect min(min(found, impossible), by_a_few) >= 50
}

test "running out of ticks isn't mistaken for there being no order" {
  problem = Problem(draw.with_rigs(Program { ..draw.small_program(0), deadline: 99 }, 0))
  lab = Lab(problem)
  limit = each(0, 30, 100)
  for unit in possible_units(problem) {
    var ticks = limit, allowance = Allowance { each: limit, left: limit }
    expect arrange(problem, lab, Load(lab), unit, edit ticks) is not :impossible
    expect arrange_with_care(problem, lab, Load(lab), unit, edit allowance) is not :impossible
  }
}

test "two tests that need the same days are found among 30 that don't matter" {
  others = List.filled_by(30, i => Test { name: "T{i}", days: 1 + i })
  rivals = ["oven", "crane"].map(rig => Test { name: rig, days: 5, uses: [rig] })
  rigs = ["oven", "crane"].map(name => Rig { name, places: 1 })
  problem = Problem(Program { deadline: 1000, rigs, tests: others + rivals })
  lab = Lab(problem)
  var load = Load(lab)
  load.book(Step { days: 991, rigs: [0, 1] }, 0)
  var allowance = Allowance { each: 100_000, left: 1 }
  expect arrange_with_care(problem, lab, load, problem.all_jobs(), edit allowance) == :impossible

  // That took more than a glance, and used up what was left.
  expect arrange_with_care(problem, lab, load, problem.all_jobs(), edit allowance) == :gave_up
}
