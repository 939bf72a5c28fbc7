import random
import ./helpers { expect_sound, possible_units }
import ./model
import ./program { Program }
import ./rig_model { Calendar }

// Books some days in each rig, as other units might have.
fn some_bookings(problem: Problem, lab: Lab, seed: Int) -> (Load, Calendar) {
  program = problem.program
  var rng = random.new(seed), load = Load(lab), calendar = rig_model.empty_calendar(program)
  for _ in 0..6 {
    job = rng.below(problem.jobs.size)
    start = load.earliest(lab, lab.steps[job][0], rng.below(lab.deadline)) else continue
    load.book(lab.steps[job][0], start)
    calendar = rig_model.with_booking(program, calendar, problem.jobs[job].tests[0], start + 1)
  }

  (load, calendar)
}

test "a unit is arranged around other bookings just when the model can do it" {
  set_time_limit(120s)
  var found = 0, impossible = 0
  for seed, drawn in model.programs(100) {
    problem = Problem(rig_model.with_rigs(drawn, seed)) catch _ { continue }
    lab = Lab(problem)
    (load, calendar) = some_bookings(problem, lab, seed)
    for unit in possible_units(problem) {
      var steps = 1_000_000
      if arrange(problem, lab, load, unit.reversed(), edit steps) is :found(schedule) {
        expect schedule.jobs.sorted() == unit.sorted()
        expect_sound(problem, calendar, [schedule])
        found += Int(unit.size > 2)
      } else {
        expect steps >= 0
        expect not rig_model.can_be_fitted_in(problem.program, calendar, problem.tests(unit))
        impossible += Int(unit.size > 2)
      }
    }
  }

  expect min(found, impossible) >= 50
}

test "running out of steps isn't mistaken for there being no order" {
  problem = Problem(rig_model.with_rigs(Program { ..model.small_program(0), deadline: 99 }, 0))
  lab = Lab(problem)
  limit = each(0, 30, 100)
  for unit in possible_units(problem) {
    var steps = limit
    expect arrange(problem, lab, Load(lab), unit, edit steps) is not :impossible
  }
}
