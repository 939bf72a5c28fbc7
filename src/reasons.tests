import ./draw
import ./facts
import ./helpers { dated_tests, listing, plenty, possible_units }
import ./model
import ./planner
import ./reason_facts { expect_true_reasons }
import ./repack { repack }
import ./rig_facts
import ./settle { settle_units }
import ./timetable { Schedule }

// What stops the last of these tests from joining all the others on one unit.
fn objection(details: [Str]) -> Text {
  lines = List.filled_by(details.size, i => "test: T{i}; days: 1; {details[i]}")
  problem = Problem(listing(3, lines.join(";")))
  last = details.size - 1
  kind = obstacle(problem, problem.all_jobs()[..last], last) else return "nothing"
  describe(problem, last, kind)
}

test "each obstacle is put into words" {
  expect objection(["", ""]) == "nothing"
  expect objection([
    "build: door = steel or glass",
    "build: door = glass or wood",
    "build: door = wood",
  ]) == "it needs door = wood, and the tests there need door = glass"
  expect objection(["leaves: destroyed", "leaves: destroyed"])
    == "it destroys the unit, and so does the last test there"
  expect objection(["leaves: wet", "leaves: destroyed"])
    == "'T0' leaves the unit wet, which 'T1' doesn't accept, and 'T1' destroys the unit"
  expect objection(["", "", "", ""]) == "its 1 day would run past the deadline"
  expect objection(["", "needs: worn"]) == "nothing"
  expect objection(["accepts: worn; leaves: worn, destroyed", "needs: worn"]) == "nothing"
  expect objection([
    "leaves: worn; accepts: wet",
    "leaves: wet; accepts: dented",
    "leaves: dented; accepts: worn",
  ]) == "in every order, some test would get the unit in the wrong condition"
}

test "the model agrees that no earlier unit can take what's named, however bad the plan" {
  set_time_limit(120s)
  var about_all = 0
  for program in draw.programs(500) {
    if model.fewest_units(program) is none { continue }
    problem = Problem(program)
    first =
      repack(problem, [], problem.samples(problem.all_jobs()), 1_000_000) else panic("no plan")
    units = settle_units(problem, first.reversed())
    lab = Lab(problem)
    timetable = Timetable(lab, units.map(unit => Schedule.without_waiting(problem, unit)))
    found = reasons(problem, lab, timetable, false, Allowance { each: 0, left: 0 })
      else panic("no rig is used")
    schedules = units.map(unit => problem.tests(problem.in_order(unit)))
    expect_true_reasons(program, dated_tests(problem, timetable.schedules), found)
    for reason in found {
      job = units[reason.unit].first_where(
        job => reason.job_name == problem.jobs[job].name()
      ) else {
        about_all += 1
        continue
      }

      for theirs in schedules[..reason.unit] {
        expect not model.can_share_a_unit(program, theirs + problem.jobs[job].tests)
      }
    }
  }

  expect about_all >= 10
}

test "whichever job meets whichever unit, the cause that's given is true" {
  set_time_limit(120s)
  var orderless = 0
  for program in draw.programs(200) + List.filled_by(50, draw.tangled_program) {
    problem = Problem(program) catch _ { continue }
    for unit in possible_units(problem) {
      tests = problem.tests(unit)
      for job, wanted in problem.jobs {
        // No job of one sample is ever offered to its own unit.
        if wanted.samples == 1 and unit.has(job) { continue }
        causes = facts.objections(program, wanted.tests, tests)
        match obstacle(problem, unit, job) {
          some(kind) => {
            expect causes.has(describe(problem, job, kind))
            orderless += Int(kind is :no_order)
          }
          none => expect causes.is_empty()
        }
      }
    }
  }

  expect orderless >= 10  // This is the rarest cause.
}

test "a solution's reasons are true of its prototypes, and none is just a missing treatment" {
  set_time_limit(120s)
  ticks = each(0, plenty)
  for program in draw.programs(300) {
    solution = planner.solve(program, ticks) catch _ { continue }
    expect_true_reasons(program, rig_facts.dated(solution.plan), solution.reasons)
  }
}
