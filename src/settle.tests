import ./draw
import ./effort { allowance_for_transfers }
import ./facts
import ./helpers { dated_tests, expect_complete, listing, plenty, possible_units }
import ./program { Program, Rig, Test }
import ./reason_facts
import ./reasons { reasons }
import ./rig_facts
import ./rig_search { rig_search }

test "a unit that has no reason is emptied into earlier ones" {
  problem = Problem(listing(2, "test: A; days: 1; test: B; days: 1; test: C; days: 1"))
  expect settle_units(problem, [[0], [1], [2]]) == [[0, 1], [2]]
}

test "a treatment and the test that needs it move to an earlier unit together" {
  tests =
    "test: Energy; days: 7; test: Slam; days: 3; leaves: worn; test: Hinge; days: 2; needs: worn"
  expect settle_units(Problem(listing(12, tests)), [[0], [1, 2]]) == [[0, 1, 2]]
  expect settle_units(Problem(listing(11, tests)), [[0], [1, 2]]) == [[0], [1, 2]]
}

test "whichever two units are settled, they become one just when the model says that they can" {
  set_time_limit(120s)
  var moved_together = 0
  for program in draw.programs(40) {
    problem = Problem(program) catch _ { continue }
    units = possible_units(problem)
    for ours in units {
      for theirs in units {
        can_share = not ours.any(job => theirs.has(job))
          and facts.can_share_a_unit(program, problem.tests(ours + theirs))
        expect settle_units(problem, [theirs, ours]).size == if can_share { 1 } else { 2 }
        has_a_stuck_job = ours.any(job => first_taker(problem, [theirs], [job]) is none)
        moved_together += Int(can_share and has_a_stuck_job)
      }
    }
  }

  expect moved_together >= 10
}

test "whichever job meets whichever unit, it's taken just when the model says that it can be" {
  set_time_limit(120s)
  for program in draw.programs(200) + List.filled_by(50, draw.tangled_program) {
    problem = Problem(program) catch _ { continue }
    for unit in possible_units(problem) {
      for job, wanted in problem.jobs {
        // No job of one sample is ever offered to its own unit.
        if wanted.samples == 1 and unit.has(job) { continue }
        expect (first_taker(problem, [unit], [job]) is not none)
          == facts.can_share_a_unit(program, wanted.tests + problem.tests(unit))
      }
    }
  }
}

test "however bad a timetable is, once it's settled its reasons are true and nothing waits idly" {
  set_time_limit(120s)
  var about_one = 0, about_all = 0, several_rigs = 0
  for seed, program in draw.rig_programs(6000) {
    problem = Problem(program) catch _ { continue }
    (lab, all) = (Lab(problem), problem.all_jobs())
    unit_count = max(problem.samples(all) - seed % 4, 1)
    :found(schedules) = rig_search(problem, lab, all, unit_count, plenty) else continue
    var timetable = Timetable(lab, schedules)
    settle_timetable(problem, lab, edit timetable, allowance_for_transfers(problem, plenty))
    expect_complete(problem, timetable.schedules, unit_count)
    units = dated_tests(problem, timetable.schedules)
    found = reasons(problem, lab, timetable, false, allowance_for_transfers(problem, plenty))
      else panic("the ticks are plenty")
    rig_facts.expect_no_needless_waiting(program, units)
    reason_facts.expect_true_reasons(program, units, found)
    for reason in found.filter(reason_facts.mentions_waiting) {
      if reason.job_name is none { about_all += 1 } else { about_one += 1 }
      several_rigs += Int(reason.objections.any(said => said.text.contains("shaker and chamber")))
    }
  }

  expect about_one >= 50 and min(about_all, several_rigs) >= 5
}

test "waiting is only blamed once it's known that no order gets round it" {
  tests = ["A", "B"].map(name => Test { name, days: 1, uses: ["chamber"] })
  problem = Problem(Program { deadline: 2, rigs: [Rig { name: "chamber", places: 1 }], tests })
  lab = Lab(problem)
  :found(schedules) = rig_search(problem, lab, [0, 1], 2, plenty) else panic("each gets a day")
  var timetable = Timetable(lab, schedules)
  settle_timetable(problem, lab, edit timetable, allowance_for_transfers(problem, 0))
  expect reasons(problem, lab, timetable, false, allowance_for_transfers(problem, 0)) is none
  settle_timetable(problem, lab, edit timetable, allowance_for_transfers(problem, plenty))
  expect timetable.units() == [[0, 1]]
}

fn mergeable_pairs(problem: Problem, schedules: [Schedule]) -> Int {
  schedules.sum(ours => schedules.count(theirs => problem.can_join(ours.jobs, theirs.jobs)))
}

test "handing samples over leaves a sound plan, with fewer units that only the rigs keep apart" {
  set_time_limit(120s)
  var changed = 0
  for seed, drawn in draw.programs(500) {
    problem = Problem(
      draw.with_rigs(Program { ..drawn, deadline: drawn.deadline + 4 }, seed)
    ) catch _ {
      continue
    }

    (lab, all) = (Lab(problem), problem.all_jobs())
    unit_count = max(problem.samples(all) - 1 - seed % 4, 1)
    :found(schedules) = rig_search(problem, lab, all, unit_count, 100_000) else continue
    var timetable = Timetable(lab, schedules)
    share_samples(problem, lab, edit timetable, allowance_for_transfers(problem, plenty))
    expect_complete(problem, timetable.schedules, schedules.size)
    if timetable.units().sorted() == schedules.map(schedule => schedule.jobs).sorted() { continue }
    expect mergeable_pairs(problem, timetable.schedules) < mergeable_pairs(problem, schedules)
    changed += 1
  }

  expect changed >= 20
}
