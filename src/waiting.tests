import ./helpers { expect_complete }
import ./model
import ./program { Program, Rig, Test }
import ./reasons { reasons }
import ./rig_facts
import ./rig_model
import ./rig_search { rig_search }

const plenty = 100_000_000

test "however bad a timetable is, once it's settled its reasons are true and nothing waits idly" {
  set_time_limit(120s)
  var about_one = 0, about_all = 0, several_rigs = 0
  for seed, program in rig_model.programs(6000) {
    problem = Problem(program) catch _ { continue }
    (lab, all) = (Lab(problem), problem.all_jobs())
    unit_count = max(problem.samples(all) - seed % 4, 1)
    :found(schedules) = rig_search(problem, lab, all, unit_count, plenty) else continue
    var timetable = Timetable(lab, schedules)
    settle(problem, lab, edit timetable, plenty)
    expect_complete(problem, timetable.schedules, unit_count)
    units = timetable.schedules.map(schedule => {
      schedule.runs.map(run => (problem.jobs[run.job].tests[run.step], run.start + 1))
    })

    found = reasons(problem, lab, timetable, false, plenty) else panic("the ticks are plenty")
    rig_facts.expect_no_needless_waiting(program, units)
    rig_facts.expect_true_reasons(program, units, found)
    for reason in found.filter(rig_facts.mentions_waiting) {
      if reason.job_name is none { about_all += 1 } else { about_one += 1 }
      several_rigs += Int(reason.objections.any(said => said.text.contains("shaker and chamber")))
    }
  }

  expect about_one >= 50 and min(about_all, several_rigs) >= 5
}

test "waiting is only blamed once it's known that no order gets round it" {
  tests = ["A", "B"].map(name => Test { name, days: 1, uses: ["chamber"] })
  problem = Problem(Program { deadline: 2, rigs: [Rig { name: "chamber", places: 1 }], tests })
  lab = Lab(problem)
  :found(schedules) = rig_search(problem, lab, [0, 1], 2, plenty) else panic("each gets a day")
  var timetable = Timetable(lab, schedules)
  settle(problem, lab, edit timetable, 0)
  expect reasons(problem, lab, timetable, false, 0) is none
  settle(problem, lab, edit timetable, plenty)
  expect timetable.units() == [[0, 1]]
}

fn mergeable_pairs(problem: Problem, schedules: [Schedule]) -> Int {
  schedules.sum(ours => schedules.count(theirs => problem.can_join(ours.jobs, theirs.jobs)))
}

test "handing samples over leaves a sound plan, with fewer units that only the rigs keep apart" {
  set_time_limit(120s)
  var changed = 0
  for seed, drawn in model.programs(500) {
    problem = Problem(
      rig_model.with_rigs(Program { ..drawn, deadline: drawn.deadline + 4 }, seed)
    ) catch _ {
      continue
    }

    (lab, all) = (Lab(problem), problem.all_jobs())
    unit_count = max(problem.samples(all) - 1 - seed % 4, 1)
    :found(schedules) = rig_search(problem, lab, all, unit_count, 100_000) else continue
    var timetable = Timetable(lab, schedules)
    firm_up(problem, lab, edit timetable, plenty)
    expect_complete(problem, timetable.schedules, schedules.size)
    if timetable.units().sorted() == schedules.map(schedule => schedule.jobs).sorted() { continue }
    expect mergeable_pairs(problem, timetable.schedules) < mergeable_pairs(problem, schedules)
    changed += 1
  }

  expect changed >= 20
}
