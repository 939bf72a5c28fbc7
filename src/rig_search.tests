import ./draw
import ./helpers { expect_complete, plenty }
import ./model
import ./program { Program, Rig, Test }
import ./rig_model

test "the search succeeds on as few units as the model needs, and rules out one fewer" {
  set_time_limit(120s)
  var raised = 0, ruled_out = 0
  for program in draw.rig_programs(3000) {
    problem = Problem(program) catch _ { continue }
    (lab, all) = (Lab(problem), problem.all_jobs())
    without_rigs = model.fewest_units(program)
    count = rig_model.fewest_units(program) else {
      expect rig_search(problem, lab, all, problem.samples(all), plenty) == :impossible
      ruled_out += Int(without_rigs is not none)
      continue
    }

    for unit_count in count..=problem.samples(all) {
      :found(schedules) = rig_search(problem, lab, all, unit_count, plenty) else panic("no plan")
      expect_complete(problem, schedules, unit_count)
    }

    expect rig_search(problem, lab, all, count - 1, plenty) == :impossible
    raised += Int(without_rigs != count)
  }

  expect min(raised, ruled_out) >= 40
}

test "it takes no ticks to see that 21 tests of over half the time need 21 places" {
  tests = List.filled_by(21, i => Test { name: "T{i}", days: 51 + i, uses: ["chamber"] })
  places = each(20, 21)
  problem = Problem(Program { deadline: 100, rigs: [Rig { name: "chamber", places }], tests })
  expect (rig_search(problem, Lab(problem), problem.all_jobs(), 21, 0) == :impossible)
    == (places == 20)
}

test "running out of ticks isn't mistaken for there being no timetable" {
  ticks = each(0, 300, 1000)
  for seed in 0..100 {
    problem = Problem(draw.small_rig_program(seed)) catch _ { continue }
    (lab, all) = (Lab(problem), problem.all_jobs())
    hurried = rig_search(problem, lab, all, 3, ticks)
    expect hurried == :gave_up or hurried == rig_search(problem, lab, all, 3, plenty)
  }
}
