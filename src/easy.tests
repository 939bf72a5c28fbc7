import random
import ./draw
import ./helpers { expect_a_proper_plan }
import ./planner
import ./program { Test }

test "adding easy tests to a program costs at most their own units, and never its plan" {
  set_time_limit(120s)
  ticks = 1_000_000
  var plans = 0
  for seed in 0..200 {
    var rng = random.new(seed)
    rest = draw.chains(edit rng)
    whole = draw.with_easy_tests(rest, edit rng)
    alone = planner.solve(rest, ticks) catch _ { continue }
    solution = planner.solve(whole, ticks)
    added = whole.tests.sum(run => run.samples) - rest.tests.sum(run => run.samples)
    expect solution.plan.prototypes.size <= alone.plan.prototypes.size + added
    expect_a_proper_plan(solution)
    plans += 1
  }

  expect plans >= 100
}

test "a long easy test gets a unit with a reason, even on rigs that are too full to search" {
  set_time_limit(120s)
  ticks = 1_000_000
  var plans = 0
  for seed in 0..200 {
    var rng = random.new(seed)
    rest = draw.crowded(edit rng)
    _ = planner.solve(rest, ticks) catch _ { continue }
    store = Test { name: "Store", days: rest.deadline / 4, samples: rng.between(1, 3) }
    expect planner.solve(Program { ..rest, tests: rest.tests + [store] }, ticks) succeeds
    plans += 1
  }

  expect plans >= 50
}
