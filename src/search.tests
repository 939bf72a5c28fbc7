import ./draw
import ./helpers { listing, plenty }
import ./model

test "the search succeeds on as few units as the model needs, and rules out one fewer" {
  set_time_limit(120s)
  for program in draw.programs(400) {
    fewest = model.fewest_units(program)
    problem = Problem(program) catch _ {
      expect fewest is none
      continue
    }

    all = problem.all_jobs()
    if fewest is some(count) {
      expect search(problem, all, count, plenty) is :found(units)
        and units.all(unit => problem.fit(unit) is :in_order(_))
      expect search(problem, all, count - 1, plenty) == :impossible
    } else {
      expect search(problem, all, problem.samples(all), plenty) == :impossible
    }
  }
}

test "a job that isn't required is only used to prepare a unit" {
  problem = Problem(listing(9, """
    test: Noise; days: 1
    test: Slam; days: 1; samples: 2; leaves: worn
    test: Hinge; days: 1; needs: worn
    """))

  expect search(problem, [2], 3, plenty) == :found([[2, 1]])
}

test "running out of ticks isn't mistaken for there being no way" {
  problem = Problem(listing(9, "test: A; days: 1; test: B; days: 1"))
  expect search(problem, [0, 1], 1, 1) == :gave_up
}
