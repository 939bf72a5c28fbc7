import ./draw
import ./helpers { listing }
import ./model

fn bound_of(deadline: Int, lines: Str) -> Int {
  lower_bound(Problem(listing(deadline, lines))).units()
}

test "the bound is never above the model's count" {
  set_time_limit(120s)
  for program in draw.programs(1000) {
    fewest = model.fewest_units(program) else continue
    expect lower_bound(Problem(program)).units() <= fewest
  }
}

test "the samples of tests that can't share a unit add up" {
  expect bound_of(9, """
    test: Fire; days: 1; samples: 2; leaves: destroyed
    test: Crush; days: 1; samples: 3; leaves: destroyed
    test: Noise; days: 1; samples: 4
    """)
    == 5
}

test "the time for each build is rounded up separately" {
  expect bound_of(9, """
    test: A; days: 4; samples: 2; build: door = steel
    test: B; days: 2; build: door = steel
    test: C; days: 4; build: door = glass
    test: D; days: 3; build: door = glass
    test: E; days: 3; build: door = glass
    """)
    == 4
}

test "a job isn't counted both alone and with others" {
  expect bound_of(9, "test: A; days: 9; test: B; days: 5; test: C; days: 4") == 2
}
