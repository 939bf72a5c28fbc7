import ./helpers { listing }

test "a series becomes one job, which needs only what it doesn't bring about itself" {
  program = listing(9, """
    test: After; days: 1; samples: 2; needs: worn, wet; build: door = glass or wood; leaves: destroyed
    test: Slam; days: 5; samples: 2; needs: wet; accepts: dented; build: door = steel or glass; leaves: worn
    same unit: Slam, After
    """)

  expect jobs_of(program) == [
    Job {
      tests: program.tests.reversed(),
      days: 6,
      samples: 2,
      values: [BitSet.of([1])],
      needs: BitSet.of([1]),
      refuses: BitSet.of([0, 2]),
      leaves: BitSet.of([0]),
      ends_in: BitSet.of([0, 1]),
      is_destructive: true,
    },
  ]
}

fn objection(first: Str, second: Str) -> Text {
  program = listing(5, "test: A; {first}; test: B; {second}; same unit: A, B")
  _ = jobs_of(program) catch e {
    return e.reason.trim_prefix("'B' can't follow the tests before it on its 'same unit:' line: ")
  }

  "none"
}

test "a series that contradicts itself is impossible" {
  expect objection("days: 1; leaves: destroyed", "days: 1") == "'A' destroys the unit"
  expect objection("days: 1; leaves: wet", "days: 1")
    == "'A' leaves the unit wet, which 'B' doesn't accept"
  expect objection("days: 1; needs: wet", "days: 1")
    == "'A' needs the unit wet, which 'B' doesn't accept"
  expect objection("days: 1; build: door = wood", "days: 1; build: door = steel")
    == "no door suits them all"
}

test "a job may end on the deadline, but not after it" {
  expect objection("days: 2", "days: 3") == "none"
  expect objection("days: 3", "days: 3")
    == "the series from 'A' takes 6 days, and the deadline is day 5"
}
