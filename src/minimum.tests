import ./bound { lower_bound }
import ./helpers { listing }

fn argument(deadline: Int, lines: Str) -> List<Text> {
  problem = Problem(listing(deadline, lines))
  by_counting(problem, lower_bound(problem)).argument
}

test "the argument lists each group, and why they can't share" {
  expect argument(9, """
    test: A; days: 4; build: door = steel or wood
    test: B; days: 3; build: door = steel or wood
    test: C; days: 3; build: door = wood
    test: Fire; days: 1; build: door = glass; leaves: destroyed
    test: Crush; days: 1; build: door = glass; leaves: destroyed
    """)
    == [
      "2 units for the tests that need door = steel or wood, which take 10 days in all",
      "1 unit for 'Fire'",
      "1 unit for 'Crush'",
      "No unit can serve two of those lines, because their tests need different builds, or both destroy it.",
    ]
}

test "time alone can be the argument" {
  expect argument(2, "test: A; days: 1; test: B; days: 1; test: C; days: 1")
    == ["2 units for the tests, which take 3 days in all"]
}
