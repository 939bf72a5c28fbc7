import ./helpers { listing }
import ./planner

fn report_of(deadline: Int, lines: Str) -> Text {
  text(planner.solve(listing(deadline, lines), 1_000_000))
}

test "each prototype has its variant, and its tests with their days" {
  expect report_of(9, """
    test: Fire; days: 1; accepts: anything; build: door = glass; leaves: destroyed
    test: Slam; days: 5; leaves: worn, dented; build: door = glass or wood
    test: Noise; days: 2; samples: 2
    """)
    == """
      Build 2 prototypes. No plan has fewer. Testing ends on day 8 of 9.

      P1: door = steel
        days 1-2  Noise  sample 1 of 2

      P2: door = glass
        days 1-2  Noise  sample 2 of 2
        days 3-7  Slam   leaves it worn, dented
        day 8     Fire   destroys it

      Why each additional prototype is needed
        P2 is needed for 'Noise', which can't go on
          P1: its 2 samples have to be different units

      Why no plan has fewer than 2
        2 units for 'Noise'

      """
}

expect report_of(9, "") == "There are no tests, so build nothing.\n"
expect labels([0, 1, 2, 4, 5, 7]) == "P1-P3, P5, P6, P8"

test "a plan that may not be the smallest says so" {
  program = listing(9, """
    test: A; days: 1; build: door = steel or glass
    test: B; days: 1; build: door = glass or wood
    test: C; days: 1; build: door = wood or steel
    """)

  expect text(planner.solve(program, 0))
    .starts_with("Build 2 prototypes. Fewer may be possible, but not fewer than 1.")
}
