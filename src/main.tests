// Tests of giving up, and of what's tried before it does. They call `solve`, so that each can
// choose how many ticks the searches get. The tests that run the whole command are in command/, by
// topic.
import server/scenarios
import ./helpers { listing }

// For the tests in command/, which can't name `main`. It runs on a simulated machine.
pub fn with_tool(scene: fn()) { scenarios.run(main, autostart: false, scene) }

test "a search that gives up exits with 4" {
  hinge = "test: Hinge; days: 1; needs: worn"
  slam = "test: Slam; days: 9; leaves: worn; samples:"
  expect solve(listing(9, "{hinge}; {slam} 8"), 0) fails Failure { exit_code: 4, .. }

  // It doesn't give up on eight samples that have no plan.
  expect solve(listing(9, "{hinge}; {slam} 7"), 0) fails Failure { exit_code: 1, .. }

  // With no treatment at all, it takes no search to see that there's no plan.
  expect solve(listing(9, hinge), 0) fails Failure { exit_code: 1, .. }
}

test "with rigs, it gives up sooner than guess, but never on eight samples" {
  // One test has a chamber until day 5, so 'Slam' can't follow 'Energy' on a unit.
  tests = """
    rig chamber: 1; test: Age; days: 5; uses: chamber; leaves: wet; test: Look; days: 5; needs: wet
    test: Energy; days: 5; uses: chamber; test: Slam; days: 4; leaves: worn
    rig shelf: 5; test: Store; days: 10; uses: shelf; samples:
    """

  expect solve(listing(10, "{tests} 4"), 10).minimum.units == 7
  expect solve(listing(10, "{tests} 5"), 1_000_000_000).minimum.units == 8
  expect solve(listing(10, "{tests} 5"), 10) fails Failure {
    exit_code: 4,
    message: "a plan was found, but not whether the rigs call for all of its prototypes; try a higher --effort",
    ..,
  }
}

test "an overbooked rig is reported even if no plan was found without it" {
  tests =
    "test: Hinge; days: 1; needs: worn; uses: oven; test: Slam; days: 9; leaves: worn; uses: oven"
  expect solve(listing(9, "rig oven: 1; {tests}"), 0) fails Failure {
    exit_code: 1,
    is_about_rigs: true,
    ..,
  }
}

// One-day checks, numbered from `first` to `last`, of which every tenth may use another rig.
fn checks(first: Int, last: Int, tenth_rig: Str) -> Text {
  var lines = ""
  for number in first..=last {
    rig = if number % 10 == 0 { tenth_rig } else { "bench" }
    lines.add("test: Check {number}\ndays: 1\nuses: {rig}\n")
  }

  lines
}

test "two tests that a rig rules out have no plan, among any number of checks" {
  set_time_limit(120s)
  start = "deadline: 30 days\nconditions: aged\nrig chamber: 1\nrig bench: 10\n"
  pair = "test: Age\ndays: 21\nsamples: 2\nleaves: aged\n"
    + "test: Energy\ndays: 5\nsamples: 2\nneeds: aged\nuses: chamber\n"
  series = "test: Before\ndays: 1\nsamples: 2\ntest: Age\ndays: 20\nsamples: 2\nleaves: aged\n"
    + "test: After\ndays: 5\nsamples: 2\nneeds: aged\nuses: chamber\nsame unit: Before, Age, After\n"
  for tests in [
    pair,
    pair + checks(1, 20, "bench"),
    checks(1, 49, "chamber") + pair + checks(50, 98, "chamber"),
    series + checks(1, 40, "chamber"),
  ] {
    expect solve(parse.parse(start + tests), ticks_per_effort / 10) fails Failure {
      exit_code: 1,
      message: "no plan exists: waiting for chamber would run past the deadline in every timetable",
      ..,
    }
  }
}

test "two easy tests don't make it give up on six that get a plan" {
  set_time_limit(120s)
  lines = """
    deadline: 30; conditions: fitted, worn, soaked, aged; rig chamber: 5
    test: Fit;    days: 2;  samples: 8; uses: chamber; leaves: fitted
    test: Cycle;  days: 20; samples: 8; needs: fitted; leaves: worn
    test: Energy; days: 3;  samples: 8; uses: chamber; needs: fitted, worn
    test: Soak;   days: 5;  samples: 5; uses: chamber; leaves: soaked
    test: Age;    days: 14; samples: 5; needs: soaked; leaves: aged
    test: Cool;   days: 4;  samples: 5; uses: chamber; needs: soaked, aged
    test: Noise;  days: 7;  samples: 5
    test: Wiring; days: 6;  samples: 5
    """

  program = parse.parse(lines.replace(";", "\n"))
  expect solve(program, ticks_per_effort).plan.prototypes.size <= 18
}
