// These tests run the real main on a simulated machine.
import shlex
import server/scenarios { CommandResult, run_command, start_command, write_file }
import ./draw
import ./helpers { listing }
import ./model
import ./writer

const one_test = "deadline: 5\ntest: Noise\ndays: 2\n"
const one_test_plan = """
  Build 1 prototype. No plan has fewer. Testing ends on day 2 of 5.

  P1
    days 1-2  Noise

  """

const small_example: [u8] = embed "../examples/small.txt"
const small_plan: [u8] = embed "../examples/small.out"
const rigs_example: [u8] = embed "../examples/rigs.txt"
const rigs_plan: [u8] = embed "../examples/rigs.out"
const fridge_example: [u8] = embed "../examples/fridge.txt"

fn with_tool(scene: fn()) {
  scenarios.run(main, autostart: false, files: [("in", one_test)], scene)
}

fn refusal(exit_code: u8, message: Str) -> CommandResult {
  CommandResult { exit_code, stderr: "protoplan: {message}\n" }
}

test "a program is read from a file or from standard input" with scenarios {
  with_tool(() => {
    expected = CommandResult { stdout: one_test_plan }
    expect run_command("in") == expected
    expect run_command("", input: one_test) == expected
    expect run_command("-", input: one_test) == expected
  })
}

test "the README's examples" with scenarios {
  with_tool(() => {
    write_file("small", small_example)
    write_file("rigs", rigs_example)
    write_file("fridge", fridge_example)
    expect run_command("small") == CommandResult { stdout: small_plan.utf8_lossy() }
    expect run_command("rigs") == CommandResult { stdout: rigs_plan.utf8_lossy() }
    expect run_command("--effort 10 fridge").stdout
      .starts_with("Build 6 prototypes. No plan has fewer.")
  })
}

test "a drawn program's text gets the answer for that program, whole" with scenarios {
  with_tool(() => {
    for seed, drawn in draw.programs(15) {
      program = writer.with_awkward_names(drawn, seed)
      outcome = run_command("", input: writer.written(program, seed))
      solution = planner.solve(program, ticks_per_effort) catch Impossible(e) {
        details = e.details.map(line => "\n  {line}").join("")
        expect outcome == refusal(1, "no plan exists: {e.reason}{details}")
        continue
      }

      expect outcome == CommandResult { stdout: report.text(solution) }
    }
  })
}

test "input that can't be read exits with 2" with scenarios {
  with_tool(() => {
    write_file("latin1", [u8(0xe9)])
    expect run_command("x") == refusal(2, "\"x\": no such file or folder")
    expect run_command("latin1") == refusal(2, "the test program isn't UTF-8 text")
    expect run_command("", input: "") == refusal(2, "there's no line such as 'deadline: 30 days'")
    expect run_command("", input: "\ndeadline: 0")
      == refusal(2, "line 2: 'deadline:' has to be at least 1")
  })
}

test "a page break or a soft line break can't hide that a test is destructive" with scenarios {
  with_tool(() => {
    for line_break in ["\u{b}", "\u{c}"] {
      crush = "test: Crush\ndays: 1\n# Ruins it.{line_break}leaves: destroyed\n"
      expect run_command("", input: "deadline: 9\n{crush}test: Energy\ndays: 2")
        == refusal(2, "line 4: this line has a line break that isn't LF or CR LF")
    }
  })
}

test "'Destroyed' can't pass for a condition that a later test accepts" with scenarios {
  with_tool(() => {
    tests = """
      deadline: 9
      test: Crush
      days: 1
      leaves: Destroyed
      test: Slam
      days: 2
      accepts: anything
      leaves: Worn

      """

    expect run_command("", input: "{tests}conditions: Worn, Destroyed") == refusal(
      2,
      "line 9: 'Destroyed' can't be declared, since it has 'destroyed' in it; "
        + "a destructive test is written 'leaves: destroyed'",
    )
    expect run_command("", input: "{tests}conditions: Worn")
      == refusal(2, "line 4: 'Destroyed' isn't a condition; write it as in 'leaves: destroyed'")
  })
}

test "a unit isn't crushed after it's burnt, whatever comes with 'destroyed'" with scenarios {
  with_tool(() => {
    for name in ["destroyed.", "destroyed # scrap", "gasket Destroyed"] {
      burn = "test: Burn\ndays: 2\nleaves: {name}\n"
      crush = "test: Crush\ndays: 1\naccepts: anything\nleaves: {name}\n"
      expect run_command("", input: "deadline: 30 days\nconditions: worn, {name}\n{burn}{crush}")
        == refusal(
          2,
          "line 2: '{name}' can't be declared, since it has 'destroyed' in it; "
            + "a destructive test is written 'leaves: destroyed'",
        )
      expect run_command("", input: "deadline: 30 days\n{burn}{crush}")
        == refusal(2, "line 4: '{name}' isn't a condition; write it as in 'leaves: destroyed'")
    }
  })
}

test "a test's name may have 'destroyed' in it" with scenarios {
  input = """
    deadline: 30 days
    conditions: worn
    test: Burn
      days: 2
      leaves: destroyed
    test: Crush until destroyed
      days: 1
      accepts: anything
      leaves: destroyed
    """

  stdout = """
    Build 2 prototypes. No plan has fewer. Testing ends on day 2 of 30.

    P1
      days 1-2  Burn  destroys it

    P2
      day 1  Crush until destroyed  destroys it

    Why each additional prototype is needed
      P2 is needed for 'Crush until destroyed', which can't go on
        P1: it destroys the unit, and so does the last test there

    Why no plan has fewer than 2
      1 unit for 'Burn'
      1 unit for 'Crush until destroyed'
      No unit can serve two of those lines, because their tests both destroy it.

    """

  with_tool(() => {
    expect run_command("", input: input) == CommandResult { stdout }
  })
}

fn without_its_treatment(line: Int, condition: Str) -> CommandResult {
  refusal(
    2,
    "line {line}: 'After' needs the unit {condition}, and no earlier test of this series leaves it "
      + "so; list the treatment in the series, or have 'Before' need '{condition}'",
  )
}

test "a series without its treatment is refused, whatever 'Before' accepts" with scenarios {
  with_tool(() => {
    for (accepts, line) in [("accepts: worn\n", 12), ("", 11)] {
      input = "deadline: 20 days\nconditions: worn\ntest: Before\ndays: 1\n{accepts}"
        + "test: Slam\ndays: 5\nleaves: worn\ntest: After\ndays: 1\nneeds: worn\n"
        + "same unit: Before, After\n"
      expect run_command("", input: input) == without_its_treatment(line, "worn")
    }
  })
}

test "a series may start on a prepared unit only if its first test needs one" with scenarios {
  with_tool(() => {
    accepting = """
      deadline: 20 days
      conditions: drilled, worn
      test: Fit probes
        days: 1
        leaves: drilled
      test: Before
        days: 1
        accepts: drilled
      test: Slam
        days: 5
        accepts: drilled
        leaves: worn
      test: After
        days: 1
        needs: drilled, worn
      same unit: Before, Slam, After
      """

    needing = accepting.replace("1\n  accepts: drilled", "1\n  needs: drilled")
    expect run_command("", input: accepting) == without_its_treatment(16, "drilled")
    expect run_command("", input: needing) == CommandResult {
      stdout: """
        Build 1 prototype. No plan has fewer. Testing ends on day 8 of 20.

        P1
          day 1     Fit probes  leaves it drilled
          day 2     Before
          days 3-7  Slam        leaves it worn
          day 8     After

        """,
    }
  })
}

test "a 'Before' that doesn't accept a worn unit isn't given one" with scenarios {
  input = """
    deadline: 30 days
    conditions: worn
    test: Slam
      days: 2
      accepts: worn
      leaves: worn
    test: Before
      days: 1
    test: Endurance
      days: 10
      accepts: worn
      leaves: worn
    test: After
      days: 1
      needs: worn
    same unit: Before, Endurance, After
    """

  stdout = """
    Build 1 prototype. No plan has fewer. Testing ends on day 14 of 30.

    P1
      day 1       Before
      days 2-11   Endurance  leaves it worn
      day 12      After
      days 13-14  Slam       leaves it worn

    """

  with_tool(() => {
    expect run_command("", input: input) == CommandResult { stdout }
  })
}

test "a treatment that could go along with its test isn't blamed for a prototype" with scenarios {
  with_tool(() => {
    tests = """
      conditions: worn, aged
      test: Energy
        days: 7
      test: Slam
        days: 3
        leaves: worn
      test: Hinge
        days: 2

      """

    expect run_command("", input: "deadline: 10 days\n{tests}needs: worn") == CommandResult {
      stdout: """
        Build 2 prototypes. No plan has fewer. Testing ends on day 7 of 10.

        P1
          days 1-7  Energy

        P2
          days 1-3  Slam   leaves it worn
          days 4-5  Hinge

        Why each additional prototype is needed
          P2 is needed for its tests together, which can't all go on
            P1: their 5 days would run past the deadline

        Why no plan has fewer than 2
          2 units for the tests, which take 12 days in all

        """,
    }

    expect run_command("", input: "deadline: 12 days\n{tests}needs: worn").stdout
      .starts_with("Build 1 prototype.")

    heat = "test: Heat\ndays: 2\nneeds: worn\nleaves: aged"
    expect run_command("", input: "deadline: 12 days\n{tests}needs: worn, aged\n{heat}")
      == CommandResult {
        stdout: """
          Build 2 prototypes. No plan has fewer. Testing ends on day 7 of 12.

          P1
            days 1-7  Energy

          P2
            days 1-3  Slam   leaves it worn
            days 4-5  Heat   leaves it aged
            days 6-7  Hinge

          Why each additional prototype is needed
            P2 is needed for its tests together, which can't all go on
              P1: their 7 days would run past the deadline

          Why no plan has fewer than 2
            2 units for the tests, which take 14 days in all

          """,
      }
  })
}

test "a test may have 1,000 samples, and no more" with scenarios {
  with_tool(() => {
    // The test is too long for the deadline, so a count that's accepted gets a quick answer.
    energy = "deadline: 10 days\ntest: Energy\n  days: 11\n  samples:"
    too_many = refusal(2, "line 4: 'samples:' can't be more than 1000")
    expect run_command("", input: "{energy} 1000\n")
      == refusal(1, "no plan exists: 'Energy' takes 11 days, and the deadline is day 10")
    expect run_command("", input: "{energy} 333000000\n") == too_many
    expect run_command("", input: "{energy.replace("11", "7")} 1001\n") == too_many
  })
}

test "a program that has no plan exits with 1" with scenarios {
  with_tool(() => {
    expect run_command("", input: "deadline: 5\ntest: Life\ndays: 6")
      == refusal(1, "no plan exists: 'Life' takes 6 days, and the deadline is day 5")
    crush = "test: Crush\ndays: 1\nleaves: destroyed\ntest: Look\ndays: 1\nsame unit: Crush, Look"
    expect run_command("", input: "deadline: 5\n{crush}") == refusal(
      1,
      "no plan exists: 'Look' can't follow the tests before it on its 'same unit:' line: "
        + "'Crush' destroys the unit",
    )

    expect run_command("", input: "deadline: 5\nconditions: worn\ntest: Pull\ndays: 1\nneeds: worn")
      == refusal(
        1,
        "no plan exists: too few units can be put in the condition that a test needs\n"
          + "  'Pull' needs 1 unit left worn\n  no test leaves a unit worn",
      )
  })
}

test "a search that gives up exits with 4" {
  hinge = "test: Hinge; days: 1; needs: worn"
  slam = "test: Slam; days: 9; leaves: worn; samples:"
  expect solve(listing(9, "{hinge}; {slam} 8"), 0) fails Failure { exit_code: 4, .. }

  // It doesn't give up on eight samples that have no plan.
  expect solve(listing(9, "{hinge}; {slam} 7"), 0) fails Failure { exit_code: 1, .. }

  // With no treatment at all, it takes no search to see that there's no plan.
  expect solve(listing(9, hinge), 0) fails Failure { exit_code: 1, .. }
}

test "a reader that goes away ends the tool with 141" with scenarios {
  with_tool(() => {
    process = start_command("in")
    process.close_output()
    expect process.wait_for_exit(1m) == 141
  })
}

test "samples take turns in a rig, and an unused place gets no list" with scenarios {
  input = """
    deadline: 10 days
    rig chamber: 2
    rig shaker: 1
    rig power meter: 3

    test: Energy
      days: 4
      samples: 3
      uses: chamber, power meter
    """

  stdout = """
    Build 3 prototypes. No plan has fewer. Testing ends on day 8 of 10.

    P1
      days 1-4  Energy  sample 1 of 3; uses chamber 1, power meter 1

    P2
      days 1-4  Energy  sample 2 of 3; uses chamber 2, power meter 2

    P3
      days 5-8  Energy  sample 3 of 3; uses chamber 1, power meter 1

    Bookings for chamber 1
      days 1-4  P1  Energy
      days 5-8  P3  Energy

    Bookings for chamber 2
      days 1-4  P2  Energy

    Bookings for power meter 1
      days 1-4  P1  Energy
      days 5-8  P3  Energy

    Bookings for power meter 2
      days 1-4  P2  Energy

    Why each additional prototype is needed
      P2 is needed for 'Energy', which can't go on
        P1: its 3 samples have to be different units
      P3 is needed for 'Energy', which can't go on
        P1, P2: its 3 samples have to be different units

    Why no plan has fewer than 3
      3 units for 'Energy'

    """

  with_tool(() => {
    expect run_command("", input: input) == CommandResult { stdout }
  })
}

test "a unit runs its tests in another order to suit a rig" with scenarios {
  input = """
    deadline: 10 days
    rig chamber: 1

    test: Energy
      days: 5
      samples: 2
      uses: chamber

    test: Noise
      days: 4
      samples: 2
    """

  stdout = """
    Build 2 prototypes. No plan has fewer. Testing ends on day 10 of 10.

    P1
      days 1-5  Energy  sample 1 of 2; uses chamber 1
      days 6-9  Noise   sample 1 of 2

    P2
      days 1-4   Noise   sample 2 of 2
      days 6-10  Energy  sample 2 of 2; uses chamber 1

    Bookings for chamber 1
      days 1-5   P1  Energy
      days 6-10  P2  Energy

    Why each additional prototype is needed
      P2 is needed for 'Energy', which can't go on
        P1: its 2 samples have to be different units

    Why no plan has fewer than 2
      2 units for 'Energy'

    """

  with_tool(() => {
    expect run_command("", input: input) == CommandResult { stdout }
  })
}

test "a unit may wait inside a series" with scenarios {
  input = """
    deadline: 8 days
    option voltage: 230V, 120V
    conditions: worn, drilled
    rig chamber: 1

    test: Leak before
      days: 1
      build: voltage = 230V
      uses: chamber
    test: Slam
      days: 2
      leaves: worn
    test: Leak after
      days: 2
      needs: worn
      uses: chamber
    same unit: Leak before, Slam, Leak after

    test: Fit probes
      days: 1
      build: voltage = 120V
      leaves: drilled
    test: Pull-down
      days: 4
      needs: drilled
      uses: chamber
    test: Teardown
      days: 3
      needs: drilled
      leaves: destroyed
    """

  stdout = """
    Build 2 prototypes. No plan has fewer. Testing ends on day 8 of 8.

    P1: voltage = 230V
      day 1     Leak before  uses chamber 1
      days 2-3  Slam         leaves it worn
      days 6-7  Leak after   uses chamber 1

    P2: voltage = 120V
      day 1     Fit probes  leaves it drilled
      days 2-5  Pull-down   uses chamber 1
      days 6-8  Teardown    destroys it

    Bookings for chamber 1
      day 1     P1  Leak before
      days 2-5  P2  Pull-down
      days 6-7  P1  Leak after

    Why each additional prototype is needed
      P2 is needed for 'Pull-down', which can't go on
        P1: 'Slam' leaves the unit worn, which 'Pull-down' doesn't accept, and 'Pull-down' needs the
          unit drilled, which 'Leak before' doesn't accept

    Why no plan has fewer than 2
      2 units for the tests, which take 13 days in all

    """

  with_tool(() => {
    expect run_command("", input: input) == CommandResult { stdout }
  })
}

test "a prototype that only the rigs call for says so, and so does the minimum" with scenarios {
  input = """
    deadline: 10 days
    option voltage: 230V, 120V
    conditions: aged, worn
    rig chamber: 1

    test: Heat ageing
      days: 5
      build: voltage = 230V
      uses: chamber
      leaves: aged

    test: Insulation
      days: 5
      needs: aged

    test: Energy
      days: 5
      build: voltage = 120V
      uses: chamber

    test: Slam
      days: 4
      build: voltage = 120V
      leaves: worn
    """

  stdout = """
    Build 3 prototypes. No plan has fewer. Testing ends on day 10 of 10.

    P1: voltage = 230V
      days 1-5   Heat ageing  uses chamber 1; leaves it aged
      days 6-10  Insulation

    P2: voltage = 120V
      days 6-10  Energy  uses chamber 1

    P3: voltage = 120V
      days 1-4  Slam  leaves it worn

    Bookings for chamber 1
      days 1-5   P1  Heat ageing
      days 6-10  P2  Energy

    Why each additional prototype is needed
      P2 is needed for 'Energy', which can't go on
        P1: it needs voltage = 120V, and the tests there need voltage = 230V
      P3 is needed for 'Slam', which can't go on
        P1: it needs voltage = 120V, and the tests there need voltage = 230V
        P2: waiting for chamber would run past the deadline

    Why no plan has fewer than 3
      With no limit on rigs, 2 would do, but no timetable fits the rigs on fewer than 3.

    """

  with_tool(() => {
    expect run_command("", input: input) == CommandResult { stdout }
  })
}

test "a program that only the rigs rule out exits with 1, and names them" with scenarios {
  with_tool(() => {
    energy = "test: Energy\ndays: 4\nsamples: 2\nuses: chamber\n"
    pull_down = "test: Pull-down\ndays: 3\nuses: chamber\n"
    expect run_command("", input: "deadline: 10 days\nrig chamber: 1\n{energy}{pull_down}")
      == refusal(
        1,
        "no plan exists: chamber is overbooked\n"
          + "  chamber is needed for 11 days, and has 10 available: 1 place until day 10",
      )

    long = "test: Energy\ndays: 6\nsamples: 3\nuses: chamber\n"
    expect run_command("", input: "deadline: 10 days\nrig chamber: 2\n{long}") == refusal(
      1,
      "no plan exists: waiting for chamber would run past the deadline in every timetable",
    )
  })
}

// One-day checks, numbered from `first` to `last`, of which every tenth may use another rig.
fn checks(first: Int, last: Int, tenth_rig: Str) -> Text {
  var lines = ""
  for number in first..=last {
    rig = if number % 10 == 0 { tenth_rig } else { "bench" }
    lines.add("test: Check {number}\ndays: 1\nuses: {rig}\n")
  }

  lines
}

test "two tests that a rig rules out have no plan, among any number of checks" {
  set_time_limit(120s)
  start = "deadline: 30 days\nconditions: aged\nrig chamber: 1\nrig bench: 10\n"
  pair = "test: Age\ndays: 21\nsamples: 2\nleaves: aged\n"
    + "test: Energy\ndays: 5\nsamples: 2\nneeds: aged\nuses: chamber\n"
  series = "test: Before\ndays: 1\nsamples: 2\ntest: Age\ndays: 20\nsamples: 2\nleaves: aged\n"
    + "test: After\ndays: 5\nsamples: 2\nneeds: aged\nuses: chamber\nsame unit: Before, Age, After\n"
  for tests in [
    pair,
    pair + checks(1, 20, "bench"),
    checks(1, 49, "chamber") + pair + checks(50, 98, "chamber"),
    series + checks(1, 40, "chamber"),
  ] {
    expect solve(parse.parse(start + tests), ticks_per_effort / 10) fails Failure {
      exit_code: 1,
      message: "no plan exists: waiting for chamber would run past the deadline in every timetable",
      ..,
    }
  }
}

test "an undeclared rig, or a bad count of places, exits with 2" with scenarios {
  with_tool(() => {
    start = "deadline: 10 days\nrig chamber:"
    expect run_command("", input: "{start} 2\n\ntest: Drop\n  days: 1\n  uses: shaker\n")
      == refusal(2, "line 6: no rig is called 'shaker'")
    expect run_command("", input: "{start} 1001\n\ntest: Energy\n  days: 4\n  uses: chamber\n")
      == refusal(2, "line 2: the rig 'chamber' has to have 1 to 1000 places, and not '1001'")
  })
}

test "a rig that no test uses changes nothing" with scenarios {
  with_tool(() => {
    expect run_command("", input: "rig chamber: 1\n{small_example.utf8_lossy()}")
      == CommandResult { stdout: small_plan.utf8_lossy() }
  })
}

test "with rigs, it gives up sooner than guess, but never on eight samples" {
  // One test has a chamber until day 5, so 'Slam' can't follow 'Energy' on a unit.
  tests = """
    rig chamber: 1; test: Age; days: 5; uses: chamber; leaves: wet; test: Look; days: 5; needs: wet
    test: Energy; days: 5; uses: chamber; test: Slam; days: 4; leaves: worn
    rig shelf: 5; test: Store; days: 10; uses: shelf; samples:
    """

  expect solve(listing(10, "{tests} 4"), 10).minimum.units == 7
  expect solve(listing(10, "{tests} 5"), 1_000_000_000).minimum.units == 8
  expect solve(listing(10, "{tests} 5"), 10) fails Failure {
    exit_code: 4,
    message: "a plan was found, but not whether the rigs call for all of its prototypes; try a higher --effort",
    ..,
  }
}

test "two easy tests don't make it give up on six that get a plan" {
  set_time_limit(120s)
  lines = """
    deadline: 30; conditions: fitted, worn, soaked, aged; rig chamber: 5
    test: Fit;    days: 2;  samples: 8; uses: chamber; leaves: fitted
    test: Cycle;  days: 20; samples: 8; needs: fitted; leaves: worn
    test: Energy; days: 3;  samples: 8; uses: chamber; needs: fitted, worn
    test: Soak;   days: 5;  samples: 5; uses: chamber; leaves: soaked
    test: Age;    days: 14; samples: 5; needs: soaked; leaves: aged
    test: Cool;   days: 4;  samples: 5; uses: chamber; needs: soaked, aged
    test: Noise;  days: 7;  samples: 5
    test: Wiring; days: 6;  samples: 5
    """

  program = parse.parse(lines.replace(";", "\n"))
  expect solve(program, ticks_per_effort).plan.prototypes.size <= 18
}

test "an overbooked rig is reported even if no plan was found without it" {
  tests =
    "test: Hinge; days: 1; needs: worn; uses: oven; test: Slam; days: 9; leaves: worn; uses: oven"
  expect solve(listing(9, "rig oven: 1; {tests}"), 0) fails Failure {
    exit_code: 1,
    is_about_rigs: true,
    ..,
  }
}

test "tests that are left out are listed once, in the file's order" with scenarios {
  one = """
    Build 2 prototypes. No plan has fewer. Testing ends on day 17 of 20.
    Left out: 'Flammability'.

    P1: voltage = 230V
      days 1-5   Energy use      sample 1 of 2
      day 6      Leak before
      days 7-16  Door endurance  leaves it worn
      day 17     Leak after

    P2: voltage = 230V
      days 1-5  Energy use  sample 2 of 2
      day 6     Drop        leaves it dropped

    Why each additional prototype is needed
      P2 is needed for 'Energy use', which can't go on
        P1: its 2 samples have to be different units

    Why no plan has fewer than 2
      2 units for 'Energy use'

    """

  two = """
    Build 2 prototypes. No plan has fewer. Testing ends on day 17 of 20.
    Left out: 'Drop', 'Flammability'.

    P1: voltage = 230V
      days 1-5   Energy use      sample 1 of 2
      day 6      Leak before
      days 7-16  Door endurance  leaves it worn
      day 17     Leak after

    P2: voltage = 230V
      days 1-5  Energy use  sample 2 of 2

    Why each additional prototype is needed
      P2 is needed for 'Energy use', which can't go on
        P1: its 2 samples have to be different units

    Why no plan has fewer than 2
      2 units for 'Energy use'

    """

  with_tool(() => {
    expect run_command("--without Flammability", input: small_example)
      == CommandResult { stdout: one }
    expect run_command(
      "--without Flammability --without Drop --without Flammability",
      input: small_example,
    ) == CommandResult { stdout: two }
  })
}

test "a series goes on without a step, but not without its treatment" with scenarios {
  input = """
    deadline: 12 days
    conditions: worn

    test: Leak before
      days: 1
    test: Door endurance
      days: 10
      leaves: worn
    test: Photographs
      days: 1
      accepts: anything
    test: Leak after
      days: 1
      needs: worn
    same unit: Leak before, Door endurance, Photographs, Leak after
    """

  stdout = """
    Build 1 prototype. No plan has fewer. Testing ends on day 12 of 12.
    Left out: 'Photographs'.

    P1
      day 1      Leak before
      days 2-11  Door endurance  leaves it worn
      day 12     Leak after

    """

  with_tool(() => {
    expect run_command("--without Photographs", input: input) == CommandResult { stdout }
    expect run_command("--without 'Door endurance'", input: input) == refusal(
      2,
      "--without: a series can't go on without 'Door endurance': 'Leak after' needs the unit worn, "
        + "and no earlier step that's kept leaves it so",
    )
  })
}

test "a test that's left out has no bookings, and nothing waits for it" with scenarios {
  stdout = """
    Build 2 prototypes. No plan has fewer. Testing ends on day 10 of 10.
    Left out: 'Energy'.

    P1: voltage = 230V
      days 1-5   Heat ageing  uses chamber 1; leaves it aged
      days 6-10  Insulation   uses power meter 1

    P2: voltage = 120V
      days 1-4  Slam  leaves it worn

    Bookings for chamber 1
      days 1-5  P1  Heat ageing

    Bookings for power meter 1
      days 6-10  P1  Insulation

    Why each additional prototype is needed
      P2 is needed for 'Slam', which can't go on
        P1: it needs voltage = 120V, and the tests there need voltage = 230V

    Why no plan has fewer than 2
      2 units for the tests, which take 14 days in all

    """

  with_tool(() => {
    expect run_command("--without Energy", input: rigs_example) == CommandResult { stdout }
  })
}

test "a test that's too long is no obstacle once it's left out, and all may be" with scenarios {
  input = "deadline: 10 days\n\ntest: Life test\n  days: 90\n  samples: 3\ntest: Noise\n  days: 2\n"
  stdout = """
    Build 1 prototype. No plan has fewer. Testing ends on day 2 of 10.
    Left out: 'Life test'.

    P1
      days 1-2  Noise

    """

  with_tool(() => {
    expect run_command("--without 'Life test'", input: input) == CommandResult { stdout }
    expect run_command("--without Noise --without 'Life test'", input: input) == CommandResult {
      stdout: "There are no tests, so build nothing.\nLeft out: 'Life test', 'Noise'.\n",
    }
  })
}

test "a test whose only treatment is left out has no plan" with scenarios {
  with_tool(() => {
    expect run_command("--without 'Heat ageing'", input: rigs_example) == refusal(
      1,
      "no plan exists: too few units can be put in the condition that a test needs\n"
        + "  'Insulation' needs 1 unit left aged\n  no test leaves a unit aged",
    )
  })
}

test "an unknown name exits with 2, and so does a mistake in what's left out" with scenarios {
  with_tool(() => {
    expect run_command("--without flammability", input: small_example)
      == refusal(2, "--without: no test is called 'flammability'")

    energy =
      "deadline: 10 days\n\ntest: Noise\n  days: 2\ntest: Energy\n  days: 5\n  uses: chamber\n"
    for arguments in ["--without Energy", "--without Other"] {
      expect run_command(arguments, input: energy)
        == refusal(2, "line 7: no rig is called 'chamber'")
    }

    series = "deadline: 9\nconditions: worn\ntest: Before\ndays: 1\ntest: After\ndays: 1\n"
      + "needs: worn\nsame unit: Before, After"
    expect run_command("--without After", input: series) == without_its_treatment(8, "worn")
  })
}

test "a name may look like an option, and a long list of them isn't wrapped" with scenarios {
  long = "Energy use with both doors opened every twelve minutes at the highest ambient temperature"
  input = "{one_test}test: -Cold\ndays: 1\ntest: {long}\ndays: 1"
  with_tool(() => {
    expect run_command("--without -Cold --without '{long}'", input: input) == CommandResult {
      stdout: one_test_plan.replace("5.\n", "5.\nLeft out: '-Cold', '{long}'.\n"),
    }
  })
}

test "leaving tests out gives the answer for the file with them cut, and says so" with scenarios {
  set_time_limit(120s)
  with_tool(() => {
    for seed, drawn in draw.programs(20) + draw.rig_programs(20) {
      program = writer.with_awkward_names(drawn, seed)
      names = draw.some_names(program, seed)
      arguments = shlex.join(names.flat_map(name => ["--without", name]))
      outcome = run_command(arguments, input: writer.written(program, seed))
      by_hand = run_command("", input: writer.written(model.cut(program, names), seed))
      if by_hand.exit_code == 2 {
        expect outcome.exit_code == 2 and outcome.stdout.is_empty()
        expect outcome.stderr.starts_with("protoplan: --without: a series can't go on without '")
      } else if by_hand.exit_code == 0 and not names.is_empty() {
        (first, some(rest)) = by_hand.stdout.cut('\n') else panic("a plan has a first line")
        listed = program.tests.map(run => run.name).filter(name => names.has(name)).join("', '")
        expect outcome == CommandResult { stdout: "{first}\nLeft out: '{listed}'.\n{rest}" }
      } else {
        expect outcome == by_hand
      }
    }
  })
}
