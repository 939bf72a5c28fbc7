// Whole answers for programs without rigs: a plan with its reasons, or why there is none.
import server/scenarios { CommandResult, run_command, write_file }
import ../draw
import ../effort { ticks_per_effort }
import ../jobs { Impossible }
import ../main { with_tool }
import ../planner
import ../report
import ../writer
import ./helpers { fridge_example, refusal, rigs_example, rigs_plan, small_example, small_plan }

test "the README's examples" with scenarios {
  with_tool(() => {
    write_file("small", small_example)
    write_file("rigs", rigs_example)
    write_file("fridge", fridge_example)
    expect run_command("small") == CommandResult { stdout: small_plan.utf8_lossy() }
    expect run_command("rigs") == CommandResult { stdout: rigs_plan.utf8_lossy() }
    expect run_command("--effort 10 fridge").stdout
      .starts_with("Build 6 prototypes. No plan has fewer.")
  })
}

test "a drawn program's text gets the answer for that program, whole" with scenarios {
  with_tool(() => {
    for seed, drawn in draw.programs(15) {
      program = writer.with_awkward_names(drawn, seed)
      outcome = run_command("", input: writer.written(program, seed))
      solution = planner.solve(program, ticks_per_effort) catch Impossible(e) {
        details = e.details.map(line => "\n  {line}").join("")
        expect outcome == refusal(1, "no plan exists: {e.reason}{details}")
        continue
      }

      expect outcome == CommandResult { stdout: report.text(solution) }
    }
  })
}

test "a treatment that could go along with its test isn't blamed for a prototype" with scenarios {
  with_tool(() => {
    tests = """
      conditions: worn, aged
      test: Energy
        days: 7
      test: Slam
        days: 3
        leaves: worn
      test: Hinge
        days: 2

      """

    expect run_command("", input: "deadline: 10 days\n{tests}needs: worn") == CommandResult {
      stdout: """
        Build 2 prototypes. No plan has fewer. Testing ends on day 7 of 10.

        P1
          days 1-7  Energy

        P2
          days 1-3  Slam   leaves it worn
          days 4-5  Hinge

        Why each additional prototype is needed
          P2 is needed for its tests together, which can't all go on
            P1: their 5 days would run past the deadline

        Why no plan has fewer than 2
          2 units for the tests, which take 12 days in all

        """,
    }

    expect run_command("", input: "deadline: 12 days\n{tests}needs: worn").stdout
      .starts_with("Build 1 prototype.")

    heat = "test: Heat\ndays: 2\nneeds: worn\nleaves: aged"
    expect run_command("", input: "deadline: 12 days\n{tests}needs: worn, aged\n{heat}")
      == CommandResult {
        stdout: """
          Build 2 prototypes. No plan has fewer. Testing ends on day 7 of 12.

          P1
            days 1-7  Energy

          P2
            days 1-3  Slam   leaves it worn
            days 4-5  Heat   leaves it aged
            days 6-7  Hinge

          Why each additional prototype is needed
            P2 is needed for its tests together, which can't all go on
              P1: their 7 days would run past the deadline

          Why no plan has fewer than 2
            2 units for the tests, which take 14 days in all

          """,
      }
  })
}

test "tests that only clash three at a time are named by the search" with scenarios {
  input = """
    deadline: 10 days
    option door: steel, glass, wood
    option voltage: 230V, 120V
    test: Hinge
      days: 3
      build: door = steel or glass
    test: Condensation
      days: 2
      build: door = glass or wood
    test: Scratch
      days: 1
      build: door = wood or steel
    """

  stdout = """
    Build 2 prototypes. No plan has fewer. Testing ends on day 3 of 10.

    P1: door = wood, voltage = 230V
      days 1-2  Condensation
      day 3     Scratch

    P2: door = steel, voltage = 230V
      days 1-3  Hinge

    Why each additional prototype is needed
      P2 is needed for 'Hinge', which can't go on
        P1: it needs door = steel or glass, and the tests there need door = wood

    Why no plan has fewer than 2
      An exhaustive search found no way to run even these on 1 unit: 'Hinge', 'Condensation',
        'Scratch'.

    """

  with_tool(() => {
    expect run_command("", input: input) == CommandResult { stdout }
  })
}

test "a reason groups the earlier units by their causes" with scenarios {
  input = """
    deadline: 10 days
    conditions: worn, dropped
    test: Noise
      days: 2
      samples: 4
    test: Slam
      days: 3
      leaves: worn
    test: Drop
      days: 9
      accepts: anything but worn
      leaves: dropped
    """

  stdout = """
    Build 5 prototypes. No plan has fewer. Testing ends on day 9 of 10.

    P1
      days 1-9  Drop  leaves it dropped

    P2
      days 1-2  Noise  sample 1 of 4
      days 3-5  Slam   leaves it worn

    P3
      days 1-2  Noise  sample 2 of 4

    P4
      days 1-2  Noise  sample 3 of 4

    P5
      days 1-2  Noise  sample 4 of 4

    Why each additional prototype is needed
      P2 is needed for 'Slam', which can't go on
        P1: 'Drop' leaves the unit dropped, which 'Slam' doesn't accept, and 'Slam' leaves the unit
          worn, which 'Drop' doesn't accept
      P3 is needed for 'Noise', which can't go on
        P1: its 2 days would run past the deadline
        P2: its 4 samples have to be different units
      P4 is needed for 'Noise', which can't go on
        P1: its 2 days would run past the deadline
        P2, P3: its 4 samples have to be different units
      P5 is needed for 'Noise', which can't go on
        P1: its 2 days would run past the deadline
        P2-P4: its 4 samples have to be different units

    Why no plan has fewer than 5
      4 units for 'Noise'
      1 unit for 'Drop'
      No unit can serve two of those lines, because their tests would pass the deadline together.

    """

  with_tool(() => {
    write_file("tests.txt", input)
    expect run_command("--effort 3 tests.txt") == CommandResult { stdout }
  })
}

test "a program that has no plan exits with 1" with scenarios {
  with_tool(() => {
    expect run_command("", input: "deadline: 5\ntest: Life\ndays: 6")
      == refusal(1, "no plan exists: 'Life' takes 6 days, and the deadline is day 5")
    crush = "test: Crush\ndays: 1\nleaves: destroyed\ntest: Look\ndays: 1\nsame unit: Crush, Look"
    expect run_command("", input: "deadline: 5\n{crush}") == refusal(
      1,
      "no plan exists: 'Look' can't follow the tests before it on its 'same unit:' line: "
        + "'Crush' destroys the unit",
    )

    expect run_command("", input: "deadline: 5\nconditions: worn\ntest: Pull\ndays: 1\nneeds: worn")
      == refusal(
        1,
        "no plan exists: too few units can be put in the condition that a test needs\n"
          + "  'Pull' needs 1 unit left worn\n  no test leaves a unit worn",
      )
  })
}

test "a treatment that needs another build than its test says so" with scenarios {
  input = """
    deadline: 10 days
    option door: steel, glass
    conditions: worn
    test: Slam
      days: 3
      build: door = steel
      leaves: worn
    test: Hinge
      days: 1
      build: door = glass
      needs: worn
    """

  with_tool(() => {
    expect run_command("", input: input) == refusal(
      1,
      "no plan exists: too few units can be put in the condition that a test needs\n"
        + "  'Hinge' needs 1 unit left worn\n"
        + "  'Slam' leaves 1 unit worn\n"
        + "    but 'Hinge' needs a different door",
    )
  })
}
