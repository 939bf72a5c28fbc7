// Whole answers for programs without rigs: a plan with its reasons, or why there is none.
import server/scenarios { CommandResult, run_command, write_file }
import ../draw
import ../effort { ticks_per_effort }
import ../jobs { Impossible }
import ../main { with_tool }
import ../planner
import ../report
import ../writer
import ./helpers { fridge_example, refusal, rigs_example, rigs_plan, small_example, small_plan }

test "the README's examples" with scenarios {
  with_tool(() => {
    write_file("small", small_example)
    write_file("rigs", rigs_example)
    write_file("fridge", fridge_example)
    expect run_command("small") == CommandResult { stdout: small_plan.utf8_lossy() }
    expect run_command("rigs") == CommandResult { stdout: rigs_plan.utf8_lossy() }
    expect run_command("--effort 10 fridge").stdout
      .starts_with("Build 6 prototypes. No plan has fewer.")
  })
}

test "a drawn program's text gets the answer for that program, whole" with scenarios {
  with_tool(() => {
    for seed, drawn in draw.programs(15) {
      program = writer.with_awkward_names(drawn, seed)
      outcome = run_command("", input: writer.written(program, seed))
      solution = planner.solve(program, ticks_per_effort) catch Impossible(e) {
        details = e.details.map(line => "\n  {line}").join("")
        expect outcome == refusal(1, "no plan exists: {e.reason}{details}")
        continue
      }

      expect outcome == CommandResult { stdout: report.text(solution) }
    }
  })
}

test "a treatment that could go along with its test isn't blamed for a prototype" with scenarios {
  with_tool(() => {
    tests = """
      conditions: worn, aged
      test: Energy
        days: 7
      test: Slam
        days: 3
        leaves: worn
      test: Hinge
        days: 2

      """

    expect run_command("", input: "deadline: 10 days\n{tests}needs: worn") == CommandResult {
      stdout: """
        Build 2 prototypes. No plan has fewer. Testing ends on day 7 of 10.

        P1
          days 1-7  Energy

        P2
          days 1-3  Slam   leaves it worn
          days 4-5  Hinge

        Why each additional prototype is needed
          P2 is needed for its tests together, which can't all go on
            P1: their 5 days would run past the deadline

        Why no plan has fewer than 2
          2 units for the tests, which take 12 days in all

        """,
    }

    expect run_command("", input: "deadline: 12 days\n{tests}needs: worn").stdout
      .starts_with("Build 1 prototype.")

    heat = "test: Heat\ndays: 2\nneeds: worn\nleaves: aged"
    expect run_command("", input: "deadline: 12 days\n{tests}needs: worn, aged\n{heat}")
      == CommandResult {
        stdout: """
          Build 2 prototypes. No plan has fewer. Testing ends on day 7 of 12.

          P1
            days 1-7  Energy

          P2
            days 1-3  Slam   leaves it worn
            days 4-5  Heat   leaves it aged
            days 6-7  Hinge

          Why each additional prototype is needed
            P2 is needed for its tests together, which can't all go on
              P1: their 7 days would run past the deadline

          Why no plan has fewer than 2
            2 units for the tests, which take 14 days in all

          """,
      }
  })
}

test "a program that has no plan exits with 1" with scenarios {
  with_tool(() => {
    expect run_command("", input: "deadline: 5\ntest: Life\ndays: 6")
      == refusal(1, "no plan exists: 'Life' takes 6 days, and the deadline is day 5")
    crush = "test: Crush\ndays: 1\nleaves: destroyed\ntest: Look\ndays: 1\nsame unit: Crush, Look"
    expect run_command("", input: "deadline: 5\n{crush}") == refusal(
      1,
      "no plan exists: 'Look' can't follow the tests before it on its 'same unit:' line: "
        + "'Crush' destroys the unit",
    )

    expect run_command("", input: "deadline: 5\nconditions: worn\ntest: Pull\ndays: 1\nneeds: worn")
      == refusal(
        1,
        "no plan exists: too few units can be put in the condition that a test needs\n"
          + "  'Pull' needs 1 unit left worn\n  no test leaves a unit worn",
      )
  })
}
