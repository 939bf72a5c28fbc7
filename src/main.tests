// These tests run the real main on a simulated machine.
import server/scenarios { CommandResult, run_command, start_command, write_file }
import ./helpers { listing }
import ./model
import ./writer

const one_test = "deadline: 5\ntest: Noise\ndays: 2\n"
const one_test_plan = """
  Build 1 prototype. No plan has fewer. Testing ends on day 2 of 5.

  P1
    days 1-2  Noise

  """

const small_example: [u8] = embed "../examples/small.txt"
const small_plan: [u8] = embed "../examples/small.out"
const fridge_example: [u8] = embed "../examples/fridge.txt"

fn with_tool(scene: fn()) {
  scenarios.run(main, autostart: false, files: [("in", one_test)], scene)
}

fn refusal(exit_code: u8, message: Str) -> CommandResult {
  CommandResult { exit_code, stderr: "protoplan: {message}\n" }
}

test "a program is read from a file or from standard input" with scenarios {
  with_tool(() => {
    expected = CommandResult { stdout: one_test_plan }
    expect run_command("in") == expected
    expect run_command("", input: one_test) == expected
    expect run_command("-", input: one_test) == expected
  })
}

test "the README's examples" with scenarios {
  with_tool(() => {
    write_file("small", small_example)
    write_file("fridge", fridge_example)
    expect run_command("small") == CommandResult { stdout: small_plan.utf8_lossy() }
    expect run_command("--effort 10 fridge").stdout
      .starts_with("Build 6 prototypes. No plan has fewer.")
  })
}

test "a drawn program's text gets the answer for that program, whole" with scenarios {
  with_tool(() => {
    for seed, drawn in model.programs(15) {
      program = writer.with_awkward_names(drawn, seed)
      outcome = run_command("", input: writer.written(program, seed))
      solution = planner.solve(program, steps_per_effort) catch Impossible(e) {
        details = e.details.map(line => "\n  {line}").join("")
        expect outcome == refusal(1, "no plan exists: {e.reason}{details}")
        continue
      }

      expect outcome == CommandResult { stdout: report.text(solution) }
    }
  })
}

test "input that can't be read exits with 2" with scenarios {
  with_tool(() => {
    write_file("latin1", [u8(0xe9)])
    expect run_command("x") == refusal(2, "\"x\": no such file or folder")
    expect run_command("latin1") == refusal(2, "the test program isn't UTF-8 text")
    expect run_command("", input: "") == refusal(2, "there's no line such as 'deadline: 30 days'")
    expect run_command("", input: "\ndeadline: 0")
      == refusal(2, "line 2: 'deadline:' has to be at least 1")
  })
}

test "a page break or a soft line break can't hide that a test is destructive" with scenarios {
  with_tool(() => {
    for line_break in ["\u{b}", "\u{c}"] {
      crush = "test: Crush\ndays: 1\n# Ruins it.{line_break}leaves: destroyed\n"
      expect run_command("", input: "deadline: 9\n{crush}test: Energy\ndays: 2")
        == refusal(2, "line 4: this line has a line break that isn't LF or CR LF")
    }
  })
}

test "'Destroyed' can't pass for a condition that a later test accepts" with scenarios {
  with_tool(() => {
    tests = """
      deadline: 9
      test: Crush
      days: 1
      leaves: Destroyed
      test: Slam
      days: 2
      accepts: anything
      leaves: Worn

      """

    expect run_command("", input: "{tests}conditions: Worn, Destroyed")
      == refusal(2, "line 9: 'Destroyed' has a meaning of its own, so it can't be declared")
    expect run_command("", input: "{tests}conditions: Worn")
      == refusal(2, "line 4: 'Destroyed' isn't a condition; write it as in 'leaves: destroyed'")
  })
}

fn without_its_treatment(line: Int, condition: Str) -> CommandResult {
  refusal(
    2,
    "line {line}: 'After' needs the unit {condition}, and no earlier test of this series leaves it "
      + "so; list the treatment in the series, or have 'Before' need '{condition}'",
  )
}

test "a series without its treatment is refused, whatever 'Before' accepts" with scenarios {
  with_tool(() => {
    for (accepts, line) in [("accepts: worn\n", 12), ("", 11)] {
      input = "deadline: 20 days\nconditions: worn\ntest: Before\ndays: 1\n{accepts}"
        + "test: Slam\ndays: 5\nleaves: worn\ntest: After\ndays: 1\nneeds: worn\n"
        + "same unit: Before, After\n"
      expect run_command("", input: input) == without_its_treatment(line, "worn")
    }
  })
}

test "a series may start on a prepared unit only if its first test needs one" with scenarios {
  with_tool(() => {
    accepting = """
      deadline: 20 days
      conditions: drilled, worn
      test: Fit probes
        days: 1
        leaves: drilled
      test: Before
        days: 1
        accepts: drilled
      test: Slam
        days: 5
        accepts: drilled
        leaves: worn
      test: After
        days: 1
        needs: drilled, worn
      same unit: Before, Slam, After
      """

    needing = accepting.replace("1\n  accepts: drilled", "1\n  needs: drilled")
    expect run_command("", input: accepting) == without_its_treatment(16, "drilled")
    expect run_command("", input: needing) == CommandResult {
      stdout: """
        Build 1 prototype. No plan has fewer. Testing ends on day 8 of 20.

        P1
          day 1     Fit probes  leaves it drilled
          day 2     Before
          days 3-7  Slam        leaves it worn
          day 8     After

        """,
    }
  })
}

test "a treatment that could go along with its test isn't blamed for a prototype" with scenarios {
  with_tool(() => {
    tests = """
      conditions: worn, aged
      test: Energy
        days: 7
      test: Slam
        days: 3
        leaves: worn
      test: Hinge
        days: 2

      """

    expect run_command("", input: "deadline: 10 days\n{tests}needs: worn") == CommandResult {
      stdout: """
        Build 2 prototypes. No plan has fewer. Testing ends on day 7 of 10.

        P1
          days 1-7  Energy

        P2
          days 1-3  Slam   leaves it worn
          days 4-5  Hinge

        Why each additional prototype is needed
          P2 is needed for its tests together, which can't all go on
            P1: their 5 days would run past the deadline

        Why no plan has fewer than 2
          2 units for the tests, which take 12 days in all

        """,
    }

    expect run_command("", input: "deadline: 12 days\n{tests}needs: worn").stdout
      .starts_with("Build 1 prototype.")

    heat = "test: Heat\ndays: 2\nneeds: worn\nleaves: aged"
    expect run_command("", input: "deadline: 12 days\n{tests}needs: worn, aged\n{heat}")
      == CommandResult {
        stdout: """
          Build 2 prototypes. No plan has fewer. Testing ends on day 7 of 12.

          P1
            days 1-7  Energy

          P2
            days 1-3  Slam   leaves it worn
            days 4-5  Heat   leaves it aged
            days 6-7  Hinge

          Why each additional prototype is needed
            P2 is needed for its tests together, which can't all go on
              P1: their 7 days would run past the deadline

          Why no plan has fewer than 2
            2 units for the tests, which take 14 days in all

          """,
      }
  })
}

test "a test may have 1,000 samples, and no more" with scenarios {
  with_tool(() => {
    // The test is too long for the deadline, so a count that's accepted gets a quick answer.
    energy = "deadline: 10 days\ntest: Energy\n  days: 11\n  samples:"
    too_many = refusal(2, "line 4: 'samples:' can't be more than 1000")
    expect run_command("", input: "{energy} 1000\n")
      == refusal(1, "no plan exists: 'Energy' takes 11 days, and the deadline is day 10")
    expect run_command("", input: "{energy} 333000000\n") == too_many
    expect run_command("", input: "{energy.replace("11", "7")} 1001\n") == too_many
  })
}

test "a program that has no plan exits with 1" with scenarios {
  with_tool(() => {
    expect run_command("", input: "deadline: 5\ntest: Life\ndays: 6")
      == refusal(1, "no plan exists: 'Life' takes 6 days, and the deadline is day 5")
    crush = "test: Crush\ndays: 1\nleaves: destroyed\ntest: Look\ndays: 1\nsame unit: Crush, Look"
    expect run_command("", input: "deadline: 5\n{crush}") == refusal(
      1,
      "no plan exists: 'Look' can't follow the tests before it on its 'same unit:' line: "
        + "'Crush' destroys the unit",
    )

    expect run_command("", input: "deadline: 5\nconditions: worn\ntest: Pull\ndays: 1\nneeds: worn")
      == refusal(
        1,
        "no plan exists: too few units can be put in the condition that a test needs\n"
          + "  'Pull' needs 1 unit left worn\n  no test leaves a unit worn",
      )
  })
}

test "a search that gives up exits with 4" {
  hinge = "test: Hinge; days: 1; needs: worn"
  expect solve(listing(9, "{hinge}; test: Slam; days: 9; leaves: worn"), 0) fails Failure {
    exit_code: 4,
    ..,
  }

  // With no treatment at all, it takes no search to see that there's no plan.
  expect solve(listing(9, hinge), 0) fails Failure { exit_code: 1, .. }
}

test "a reader that goes away ends the tool with 141" with scenarios {
  with_tool(() => {
    process = start_command("in")
    process.close_output()
    expect process.wait_for_exit(1m) == 141
  })
}
