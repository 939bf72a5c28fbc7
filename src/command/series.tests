// Tests that have to run in a row on one unit, and the treatments that they need.
import server/scenarios { CommandResult, run_command }
import ../main { with_tool }
import ./helpers { refusal, without_its_treatment }

test "a series without its treatment is refused, whatever 'Before' accepts" with scenarios {
  with_tool(() => {
    for (accepts, line) in [("accepts: worn\n", 12), ("", 11)] {
      input = "deadline: 20 days\nconditions: worn\ntest: Before\ndays: 1\n{accepts}"
        + "test: Slam\ndays: 5\nleaves: worn\ntest: After\ndays: 1\nneeds: worn\n"
        + "same unit: Before, After\n"
      expect run_command("", input: input) == without_its_treatment(line, "worn")
    }
  })
}

test "a series may start on a prepared unit only if its first test needs one" with scenarios {
  with_tool(() => {
    accepting = """
      deadline: 20 days
      conditions: drilled, worn
      test: Fit probes
        days: 1
        leaves: drilled
      test: Before
        days: 1
        accepts: drilled
      test: Slam
        days: 5
        accepts: drilled
        leaves: worn
      test: After
        days: 1
        needs: drilled, worn
      same unit: Before, Slam, After
      """

    needing = accepting.replace("1\n  accepts: drilled", "1\n  needs: drilled")
    expect run_command("", input: accepting) == without_its_treatment(16, "drilled")
    expect run_command("", input: needing) == CommandResult {
      stdout: """
        Build 1 prototype. No plan has fewer. Testing ends on day 8 of 20.

        P1
          day 1     Fit probes  leaves it drilled
          day 2     Before
          days 3-7  Slam        leaves it worn
          day 8     After

        """,
    }
  })
}

test "a 'Before' that doesn't accept a worn unit isn't given one" with scenarios {
  input = """
    deadline: 30 days
    conditions: worn
    test: Slam
      days: 2
      accepts: worn
      leaves: worn
    test: Before
      days: 1
    test: Endurance
      days: 10
      accepts: worn
      leaves: worn
    test: After
      days: 1
      needs: worn
    same unit: Before, Endurance, After
    """

  stdout = """
    Build 1 prototype. No plan has fewer. Testing ends on day 14 of 30.

    P1
      day 1       Before
      days 2-11   Endurance  leaves it worn
      day 12      After
      days 13-14  Slam       leaves it worn

    """

  with_tool(() => {
    expect run_command("", input: input) == CommandResult { stdout }
  })
}

test "a series whose treatment spoils the unit for a later step has no plan" with scenarios {
  input = """
    deadline: 10 days
    conditions: wet
    test: Before
      days: 1
    test: Spray
      days: 2
      leaves: wet
    test: After
      days: 1
    same unit: Before, Spray, After
    """

  with_tool(() => {
    expect run_command("", input: input) == refusal(
      1,
      "no plan exists: 'After' can't follow the tests before it on its 'same unit:' line: "
        + "'Spray' leaves the unit wet, which 'After' doesn't accept",
    )
  })
}
