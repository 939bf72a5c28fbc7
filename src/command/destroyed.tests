// Nothing follows a destructive test, however the file spells that it's one.
import server/scenarios { CommandResult, run_command }
import ../main { with_tool }
import ./helpers { refusal }

test "a page break or a soft line break can't hide that a test is destructive" with scenarios {
  with_tool(() => {
    for line_break in ["\u{b}", "\u{c}"] {
      crush = "test: Crush\ndays: 1\n# Ruins it.{line_break}leaves: destroyed\n"
      expect run_command("", input: "deadline: 9\n{crush}test: Energy\ndays: 2")
        == refusal(2, "line 4: this line has a line break that isn't LF or CR LF")
    }
  })
}

test "'Destroyed' can't pass for a condition that a later test accepts" with scenarios {
  with_tool(() => {
    tests = """
      deadline: 9
      test: Crush
      days: 1
      leaves: Destroyed
      test: Slam
      days: 2
      accepts: anything
      leaves: Worn

      """

    expect run_command("", input: "{tests}conditions: Worn, Destroyed") == refusal(
      2,
      "line 9: 'Destroyed' can't be declared, since it has 'destroyed' in it; "
        + "a destructive test is written 'leaves: destroyed'",
    )
    expect run_command("", input: "{tests}conditions: Worn")
      == refusal(2, "line 4: 'Destroyed' isn't a condition; write it as in 'leaves: destroyed'")
  })
}

test "a unit isn't crushed after it's burnt, whatever comes with 'destroyed'" with scenarios {
  with_tool(() => {
    for name in ["destroyed.", "destroyed # scrap", "gasket Destroyed"] {
      burn = "test: Burn\ndays: 2\nleaves: {name}\n"
      crush = "test: Crush\ndays: 1\naccepts: anything\nleaves: {name}\n"
      expect run_command("", input: "deadline: 30 days\nconditions: worn, {name}\n{burn}{crush}")
        == refusal(
          2,
          "line 2: '{name}' can't be declared, since it has 'destroyed' in it; "
            + "a destructive test is written 'leaves: destroyed'",
        )
      expect run_command("", input: "deadline: 30 days\n{burn}{crush}")
        == refusal(2, "line 4: '{name}' isn't a condition; write it as in 'leaves: destroyed'")
    }
  })
}

test "'destroyed' is caught in wide letters too" with scenarios {
  input = """
    deadline: 10 days
    conditions: ｄｅｓｔｒｏｙｅｄ
    test: Burn
      days: 2
      leaves: ｄｅｓｔｒｏｙｅｄ
    """

  with_tool(() => {
    expect run_command("", input: input) == refusal(
      2,
      "line 2: 'ｄｅｓｔｒｏｙｅｄ' can't be declared, since it has 'destroyed' in it; "
        + "a destructive test is written 'leaves: destroyed'",
    )
  })
}

test "a test's name may have 'destroyed' in it" with scenarios {
  input = """
    deadline: 30 days
    conditions: worn
    test: Burn
      days: 2
      leaves: destroyed
    test: Crush until destroyed
      days: 1
      accepts: anything
      leaves: destroyed
    """

  stdout = """
    Build 2 prototypes. No plan has fewer. Testing ends on day 2 of 30.

    P1
      days 1-2  Burn  destroys it

    P2
      day 1  Crush until destroyed  destroys it

    Why each additional prototype is needed
      P2 is needed for 'Crush until destroyed', which can't go on
        P1: it destroys the unit, and so does the last test there

    Why no plan has fewer than 2
      1 unit for 'Burn'
      1 unit for 'Crush until destroyed'
      No unit can serve two of those lines, because their tests both destroy it.

    """

  with_tool(() => {
    expect run_command("", input: input) == CommandResult { stdout }
  })
}
