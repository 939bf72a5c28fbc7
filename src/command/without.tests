// Leaving tests out with `--without`.
import shlex
import server/scenarios { CommandResult, run_command }
import ../draw
import ../main { with_tool }
import ../model
import ../writer
import ./helpers {
  one_test, one_test_plan, refusal, rigs_example, small_example, without_its_treatment,
}

test "tests that are left out are listed once, in the file's order" with scenarios {
  one = """
    Build 2 prototypes. No plan has fewer. Testing ends on day 17 of 20.
    Left out: 'Flammability'.

    P1: voltage = 230V
      days 1-5   Energy use      sample 1 of 2
      day 6      Leak before
      days 7-16  Door endurance  leaves it worn
      day 17     Leak after

    P2: voltage = 230V
      days 1-5  Energy use  sample 2 of 2
      day 6     Drop        leaves it dropped

    Why each additional prototype is needed
      P2 is needed for 'Energy use', which can't go on
        P1: its 2 samples have to be different units

    Why no plan has fewer than 2
      2 units for 'Energy use'

    """

  two = """
    Build 2 prototypes. No plan has fewer. Testing ends on day 17 of 20.
    Left out: 'Drop', 'Flammability'.

    P1: voltage = 230V
      days 1-5   Energy use      sample 1 of 2
      day 6      Leak before
      days 7-16  Door endurance  leaves it worn
      day 17     Leak after

    P2: voltage = 230V
      days 1-5  Energy use  sample 2 of 2

    Why each additional prototype is needed
      P2 is needed for 'Energy use', which can't go on
        P1: its 2 samples have to be different units

    Why no plan has fewer than 2
      2 units for 'Energy use'

    """

  with_tool(() => {
    expect run_command("--without Flammability", input: small_example)
      == CommandResult { stdout: one }
    expect run_command(
      "--without Flammability --without Drop --without Flammability",
      input: small_example,
    ) == CommandResult { stdout: two }
  })
}

test "a series goes on without a step, but not without its treatment" with scenarios {
  input = """
    deadline: 12 days
    conditions: worn

    test: Leak before
      days: 1
    test: Door endurance
      days: 10
      leaves: worn
    test: Photographs
      days: 1
      accepts: anything
    test: Leak after
      days: 1
      needs: worn
    same unit: Leak before, Door endurance, Photographs, Leak after
    """

  stdout = """
    Build 1 prototype. No plan has fewer. Testing ends on day 12 of 12.
    Left out: 'Photographs'.

    P1
      day 1      Leak before
      days 2-11  Door endurance  leaves it worn
      day 12     Leak after

    """

  with_tool(() => {
    expect run_command("--without Photographs", input: input) == CommandResult { stdout }
    expect run_command("--without 'Door endurance'", input: input) == refusal(
      2,
      "--without: a series can't go on without 'Door endurance': 'Leak after' needs the unit worn, "
        + "and no earlier step that's kept leaves it so",
    )
  })
}

test "a series that's down to one test is planned as that test" with scenarios {
  input = """
    deadline: 4 days
    conditions: worn
    test: Energy
      days: 4
    test: Before
      days: 1
    test: Slam
      days: 2
      leaves: worn
    test: After
      days: 1
      needs: worn
    same unit: Before, Slam, After
    """

  stdout = """
    Build 2 prototypes. No plan has fewer. Testing ends on day 4 of 4.
    Left out: 'Slam', 'After'.

    P1
      days 1-4  Energy

    P2
      day 1  Before

    Why each additional prototype is needed
      P2 is needed for 'Before', which can't go on
        P1: its 1 day would run past the deadline

    Why no plan has fewer than 2
      2 units for the tests, which take 5 days in all

    """

  with_tool(() => {
    expect run_command("--without Slam --without After", input: input) == CommandResult { stdout }
  })
}

test "a test that's left out has no bookings, and nothing waits for it" with scenarios {
  stdout = """
    Build 2 prototypes. No plan has fewer. Testing ends on day 10 of 10.
    Left out: 'Energy'.

    P1: voltage = 230V
      days 1-5   Heat ageing  uses chamber 1; leaves it aged
      days 6-10  Insulation   uses power meter 1

    P2: voltage = 120V
      days 1-4  Slam  leaves it worn

    Bookings for chamber 1
      days 1-5  P1  Heat ageing

    Bookings for power meter 1
      days 6-10  P1  Insulation

    Why each additional prototype is needed
      P2 is needed for 'Slam', which can't go on
        P1: it needs voltage = 120V, and the tests there need voltage = 230V

    Why no plan has fewer than 2
      2 units for the tests, which take 14 days in all

    """

  with_tool(() => {
    expect run_command("--without Energy", input: rigs_example) == CommandResult { stdout }
  })
}

test "a test that's too long is no obstacle once it's left out, and all may be" with scenarios {
  input = "deadline: 10 days\n\ntest: Life test\n  days: 90\n  samples: 3\ntest: Noise\n  days: 2\n"
  stdout = """
    Build 1 prototype. No plan has fewer. Testing ends on day 2 of 10.
    Left out: 'Life test'.

    P1
      days 1-2  Noise

    """

  with_tool(() => {
    expect run_command("--without 'Life test'", input: input) == CommandResult { stdout }
    expect run_command("--without Noise --without 'Life test'", input: input) == CommandResult {
      stdout: "There are no tests, so build nothing.\nLeft out: 'Life test', 'Noise'.\n",
    }
  })
}

test "a test whose only treatment is left out has no plan" with scenarios {
  with_tool(() => {
    expect run_command("--without 'Heat ageing'", input: rigs_example) == refusal(
      1,
      "no plan exists: too few units can be put in the condition that a test needs\n"
        + "  'Insulation' needs 1 unit left aged\n  no test leaves a unit aged",
    )
  })
}

test "an unknown name exits with 2, and so does a mistake in what's left out" with scenarios {
  with_tool(() => {
    expect run_command("--without flammability", input: small_example)
      == refusal(2, "--without: no test is called 'flammability'")

    energy =
      "deadline: 10 days\n\ntest: Noise\n  days: 2\ntest: Energy\n  days: 5\n  uses: chamber\n"
    for arguments in ["--without Energy", "--without Other"] {
      expect run_command(arguments, input: energy)
        == refusal(2, "line 7: no rig is called 'chamber'")
    }

    series = "deadline: 9\nconditions: worn\ntest: Before\ndays: 1\ntest: After\ndays: 1\n"
      + "needs: worn\nsame unit: Before, After"
    expect run_command("--without After", input: series) == without_its_treatment(8, "worn")
  })
}

test "a name may look like an option, and a long list of them isn't wrapped" with scenarios {
  long = "Energy use with both doors opened every twelve minutes at the highest ambient temperature"
  input = "{one_test}test: -Cold\ndays: 1\ntest: {long}\ndays: 1"
  with_tool(() => {
    expect run_command("--without -Cold --without '{long}'", input: input) == CommandResult {
      stdout: one_test_plan.replace("5.\n", "5.\nLeft out: '-Cold', '{long}'.\n"),
    }
  })
}

test "leaving tests out gives the answer for the file with them cut, and says so" with scenarios {
  set_time_limit(120s)
  with_tool(() => {
    for seed, drawn in draw.programs(20) + draw.rig_programs(20) {
      program = writer.with_awkward_names(drawn, seed)
      names = draw.some_names(program, seed)
      arguments = shlex.join(names.flat_map(name => ["--without", name]))
      outcome = run_command(arguments, input: writer.written(program, seed))
      by_hand = run_command("", input: writer.written(model.cut(program, names), seed))
      if by_hand.exit_code == 2 {
        expect outcome.exit_code == 2 and outcome.stdout.is_empty()
        expect outcome.stderr.starts_with("protoplan: --without: a series can't go on without '")
      } else if by_hand.exit_code == 0 and not names.is_empty() {
        (first, some(rest)) = by_hand.stdout.cut('\n') else panic("a plan has a first line")
        listed = program.tests.map(run => run.name).filter(name => names.has(name)).join("', '")
        expect outcome == CommandResult { stdout: "{first}\nLeft out: '{listed}'.\n{rest}" }
      } else {
        expect outcome == by_hand
      }
    }
  })
}
