// Plans that share rigs, and programs that the rigs rule out.
import server/scenarios { CommandResult, run_command }
import ../main { with_tool }
import ./helpers { refusal, small_example, small_plan }

test "samples take turns in a rig, and an unused place gets no list" with scenarios {
  input = """
    deadline: 10 days
    rig chamber: 2
    rig shaker: 1
    rig power meter: 3

    test: Energy
      days: 4
      samples: 3
      uses: chamber, power meter
    """

  stdout = """
    Build 3 prototypes. No plan has fewer. Testing ends on day 8 of 10.

    P1
      days 1-4  Energy  sample 1 of 3; uses chamber 1, power meter 1

    P2
      days 1-4  Energy  sample 2 of 3; uses chamber 2, power meter 2

    P3
      days 5-8  Energy  sample 3 of 3; uses chamber 1, power meter 1

    Bookings for chamber 1
      days 1-4  P1  Energy
      days 5-8  P3  Energy

    Bookings for chamber 2
      days 1-4  P2  Energy

    Bookings for power meter 1
      days 1-4  P1  Energy
      days 5-8  P3  Energy

    Bookings for power meter 2
      days 1-4  P2  Energy

    Why each additional prototype is needed
      P2 is needed for 'Energy', which can't go on
        P1: its 3 samples have to be different units
      P3 is needed for 'Energy', which can't go on
        P1, P2: its 3 samples have to be different units

    Why no plan has fewer than 3
      3 units for 'Energy'

    """

  with_tool(() => {
    expect run_command("", input: input) == CommandResult { stdout }
  })
}

test "a unit runs its tests in another order to suit a rig" with scenarios {
  input = """
    deadline: 10 days
    rig chamber: 1

    test: Energy
      days: 5
      samples: 2
      uses: chamber

    test: Noise
      days: 4
      samples: 2
    """

  stdout = """
    Build 2 prototypes. No plan has fewer. Testing ends on day 10 of 10.

    P1
      days 1-5  Energy  sample 1 of 2; uses chamber 1
      days 6-9  Noise   sample 1 of 2

    P2
      days 1-4   Noise   sample 2 of 2
      days 6-10  Energy  sample 2 of 2; uses chamber 1

    Bookings for chamber 1
      days 1-5   P1  Energy
      days 6-10  P2  Energy

    Why each additional prototype is needed
      P2 is needed for 'Energy', which can't go on
        P1: its 2 samples have to be different units

    Why no plan has fewer than 2
      2 units for 'Energy'

    """

  with_tool(() => {
    expect run_command("", input: input) == CommandResult { stdout }
  })
}

test "a unit may wait inside a series" with scenarios {
  input = """
    deadline: 8 days
    option voltage: 230V, 120V
    conditions: worn, drilled
    rig chamber: 1

    test: Leak before
      days: 1
      build: voltage = 230V
      uses: chamber
    test: Slam
      days: 2
      leaves: worn
    test: Leak after
      days: 2
      needs: worn
      uses: chamber
    same unit: Leak before, Slam, Leak after

    test: Fit probes
      days: 1
      build: voltage = 120V
      leaves: drilled
    test: Pull-down
      days: 4
      needs: drilled
      uses: chamber
    test: Teardown
      days: 3
      needs: drilled
      leaves: destroyed
    """

  stdout = """
    Build 2 prototypes. No plan has fewer. Testing ends on day 8 of 8.

    P1: voltage = 230V
      day 1     Leak before  uses chamber 1
      days 2-3  Slam         leaves it worn
      days 6-7  Leak after   uses chamber 1

    P2: voltage = 120V
      day 1     Fit probes  leaves it drilled
      days 2-5  Pull-down   uses chamber 1
      days 6-8  Teardown    destroys it

    Bookings for chamber 1
      day 1     P1  Leak before
      days 2-5  P2  Pull-down
      days 6-7  P1  Leak after

    Why each additional prototype is needed
      P2 is needed for 'Pull-down', which can't go on
        P1: 'Slam' leaves the unit worn, which 'Pull-down' doesn't accept, and 'Pull-down' needs the
          unit drilled, which 'Leak before' doesn't accept

    Why no plan has fewer than 2
      2 units for the tests, which take 13 days in all

    """

  with_tool(() => {
    expect run_command("", input: input) == CommandResult { stdout }
  })
}

test "a prototype that only the rigs call for says so, and so does the minimum" with scenarios {
  input = """
    deadline: 10 days
    option voltage: 230V, 120V
    conditions: aged, worn
    rig chamber: 1

    test: Heat ageing
      days: 5
      build: voltage = 230V
      uses: chamber
      leaves: aged

    test: Insulation
      days: 5
      needs: aged

    test: Energy
      days: 5
      build: voltage = 120V
      uses: chamber

    test: Slam
      days: 4
      build: voltage = 120V
      leaves: worn
    """

  stdout = """
    Build 3 prototypes. No plan has fewer. Testing ends on day 10 of 10.

    P1: voltage = 230V
      days 1-5   Heat ageing  uses chamber 1; leaves it aged
      days 6-10  Insulation

    P2: voltage = 120V
      days 6-10  Energy  uses chamber 1

    P3: voltage = 120V
      days 1-4  Slam  leaves it worn

    Bookings for chamber 1
      days 1-5   P1  Heat ageing
      days 6-10  P2  Energy

    Why each additional prototype is needed
      P2 is needed for 'Energy', which can't go on
        P1: it needs voltage = 120V, and the tests there need voltage = 230V
      P3 is needed for 'Slam', which can't go on
        P1: it needs voltage = 120V, and the tests there need voltage = 230V
        P2: waiting for chamber would run past the deadline

    Why no plan has fewer than 3
      With no limit on rigs, 2 would do, but no timetable fits the rigs on fewer than 3.

    """

  with_tool(() => {
    expect run_command("", input: input) == CommandResult { stdout }
  })
}

test "a rig that no test uses changes nothing" with scenarios {
  with_tool(() => {
    expect run_command("", input: "rig chamber: 1\n{small_example.utf8_lossy()}")
      == CommandResult { stdout: small_plan.utf8_lossy() }
  })
}

test "a program that only the rigs rule out exits with 1, and names them" with scenarios {
  with_tool(() => {
    energy = "test: Energy\ndays: 4\nsamples: 2\nuses: chamber\n"
    pull_down = "test: Pull-down\ndays: 3\nuses: chamber\n"
    expect run_command("", input: "deadline: 10 days\nrig chamber: 1\n{energy}{pull_down}")
      == refusal(
        1,
        "no plan exists: chamber is overbooked\n"
          + "  chamber is needed for 11 days, and has 10 available: 1 place until day 10",
      )

    long = "test: Energy\ndays: 6\nsamples: 3\nuses: chamber\n"
    expect run_command("", input: "deadline: 10 days\nrig chamber: 2\n{long}") == refusal(
      1,
      "no plan exists: waiting for chamber would run past the deadline in every timetable",
    )
  })
}

test "every overbooked rig is named, in the order that they're declared" with scenarios {
  input = """
    deadline: 5 days
    rig chamber: 1
    rig shaker: 1
    rig meter: 2
    test: Transport
      days: 3
      samples: 2
      uses: meter, shaker, chamber
    """

  with_tool(() => {
    expect run_command("", input: input) == refusal(
      1,
      "no plan exists: chamber and shaker are overbooked\n"
        + "  chamber is needed for 6 days, and has 5 available: 1 place until day 5\n"
        + "  shaker is needed for 6 days, and has 5 available: 1 place until day 5",
    )
  })
}

test "if either of two rigs would rule a program out, the first is named" with scenarios {
  input = """
    deadline: 10 days
    rig shaker: 2
    rig chamber: 2
    test: Transport
      days: 6
      samples: 3
      uses: chamber, shaker
    """

  with_tool(() => {
    expect run_command("", input: input) == refusal(
      1,
      "no plan exists: waiting for shaker would run past the deadline in every timetable",
    )
  })
}

test "an undeclared rig, or a bad count of places, exits with 2" with scenarios {
  with_tool(() => {
    start = "deadline: 10 days\nrig chamber:"
    expect run_command("", input: "{start} 2\n\ntest: Drop\n  days: 1\n  uses: shaker\n")
      == refusal(2, "line 6: no rig is called 'shaker'")
    expect run_command("", input: "{start} 1001\n\ntest: Energy\n  days: 4\n  uses: chamber\n")
      == refusal(2, "line 2: the rig 'chamber' has to have 1 to 1000 places, and not '1001'")
  })
}
