import ./draw
import ./helpers { listing, plenty }
import ./planner
import ./program { Program, Rig }
import ./writer

fn report_of(deadline: Int, lines: Str) -> Text {
  text(planner.solve(listing(deadline, lines), 1_000_000))
}

test "each prototype has its variant, and its tests with their days" {
  expect report_of(9, """
    test: Fire; days: 1; accepts: anything; build: door = glass; leaves: destroyed
    test: Slam; days: 5; leaves: worn, dented; build: door = glass or wood
    test: Noise; days: 2; samples: 2
    """)
    == """
      Build 2 prototypes. No plan has fewer. Testing ends on day 8 of 9.

      P1: door = steel
        days 1-2  Noise  sample 1 of 2

      P2: door = glass
        days 1-2  Noise  sample 2 of 2
        days 3-7  Slam   leaves it worn, dented
        day 8     Fire   destroys it

      Why each additional prototype is needed
        P2 is needed for 'Noise', which can't go on
          P1: its 2 samples have to be different units

      Why no plan has fewer than 2
        2 units for 'Noise'

      """
}

test "a treatment that's missing only until the unit is destroyed isn't blamed either" {
  expect report_of(10, """
    test: Crush; days: 7; accepts: worn; leaves: worn, destroyed
    test: Slam; days: 3; leaves: worn
    test: Hinge; days: 2; needs: worn
    """)
    .contains("can't all go on\n    P1: their 5 days would run past the deadline\n")
}

test "rows show their real days and places, and each place that's used lists its bookings" {
  uses: List<Text> = ["shaker", "oven"]
  drop = Test { name: "Drop", days: 1, uses: ["oven"] }
  bake = Test { name: "Bake", days: 4, samples: 2, leaves: ["aged"], uses }
  rigs = [Rig { name: "shaker", places: 1 }, Rig { name: "oven", places: 3 }]
  places: List<Place> = [Place { rig: "shaker", number: 1 }, Place { rig: "oven", number: 1 }]
  dropping = Slot { first_day: 1, last_day: 1, places: [Place { rig: "oven", number: 2 }] }
  (early, late) =
    (Slot { first_day: 1, last_day: 4, places }, Slot { first_day: 5, last_day: 8, places })

  plan = Plan.checked(Program { deadline: 9, rigs, tests: [drop, bake] }, [
    Prototype { variant: [], tests: [drop, bake], slots: [dropping, late] },
    Prototype { variant: [], tests: [bake], slots: [early] },
  ]) else panic("the plan is sound")

  expect (schedules(plan) + bookings(plan)).join("\n") == """
    P1
      day 1     Drop  uses oven 2
      days 5-8  Bake  sample 1 of 2; uses shaker 1, oven 1; leaves it aged

    P2
      days 1-4  Bake  sample 2 of 2; uses shaker 1, oven 1; leaves it aged

    Bookings for shaker 1
      days 1-4  P2  Bake
      days 5-8  P1  Bake

    Bookings for oven 1
      days 1-4  P2  Bake
      days 5-8  P1  Bake

    Bookings for oven 2
      day 1  P1  Drop

    """
}

expect report_of(9, "") == "There are no tests, so build nothing.\n"
expect labels([0, 1, 2, 4, 5, 7]) == "P1-P3, P5, P6, P8"

test "a plan that may not be the smallest says so" {
  program = listing(9, """
    test: A; days: 1; build: door = steel or glass
    test: B; days: 1; build: door = glass or wood
    test: C; days: 1; build: door = wood or steel
    """)

  expect text(planner.solve(program, 0))
    .starts_with("Build 2 prototypes. Fewer may be possible, but not fewer than 1.")
}

// The words of a text, however it's spaced and wrapped.
fn words(printed: Str) -> Text { printed.words().list().join(" ") }

// The lines that a prototype's section should have, worked out from a calendar of its days.
fn expected_schedule(plan: Plan, at: Size) -> List<Text> {
  unit = plan.prototypes[at]
  variant = unit.variant.map(choice => "{choice.option} = {choice.value}")
  calendar = unit.tests.flat_map(run => List.filled(run.days, run.name))
  var lines: List<Text> = ["P{at + 1}: {variant.join(", ")}"]
  for run in unit.tests {
    first = 1 + (calendar.find(run.name) else panic("every test takes a day"))
    last = 1 + (calendar.find_last_where(name => name == run.name) else panic("as above"))
    sample = plan.prototypes[..=at].count(other => other.tests.has(run))
    notes = [
      (run.samples > 1, "sample {sample} of {run.samples}"),
      (not run.leaves.is_empty(), "leaves it {run.leaves.join(", ")}"),
      (run.is_destructive, "destroys it"),
    ]
      .filter(note => note.0)
      .map(note => note.1)

    dates = if run.days == 1 { "day {first}" } else { "days {first}-{last}" }
    lines.push(words("{dates} {run.name} {notes.join("; ")}"))
  }

  lines
}

fn expected_summary(solution: Solution) -> Text {
  units = solution.plan.prototypes
  ends =
    units.map(unit => unit.tests.flat_map(run => List.filled(run.days, run.name)).size).sorted()
  verdict = if solution.minimum.units < units.size {
    "Fewer may be possible, but not fewer than {solution.minimum.units}."
  } else {
    "No plan has fewer."
  }

  "Build {units.size} prototype{if units.size > 1 { "s" } else { "" }}. {verdict} "
    + "Testing ends on day {ends[ends.size - 1]} of {solution.plan.program.deadline}."
}

fn expected_explanations(solution: Solution) -> List<Text> {
  reasons = solution.reasons.map(reason => {
    objections = reason.objections.map(objection => "{labels(objection.units)}: {objection.text}")
    subject = reason.job_name else "its tests together"
    verb = if reason.job_name is none { "can't all go" } else { "can't go" }
    "P{reason.unit + 1} is needed for {subject}, which {verb} on {objections.join(" ")}"
  })

  minimum = solution.minimum
  [
    (
      solution.plan.prototypes.size > 1,
      "Why each additional prototype is needed {reasons.join(" ")}",
    ),
    (minimum.units > 1, "Why no plan has fewer than {minimum.units} {minimum.argument.join(" ")}"),
  ]
    .filter(section => section.0)
    .map(section => section.1)
}

test "what's printed is the plan that was checked, word for word" {
  ticks = each(0, plenty)
  for seed, drawn in draw.programs(200) {
    solution = planner.solve(writer.with_awkward_names(drawn, seed), ticks) catch _ { continue }
    sections = text(solution).split_text("\n\n")
    count = solution.plan.prototypes.size
    expect sections[0] == expected_summary(solution)
    for at in 0..count {
      expect sections[at + 1].lines().map(line => words(line))
        == expected_schedule(solution.plan, at)
    }

    expect sections[count + 1..].map(section => words(section)) == expected_explanations(solution)
  }
}

test "a shortened list of units reads back as the same units" {
  bits = each(1..512)
  units = List.filled_by(9, unit => Size(unit)).filter(unit => ((bits >> unit) & 1) == 1)
  var read = List<Size>()
  for part in labels(units).split_text(", ") {
    ends = part.split('-').map(end => end.strip_prefix("P")?.to_int() else panic("not a label"))
    for number in ends[0]..=ends[ends.size - 1] { read.push(number - 1) }
  }

  expect read == units
}
