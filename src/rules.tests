import ./parse

const listing = """
  deadline: 6
  option door: steel, glass
  conditions: worn
  test: Noise
    days: 1
    samples: 2
  test: Before
    days: 1
  test: Slam
    days: 2
    leaves: worn
  test: After
    days: 1
    needs: worn
  test: Fire
    days: 1
    accepts: anything
    leaves: destroyed
  test: Label
    days: 1
    build: door = glass
    accepts: anything
  test: Hinge
    days: 1
    needs: worn
  same unit: Before, Slam, After
  """

// Each unit is written as its door, and then its tests.
fn passes(units: [Str], deadline: Int = 6) -> Bool {
  program = Program { ..parse.parse(listing), deadline }
  prototypes = units.map(unit => {
    words = unit.words().list()
    tests = words[1..].map(name => {
      program.tests.first_where(listed => listed.name == name) else Test { name, days: 1 }
    })

    slots = List.filled_by(tests.size, at => Slot {
      first_day: 1 + tests[..at].sum(run => run.days),
      last_day: tests[..=at].sum(run => run.days),
    })

    Prototype { variant: [Choice { option: "door", value: words[0] }], tests, slots }
  })

  Plan.checked(program, prototypes) is not none
}

const worn_unit = "steel Noise Before Slam After Hinge"

expect passes([worn_unit, "glass Noise Label Fire"])

test "a wrong build, or one that doesn't exist, is rejected" {
  expect not passes([worn_unit, "steel Noise Label Fire"])
  expect not passes([worn_unit, "glass Noise Label", "wood Fire"])
}

test "a condition that's missing or not accepted is rejected" {
  expect not passes(["steel Noise Before Slam After", "glass Noise Hinge Label Fire"])
  expect not passes(["steel Noise Hinge Before Slam After", "glass Noise Label Fire"])
  expect not passes(["steel Before Slam After Hinge Noise", "glass Noise Label Fire"])
}

test "a test after a destructive one is rejected, even if it accepts anything" {
  expect not passes([worn_unit, "glass Noise Fire Label"])
}

test "too few samples, too many, two on one unit and an unlisted test are rejected" {
  expect not passes([worn_unit, "glass Label Fire"])
  expect not passes([worn_unit, "glass Noise Label"])
  expect not passes([worn_unit, "glass Noise Label Fire", "steel Noise"])
  expect not passes([worn_unit, "glass Noise Noise Label Fire"])
  expect not passes([worn_unit, "glass Noise Other Label Fire"])
}

test "a series that's split or interrupted is rejected" {
  expect not passes(["steel Noise Slam After Hinge", "glass Noise Before Label Fire"])
  expect not passes(["steel Noise Before Slam Hinge After", "glass Noise Label Fire"])
}

test "a unit that ends a day late is rejected" {
  expect not passes([worn_unit, "glass Noise Label Fire"], deadline: 5)
}

const noise = Test { name: "Noise", days: 1 }
const energy = Test { name: "Energy", days: 3, samples: 2, uses: ["chamber"] }

fn slot(first_day: Positive, last_day: Positive, chambers: [Int] = []) -> Slot {
  Slot { first_day, last_day, places: chambers.map(number => Place { rig: "chamber", number }) }
}

// One unit is in chamber 1 on days 2-4, after 'Noise'. The other runs 'Energy' in the slot given.
fn passes_with(second: Slot, first: [Slot] = [slot(1, 1), slot(2, 4, [1])]) -> Bool {
  rigs = [Rig { name: "chamber", places: 2 }, Rig { name: "shaker", places: 1 }]
  program = Program { deadline: 8, rigs, tests: [noise, energy] }
  Plan.checked(program, [
    Prototype { variant: [], tests: [noise, energy], slots: copy first },
    Prototype { variant: [], tests: [energy], slots: [second] },
  ]) is not none
}

test "a place can't be shared for even a day, and waiting counts toward the deadline" {
  day = each(1..=8)
  expect passes_with(slot(day, day + 2, [1])) == (5 <= day <= 6)
  expect passes_with(slot(day, day + 2, [2])) == (day <= 6)
  expect passes_with(slot(1, 3, [1]), [slot(1, 1), slot(day, day + 2, [1])]) == (4 <= day <= 6)
}

test "a test without a real place in its rig for all its days is rejected" {
  expect not passes_with(slot(1, 3))
  expect not passes_with(slot(1, 3, [each(0, 3)]))
  expect not passes_with(slot(1, 2, [2]))
  expect not passes_with(Slot { ..slot(1, 3), places: [Place { rig: "shaker", number: 1 }] })
  expect not passes_with(slot(1, 3, [2]), [slot(1, 1)])
}

test "a unit can't run two tests at once, or wait for a test that uses no rig" {
  expect not passes_with(slot(1, 3, [2]), [slot(1, 1), slot(1, 3, [1])])
  expect not passes_with(slot(1, 3, [2]), [slot(2, 2), slot(3, 5, [1])])
}
