import ./parse

const listing = """
  deadline: 6
  option door: steel, glass
  conditions: worn
  test: Noise
    days: 1
    samples: 2
  test: Before
    days: 1
  test: Slam
    days: 2
    leaves: worn
  test: After
    days: 1
    needs: worn
  test: Fire
    days: 1
    accepts: anything
    leaves: destroyed
  test: Label
    days: 1
    build: door = glass
    accepts: anything
  test: Hinge
    days: 1
    needs: worn
  same unit: Before, Slam, After
  """

// Each unit is written as its door, and then its tests.
fn passes(units: [Str], deadline: Int = 6) -> Bool {
  program = Program { ..parse.parse(listing), deadline }
  prototypes = units.map(unit => {
    words = unit.words().list()
    tests = words[1..].map(name => {
      program.tests.first_where(listed => listed.name == name) else Test { name, days: 1 }
    })

    Prototype { variant: [Choice { option: "door", value: words[0] }], tests }
  })

  Plan.checked(program, prototypes) is not none
}

const worn_unit = "steel Noise Before Slam After Hinge"

expect passes([worn_unit, "glass Noise Label Fire"])

test "a wrong build, or one that doesn't exist, is rejected" {
  expect not passes([worn_unit, "steel Noise Label Fire"])
  expect not passes([worn_unit, "glass Noise Label", "wood Fire"])
}

test "a condition that's missing or not accepted is rejected" {
  expect not passes(["steel Noise Before Slam After", "glass Noise Hinge Label Fire"])
  expect not passes(["steel Noise Hinge Before Slam After", "glass Noise Label Fire"])
  expect not passes(["steel Before Slam After Hinge Noise", "glass Noise Label Fire"])
}

test "a test after a destructive one is rejected, even if it accepts anything" {
  expect not passes([worn_unit, "glass Noise Fire Label"])
}

test "too few samples, too many, two on one unit and an unlisted test are rejected" {
  expect not passes([worn_unit, "glass Label Fire"])
  expect not passes([worn_unit, "glass Noise Label"])
  expect not passes([worn_unit, "glass Noise Label Fire", "steel Noise"])
  expect not passes([worn_unit, "glass Noise Noise Label Fire"])
  expect not passes([worn_unit, "glass Noise Other Label Fire"])
}

test "a series that's split or interrupted is rejected" {
  expect not passes(["steel Noise Slam After Hinge", "glass Noise Before Label Fire"])
  expect not passes(["steel Noise Before Slam Hinge After", "glass Noise Label Fire"])
}

test "a unit that ends a day late is rejected" {
  expect not passes([worn_unit, "glass Noise Label Fire"], deadline: 5)
}
