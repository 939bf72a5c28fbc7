import ./draw
import ./helpers { listing, plenty }
import ./jobs { Impossible }
import ./model

fn agrees_with_model(program: Program) -> Bool {
  fewest = model.fewest_units(program)
  solution = solve(program, plenty) catch Impossible(_) { return fewest is none }
  solution.plan.prototypes.size == fewest and solution.minimum.units == fewest
}

test "a plan has as few prototypes as the model's, or neither has a plan" (seed: u32) {
  set_time_limit(120s)
  expect agrees_with_model(draw.small_program(seed))
  expect agrees_with_model(draw.series_program(seed))
}

test "in the drawn programs, series meet on a unit, prepare it for each other, and run out" {
  var shared_units = 0, prepared_units = 0, searches = 0, shortages = 0
  for seed in 0..300 {
    program = draw.series_program(seed)
    solution = solve(program, plenty) catch Impossible(e) {
      shortages += Int(not e.details.is_empty())
      continue
    }

    searches += Int(solution.minimum.argument[0].starts_with("An exhaustive search"))
    for unit in solution.plan.prototypes {
      starts = unit.tests.filter(run => program.series.any(series => series[0] == run.name))
      shared_units += Int(starts.size > 1)
      prepared_units += Int(starts.size > 1 and not starts[1].needs.is_empty())
    }
  }

  expect min(min(shared_units, prepared_units), min(searches, shortages)) >= 10
}

test "when counting isn't enough, the tests that force the last prototype are named" {
  program = listing(9, """
    test: A; days: 1; build: door = steel or glass
    test: Noise; days: 1
    test: B; days: 1; build: door = glass or wood
    test: C; days: 1; build: door = wood or steel
    """)

  expect solve(program, plenty).minimum.argument
    == ["An exhaustive search found no way to run even these on 1 unit: 'A', 'B', 'C'."]
}

fn why_impossible(lines: Str) -> Text {
  _ = solve(listing(9, lines), plenty) catch Impossible(e) { return e.details.join("\n") }
  "it's possible"
}

test "tests that compete for too few prepared units are named, and others aren't" {
  expect why_impossible("""
    test: Slam; days: 1; leaves: worn
    test: Pull; days: 1; needs: worn; leaves: destroyed
    test: Look; days: 1; needs: worn
    test: Cut; days: 1; needs: worn; leaves: destroyed
    """)
    == "'Pull' needs 1 unit left worn\n'Cut' needs 1 unit left worn\n'Slam' leaves 1 unit worn"
}

test "five treatments of three samples don't leave the 16 units that a test needs" {
  treatments = List.filled_by(5, i => "test: Age {i}; days: 1; samples: 3; leaves: worn")
  sources = List.filled_by(5, i => "'Age {i}' leaves 3 units worn")
  expect why_impossible("{treatments.join(";")}; test: Pull; days: 1; samples: 16; needs: worn")
    == "'Pull' needs 16 units left worn\n{sources.join("\n")}"
}

test "too few prepared units are reported at any effort, and just enough get a plan" (seed: u32) {
  supply = 3 + Int(seed) % 30
  for is_one_test in [true, false] {
    expect solve(draw.worn_out(seed, supply, supply + 1, is_one_test), 0) fails Impossible { .. }
    expect solve(draw.worn_out(seed, supply, supply, is_one_test), 1_000_000).plan.prototypes.size
      == supply + 3  // The soaked units can serve nothing else.
  }
}

test "a treatment that can't prepare a unit says why" {
  pull = "test: Pull; days: 2; needs: worn; build: door = wood"
  expect why_impossible(pull) == "'Pull' needs 1 unit left worn\nno test leaves a unit worn"
  expect why_impossible("{pull}; leaves: worn").ends_with("but it can't prepare a unit for itself")
  expect why_impossible("{pull}; test: Slam; days: 8; leaves: worn")
    .ends_with("but 'Pull' would then pass the deadline")
  expect why_impossible("{pull}; test: Slam; days: 1; leaves: worn; build: door = steel")
    .ends_with("but 'Pull' needs a different door")
  expect why_impossible("{pull}; test: Slam; days: 1; leaves: worn, dented")
    .ends_with("but 'Slam' leaves the unit dented, which 'Pull' doesn't accept")
}

test "a search that's cut short never says more than it knows" {
  set_time_limit(120s)
  for program in draw.programs(300) {
    fewest = model.fewest_units(program)
    for ticks in [0, 300, 3000] {
      solution = solve(program, ticks) catch e {
        if e is Impossible(_) { expect fewest is none }
        continue
      }

      expect fewest is some(count)
        and solution.minimum.units <= count <= solution.plan.prototypes.size
    }
  }
}
