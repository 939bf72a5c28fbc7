import ./model

const plenty = 100_000_000

fn agrees_with_model(seed: Int) -> Bool {
  program = model.small_program(seed)
  fewest = model.fewest_units(program)
  solution = solve(program, plenty) catch Impossible(_) { return fewest is none }
  solution.plan.prototypes.size == fewest and solution.minimum.units == fewest
}

test "a plan has as few prototypes as the model's, or neither has a plan" (seed: u32) {
  expect agrees_with_model(seed)
}
