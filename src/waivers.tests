import ./draw
import ./helpers { listing, plenty }
import ./model
import ./parse
import ./planner
import ./rig_model
import ./writer

const leak = """
  test: Before; days: 1; test: Slam; days: 2; leaves: worn; test: Look; days: 1; accepts: anything
  test: After; days: 1; needs: worn; same unit: Before, Slam, Look, After
  test: Kick; days: 1; accepts: worn; leaves: worn
  """

fn series_without(lines: Str, names: [Text]) -> Text {
  program = listing(9, lines)
  rest = leave_out(program, names) catch refusal { return refusal.message }
  rest.program.series.map(steps => steps.join(", ")).join("; ")
}

test "what's left out is listed once, in the file's order" {
  rest = leave_out(listing(9, leak), ["Kick", "Before", "Kick"])
  expect rest.left_out == ["Before", "Kick"]
  expect rest.program.tests.map(listed => listed.name) == ["Slam", "Look", "After"]
}

test "a name has to be exactly a test's" {
  name = each("kick", "Kick ", "'Kick'", "Kick, Look", "worn", "")
  expect series_without(leak, ["Look", name, "Other"]) == "no test is called '{name}'"
}

test "a series goes on with its other steps" {
  expect series_without(leak, ["Look"]) == "Before, Slam, After"
  expect series_without(leak, ["Before"]) == "Slam, Look, After"
  expect series_without(leak, ["Slam", "After"]) == "Before, Look"
  expect series_without(leak, ["Before", "Slam", "Look"]) == "After"
  expect series_without(leak, ["Before", "Slam", "Look", "After"]) == ""
}

test "a series can't lose its treatment, even if another test could prepare the unit" {
  why = "'After' needs the unit worn, and no earlier step that's kept leaves it so"
  expect series_without(leak, ["Slam"]) == "a series can't go on without 'Slam': {why}"
  expect series_without(leak, ["Slam", "Before"])
    == "a series can't go on without 'Before' and 'Slam': {why}"
}

test "a series that starts on a prepared unit needs a first test that asks for one" {
  prepared = """
    test: Soak; days: 1; leaves: wet; test: A; days: 1; needs: wet; test: B; days: 1; accepts: wet
    test: C; days: 1; needs: wet; same unit: A, B, C
    """

  expect series_without(prepared, ["B"]) == "A, C"
  expect series_without(prepared, ["A"]).starts_with("a series can't go on without 'A': 'C' needs")
}

// Returns the kind of answer, once it's been compared with the models'.
fn checked_answer(program: Program, seed: Int) -> Text {
  names = draw.some_names(program, seed)
  by_hand = model.cut(program, names)
  is_readable = {
    _ = parse.parse(writer.written(by_hand, seed))
    true
  } catch _ {
    false
  }

  rest = leave_out(program, names) catch _ {
    expect not is_readable
    return "refused"
  }

  expect is_readable
  fewest = if program.rigs.is_empty() {
    model.fewest_units(by_hand)
  } else {
    rig_model.fewest_units(by_hand)
  }

  solution = planner.solve(rest.program, plenty) catch _ {
    expect fewest is none
    return "no plan"
  }

  units = solution.plan.prototypes
  expect units.size == fewest and solution.minimum.units == fewest
  for listed in program.tests {
    runs = units.sum(unit => unit.tests.count(run => run.name == listed.name))
    expect runs == if names.has(listed.name) { 0 } else { listed.samples }
  }

  "plan"
}

test "the other tests get the models' answer, unless a file with just those would be refused" {
  set_time_limit(120s)
  var kinds = Map<Text, Int>()
  for seed, program in draw.programs(400) + draw.rig_programs(400) {
    kinds.increment(checked_answer(program, seed))
  }

  expect kinds.size == 3 and kinds.all((_, count) => count >= 20)
}
