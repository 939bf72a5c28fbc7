// Leaves some tests out of a program, so that the rest can be planned as if they were all there is.
import ./program {
  Names, Program, Test, are_listed_once, are_separate, check_treatments, has_its_treatments,
  is_listed,
}
import ./rules { Plan, each_sample_is_a_different_unit }

// The names of the tests that were left out are in the file's order.
pub data Remainder { program: Program, left_out: List<Text> }

pub data Refusal { message: Text }

pub fn leave_out(program: Program, names: [Text]) -> Remainder {
  proved require program.is_well_formed()
  claim if succeeds { result.program.is_well_formed() }
  claim if succeeds { is_without(program, names, result.program) }
  claim if succeeds {
    result.left_out == program.tests.filter(run => names.has(run.name)).map(run => run.name)
  }

  // It only refuses an unknown name, or a series that would lack a treatment.
  spec are_known = every name in names { is_listed(program.tests, name) }
  spec can_all_go_on = every whole in program.series { can_go_on(program.tests, whole, names) }
  claim succeeds == (are_known and can_all_go_on)
  claim if names.is_empty() { succeeds and result == Remainder { program, left_out: [] } }

  waived = Set.of(names)
  left_out = program.tests.filter(listed => waived.has(listed.name)).map(listed => listed.name)
  found = Set.of(left_out)
  if names.first_where(name => not found.has(name)) is some(name) {
    fail Refusal { message: "no test is called '{name}'" }
  }

  tests = program.tests.filter(listed => not waived.has(listed.name))
  var series = List<Names>()
  for at, whole in program.series {
    invariant series == shortened(program.series[..at], names)
    invariant if names.is_empty() { series == program.series[..at] }
    invariant are_separate(series)
    invariant every done in program.series[..at] { can_go_on(program.tests, done, names) }
    invariant every done in series { has_its_treatments(tests, done) }
    invariant every done in series {
      every name in done {
        is_listed(tests, name) and any i in 0..at { program.series[i].has(name) }
      }
    }

    kept = whole.filter(name => not waived.has(name))
    if kept.is_empty() { continue }
    prove if kept.size == whole.size { kept == whole }
    if kept.size < whole.size { check_shortened(program.tests, whole, kept) }
    prove has_its_treatments(program.tests, kept)
    proof treatments_stay(program.tests, tests, kept)
    series.push(kept)
  }

  Remainder { program: Program { ..program, tests, series }, left_out }
}

// Only the named tests are gone, and each series keeps its other steps in their order.
pub spec fn is_without(program: Program, names: [Text], rest: Program) -> Bool {
  rest == Program { ..program, tests: rest.tests, series: rest.series }
    and rest.tests == program.tests.filter(run => not names.has(run.name))
    and rest.series == shortened(program.series, names)
}

spec fn shortened(series: [Names], names: [Text]) -> [[Text]] {
  series.map(whole => whole.filter(name => not names.has(name))).filter(kept => kept.size > 0)
}

spec fn can_go_on(tests: [Test], whole: Names, names: [Text]) -> Bool {
  kept = whole.filter(name => not names.has(name))
  kept.size == 0 or has_its_treatments(tests, kept)
}

// A shortened series has to include its treatments, like any other.
fn check_shortened(tests: [Test], whole: Names, kept: Names) {
  proved require are_listed_once(tests)
  claim succeeds == has_its_treatments(tests, kept)

  steps = kept.map(name => {
    tests.first_where(listed => listed.name == name) else panic("a series only names listed tests")
  })

  check_treatments(steps) catch missing {
    gone = whole.filter(name => not kept.has(name)).map(name => "'{name}'").join(" and ")
    fail Refusal {
      message: "a series can't go on without {gone}: '{missing.step}' needs the unit "
        + "{missing.condition}, and no earlier step that's kept leaves it so",
    }
  }
}

// A series' treatments are among its own steps, so it doesn't matter which other tests go.
proof fn treatments_stay(tests: [Test], rest: [Test], series: Names) {
  require has_its_treatments(tests, series), every run in rest { tests.has(run) }
  require every run in tests { rest.has(run) or not series.has(run.name) }
  claim has_its_treatments(rest, series)
}

// A booking is the slot of a test on a unit, so a test that's on no unit has none.
pub proof fn only_the_named_tests_are_missing(program: Program, names: [Text], plan: Plan) {
  require is_without(program, names, plan.program)

  claim every unit in plan.prototypes {
    unit.slots.size == unit.tests.size and every run in unit.tests { not names.has(run.name) }
  }

  claim every listed in program.tests {
    names.has(listed.name)
      or plan.prototypes.count(unit => unit.tests.has(listed)) == listed.samples
  }

  each_sample_is_a_different_unit(plan)
}
