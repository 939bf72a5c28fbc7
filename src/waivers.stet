// Leaves some tests out of a program, so that the rest can be planned as if they were all there is.
import ./program { Names, Program, Test, check_treatments }

// The names of the tests that were left out are in the file's order.
pub data Remainder { program: Program, left_out: List<Text> }

pub data Refusal { message: Text }

pub fn leave_out(program: Program, names: [Text]) -> Remainder {
  waived = Set.of(names)
  left_out = program.tests.filter(listed => waived.has(listed.name)).map(listed => listed.name)
  found = Set.of(left_out)
  if names.first_where(name => not found.has(name)) is some(name) {
    fail Refusal { message: "no test is called '{name}'" }
  }

  tests = program.tests.filter(listed => not waived.has(listed.name))
  var series = List<Names>()
  for whole in program.series {
    kept = whole.filter(name => not waived.has(name))
    if kept.is_empty() { continue }
    if kept.size < whole.size { check_shortened(tests, whole, kept) }
    series.push(kept)
  }

  Remainder { program: Program { ..program, tests, series }, left_out }
}

// A shortened series has to include its treatments, like any other.
fn check_shortened(tests: [Test], whole: Names, kept: Names) {
  steps = kept.map(name => {
    tests.first_where(listed => listed.name == name) else panic("a series only names listed tests")
  })

  check_treatments(steps) catch missing {
    gone = whole.filter(name => not kept.has(name)).map(name => "'{name}'").join(" and ")
    fail Refusal {
      message: "a series can't go on without {gone}: '{missing.step}' needs the unit "
        + "{missing.condition}, and no earlier step that's kept leaves it so",
    }
  }
}
