// What can truthfully be said about a program's tests, worked out from the tests as they're listed.
// Like the model, it calls none of the real code. A block is one test, or the tests of one series.
import ./model
import ./program { BuildOption, Program, Test }

pub type Block = List<Test>

pub fn blocks(program: Program) -> List<Block> {
  var found = program.series.map(series => {
    series.flat_map(name => program.tests.filter(listed => listed.name == name))
  })

  for listed in program.tests {
    if not found.any(block => block.has(listed)) { found.push([listed]) }
  }

  found
}

pub fn title(block: [Test]) -> Text {
  if block.size == 1 { "'{block[0].name}'" } else { "the series from '{block[0].name}'" }
}

pub fn days(tests: [Test]) -> Int { tests.sum(run => run.days) }

pub fn destroys(tests: [Test]) -> Bool { tests.any(run => run.is_destructive) }

pub fn leaves(tests: [Test], condition: Text) -> Bool {
  tests.any(run => run.leaves.has(condition))
}

pub fn puts_up_with(run: Test, condition: Text) -> Bool { (run.needs + run.accepts).has(condition) }

// The conditions that a block needs and doesn't bring about in time.
pub fn needs(program: Program, block: [Test]) -> List<Text> {
  program.conditions.filter(condition => {
    any at, run in block {
      run.needs.has(condition) and not leaves(block[..at], condition)
    }
  })
}

// The values of an option that suit all of these tests.
pub fn usable(option: BuildOption, tests: [Test]) -> List<Text> {
  requirements = tests.flat_map(run => run.build).filter(required => required.name == option.name)
  option.values.filter(value => requirements.all(required => required.values.has(value)))
}

// Each way of saying why the later tests can't come after the earlier ones.
pub fn why_not_after(earlier: [Test], later: [Test]) -> List<Text> {
  var causes = List<Text>()
  for first in earlier {
    if first.is_destructive { causes.push("'{first.name}' destroys the unit") }
    for second in later {
      for (verb, brought) in [("needs", first.needs), ("leaves", first.leaves)] {
        for name in brought.filter(condition => not puts_up_with(second, condition)) {
          causes.push("'{first.name}' {verb} the unit {name}, which '{second.name}' doesn't accept")
        }
      }
    }
  }

  causes
}

// Each way of saying why a block can't be added to a unit that has these tests, in this order.
pub fn objections(program: Program, block: [Test], unit: [Test]) -> List<Text> {
  if unit.has(block[0]) {
    return ["its {block[0].samples} samples have to be different units"]
  }

  var causes = List<Text>()
  for option in program.options {
    if usable(option, block + unit).is_empty() {
      causes.push(
        "it needs {option.name} = {usable(option, block).join(" or ")}, "
          + "and the tests there need {option.name} = {usable(option, unit).join(" or ")}"
      )
    }
  }

  if destroys(block) and destroys(unit.last_items(1)) {
    causes.push("it destroys the unit, and so does the last test there")
  }

  for other in blocks(program).filter(other => unit.has(other[0])) {
    for not_after in why_not_after(other, block) {
      for not_before in why_not_after(block, other) { causes.push("{not_after}, and {not_before}") }
    }
  }

  if days(block + unit) > program.deadline {
    causes.push("its {days(block).with_noun("day", "days")} would run past the deadline")
  }

  for condition in needs(program, block).filter(condition => not leaves(unit, condition)) {
    causes.push("it needs the unit {condition}, and no test there leaves it so")
  }

  only_conditions = Program { ..program, deadline: 1000, options: [], tests: block + unit }
  if not model.can_share_a_unit(only_conditions, block + unit) {
    causes.push("in every order, some test would get the unit in the wrong condition")
  }

  causes
}
