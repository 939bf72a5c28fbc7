// What can truthfully be said about a program's tests, worked out from the tests as they're listed.
// Like the model, it calls none of the real code. A block is one test, or the tests of one series.
import ./model
import ./program { BuildOption, Program, Test }

pub type Block = List<Test>

pub fn blocks(program: Program) -> List<Block> {
  var found = program.series.map(series => {
    series.flat_map(name => program.tests.filter(listed => listed.name == name))
  })

  for listed in program.tests {
    if not found.any(block => block.has(listed)) { found.push([listed]) }
  }

  found
}

pub fn title(block: [Test]) -> Text {
  if block.size == 1 { "'{block[0].name}'" } else { "the series from '{block[0].name}'" }
}

pub fn days(tests: [Test]) -> Int { tests.sum(run => run.days) }

pub fn destroys(tests: [Test]) -> Bool { tests.any(run => run.is_destructive) }

pub fn leaves(tests: [Test], condition: Text) -> Bool {
  tests.any(run => run.leaves.has(condition))
}

pub fn puts_up_with(run: Test, condition: Text) -> Bool { (run.needs + run.accepts).has(condition) }

// The conditions that a block needs and doesn't bring about in time.
pub fn needs(program: Program, block: [Test]) -> List<Text> {
  program.conditions.filter(condition => {
    any at, run in block {
      run.needs.has(condition) and not leaves(block[..at], condition)
    }
  })
}

// The values of an option that suit all of these tests.
pub fn usable(option: BuildOption, tests: [Test]) -> List<Text> {
  requirements = tests.flat_map(run => run.build).filter(required => required.name == option.name)
  option.values.filter(value => requirements.all(required => required.values.has(value)))
}

// Each way of saying why the later tests can't come after the earlier ones.
pub fn why_not_after(earlier: [Test], later: [Test]) -> List<Text> {
  var causes = List<Text>()
  for first in earlier {
    if first.is_destructive { causes.push("'{first.name}' destroys the unit") }
    for second in later {
      for (verb, brought) in [("needs", first.needs), ("leaves", first.leaves)] {
        for name in brought.filter(condition => not puts_up_with(second, condition)) {
          causes.push("'{first.name}' {verb} the unit {name}, which '{second.name}' doesn't accept")
        }
      }
    }
  }

  causes
}

// Each way of saying why a block can't be added to a unit that has these tests, in this order.
// None of them is that the block lacks a treatment, which could come along with it.
pub fn objections(program: Program, block: [Test], unit: [Test]) -> List<Text> {
  if unit.has(block[0]) {
    return ["its {block[0].samples} samples have to be different units"]
  }

  var causes = List<Text>()
  for option in program.options {
    if usable(option, block + unit).is_empty() {
      causes.push(
        "it needs {option.name} = {usable(option, block).join(" or ")}, "
          + "and the tests there need {option.name} = {usable(option, unit).join(" or ")}"
      )
    }
  }

  if destroys(block) and destroys(unit.last_items(1)) {
    causes.push("it destroys the unit, and so does the last test there")
  }

  causes.extend(conflicts(program, block, unit))
  if days(block + unit) > program.deadline {
    causes.push("its {days(block).with_noun("day", "days")} would run past the deadline")
  }

  needed = needs(program, block)
  treatments = needed.map(condition => {
    Test { name: "Make it {condition}", days: 1, accepts: program.conditions, leaves: [condition] }
  })

  is_left_there = needed.all(condition => leaves(unit, condition))
  if is_left_there and not has_an_order(program, block + unit + treatments) {
    causes.push("in every order, some test would get the unit in the wrong condition")
  }

  causes
}

pub fn blocks_in(program: Program, tests: [Test]) -> List<Block> {
  tests.flat_map(run => blocks(program).filter(block => block[0].name == run.name))
}

// Each way of saying that a block can go neither after nor before one of the unit's.
fn conflicts(program: Program, block: [Test], unit: [Test]) -> List<Text> {
  var causes = List<Text>()
  for other in blocks_in(program, unit) {
    for not_after in why_not_after(other, block) {
      for not_before in why_not_after(block, other) { causes.push("{not_after}, and {not_before}") }
    }
  }

  causes
}

// This is the model's answer, but quicker, since it tries no other tests.
pub fn can_share_a_unit(program: Program, tests: [Test]) -> Bool {
  model.can_share_a_unit(Program { ..program, tests }, tests)
}

fn has_an_order(program: Program, tests: [Test]) -> Bool {
  can_share_a_unit(Program { ..program, deadline: 1000, options: [] }, tests)
}

// Whether `said` is the firmest cause that keeps all of one unit's tests from joining another's,
// and names the tests at fault. Both units' tests are in order.
pub fn is_objection_to_all(program: Program, said: Str, ours: [Test], theirs: [Test]) -> Bool {
  on_both = blocks_in(program, ours).filter(block => theirs.has(block[0]))
  if not on_both.is_empty() {
    return on_both.any(block => {
      said == "the {block[0].samples} samples of {title(block)} have to be different units"
    })
  }

  if program.options.any(option => usable(option, ours + theirs).is_empty()) {
    return program.options.any(option => is_build_objection(option, said, ours, theirs))
  }

  if destroys(ours) and destroys(theirs) {
    (our_last, their_last) = (ours[ours.size - 1], theirs[theirs.size - 1])
    return said == "'{our_last.name}' destroys the unit, and so does '{their_last.name}' there"
  }

  causes = blocks_in(program, ours).flat_map(block => conflicts(program, block, theirs))
  if not causes.is_empty() { return causes.has(said) }
  if days(ours + theirs) > program.deadline {
    return said == "their {days(ours).with_noun("day", "days")} would run past the deadline"
  }

  is_order_objection(program, said, ours + theirs)
}

// No value suits all the tests that are named, and none of them is named needlessly.
fn is_build_objection(option: BuildOption, said: Str, ours: [Test], theirs: [Test]) -> Bool {
  our_named = ours.filter(run => said.contains("'{run.name}'"))
  their_named = theirs.filter(run => said.contains("'{run.name}'"))
  named = our_named + their_named
  usable(option, named).is_empty()
    and named.all(spared => not usable(option, named.filter(run => run != spared)).is_empty())
    and said == "{demand(option, our_named, "")}, and {demand(option, their_named, " there")}"
}

fn demand(option: BuildOption, tests: [Test], place: Str) -> Text {
  names = tests.map(run => "'{run.name}'").join(" and ")
  verb = if tests.size == 1 { "needs" } else { "need" }
  "{names}{place} {verb} {option.name} = {usable(option, tests).join(" or ")}"
}

// There's no order even if the tests that aren't named would run on any unit, and destroy none.
fn is_order_objection(program: Program, said: Str, tests: [Test]) -> Bool {
  named = blocks_in(program, tests).filter(block => said.contains(title(block)))
  eased = tests.map(run => {
    is_named = named.any(block => block.has(run))
    if is_named {
      run
    } else {
      Test { ..run, needs: [], accepts: program.conditions, is_destructive: false }
    }
  })

  titles = named.map(block => title(block)).join(" or ")
  said == "in every order, {titles} would get the unit in the wrong condition"
    and not has_an_order(program, eased)
}
