import ./bound { lower_bound }
import ./draw
import ./facts { Block }
import ./helpers { listing, plenty }
import ./model
import ./planner
import ./program { BuildOption }

fn argument(deadline: Int, lines: Str) -> List<Text> {
  problem = Problem(listing(deadline, lines))
  by_counting(problem, lower_bound(problem)).argument
}

test "the argument lists each quota, and why they can't share" {
  expect argument(9, """
    test: A; days: 4; build: door = steel or wood
    test: B; days: 3; build: door = steel or wood
    test: C; days: 3; build: door = wood
    test: Fire; days: 1; build: door = glass; leaves: destroyed
    test: Crush; days: 1; build: door = glass; leaves: destroyed
    """)
    == [
      "2 units for the tests that need door = steel or wood, which take 10 days in all",
      "1 unit for 'Fire'",
      "1 unit for 'Crush'",
      "No unit can serve two of those lines, because their tests need different builds, or both destroy it.",
    ]
}

test "time alone can be the argument" {
  expect argument(2, "test: A; days: 1; test: B; days: 1; test: C; days: 1")
    == ["2 units for the tests, which take 3 days in all"]
}

// A line that could truthfully be printed, and the tests that it's about.
data Count { line: Text, units: Int, blocks: List<Block> }

fn true_counts(program: Program) -> List<Count> {
  all = facts.blocks(program)
  var counts = all.map(block => {
    units = Int(block[0].samples)
    Count {
      line: "{units.with_noun("unit", "units")} for {facts.title(block)}",
      units,
      blocks: [block],
    }
  })

  for limits in every_limit(program.options) {
    blocks = all.filter(block => limits.all(limit => is_held_to(program, block, limit)))
    days = blocks.sum(block => facts.days(block) * block[0].samples)
    units = days.ceil_div(program.deadline)
    needs = limits.map(limit => "{limit.name} = {limit.values.join(" or ")}").join(" and ")
    tests = if limits.is_empty() { "the tests" } else { "the tests that need {needs}" }
    line = "{units.with_noun("unit", "units")} for {tests}, which take {days} days in all"
    counts.push(Count { line, units, blocks })
  }

  counts
}

fn is_held_to(program: Program, block: Block, limit: BuildOption) -> Bool {
  program.options.all(option => {
    option.name != limit.name or facts.usable(option, block).all(value => limit.values.has(value))
  })
}

// Every way to limit any of the options to some of their values.
fn every_limit(options: [BuildOption]) -> List<List<BuildOption>> {
  var found: List<List<BuildOption>> = [[]]
  for option in options {
    var subsets: List<List<Text>> = [[]]
    for value in option.values { subsets.append(subsets.map(values => values + [value])) }
    limits = subsets[1..subsets.size - 1].map(values => BuildOption { name: option.name, values })
    found.append(found.flat_map(earlier => limits.map(limit => earlier + [limit])))
  }

  found
}

fn true_clashes(program: Program, a: Block, b: Block) -> List<Text> {
  var clashes = List<Text>()
  if program.options.any(option => facts.usable(option, a + b).is_empty()) {
    clashes.push("need different builds")
  }

  if facts.destroys(a) and facts.destroys(b) { clashes.push("both destroy it") }
  if not facts.why_not_after(a, b).is_empty() and not facts.why_not_after(b, a).is_empty() {
    clashes.push("disqualify it for each other")
  }

  if facts.days(a + b) > program.deadline { clashes.push("would pass the deadline together") }
  clashes
}

fn expect_a_true_count(program: Program, minimum: Minimum) {
  possible = true_counts(program)
  counts = minimum.argument.filter_map(line => possible.first_where(count => count.line == line))
  expect counts.sum(count => count.units) == minimum.units
  expect minimum.argument.size == counts.size + Int(counts.size > 1)
  if counts.size == 1 { return }

  start = "No unit can serve two of those lines, because their tests "
  given = minimum.argument[counts.size].trim_prefix(start).trim_suffix(".").split_text(", or ")
  var met = List<Text>()
  for at, count in counts {
    for a in counts[..at].flat_map(earlier => earlier.blocks) {
      for b in count.blocks {
        clashes = true_clashes(program, a, b)
        expect a != b and given.any(clash => clashes.has(clash))
        met.extend(clashes)
      }
    }
  }

  expect given.all(clash => met.has(clash))
}

fn expect_true_culprits(program: Program, minimum: Minimum) {
  fewer = (minimum.units - 1).with_noun("unit", "units")
  start = "An exhaustive search found no way to run even these on {fewer}: "
  titles = minimum.argument[0].trim_prefix(start).trim_suffix(".").split_text(", ")
  named = facts.blocks(program).filter(block => titles.has(facts.title(block)))
  expect minimum.argument.size == 1 and named.size == titles.size
  expect model.fewest_units_for(program, named.flat_map(block => block)) == minimum.units

  // None of them is named needlessly.
  for spared in named {
    rest = named.filter(block => block != spared).flat_map(block => block)
    expect model.fewest_units_for(program, rest) is some(units) and units < minimum.units
  }
}

test "every line of the argument is true" {
  set_time_limit(120s)
  for program in draw.programs(600) {
    minimum = (planner.solve(program, plenty) catch _ { continue }).minimum
    if minimum.argument[0].starts_with("An exhaustive search") {
      expect_true_culprits(program, minimum)
    } else {
      expect_a_true_count(program, minimum)
    }
  }
}
