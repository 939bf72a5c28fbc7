import random
import ./draw
import ./helpers { plenty }
import ./jobs { Impossible }
import ./model
import ./planner { GaveUp }
import ./program { BuildOption, Program, Rig, Test }
import ./reason_facts
import ./rig_facts
import ./rig_model
import ./solution { Solution }

fn expect_a_proper_plan(solution: Solution) {
  (program, units) = (solution.plan.program, rig_facts.dated(solution.plan))
  rig_facts.expect_no_needless_waiting(program, units)
  rig_facts.expect_lowest_places(solution.plan)
  rig_facts.expect_first_booked_first(solution.plan)
  reason_facts.expect_true_reasons(program, units, solution.reasons)
}

fn expect_true_blame(program: Program, why: TooFewPlaces) {
  var overbooked = List<Text>()
  for rig in program.rigs {
    needed = program.tests.sum(run => Int(run.uses.has(rig.name)) * run.days * run.samples)
    available = rig.places * program.deadline
    if needed > available {
      expect why.details[overbooked.size].starts_with(
        "{rig.name} is needed for {needed} days, and has {available} available: "
      )
      overbooked.push(rig.name)
    }
  }

  expect why.details.size == overbooked.size
  if overbooked.is_empty() {
    expect rig_facts
      .rigs_at_fault(program, eased => rig_model.fewest_units(eased) is none)
      .any(
        rigs => why.reason == "waiting for {rigs} would run past the deadline in every timetable"
      )
  } else {
    verb = if overbooked.size == 1 { "is" } else { "are" }
    expect why.reason == "{overbooked.join(" and ")} {verb} overbooked"
  }
}

// Checks all that's said of a small program against the model, and returns the kind of answer.
fn checked_answer(program: Program) -> Text {
  (fewest, without_rigs) = (rig_model.fewest_units(program), model.fewest_units(program))
  solution = planner.solve(program, plenty) catch e {
    expect fewest is none and (without_rigs is none) == (e is Impossible(_))
    if e is Impossible(_) { return "impossible anyway" }
    TooFewPlaces(why) = e else panic("it gave up")
    expect_true_blame(program, why)
    return if why.details.is_empty() { "no timetable" } else { "overbooked" }
  }

  count = solution.plan.prototypes.size
  expect count == fewest and solution.minimum.units == count
  expect_a_proper_plan(solution)
  unlimited = without_rigs else panic("the plan is one without the rigs too")
  cost = "With no limit on rigs, {unlimited} would do, "
    + "but no timetable fits the rigs on fewer than {count}."
  expect (solution.minimum.argument == [cost]) == (unlimited < count)
  if unlimited < count { "raised" } else { "free" }
}

test "with eight samples or fewer, the answer is the model's, and all that's said is true" {
  set_time_limit(120s)
  var kinds = Map<Text, Int>()
  for program in draw.rig_programs(3000) { kinds.increment(checked_answer(program)) }

  expect kinds.size == 5 and kinds.all((_, count) => count >= 40)
}

test "the same holds of any other small program" (seed: u32) {
  set_time_limit(120s)
  _ = checked_answer(draw.small_rig_program(seed))
  _ = checked_answer(draw.treated_program(seed))
}

test "a larger plan is a proper one too, however soon the searches give up" {
  set_time_limit(120s)
  ticks = each(20_000, 3_000_000)
  var plans = 0
  for seed, drawn in draw.programs(100) {
    program = draw.with_rigs(Program { ..drawn, deadline: drawn.deadline + 4 }, seed)
    expect_a_proper_plan(planner.solve(program, ticks) catch _ { continue })
    plans += 1
  }

  expect plans >= 50
}

// These tests, with every test that leaves a condition that they need, and theirs in turn.
fn with_sources(program: Program, tests: [Test]) -> List<Test> {
  more = program.tests.filter(run => {
    tests.has(run) or tests.any(other => other.needs.any(name => run.leaves.has(name)))
  })

  if more.size == tests.size { more } else { with_sources(program, more) }
}

fn with_series(program: Program, tests: [Test]) -> List<Test> {
  series = program.series.filter(names => tests.any(run => names.has(run.name)))
  program.tests.filter(run => tests.has(run) or series.any(names => names.has(run.name)))
}

// Whether some test's group has eight samples or fewer, and no plan by itself. The group is tried
// with its series, and again with all that those bring in.
fn has_a_hopeless_group(program: Program) -> Bool {
  program.tests.any(listed => {
    first = with_series(program, with_sources(program, [listed]))
    var last = first
    for _ in program.tests { last = with_series(program, with_sources(program, last)) }
    [first, last].any(tests => {
      // A series that starts on a prepared unit may get it from outside the group.
      starts = tests.filter(run => program.series.any(names => names[0] == run.name))
      others = program.tests.filter(run => not tests.has(run)).map(run => run.name)
      tests.sum(run => run.samples) <= 8
        and with_sources(program, starts).all(run => tests.has(run))
        and rig_model.fewest_units(model.cut(program, others)) is none
    })
  })
}

test "a small group that has no plan rules the whole program out at any effort, and truly" {
  set_time_limit(120s)
  ticks = each(0, 20_000)
  var by_conditions = 0, by_rigs = 0
  for seed, drawn in draw.rig_programs(1000) {
    _ = planner.solve(draw.among_bystanders(drawn, seed), ticks) catch e {
      match e {
        GaveUp(_) => expect not has_a_hopeless_group(drawn)
        Impossible(why) => {
          expect model.fewest_units(drawn) is none
          by_conditions += Int(not why.details.is_empty())
        }
        TooFewPlaces(why) => {
          named = drawn.rigs.map(rig => rig.name).filter(name => why.reason.contains(name))
          expect rig_model.fewest_units(rig_model.limited_to(drawn, named)) is none
          by_rigs += Int(why.details.is_empty())
        }
      }

      continue
    }
  }

  expect min(by_conditions, by_rigs) >= 20
}

test "adding easy tests to a program costs at most their own units, and never its plan" {
  set_time_limit(120s)
  ticks = 1_000_000
  var plans = 0
  for seed in 0..200 {
    var rng = random.new(seed)
    rest = draw.chains(edit rng)
    whole = draw.with_easy_tests(rest, edit rng)
    alone = planner.solve(rest, ticks) catch _ { continue }
    solution = planner.solve(whole, ticks)
    added = whole.tests.sum(run => run.samples) - rest.tests.sum(run => run.samples)
    expect solution.plan.prototypes.size <= alone.plan.prototypes.size + added
    expect_a_proper_plan(solution)
    plans += 1
  }

  expect plans >= 100
}

test "a long easy test gets a unit with a reason, even on rigs that are too full to search" {
  set_time_limit(120s)
  ticks = 1_000_000
  var plans = 0
  for seed in 0..200 {
    var rng = random.new(seed)
    rest = draw.crowded(edit rng)
    _ = planner.solve(rest, ticks) catch _ { continue }
    store = Test { name: "Store", days: rest.deadline / 4, samples: rng.between(1, 3) }
    expect planner.solve(Program { ..rest, tests: rest.tests + [store] }, ticks) succeeds
    plans += 1
  }

  expect plans >= 50
}
