// The rules that a plan has to follow. They are stated on the program as the engineer wrote it,
// and share no code with the search, so a slip there can't produce a Plan that breaks them.
part proofs/rules

import ./program { BuildOption, Names, Positive, Program, Rig, Test, are_listed_once }

pub data Choice { option: Text, value: Text }

// A rig's places are numbered from 1.
pub data Place { rig: Text, number: Int }

// When a test is run, and the places that it holds on all of those days.
pub data Slot { first_day: Positive, last_day: Positive, places: List<Place> = [] }

// A unit to build. Its tests run in this order, and each has the slot at the same position.
pub data Prototype { variant: List<Choice>, tests: List<Test>, slots: List<Slot> }

pub type Plan { pub readonly program: Program, pub readonly prototypes: List<Prototype> }
  claim follows_rules(@program, @prototypes)

// Returns none if the prototypes break a rule.
pub fn Plan.checked(program: Program, take prototypes: List<Prototype>) -> Plan? {
  claim (result is not none) == follows_rules(program, old prototypes)
  claim if result is some(plan) {
    plan.program == program and plan.prototypes == old prototypes
  }

  if follows_rules(program, prototypes) { Plan { program, prototypes } } else { none }
}

// What "no plan has fewer" means.
pub spec fn has_no_plan_below(program: Program, units: Int) -> Bool {
  every plan: Plan {
    if plan.program == program { plan.prototypes.size >= units }
  }
}

// What "no plan exists" means.
pub spec fn has_no_plan(program: Program) -> Bool {
  every plan: Plan { plan.program != program }
}

fn follows_rules(program: Program, prototypes: [Prototype]) -> Bool {
  prototypes.all(unit => is_sound(program, unit))
    and program.tests.all(listed => has_its_samples(listed, prototypes))
    and shares_no_place(prototypes)
}

fn has_its_samples(listed: Test, prototypes: [Prototype]) -> Bool {
  prototypes.count(unit => unit.tests.has(listed)) == listed.samples
}

fn is_sound(program: Program, unit: Prototype) -> Bool {
  can_be_built(program.options, unit.variant)
    and unit.tests.all(run => program.tests.has(run) and suits(unit.variant, run))
    and ends_by(unit.tests, program.deadline)
    and is_in_a_safe_order(unit.tests)
    and program.series.all(series => keeps_together(unit.tests, series))
    and unit.slots.size == unit.tests.size
    and every at, run in unit.tests {
      is_on_time(unit.slots, at, run, program.deadline)
        and has_its_places(program.rigs, run, unit.slots[at])
    }
}

// Only a test that uses a rig has anything to wait for.
fn is_on_time(slots: [Slot], at: Size, run: Test, deadline: Int) -> Bool {
  slot = slots[at]
  waited = slot.first_day - 1 - if at == 0 { 0 } else { slots[at - 1].last_day }
  (waited == 0 or (waited > 0 and not run.uses.is_empty()))
    and slot.last_day - slot.first_day == run.days - 1
    and slot.last_day <= deadline
}

fn has_its_places(rigs: [Rig], run: Test, slot: Slot) -> Bool {
  slot.places.size == run.uses.size and every i, place in slot.places {
    place.rig == run.uses[i]
      and rigs.any(rig => rig.name == place.rig and 1 <= place.number <= rig.places)
  }
}

fn shares_no_place(prototypes: [Prototype]) -> Bool {
  every at, unit in prototypes {
    unit.slots.all(slot => {
      slot.places.all(place => is_free(prototypes[..at], place, slot))
    })
  }
}

fn is_free(others: [Prototype], place: Place, wanted: Slot) -> Bool {
  others.all(other => {
    other.slots.all(slot => {
      slot.last_day < wanted.first_day
        or wanted.last_day < slot.first_day
        or not slot.places.has(place)
    })
  })
}

fn can_be_built(options: [BuildOption], variant: [Choice]) -> Bool {
  variant.size == options.size and every i in 0..options.size {
    variant[i].option == options[i].name and options[i].values.has(variant[i].value)
  }
}

fn suits(variant: [Choice], run: Test) -> Bool {
  run.build.all(required => {
    variant.any(choice => choice.option == required.name and required.values.has(choice.value))
  })
}

fn ends_by(tests: [Test], deadline: Int) -> Bool {
  claim result == (tests.sum(run => run.days) <= deadline)

  tests.sum(run => i128(run.days)) <= deadline
}

fn is_in_a_safe_order(tests: [Test]) -> Bool {
  every i in 0..tests.size {
    is_prepared(tests, i) and every j in 0..i { may_follow(tests[j], tests[i]) }
  }
}

fn is_prepared(tests: [Test], at: Size) -> Bool {
  tests[at].needs.all(condition => is_left_before(tests, at, condition))
}

fn is_left_before(tests: [Test], at: Size, condition: Text) -> Bool {
  any j in 0..at { tests[j].leaves.has(condition) }
}

fn may_follow(earlier: Test, later: Test) -> Bool {
  earlier.name != later.name
    and not earlier.is_destructive
    and earlier.leaves.all(condition => later.needs.has(condition) or later.accepts.has(condition))
}

fn keeps_together(tests: [Test], series: Names) -> Bool {
  every step in 1..series.size { are_neighbors(tests, series[step - 1], series[step]) }
}

// Wherever either test is run, the other is run right beside it.
fn are_neighbors(tests: [Test], first: Str, second: Str) -> Bool {
  every i in 0..tests.size {
    (tests[i].name != first or (i + 1 < tests.size and tests[i + 1].name == second))
      and (tests[i].name != second or (i > 0 and tests[i - 1].name == first))
  }
}

// The rest of this file says what can't happen to the lab, in terms that use none of the functions
// above.

pub proof fn no_test_gets_the_wrong_build(plan: Plan) {
  claim every unit in plan.prototypes {
    every run in unit.tests {
      every required in run.build {
        any choice in unit.variant {
          choice.option == required.name and required.values.has(choice.value)
        }
      }
    }
  }

  claim every unit in plan.prototypes { unit.variant.size == plan.program.options.size }
  claim every unit in plan.prototypes {
    every i, option in plan.program.options {
      unit.variant[i].option == option.name and option.values.has(unit.variant[i].value)
    }
  }
}

pub proof fn no_test_gets_the_wrong_condition(
  plan: Plan,
  unit: Prototype,
  at: Size,
  condition: Text,
) {
  require plan.prototypes.has(unit), at < unit.tests.size

  spec run = unit.tests[at]
  spec is_in_condition = any j in 0..at { unit.tests[j].leaves.has(condition) }
  claim if run.needs.has(condition) { is_in_condition }
  claim if is_in_condition { run.needs.has(condition) or run.accepts.has(condition) }
}

pub proof fn nothing_follows_a_destructive_test(plan: Plan, unit: Prototype) {
  require plan.prototypes.has(unit)

  claim every i, run in unit.tests {
    if run.is_destructive { i == unit.tests.size - 1 }
  }
}

pub proof fn each_sample_is_a_different_unit(plan: Plan) {
  claim every listed in plan.program.tests {
    plan.prototypes.count(unit => unit.tests.has(listed)) == listed.samples
  }

  claim every unit in plan.prototypes {
    every i, run in unit.tests {
      plan.program.tests.has(run) and every j in 0..i { unit.tests[j].name != run.name }
    }
  }
}

// A unit that gets one step of a series, as its test number `at`, gets all the steps back to back.
pub proof fn no_series_is_split(plan: Plan, unit: Prototype, series: Names, step: Size, at: Size) {
  require plan.prototypes.has(unit), plan.program.series.has(series)
  require step < series.size, at < unit.tests.size, unit.tests[at].name == series[step]

  claim every other, name in series { is_run_at(unit.tests, at - step + other, name) }

  prove every other in 0..series.size {
    is_run_at(unit.tests, at - step + other, series[other])
  } by {
    follow_series(unit.tests, series, at - step, step, other)
  }
}

// If a step of a series, run as a unit's test number `at`, needs a condition that the series' first
// test doesn't, the unit is given it between the two.
pub proof fn no_series_lacks_its_treatment(
  plan: Plan,
  unit: Prototype,
  series: Names,
  step: Size,
  at: Size,
) {
  require plan.program.is_well_formed(), plan.prototypes.has(unit), plan.program.series.has(series)
  require step < series.size, at < unit.tests.size, unit.tests[at].name == series[step]

  claim step <= at and every condition in unit.tests[at].needs {
    unit.tests[at - step].needs.has(condition)
      or any between in at - step..at { unit.tests[between].leaves.has(condition) }
  }

  no_series_is_split(plan, unit, series, step, at)
  each_sample_is_a_different_unit(plan)
}

spec fn is_run_at(tests: [Test], at: Int, name: Text) -> Bool {
  0 <= at < tests.size and tests[at].name == name
}

// Walks from one step of a series to another, a neighbor at a time.
proof fn follow_series(tests: [Test], series: Names, start: Int, from: Size, to: Size) {
  require tests.size <= 1 << 48, keeps_together(tests, series), from < series.size, to < series.size
  require is_run_at(tests, start + from, series[from])
  claim is_run_at(tests, start + to, series[to])
  decreases (to - from).abs()

  if to > from { follow_series(tests, series, start, from, to - 1) }
  if to < from { follow_series(tests, series, start, from, to + 1) }
}

pub proof fn no_unit_is_late(plan: Plan) {
  claim every unit in plan.prototypes { unit.tests.sum(run => run.days) <= plan.program.deadline }
  claim every unit in plan.prototypes {
    every slot in unit.slots { slot.last_day <= plan.program.deadline }
  }
}

// Each test gets all its days in one stretch, after the test before it has ended.
pub proof fn no_test_is_cut_short(plan: Plan, unit: Prototype) {
  require plan.prototypes.has(unit)

  claim unit.slots.size == unit.tests.size
  claim every at, slot in unit.slots {
    slot.last_day - slot.first_day + 1 == unit.tests[at].days
      and (at == 0 or unit.slots[at - 1].last_day < slot.first_day)
  }
}

// On a unit that uses no rig, the tests run from day 1 with no days between them.
pub proof fn only_rigs_cause_waiting(plan: Plan, unit: Prototype, at: Size) {
  require plan.prototypes.has(unit), at < unit.tests.size
  require every run in unit.tests { run.uses.is_empty() }
  claim at < unit.slots.size
    and unit.slots[at].first_day == 1 + unit.tests[..at].sum(run => run.days)
  decreases at

  if at > 0 { only_rigs_cause_waiting(plan, unit, at - 1) }
}

pub proof fn no_test_lacks_a_place(plan: Plan, unit: Prototype, at: Size, name: Text) {
  require plan.prototypes.has(unit), at < unit.tests.size, unit.tests[at].uses.has(name)

  claim at < unit.slots.size and any place in unit.slots[at].places {
    place.rig == name
      and any rig in plan.program.rigs { rig.name == name and 1 <= place.number <= rig.places }
  }
}

spec fn Prototype.is_in(self, place: Place, day: Int) -> Bool {
  any slot in @slots {
    slot.places.has(place) and slot.first_day <= day <= slot.last_day
  }
}

pub proof fn no_place_holds_two_units(plan: Plan, place: Place, day: Int, a: Size, b: Size) {
  require a < b < plan.prototypes.size

  claim not (plan.prototypes[a].is_in(place, day) and plan.prototypes[b].is_in(place, day))
}
