import ./draw
import ./helpers { expect_a_proper_plan, plenty }
import ./jobs { Impossible }
import ./model
import ./planner
import ./program { Program }
import ./rig_facts
import ./rig_model

fn expect_true_blame(program: Program, why: TooFewPlaces) {
  var overbooked = List<Text>()
  for rig in program.rigs {
    needed = program.tests.sum(run => Int(run.uses.has(rig.name)) * run.days * run.samples)
    available = rig.places * program.deadline
    if needed > available {
      expect why.details[overbooked.size].starts_with(
        "{rig.name} is needed for {needed} days, and has {available} available: "
      )
      overbooked.push(rig.name)
    }
  }

  expect why.details.size == overbooked.size
  if overbooked.is_empty() {
    expect rig_facts
      .rigs_at_fault(program, eased => rig_model.fewest_units(eased) is none)
      .any(
        rigs => why.reason == "waiting for {rigs} would run past the deadline in every timetable"
      )
  } else {
    verb = if overbooked.size == 1 { "is" } else { "are" }
    expect why.reason == "{overbooked.join(" and ")} {verb} overbooked"
  }
}

// Checks all that's said of a small program against the model, and returns the kind of answer.
fn checked_answer(program: Program) -> Text {
  (fewest, without_rigs) = (rig_model.fewest_units(program), model.fewest_units(program))
  solution = planner.solve(program, plenty) catch e {
    expect fewest is none and (without_rigs is none) == (e is Impossible(_))
    if e is Impossible(_) { return "impossible anyway" }
    TooFewPlaces(why) = e else panic("it gave up")
    expect_true_blame(program, why)
    return if why.details.is_empty() { "no timetable" } else { "overbooked" }
  }

  count = solution.plan.prototypes.size
  expect count == fewest and solution.minimum.units == count
  expect_a_proper_plan(solution)
  unlimited = without_rigs else panic("the plan is one without the rigs too")
  cost = "With no limit on rigs, {unlimited} would do, "
    + "but no timetable fits the rigs on fewer than {count}."
  expect (solution.minimum.argument == [cost]) == (unlimited < count)
  if unlimited < count { "raised" } else { "free" }
}

test "with eight samples or fewer, the answer is the model's, and all that's said is true" {
  set_time_limit(120s)
  var kinds = Map<Text, Int>()
  for program in draw.rig_programs(3000) { kinds.increment(checked_answer(program)) }

  expect kinds.size == 5 and kinds.all((_, count) => count >= 40)
}

test "the same holds of any other small program" (seed: u32) {
  set_time_limit(120s)
  _ = checked_answer(draw.small_rig_program(seed))
  _ = checked_answer(draw.treated_program(seed))
}

test "a larger plan is a proper one too, however soon the searches give up" {
  set_time_limit(120s)
  ticks = each(20_000, 3_000_000)
  var plans = 0
  for seed, drawn in draw.programs(100) {
    program = draw.with_rigs(Program { ..drawn, deadline: drawn.deadline + 4 }, seed)
    expect_a_proper_plan(planner.solve(program, ticks) catch _ { continue })
    plans += 1
  }

  expect plans >= 50
}
