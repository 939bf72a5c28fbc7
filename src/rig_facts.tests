// What can truthfully be said about a plan that uses rigs, worked out from its days as they're
// printed. It calls none of the real code.
import ./facts
import ./program { Program, Test }
import ./reasons { Reason }
import ./rig_model { Calendar }
import ./rules { Plan }

// A unit's tests in order, each with its first day.
pub type Dated = List<(Test, Int)>

pub fn dated(plan: Plan) -> List<Dated> {
  plan.prototypes.map(unit => {
    List.filled_by(unit.tests.size, at => (unit.tests[at], Int(unit.slots[at].first_day)))
  })
}

fn tests_of(unit: Dated) -> List<Test> { unit.map(((run, _)) => run) }

// The bookings of all the tests that stay where they are.
fn calendar_of(program: Program, units: [Dated], stays: fn(Size, Test) -> Bool) -> Calendar {
  var calendar = rig_model.empty_calendar(program)
  for at, unit in units {
    for (run, day) in unit {
      if stays(at, run) {
        calendar = rig_model.with_booking(program, calendar, run, day)
      }
    }
  }

  calendar
}

pub fn expect_no_needless_waiting(program: Program, units: [Dated]) {
  for at, unit in units {
    var ready = 1
    for (run, day) in unit {
      others = calendar_of(program, units, (other, its_run) => other != at or its_run != run)
      for sooner in ready..day {
        expect not rig_model.has_room(program, rig_model.with_booking(program, others, run, sooner))
      }

      ready = day + run.days
    }
  }
}

// Going by day and then by prototype, each test gets the lowest place that's free on its first day.
pub fn expect_lowest_places(plan: Plan) {
  var held_until = Map<(Text, Int), Int>()
  for day in 1..=plan.program.deadline {
    for slot in plan.prototypes.flat_map(unit => unit.slots.filter(slot => slot.first_day == day)) {
      for place in slot.places {
        expect every lower in 1..place.number { (held_until.get((place.rig, lower)) else 0) >= day }
        held_until[(place.rig, place.number)] = slot.last_day
      }
    }
  }
}

pub fn expect_first_booked_first(plan: Plan) {
  for at, unit in plan.prototypes {
    booked = unit.slots.first_where(slot => not slot.places.is_empty()) else continue
    for other in plan.prototypes[..at] {
      if other.variant == unit.variant and facts.days(other.tests) == facts.days(unit.tests) {
        expect other.slots.any(
          slot => not slot.places.is_empty() and slot.first_day <= booked.first_day
        )
      }
    }
  }
}

// The smallest sets of rigs that are enough for something to be ruled out, by their names.
pub fn rigs_at_fault(program: Program, is_ruled_out: fn(Program) -> Bool) -> List<Text> {
  var sets: List<List<Text>> = [[]], enough = List<List<Text>>()
  for rig in program.rigs { sets.append(sets.map(names => names + [rig.name])) }
  for names in sets {
    has_a_spare = enough.any(fewer => fewer.all(name => names.has(name)))
    if not has_a_spare and is_ruled_out(rig_model.limited_to(program, names)) { enough.push(names) }
  }

  enough.map(names => names.join(" and "))
}

// Each way of saying that only waiting keeps some of one unit's tests off another.
fn waits(program: Program, units: [Dated], moving: [Test], from: Size, to: Size) -> List<Text> {
  tests = tests_of(units[to]) + moving
  if not facts.can_share_a_unit(program, tests) { return [] }
  calendar =
    calendar_of(program, units, (at, run) => at != to and not (at == from and moving.has(run)))
  rigs_at_fault(program, eased => not rig_model.can_be_fitted_in(eased, calendar, tests))
    .map(rigs => "waiting for {rigs} would run past the deadline")
}

// The true causes for one block. Waiting is one only if there's no other.
fn causes(program: Program, units: [Dated], block: [Test], from: Size, to: Size) -> List<Text> {
  others = facts.objections(program, block, tests_of(units[to]))
  if others.is_empty() { waits(program, units, block, from, to) } else { others }
}

pub fn expect_true_reasons(program: Program, units: [Dated], found: [Reason]) {
  expect found.size == units.size - 1
  for at, reason in found {
    from = at + 1
    (ours, earlier) = (tests_of(units[from]), List.filled_by(from, unit => Size(unit)))
    expect reason.unit == from
    expect reason.objections.flat_map(objection => objection.units).sorted() == earlier
    blocks = facts.blocks_in(program, ours)
    named = blocks.first_where(block => reason.job_name == facts.title(block))
    expect (named is none) == (reason.job_name is none)
    for objection in reason.objections {
      for to in objection.units {
        theirs = tests_of(units[to])
        expect if named is some(block) {
          causes(program, units, block, from, to).has(objection.text)
        } else if facts.can_share_a_unit(program, ours + theirs) {
          waits(program, units, ours, from, to).has(objection.text)
        } else {
          facts.is_objection_to_all(program, objection.text, ours, theirs)
        }
      }
    }

    // It does without waiting if it can, and after that it's about one test if it can be.
    has_a_firm_block = blocks.any(block => {
      earlier.all(to => not facts.objections(program, block, tests_of(units[to])).is_empty())
    })

    is_firm_together =
      earlier.all(to => not facts.can_share_a_unit(program, ours + tests_of(units[to])))
    has_a_block =
      blocks.any(block => earlier.all(to => not causes(program, units, block, from, to).is_empty()))
    expect mentions_waiting(reason) == not (has_a_firm_block or is_firm_together)
    expect (named is not none) == (has_a_firm_block or (has_a_block and not is_firm_together))
  }
}

pub fn mentions_waiting(reason: Reason) -> Bool {
  reason.objections.any(objection => objection.text.starts_with("waiting for"))
}
