// What can truthfully be said about a plan that uses rigs, worked out from its days as they're
// printed. It calls none of the real code.
import ./facts
import ./program { Program, Test }
import ./rig_model { Calendar }
import ./rules { Plan }

// A unit's tests in order, each with its first day.
pub type Dated = List<(Test, Int)>

pub fn dated(plan: Plan) -> List<Dated> {
  plan.prototypes.map(unit => {
    List.filled_by(unit.tests.size, at => (unit.tests[at], Int(unit.slots[at].first_day)))
  })
}

pub fn tests_of(unit: Dated) -> List<Test> { unit.map(((run, _)) => run) }

// The bookings of all the tests that stay where they are.
pub fn calendar_of(program: Program, units: [Dated], stays: fn(Size, Test) -> Bool) -> Calendar {
  var calendar = rig_model.empty_calendar(program)
  for at, unit in units {
    for (run, day) in unit {
      if stays(at, run) {
        calendar = rig_model.with_booking(program, calendar, run, day)
      }
    }
  }

  calendar
}

pub fn expect_no_needless_waiting(program: Program, units: [Dated]) {
  for at, unit in units {
    var ready = 1
    for (run, day) in unit {
      others = calendar_of(program, units, (other, its_run) => other != at or its_run != run)
      for sooner in ready..day {
        expect not rig_model.has_room(program, rig_model.with_booking(program, others, run, sooner))
      }

      ready = day + run.days
    }
  }
}

// Going by day and then by prototype, each test gets the lowest place that's free on its first day.
pub fn expect_lowest_places(plan: Plan) {
  var held_until = Map<(Text, Int), Int>()
  for day in 1..=plan.program.deadline {
    for slot in plan.prototypes.flat_map(unit => unit.slots.filter(slot => slot.first_day == day)) {
      for place in slot.places {
        expect every lower in 1..place.number { (held_until.get((place.rig, lower)) else 0) >= day }
        held_until[(place.rig, place.number)] = slot.last_day
      }
    }
  }
}

pub fn expect_first_booked_first(plan: Plan) {
  for at, unit in plan.prototypes {
    booked = unit.slots.first_where(slot => not slot.places.is_empty()) else continue
    for other in plan.prototypes[..at] {
      if other.variant == unit.variant and facts.days(other.tests) == facts.days(unit.tests) {
        expect other.slots.any(
          slot => not slot.places.is_empty() and slot.first_day <= booked.first_day
        )
      }
    }
  }
}

// The smallest sets of rigs that are enough for something to be ruled out, by their names.
pub fn rigs_at_fault(program: Program, is_ruled_out: fn(Program) -> Bool) -> List<Text> {
  var sets: List<List<Text>> = [[]], enough = List<List<Text>>()
  for rig in program.rigs { sets.append(sets.map(names => names + [rig.name])) }
  for names in sets {
    has_a_spare = enough.any(fewer => fewer.all(name => names.has(name)))
    if not has_a_spare and is_ruled_out(rig_model.limited_to(program, names)) { enough.push(names) }
  }

  enough.map(names => names.join(" and "))
}
