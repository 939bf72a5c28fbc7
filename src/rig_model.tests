// A slow, plain planner for programs with rigs, which tries every test on every day. It calls none
// of the real code, and goes by these rules alone. A test holds a place in each of its rigs for all
// its days, no rig ever holds more units than it has places, and a unit may wait before any test so
// long as it finishes by the deadline.
import ./model
import ./program { Program, Rig, Test }

// How many units are in each rig on each day.
pub type Calendar = List<Int>

pub fn empty_calendar(program: Program) -> Calendar {
  List.filled(program.rigs.size * program.deadline, 0)
}

pub fn with_booking(program: Program, calendar: Calendar, run: Test, first_day: Int) -> Calendar {
  var booked = copy calendar
  for at, rig in program.rigs {
    if not run.uses.has(rig.name) { continue }
    for day in first_day..first_day + run.days { booked[at * program.deadline + day - 1] += 1 }
  }

  booked
}

pub fn has_room(program: Program, calendar: Calendar) -> Bool {
  every at, units in calendar { units <= program.rigs[at / program.deadline].places }
}

// What the calendar can become once a unit has run these tests in this order, from this day on.
fn timings(program: Program, calendar: Calendar, order: [Test], from: Int) -> List<Calendar> {
  run = order.first() else return [calendar]
  var found = List<Calendar>()
  for day in from..=program.deadline + 1 - order.sum(later => later.days) {
    booked = with_booking(program, calendar, run, day)
    if has_room(program, booked) {
      found.append(timings(program, booked, order[1..], day + run.days))
    }
  }

  found
}

// Whether one more unit can run all these tests, in some order and on some days.
pub fn can_be_fitted_in(program: Program, calendar: Calendar, tests: [Test]) -> Bool {
  model.orders(Program { ..program, tests }).any(order => {
    order.size == tests.size and not timings(program, calendar, order, 1).is_empty()
  })
}

// The same program, with more places than it could use in all but these rigs.
pub fn limited_to(program: Program, names: [Text]) -> Program {
  rigs = program.rigs.map(rig => if names.has(rig.name) { rig } else { Rig { ..rig, places: 99 } })
  Program { ..program, rigs }
}

// The fewest units that the program can be run on, or none if it can't be run.
pub fn fewest_units(program: Program) -> Int? {
  var possible = Set<(List<Bool>, Calendar)>(), known = Map<(List<Int>, Calendar), Int?>()
  for order in model.orders(program) {
    for calendar in timings(program, empty_calendar(program), order, 1) {
      possible.add((program.tests.map(listed => order.has(listed)), calendar))
    }
  }

  samples = program.tests.map(listed => Int(listed.samples))
  cover(program, samples, empty_calendar(program), possible.keys(), edit known)
}

fn cover(
  program: Program,
  samples: List<Int>,
  calendar: Calendar,
  possible: [(List<Bool>, Calendar)],
  edit known: Map<(List<Int>, Calendar), Int?>,
) -> Int? {
  first = samples.find_where(count => count > 0) else return 0
  if known.get((samples, calendar)) is some(answer) { return answer }
  var counts = List<Int>()
  for (unit, its_calendar) in possible {
    if not unit[first] or (any i, count in samples { unit[i] and count == 0 }) { continue }
    booked = List.filled_by(calendar.size, i => calendar[i] + its_calendar[i])
    if not has_room(program, booked) { continue }
    rest = List.filled_by(samples.size, i => samples[i] - Int(unit[i]))
    if cover(program, rest, booked, possible, edit known) is some(count) { counts.push(count + 1) }
  }

  known[(samples, calendar)] = counts.min()
  counts.min()
}
