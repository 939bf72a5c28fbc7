// Writes a solution out for the engineer.
import unicode
import unicode/wrapping
import ./minimum { Minimum }
import ./program { Test }
import ./reasons { Reason }
import ./rules { Place, Plan, Prototype, Slot, has_no_plan_below }
import ./solution { Solution }

const page_width = 100

pub fn text(solution: Solution, left_out: [Text] = []) -> Text {
  notice = left_out_line(left_out)
  if solution.plan.prototypes.is_empty() {
    return "There are no tests, so build nothing.\n{notice}"
  }

  var sections: List<Text> =
    [summary(solution) + notice] + schedules(solution.plan) + bookings(solution.plan)
  if not solution.reasons.is_empty() { sections.push(why_each(solution.reasons)) }
  if solution.minimum.units > 1 { sections.push(why_not_fewer(solution.minimum)) }
  sections.join("\n")
}

fn summary(solution: Solution) -> Text {
  plan = solution.plan
  count = plan.prototypes.size
  last_day = plan.prototypes.flat_map(unit => unit.slots.map(slot => slot.last_day)).max()
    else panic("a plan with no prototypes has no summary")
  "Build {count.with_noun("prototype", "prototypes")}. {verdict(solution)} "
    + "Testing ends on day {last_day} of {plan.program.deadline}.\n"
}

fn verdict(solution: Solution) -> Text {
  spec program = solution.plan.program
  spec fewest = solution.minimum.units

  // It says one of two things, and either is true, unless it rests on the search for a timetable.
  claim (solution.minimum.is_raised_by_rigs and program.uses_rigs())
    or (result == "No plan has fewer."
      and has_no_plan_below(program, solution.plan.prototypes.size))
    or (result == "Fewer may be possible, but not fewer than {fewest}."
      and has_no_plan_below(program, fewest)
      and fewest < solution.plan.prototypes.size)

  if solution.minimum.units == solution.plan.prototypes.size {
    "No plan has fewer."
  } else {
    "Fewer may be possible, but not fewer than {solution.minimum.units}."
  }
}

// It's never wrapped, however long it is.
fn left_out_line(names: [Text]) -> Text {
  if names.is_empty() { "" } else { "Left out: {names.map(name => "'{name}'").join(", ")}.\n" }
}

fn schedules(plan: Plan) -> List<Text> {
  var sections = List<Text>(), samples_seen = Map<Text, Int>()
  for index, unit in plan.prototypes {
    rows = schedule_rows(unit, edit samples_seen)
    variant = unit.variant.map(choice => "{choice.option} = {choice.value}").join(", ")
    heading = if variant.is_empty() { label(index) } else { "{label(index)}: {variant}" }
    sections.push("{heading}\n{unicode.format_table(rows, [])}")
  }

  sections
}

// The empty first cell indents the table.
fn schedule_rows(unit: Prototype, edit samples_seen: Map<Text, Int>) -> List<List<Text>> {
  // There's a row for each test, in order, with its name and the very days that it runs on.
  claim result.size == unit.tests.size and every at, row in result { shows(row, unit, at) }

  var rows = List<List<Text>>()
  for at, run in unit.tests {
    samples_seen.increment(run.name)
    slot = unit.slots[at]
    rows.push(["", days(slot), run.name, remarks(run, samples_seen[run.name], slot)])
  }

  rows
}

spec fn shows(row: [Text], unit: Prototype, at: Size) -> Bool {
  if at >= unit.tests.size or at >= unit.slots.size { return false }
  (first, last) = (unit.slots[at].first_day, unit.slots[at].last_day)
  row.size == 4
    and row[2] == unit.tests[at].name
    and if first == last { row[1] == "day {first}" } else { row[1] == "days {first}-{last}" }
}

fn days(slot: Slot) -> Text {
  (first, last) = (slot.first_day, slot.last_day)
  if first == last { "day {first}" } else { "days {first}-{last}" }
}

fn remarks(run: Test, sample: Int, slot: Slot) -> Text {
  var parts = List<Text>()
  if run.samples > 1 { parts.push("sample {sample} of {run.samples}") }
  if not slot.places.is_empty() { parts.push("uses {slot.places.map(place_name).join(", ")}") }
  if not run.leaves.is_empty() { parts.push("leaves it {run.leaves.join(", ")}") }
  if run.is_destructive { parts.push("destroys it") }
  parts.join("; ")
}

fn place_name(place: Place) -> Text { "{place.rig} {place.number}" }

// A section for each place that's used.
fn bookings(plan: Plan) -> List<Text> {
  var stays = Map<Place, List<(Int, List<Text>)>>()
  for index, unit in plan.prototypes {
    for at, slot in unit.slots {
      for place in slot.places {
        row: List<Text> = ["", days(slot), label(index), unit.tests[at].name]
        stays.get_or_insert(place, []).push((slot.first_day, row))
      }
    }
  }

  var sections = List<Text>()
  for rig in plan.program.rigs {
    for number in 1..=rig.places {
      place = Place { rig: rig.name, number }
      booked = stays.get(place) else continue
      rows = booked.sorted_by(((first_day, _)) => first_day).map(((_, row)) => row)
      sections.push("Bookings for {place_name(place)}\n{unicode.format_table(rows, [])}")
    }
  }

  sections
}

fn why_each(reasons: [Reason]) -> Text {
  var section = "Why each additional prototype is needed\n"
  for reason in reasons {
    subject = match reason.job_name {
      some(name) => "{name}, which can't go on"
      none => "its tests together, which can't all go on"
    }

    section.add(indented(2, "{label(reason.unit)} is needed for {subject}"))
    for objection in reason.objections {
      section.add(indented(4, "{labels(objection.units)}: {objection.text}"))
    }
  }

  section
}

fn label(unit: Size) -> Text { "P{unit + 1}" }

// Shortens each stretch of three or more units, as in "P1-P3, P5, P6".
fn labels(units: [Size]) -> Text {
  var parts = List<Text>(), start = 0
  for at, unit in units {
    if units.get(at + 1) == unit + 1 { continue }
    if at - start >= 2 {
      parts.push("{label(units[start])}-{label(unit)}")
    } else {
      parts.extend(units[start..=at].map(label))
    }

    start = at + 1
  }

  parts.join(", ")
}

fn why_not_fewer(minimum: Minimum) -> Text {
  "Why no plan has fewer than {minimum.units}\n"
    + minimum.argument.map(line => indented(2, line)).join("")
}

// Wraps a line, and indents its later rows a little further.
fn indented(depth: Size, line: Str) -> Text {
  margin = " ".repeat(depth)
  rows = wrapping.at_spaces(line, F64(page_width - depth - 2), word => F64(word.char_count()))
  "{margin}{rows.join("\n  " + margin)}\n"
}
