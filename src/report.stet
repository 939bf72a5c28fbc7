// Writes a solution out for the engineer.
import unicode
import unicode/wrapping
import ./minimum { Minimum }
import ./planner { Solution }
import ./program { Test }
import ./reasons { Reason }
import ./rules { Plan, has_no_plan_below }

const page_width = 100

pub fn text(solution: Solution) -> Text {
  if solution.plan.prototypes.is_empty() { return "There are no tests, so build nothing.\n" }
  var sections: List<Text> = [summary(solution)] + schedules(solution.plan)
  if not solution.reasons.is_empty() { sections.push(why_each(solution.reasons)) }
  if solution.minimum.units > 1 { sections.push(why_not_fewer(solution.minimum)) }
  sections.join("\n")
}

fn summary(solution: Solution) -> Text {
  plan = solution.plan
  count = plan.prototypes.size
  last_day = plan.prototypes.map(unit => unit.tests.sum(run => run.days)).max()
    else panic("a plan with no prototypes has no summary")
  "Build {count.with_noun("prototype", "prototypes")}. {verdict(solution)} "
    + "Testing ends on day {last_day} of {plan.program.deadline}.\n"
}

fn verdict(solution: Solution) -> Text {
  spec program = solution.plan.program
  spec fewest = solution.minimum.units

  // It says one of two things, and either is true.
  claim (result == "No plan has fewer."
      and has_no_plan_below(program, solution.plan.prototypes.size))
    or (result == "Fewer may be possible, but not fewer than {fewest}."
      and has_no_plan_below(program, fewest)
      and fewest < solution.plan.prototypes.size)

  if solution.minimum.units == solution.plan.prototypes.size {
    "No plan has fewer."
  } else {
    "Fewer may be possible, but not fewer than {solution.minimum.units}."
  }
}

fn schedules(plan: Plan) -> List<Text> {
  var sections = List<Text>(), samples_seen = Map<Text, Int>()
  for index, unit in plan.prototypes {
    rows = schedule_rows(unit.tests, edit samples_seen)
    variant = unit.variant.map(choice => "{choice.option} = {choice.value}").join(", ")
    heading = if variant.is_empty() { label(index) } else { "{label(index)}: {variant}" }
    sections.push("{heading}\n{unicode.format_table(rows, [])}")
  }

  sections
}

// The empty first cell indents the table.
fn schedule_rows(tests: [Test], edit samples_seen: Map<Text, Int>) -> List<List<Text>> {
  // There's a row for each test, in order, with its name and the very days that it runs on.
  claim result.size == tests.size and every at, row in result { shows(row, tests, at) }

  var rows = List<List<Text>>(), days_done = 0
  for done, run in tests {
    invariant days_done == tests[..done].sum(earlier => earlier.days)

    samples_seen.increment(run.name)
    dates = days(days_done + 1, days_done + run.days)
    rows.push(["", dates, run.name, remarks(run, samples_seen[run.name])])
    days_done += run.days
  }

  rows
}

spec fn shows(row: [Text], tests: [Test], at: Size) -> Bool {
  require at < tests.size

  first = 1 + tests[..at].sum(run => run.days)
  last = first + tests[at].days - 1
  row.size == 4
    and row[2] == tests[at].name
    and if tests[at].days == 1 { row[1] == "day {first}" } else { row[1] == "days {first}-{last}" }
}

fn days(first: Int, last: Int) -> Text {
  if first == last { "day {first}" } else { "days {first}-{last}" }
}

fn remarks(run: Test, sample: Int) -> Text {
  var parts = List<Text>()
  if run.samples > 1 { parts.push("sample {sample} of {run.samples}") }
  if not run.leaves.is_empty() { parts.push("leaves it {run.leaves.join(", ")}") }
  if run.is_destructive { parts.push("destroys it") }
  parts.join("; ")
}

fn why_each(reasons: [Reason]) -> Text {
  var section = "Why each additional prototype is needed\n"
  for reason in reasons {
    subject = match reason.job_name {
      some(name) => "{name}, which can't go on"
      none => "its tests together, which can't all go on"
    }

    section.add(indented(2, "{label(reason.unit)} is needed for {subject}"))
    for objection in reason.objections {
      section.add(indented(4, "{labels(objection.units)}: {objection.text}"))
    }
  }

  section
}

fn label(unit: Size) -> Text { "P{unit + 1}" }

// Shortens each stretch of three or more units, as in "P1-P3, P5, P6".
fn labels(units: [Size]) -> Text {
  var parts = List<Text>(), start = 0
  for at, unit in units {
    if units.get(at + 1) == unit + 1 { continue }
    if at - start >= 2 {
      parts.push("{label(units[start])}-{label(unit)}")
    } else {
      parts.extend(units[start..=at].map(label))
    }

    start = at + 1
  }

  parts.join(", ")
}

fn why_not_fewer(minimum: Minimum) -> Text {
  "Why no plan has fewer than {minimum.units}\n"
    + minimum.argument.map(line => indented(2, line)).join("")
}

// Wraps a line, and indents its later rows a little further.
fn indented(depth: Size, line: Str) -> Text {
  margin = " ".repeat(depth)
  rows = wrapping.at_spaces(line, F64(page_width - depth - 2), word => F64(word.char_count()))
  "{margin}{rows.join("\n  " + margin)}\n"
}
