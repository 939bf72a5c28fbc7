import ./draw
import ./facts { Block }
import ./helpers { plenty }
import ./model
import ./planner
import ./program { Program }

// Each way of saying that one test or series is impossible by itself.
fn true_contradictions(program: Program) -> List<Text> {
  var reasons = List<Text>()
  for block in facts.blocks(program) {
    days = facts.days(block)
    if days > program.deadline {
      reasons.push(
        "{facts.title(block)} takes {days} days, and the deadline is day {program.deadline}"
      )
    }

    for at in 1..block.size {
      start = "'{block[at].name}' can't follow the tests before it on its 'same unit:' line"
      for why in why_not_next(program, block[..=at]) { reasons.push("{start}: {why}") }
    }
  }

  reasons
}

// Each way of saying why the last of these steps can't come right after the others.
fn why_not_next(program: Program, steps: Block) -> List<Text> {
  (earlier, next) = (steps[..steps.size - 1], steps[steps.size - 1])
  var causes = facts.why_not_after(earlier, [next])
  for option in program.options {
    if facts.usable(option, steps).is_empty() { causes.push("no {option.name} suits them all") }
  }

  causes
}

// Each way of saying why one block can't prepare a unit for another.
fn true_hindrances(program: Program, source: Block, waiting: Block) -> List<Text> {
  if source == waiting { return ["it can't prepare a unit for itself"] }
  var causes = facts.why_not_after(source, waiting)
  for option in program.options {
    if facts.usable(option, source + waiting).is_empty() {
      causes.push("{facts.title(waiting)} needs a different {option.name}")
    }
  }

  if facts.days(source + waiting) > program.deadline {
    causes.push("{facts.title(waiting)} would then pass the deadline")
  }

  causes
}

fn samples_text(block: Block) -> Text { Int(block[0].samples).with_noun("unit", "units") }

fn need_line(program: Program, block: Block) -> Text {
  needs = facts.needs(program, block).join(" and ")
  "{facts.title(block)} needs {samples_text(block)} left {needs}"
}

fn expect_a_true_shortage(program: Program, details: [Text]) {
  all = facts.blocks(program)
  named = all.filter(block => details.has(need_line(program, block)))
  expect model.fewest_units_for(program, named.flat_map(block => block)) is none

  // None of them is named needlessly.
  for spared in named {
    rest = named.filter(block => block != spared).flat_map(block => block)
    expect model.fewest_units_for(program, rest) is not none
  }

  // Every source of what they need is listed, with a true hindrance for each that it can't help.
  var lines_checked = Int(named.size)
  for name in program.conditions {
    waiting = named.filter(block => facts.needs(program, block).has(name))
    if waiting.is_empty() { continue }
    sources = all.filter(block => facts.leaves(block, name))
    if sources.is_empty() {
      expect details.has("no test leaves a unit {name}")
      lines_checked += 1
    }

    for source in sources {
      at = details.find("{facts.title(source)} leaves {samples_text(source)} {name}") else {
        panic("a source isn't listed")
      }

      hindered = waiting
        .map(block => true_hindrances(program, source, block))
        .filter(causes => not causes.is_empty())
      for causes in hindered {
        expect details[at + 1..][..hindered.size].any(
          line => causes.any(why => line == "  but {why}")
        )
      }

      expect details[at + 1..][..hindered.size].all(line => {
        hindered.any(causes => causes.any(why => line == "  but {why}"))
      })

      lines_checked += 1 + hindered.size
    }
  }

  expect lines_checked == details.size
}

test "every line under 'no plan exists' is true" {
  set_time_limit(120s)
  var said = ""
  for program in draw.programs(800) {
    _ = planner.solve(program, plenty) catch Impossible(e) {
      if e.details.is_empty() {
        expect true_contradictions(program).has(e.reason)
      } else {
        expect e.reason == "too few units can be put in the condition that a test needs"
        expect_a_true_shortage(program, e.details)
      }

      said.add("{e.reason} {e.details}")
      continue
    }
  }

  // The drawn programs reach every kind of line.
  for words in [
    "and the deadline is day",
    "line: '",
    "suits them all",
    "no test leaves",
    "for itself",
    "needs a different",
    "would then pass",
    "destroys the unit",
    "doesn't accept",
  ] {
    expect said.contains(words)
  }
}
