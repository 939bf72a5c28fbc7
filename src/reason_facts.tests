// Checks a plan's reasons, with rigs or without, against what's true of its tests and their days.
// It calls none of the real code.
import ./facts
import ./model
import ./program { Program, Test }
import ./reasons { Reason }
import ./rig_facts { Dated, calendar_of, tests_of }
import ./rig_model

// Each way of saying that only waiting keeps some of one unit's tests off another.
fn waits(program: Program, units: [Dated], moving: [Test], from: Size, to: Size) -> List<Text> {
  tests = tests_of(units[to]) + moving
  if not facts.can_share_a_unit(program, tests) { return [] }
  calendar =
    calendar_of(program, units, (at, run) => at != to and not (at == from and moving.has(run)))
  rig_facts
    .rigs_at_fault(program, eased => not rig_model.can_be_fitted_in(eased, calendar, tests))
    .map(rigs => "waiting for {rigs} would run past the deadline")
}

// The true causes for one block. Waiting is one only if there's no other.
fn causes(program: Program, units: [Dated], block: [Test], from: Size, to: Size) -> List<Text> {
  others = facts.objections(program, block, tests_of(units[to]))
  if others.is_empty() { waits(program, units, block, from, to) } else { others }
}

pub fn expect_true_reasons(program: Program, units: [Dated], found: [Reason]) {
  expect found.size == units.size - 1
  for at, reason in found {
    from = at + 1
    (ours, earlier) = (tests_of(units[from]), List.filled_by(from, unit => Size(unit)))
    expect reason.unit == from
    expect reason.objections.flat_map(objection => objection.units).sorted() == earlier

    // Only the rigs can keep two units apart whose tests would all fit on one.
    if program.rigs.is_empty() {
      expect not earlier.any(to => model.can_share_a_unit(program, ours + tests_of(units[to])))
    }

    blocks = facts.blocks_in(program, ours)
    named = blocks.first_where(block => reason.job_name == facts.title(block))
    expect (named is none) == (reason.job_name is none)
    for objection in reason.objections {
      for to in objection.units {
        theirs = tests_of(units[to])
        expect if named is some(block) {
          causes(program, units, block, from, to).has(objection.text)
        } else if facts.can_share_a_unit(program, ours + theirs) {
          waits(program, units, ours, from, to).has(objection.text)
        } else {
          facts.is_objection_to_all(program, objection.text, ours, theirs)
        }
      }
    }

    // It does without waiting if it can, and after that it's about one test if it can be.
    has_a_firm_block = blocks.any(block => {
      earlier.all(to => not facts.objections(program, block, tests_of(units[to])).is_empty())
    })

    is_firm_together =
      earlier.all(to => not facts.can_share_a_unit(program, ours + tests_of(units[to])))
    has_a_block =
      blocks.any(block => earlier.all(to => not causes(program, units, block, from, to).is_empty()))
    expect mentions_waiting(reason) == not (has_a_firm_block or is_firm_together)
    expect (named is not none) == (has_a_firm_block or (has_a_block and not is_firm_together))
  }
}

pub fn mentions_waiting(reason: Reason) -> Bool {
  reason.objections.any(objection => objection.text.starts_with("waiting for"))
}
