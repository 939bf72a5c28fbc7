// What other modules' proofs need to know about any one unit of any plan.
part of rules

// Whether the unit is in this condition just before its test number `at`.
pub spec fn Prototype.is_left(self, condition: Text, at: Int) -> Bool {
  any j, run in @tests { j < at and run.leaves.has(condition) }
}

// Whether the unit runs these tests back to back, from its test number `at`.
pub spec fn Prototype.runs(self, tests: [Test], at: Int) -> Bool {
  0 <= at
    and at + tests.size <= @tests.size
    and every step, run in tests { @tests[at + step] == run }
}

pub spec fn Prototype.obeys(self, program: Program) -> Bool {
  @is_built_for(program)
    and @is_treated_right()
    and @is_drawn_from(program)
    and @tests.sum(run => run.days) <= program.deadline
}

pub spec fn Prototype.is_built_for(self, program: Program) -> Bool {
  @variant.size == program.options.size
    and (every i, option in program.options {
      @variant[i].option == option.name and option.values.has(@variant[i].value)
    })
    and every run in @tests {
      every required in run.build {
        any choice in @variant {
          choice.option == required.name and required.values.has(choice.value)
        }
      }
    }
}

pub spec fn Prototype.is_treated_right(self) -> Bool {
  every at, run in @tests {
    (not run.is_destructive or at == @tests.size - 1)
      and (every condition in run.needs { @is_left(condition, at) })
      and every j in 0..at {
        every condition in @tests[j].leaves {
          run.needs.has(condition) or run.accepts.has(condition)
        }
      }
  }
}

pub spec fn Prototype.is_drawn_from(self, program: Program) -> Bool {
  are_listed_once(@tests)
    and (every run in @tests { program.tests.has(run) })
    and every series in program.series { @keeps_whole(series) }
}

pub spec fn Prototype.keeps_whole(self, series: [Text]) -> Bool {
  every at, run in @tests {
    every step, name in series {
      if run.name == name {
        every other in 0..series.size { is_run_at(@tests, at - step + other, series[other]) }
      }
    }
  }
}

pub proof fn every_unit_obeys(plan: Plan, unit: Prototype) {
  require plan.prototypes.has(unit)
  claim unit.obeys(plan.program)

  no_test_gets_the_wrong_build(plan)
  no_unit_is_late(plan)
  each_sample_is_a_different_unit(plan)
  prove unit.is_built_for(plan.program)
  nothing_follows_a_destructive_test(plan, unit)
  prove every at, run in unit.tests {
    every j in 0..at {
      every condition in unit.tests[j].leaves {
        run.needs.has(condition) or run.accepts.has(condition)
      }
    }
  } by {
    no_test_gets_the_wrong_condition(plan, unit, at, condition)
  }

  prove unit.is_treated_right()
  prove every series in plan.program.series {
    every at, run in unit.tests {
      every step, name in series {
        if run.name == name {
          every other in 0..series.size { is_run_at(unit.tests, at - step + other, series[other]) }
        }
      }
    }
  } by {
    if run.name == name { no_series_is_split(plan, unit, series, step, at) }
  }

  prove unit.is_drawn_from(plan.program)
}
