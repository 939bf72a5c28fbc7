// A test program, as the engineer lists it. Everything is referred to by its name.
import bitset { BitSet }

pub const max_samples = 1000
pub const max_places = 1000

pub type Positive = Int where it >= 1
pub type Samples = Int where 1 <= it <= max_samples
pub type Places = Int where 1 <= it <= max_places
pub type Names = List<Text> where it.size > 0

pub data Program {
  deadline: Positive,  // The last day on which a test may run. The first is day 1.
  options: List<BuildOption> = [],
  conditions: List<Text> = [],
  rigs: List<Rig> = [],
  tests: List<Test> = [],
  // Each series names tests that run in a row on one unit, such as a measurement, a treatment and
  // a second measurement. No test is in two series, and a series' tests have equal samples.
  series: List<Names> = [],
}

// An option with the values that can be built, or with those that a test can use.
pub data BuildOption { name: Text, values: Names }

// Each of a rig's places holds one unit at a time.
pub data Rig { name: Text, places: Places }

pub data Test {
  name: Text,
  days: Positive,
  samples: Samples = 1,
  build: List<BuildOption> = [],  // An option that isn't listed may have any value.
  needs: List<Text> = [],         // The unit must already be in all of these conditions.
  accepts: List<Text> = [],       // It may also be in these. Any other condition disqualifies it.
  leaves: List<Text> = [],
  is_destructive: Bool = false,
  uses: List<Text> = [],  // Each sample holds a place in each of these rigs, in declared order.
}

pub fn Program.uses_rigs(self) -> Bool { @tests.any(listed => not listed.uses.is_empty()) }

// Every name means one thing, and each series is made of listed tests that no other series has, and
// includes its treatments.
pub spec fn Program.is_well_formed(self) -> Bool {
  are_named_once(@options)
    and are_listed_once(@tests)
    and are_separate(@series)
    and (every series in @series { has_its_treatments(@tests, series) })
    and every series in @series {
      every name in series { is_listed(@tests, name) }
    }
}

pub spec fn are_named_once(options: [BuildOption]) -> Bool {
  every j in 0..options.size {
    every i in 0..j { options[i].name != options[j].name }
  }
}

pub spec fn are_listed_once(tests: [Test]) -> Bool {
  every j in 0..tests.size {
    every i in 0..j { tests[i].name != tests[j].name }
  }
}

pub spec fn are_separate(series: [Names]) -> Bool {
  every j in 0..series.size {
    every i in 0..j {
      every name in series[j] { not series[i].has(name) }
    }
  }
}

pub spec fn is_listed(tests: [Test], name: Text) -> Bool {
  any listed in tests { listed.name == name }
}

pub spec fn are_named(program: Program, tests: [Test], names: [Text]) -> Bool {
  tests.size == names.size
    and every at, run in tests { program.tests.has(run) and run.name == names[at] }
}

// Whatever a test of the series needs, the first test needs too, or an earlier one leaves.
pub spec fn has_its_treatments(tests: [Test], series: Names) -> Bool {
  every step, name in series {
    every run in tests {
      every condition in run.needs {
        run.name != name or any other in tests {
          (other.name == series[0] and other.needs.has(condition))
            or (series[..step].has(other.name) and other.leaves.has(condition))
        }
      }
    }
  }
}

// A step of a series needs a condition that the series doesn't see to.
pub data MissingTreatment { step: Text, condition: Text }

// It isn't enough that the first test accepts a condition. It would then be run after the treatment
// too, and a "before" would show the same as its "after".
pub fn check_treatments(steps: [Test]) {
  claim succeeds == every at, step in steps {
    every condition in step.needs {
      steps[0].needs.has(condition) or any j in 0..at { steps[j].leaves.has(condition) }
    }
  }

  for at, step in steps {
    for condition in step.needs {
      if steps[0].needs.has(condition) { continue }
      if steps[..at].any(earlier => earlier.leaves.has(condition)) { continue }
      fail MissingTreatment { step: step.name, condition }
    }
  }
}

// Writes some of an option's values, which are given by position, as a `build:` line would.
pub fn Program.requirement(self, option: Size, values: BitSet) -> Text {
  declared = @options[option]
  "{declared.name} = {values.list().map(value => declared.values[value]).join(" or ")}"
}

// Names some rigs, which are given by position.
pub fn Program.rig_names(self, rigs: [Size]) -> Text {
  rigs.map(rig => @rigs[rig].name).join(" and ")
}
