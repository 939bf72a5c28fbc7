// A slow, plain planner that's written from the spec's words and calls none of the real code, and
// small random programs to compare the two on.
import random
import ./program { BuildOption, Program, Test }

// The fewest units that the program can be run on, or none if it can't be run.
pub fn fewest_units(program: Program) -> Int? {
  var possible = Set<List<Bool>>(), known = Map<List<Int>, Int?>()
  collect_units(program, [], edit possible)
  cover(program.tests.map(listed => Int(listed.samples)), possible.keys(), edit known)
}

pub fn can_share_a_unit(program: Program, tests: [Test]) -> Bool {
  var possible = Set<List<Bool>>()
  collect_units(program, [], edit possible)
  Set.of(tests.map(run => run.name)).size == tests.size
    and possible.has(program.tests.map(listed => tests.has(listed)))
}

// Tries every order of tests, and notes which sets of them one unit can go through.
fn collect_units(program: Program, done: [Test], edit possible: Set<List<Bool>>) {
  if program.series.all(series => is_whole_or_absent(series, done)) {
    possible.add(program.tests.map(listed => done.has(listed)))
  }

  for next in program.tests {
    if can_run_next(program, done, next) { collect_units(program, done + [next], edit possible) }
  }
}

fn is_whole_or_absent(series: [Text], done: [Test]) -> Bool {
  names = done.map(run => run.name)
  not series.any(name => names.has(name)) or ",{names.join(",")},".contains(",{series.join(",")},")
}

fn can_run_next(program: Program, done: [Test], next: Test) -> Bool {
  conditions = done.flat_map(run => run.leaves)
  requirements = (done + [next]).flat_map(run => run.build)
  not done.any(run => run == next or run.is_destructive)
    and done.sum(run => run.days) + next.days <= program.deadline
    and next.needs.all(needed => conditions.has(needed))
    and conditions.all(had => next.needs.has(had) or next.accepts.has(had))
    and program.options.all(option => {
      option.values.any(value => {
        requirements.all(required => required.name != option.name or required.values.has(value))
      })
    })
}

fn cover(samples: [Int], possible: [List<Bool>], edit known: Map<List<Int>, Int?>) -> Int? {
  first = samples.find_where(count => count > 0) else return 0
  if known.get(samples) is some(answer) { return answer }
  var counts = List<Int>()
  for unit in possible {
    rest = List.filled_by(samples.size, i => samples[i] - Int(unit[i]))
    if not unit[first] or rest.any(count => count < 0) { continue }
    if cover(rest, possible, edit known) is some(count) { counts.push(count + 1) }
  }

  known[copy samples] = counts.min()
  counts.min()
}

fn some_of(edit rng: random.Rng, names: [Text], chance: F64) -> List<Text> {
  var chosen = List<Text>()
  for name in names {
    if rng.chance(chance) { chosen.push(name) }
  }

  chosen
}

pub fn small_program(seed: Int) -> Program {
  var rng = random.new(seed)
  options: List<BuildOption> = [
    BuildOption { name: "door", values: ["steel", "glass", "wood"] },
    BuildOption { name: "voltage", values: ["230V", "120V"] },
  ]

  var program = Program {
    deadline: rng.between(5, 13),
    options,
    conditions: ["worn", "wet", "hot"],
  }

  tolerance = 0.4 + 0.6 * rng.float()
  for number in 0..rng.between(3, 7) {
    var listed = Test {
      name: "T{number}",
      days: rng.between(1, 4),
      samples: if rng.chance(0.6) { 1 } else { rng.between(2, 3) },
      needs: some_of(edit rng, program.tests.flat_map(run => run.leaves).last_items(1), 0.25),
      accepts: some_of(edit rng, program.conditions, tolerance),
      leaves: some_of(edit rng, program.conditions, 0.25),
      is_destructive: rng.chance(0.15),
    }

    for option in options {
      values = some_of(edit rng, option.values, 0.6)
      if not values.is_empty() and rng.chance(0.4) {
        listed.build.push(BuildOption { name: option.name, values })
      }
    }

    program.tests.push(listed)
  }

  if rng.chance(0.3) {
    length = rng.between(2, 3)
    program.series.push(program.tests[..length].map(run => run.name))
    for i in 1..length { program.tests[i].samples = program.tests[0].samples }
  }

  rng.shuffle(edit program.tests)
  program
}
