// A slow, plain planner that's written from the spec's words and calls none of the real code, and
// small random programs to compare the two on.
import random
import ./program { BuildOption, Program, Test }

// The fewest units that the program can be run on, or none if it can't be run.
pub fn fewest_units(program: Program) -> Int? { fewest_units_for(program, program.tests) }

// The same for just some tests. The others may be run too, but no more often than they're listed.
pub fn fewest_units_for(program: Program, required: [Test]) -> Int? {
  var possible = Set<List<Bool>>(), known = Map<List<Int>, Int?>()
  collect_units(program, [], edit possible)
  samples = program.tests.map(listed => Int(listed.samples))
  cover(samples, program.tests.map(listed => required.has(listed)), possible.keys(), edit known)
}

pub fn can_share_a_unit(program: Program, tests: [Test]) -> Bool {
  var possible = Set<List<Bool>>()
  collect_units(program, [], edit possible)
  Set.of(tests.map(run => run.name)).size == tests.size
    and possible.has(program.tests.map(listed => tests.has(listed)))
}

// Tries every order of tests, and notes which sets of them one unit can go through.
fn collect_units(program: Program, done: [Test], edit possible: Set<List<Bool>>) {
  if program.series.all(series => is_whole_or_absent(series, done)) {
    possible.add(program.tests.map(listed => done.has(listed)))
  }

  for next in program.tests {
    if splits_a_series(program, done, next) { continue }
    if can_run_next(program, done, next) { collect_units(program, done + [next], edit possible) }
  }
}

// Every order of tests that one unit can go through, if it never has to wait.
pub fn orders(program: Program, done: [Test] = []) -> List<List<Test>> {
  var found = List<List<Test>>()
  if program.series.all(series => is_whole_or_absent(series, done)) { found.push(copy done) }
  for next in program.tests {
    if splits_a_series(program, done, next) { continue }
    if can_run_next(program, done, next) { found.append(orders(program, done + [next])) }
  }

  found
}

fn is_whole_or_absent(series: [Text], done: [Test]) -> Bool {
  names = done.map(run => run.name)
  not series.any(name => names.has(name)) or ",{names.join(",")},".contains(",{series.join(",")},")
}

// This only saves time, by dropping orders that `is_whole_or_absent` would reject in the end.
fn splits_a_series(program: Program, done: [Test], next: Test) -> Bool {
  program.series.any(series => {
    series.find(next.name) is some(step) and step > 0 and done.last()?.name != series[step - 1]
  })
}

fn can_run_next(program: Program, done: [Test], next: Test) -> Bool {
  had = done.flat_map(run => run.leaves)
  requirements = (done + [next]).flat_map(run => run.build)
  not done.any(run => run == next or run.is_destructive)
    and done.sum(run => run.days) + next.days <= program.deadline
    and next.needs.all(needed => had.has(needed))
    and had.all(condition => next.needs.has(condition) or next.accepts.has(condition))
    and program.options.all(option => {
      option.values.any(value => {
        requirements.all(required => required.name != option.name or required.values.has(value))
      })
    })
}

fn cover(
  samples: [Int],
  is_required: [Bool],
  possible: [List<Bool>],
  edit known: Map<List<Int>, Int?>,
) -> Int? {
  first =
    List.filled_by(samples.size, i => is_required[i] and samples[i] > 0).find(true) else return 0
  if known.get(samples) is some(answer) { return answer }
  var counts = List<Int>()
  for unit in possible {
    rest = List.filled_by(samples.size, i => samples[i] - Int(unit[i]))
    if not unit[first] or rest.any(count => count < 0) { continue }
    if cover(rest, is_required, possible, edit known) is some(count) { counts.push(count + 1) }
  }

  known[copy samples] = counts.min()
  counts.min()
}

fn some_of(edit rng: random.Rng, names: [Text], chance: F64) -> List<Text> {
  var chosen = List<Text>()
  for name in names {
    if rng.chance(chance) { chosen.push(name) }
  }

  chosen
}

const options: List<BuildOption> = [
  BuildOption { name: "door", values: ["steel", "glass", "wood"] },
  BuildOption { name: "voltage", values: ["230V", "120V"] },
]

const conditions: List<Text> = ["worn", "wet", "hot"]

// This many programs of each of the two kinds below.
pub fn programs(count: Size) -> List<Program> {
  List.filled_by(count, small_program) + List.filled_by(count, series_program)
}

fn some_build(edit rng: random.Rng, chance: F64) -> List<BuildOption> {
  var build = List<BuildOption>()
  for option in options {
    values = some_of(edit rng, option.values, 0.6)
    if not values.is_empty() and rng.chance(chance) {
      build.push(BuildOption { name: option.name, values })
    }
  }

  build
}

// Mostly single tests, with one series at most.
pub fn small_program(seed: Int) -> Program {
  var rng = random.new(seed)
  var program = Program { deadline: rng.between(5, 13), options, conditions }
  tolerance = 0.4 + 0.6 * rng.float()
  for number in 0..rng.between(3, 7) {
    program.tests.push(Test {
      name: "T{number}",
      days: rng.between(1, 4),
      samples: if rng.chance(0.6) { 1 } else { rng.between(2, 3) },
      needs: some_of(edit rng, program.tests.flat_map(run => run.leaves).last_items(1), 0.25),
      accepts: some_of(edit rng, program.conditions, tolerance),
      leaves: some_of(edit rng, program.conditions, 0.25),
      is_destructive: rng.chance(0.15),
      build: some_build(edit rng, 0.4),
    })
  }

  if rng.chance(0.3) {
    length = rng.between(2, 3)
    program.series.push(program.tests[..length].map(run => run.name))
    for i in 1..length { program.tests[i].samples = program.tests[0].samples }
  }

  rng.shuffle(edit program.tests)
  program
}

// Single tests that mostly suit each other in pairs, so that it takes three or more to clash.
pub fn tangled_program(seed: Int) -> Program {
  var rng = random.new(seed)
  var program = Program { deadline: rng.between(4, 6), options, conditions }
  for number in 0..6 {
    own = conditions[number % 3]
    refused = conditions[(number + 1) % 3]
    door = BuildOption { name: "door", values: rng.sample(options[0].values, 2) }
    is_treatment = number < 3 or rng.chance(0.3)
    program.tests.push(Test {
      name: "T{number}",
      days: 1,
      build: if rng.chance(0.4) { [door] } else { [] },
      needs: if is_treatment { [] } else { [own] },
      accepts: conditions.filter(name => name != refused or rng.chance(0.3)),
      leaves: if is_treatment { [own] } else { [] },
    })
  }

  rng.shuffle(edit program.tests)
  program
}

// Two or three series and a few single tests, which may need several conditions from each other.
pub fn series_program(seed: Int) -> Program {
  var rng = random.new(seed)
  var program = Program { deadline: rng.between(6, 16), options, conditions }
  var lengths = List<Int>()
  for _ in 0..rng.between(2, 3) { lengths.push(rng.between(2, 3)) }
  for _ in 0..rng.between(0, 3) { lengths.push(1) }
  rng.shuffle(edit lengths)
  tolerance = 0.4 + 0.6 * rng.float()
  for length in lengths {
    steps = some_steps(edit rng, program.tests, length, tolerance)
    if length > 1 { program.series.push(steps.map(step => step.name)) }
    program.tests.extend(steps)
  }

  rng.shuffle(edit program.tests)
  rng.shuffle(edit program.series)
  program
}

// A step usually accepts what the steps before it bring, or few series would be possible at all.
fn some_steps(edit rng: random.Rng, others: [Test], length: Int, tolerance: F64) -> List<Test> {
  samples = if rng.chance(0.6) { 1 } else { rng.between(2, 3) }
  available = conditions.filter(condition => others.any(run => run.leaves.has(condition)))
  shared_needs = some_of(edit rng, available, 0.2)
  var steps = List<Test>()
  for at in 0..length {
    brought = shared_needs + steps.flat_map(step => step.leaves)
    needs = some_of(edit rng, brought, 0.5) + some_of(edit rng, conditions, 0.01)
    accepts = some_of(edit rng, brought, 0.95) + some_of(edit rng, conditions, tolerance)
    steps.push(Test {
      name: "T{others.size + at}",
      days: rng.between(1, 3),
      samples,
      build: some_build(edit rng, 0.25),
      needs: Set.of(needs).keys(),
      accepts: Set.of(accepts).keys(),
      leaves: some_of(edit rng, conditions, 0.2),
      is_destructive: rng.chance(if at == length - 1 { 0.15 } else { 0.01 }),
    })
  }

  // A series is refused unless its first test needs all that it doesn't bring about.
  for at in 1..length {
    for condition in copy steps[at].needs {
      is_left = steps[..at].any(earlier => earlier.leaves.has(condition))
      if not is_left { steps[0].needs.push_unique(condition) }
    }
  }

  steps
}

// Each test has one chance in three of being chosen. They come in any order, and some come twice.
pub fn some_names(program: Program, seed: Int) -> List<Text> {
  var rng = random.new(seed + 2)
  var names = some_of(edit rng, program.tests.map(listed => listed.name), 0.33)
  names.append(some_of(edit rng, names, 0.2))
  rng.shuffle(edit names)
  names
}

// The program as an engineer would have it after cutting these tests out of the file by hand.
pub fn cut(program: Program, names: [Text]) -> Program {
  var rest = Program { ..program, tests: [], series: [] }
  for listed in program.tests {
    if not names.has(listed.name) { rest.tests.push(listed) }
  }

  for series in program.series {
    var steps: List<Text> = copy series
    steps.retain(name => not names.has(name))
    if steps.size >= 2 { rest.series.push(steps) }
  }

  rest
}
