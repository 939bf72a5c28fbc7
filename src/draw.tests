// Draws the random programs that the other tests run on. One seed always gives the same program.
import random
import ./helpers { listing }
import ./program { BuildOption, Program, Rig, Test }

fn some_of(edit rng: random.Rng, names: [Text], chance: F64) -> List<Text> {
  var chosen = List<Text>()
  for name in names {
    if rng.chance(chance) { chosen.push(name) }
  }

  chosen
}

const options: List<BuildOption> = [
  BuildOption { name: "door", values: ["steel", "glass", "wood"] },
  BuildOption { name: "voltage", values: ["230V", "120V"] },
]

const conditions: List<Text> = ["worn", "wet", "hot"]

// This many programs of each of the two kinds below.
pub fn programs(count: Size) -> List<Program> {
  List.filled_by(count, small_program) + List.filled_by(count, series_program)
}

fn some_build(edit rng: random.Rng, chance: F64) -> List<BuildOption> {
  var build = List<BuildOption>()
  for option in options {
    values = some_of(edit rng, option.values, 0.6)
    if not values.is_empty() and rng.chance(chance) {
      build.push(BuildOption { name: option.name, values })
    }
  }

  build
}

// Mostly single tests, with one series at most.
pub fn small_program(seed: Int) -> Program {
  var rng = random.new(seed)
  var program = Program { deadline: rng.between(5, 13), options, conditions }
  tolerance = 0.4 + 0.6 * rng.float()
  for number in 0..rng.between(3, 7) {
    program.tests.push(Test {
      name: "T{number}",
      days: rng.between(1, 4),
      samples: if rng.chance(0.6) { 1 } else { rng.between(2, 3) },
      needs: some_of(edit rng, program.tests.flat_map(run => run.leaves).last_items(1), 0.25),
      accepts: some_of(edit rng, program.conditions, tolerance),
      leaves: some_of(edit rng, program.conditions, 0.25),
      is_destructive: rng.chance(0.15),
      build: some_build(edit rng, 0.4),
    })
  }

  if rng.chance(0.3) {
    length = rng.between(2, 3)
    program.series.push(program.tests[..length].map(run => run.name))
    for i in 1..length { program.tests[i].samples = program.tests[0].samples }
  }

  rng.shuffle(edit program.tests)
  program
}

// Single tests that mostly suit each other in pairs, so that it takes three or more to clash.
pub fn tangled_program(seed: Int) -> Program {
  var rng = random.new(seed)
  var program = Program { deadline: rng.between(4, 6), options, conditions }
  for number in 0..6 {
    own = conditions[number % 3]
    refused = conditions[(number + 1) % 3]
    door = BuildOption { name: "door", values: rng.sample(options[0].values, 2) }
    is_treatment = number < 3 or rng.chance(0.3)
    program.tests.push(Test {
      name: "T{number}",
      days: 1,
      build: if rng.chance(0.4) { [door] } else { [] },
      needs: if is_treatment { [] } else { [own] },
      accepts: conditions.filter(name => name != refused or rng.chance(0.3)),
      leaves: if is_treatment { [own] } else { [] },
    })
  }

  rng.shuffle(edit program.tests)
  program
}

// Two or three series and a few single tests, which may need several conditions from each other.
pub fn series_program(seed: Int) -> Program {
  var rng = random.new(seed)
  var program = Program { deadline: rng.between(6, 16), options, conditions }
  var lengths = List<Int>()
  for _ in 0..rng.between(2, 3) { lengths.push(rng.between(2, 3)) }
  for _ in 0..rng.between(0, 3) { lengths.push(1) }
  rng.shuffle(edit lengths)
  tolerance = 0.4 + 0.6 * rng.float()
  for length in lengths {
    steps = some_steps(edit rng, program.tests, length, tolerance)
    if length > 1 { program.series.push(steps.map(step => step.name)) }
    program.tests.extend(steps)
  }

  rng.shuffle(edit program.tests)
  rng.shuffle(edit program.series)
  program
}

// A step usually accepts what the steps before it bring, or few series would be possible at all.
fn some_steps(edit rng: random.Rng, others: [Test], length: Int, tolerance: F64) -> List<Test> {
  samples = if rng.chance(0.6) { 1 } else { rng.between(2, 3) }
  available = conditions.filter(condition => others.any(run => run.leaves.has(condition)))
  shared_needs = some_of(edit rng, available, 0.2)
  var steps = List<Test>()
  for at in 0..length {
    brought = shared_needs + steps.flat_map(step => step.leaves)
    needs = some_of(edit rng, brought, 0.5) + some_of(edit rng, conditions, 0.01)
    accepts = some_of(edit rng, brought, 0.95) + some_of(edit rng, conditions, tolerance)
    steps.push(Test {
      name: "T{others.size + at}",
      days: rng.between(1, 3),
      samples,
      build: some_build(edit rng, 0.25),
      needs: Set.of(needs).keys(),
      accepts: Set.of(accepts).keys(),
      leaves: some_of(edit rng, conditions, 0.2),
      is_destructive: rng.chance(if at == length - 1 { 0.15 } else { 0.01 }),
    })
  }

  // A series is refused unless its first test needs all that it doesn't bring about.
  for at in 1..length {
    for condition in copy steps[at].needs {
      is_left = steps[..at].any(earlier => earlier.leaves.has(condition))
      if not is_left { steps[0].needs.push_unique(condition) }
    }
  }

  steps
}

// Each test has one chance in three of being chosen. They come in any order, and some come twice.
pub fn some_names(program: Program, seed: Int) -> List<Text> {
  var rng = random.new(seed + 2)
  var names = some_of(edit rng, program.tests.map(listed => listed.name), 0.33)
  names.append(some_of(edit rng, names, 0.2))
  rng.shuffle(edit names)
  names
}

// Lists tests of one to three samples, with this many samples in all.
fn tests_with(edit rng: random.Rng, name: Str, samples: Int, details: Str) -> Text {
  var lines = "", left = samples
  while left > 0 {
    share = min(rng.between(1, 3), left)
    lines.add("test: {name} {left}; days: 1; samples: {share}; {details};")
    left -= share
  }

  lines
}

// Its treatments wear `supply` units. It has one test, or else several destructive ones, that need
// `demand` worn units, and other tests that neither add to those nor use them up.
pub fn worn_out(seed: Int, supply: Int, demand: Int, is_one_test: Bool) -> Program {
  var rng = random.new(seed)
  users = if is_one_test {
    "test: Pull; days: 1; samples: {demand}; needs: worn;"
  } else {
    tests_with(edit rng, "Cut", demand, "needs: worn; leaves: destroyed")
  }

  lines = users
    + tests_with(edit rng, "Age", supply, "leaves: worn")
    + tests_with(edit rng, "Look", 3, "needs: worn")
    + tests_with(edit rng, "Age more", 3, "needs: worn; leaves: worn")
    + tests_with(edit rng, "Soak", 3, "leaves: wet")
  var program = listing(9, lines)
  rng.shuffle(edit program.tests)
  program
}

// Gives a drawn program two rigs, and has at least one of its tests use one.
pub fn with_rigs(drawn: Program, seed: Int) -> Program {
  var rng = random.new(seed), program = copy drawn
  for name in ["shaker", "chamber"] {
    program.rigs.push(Rig { name, places: if rng.chance(0.7) { 1 } else { 2 } })
    for edit listed in program.tests {
      if rng.chance(0.4) { listed.uses.push(name) }
    }
  }

  if not program.tests.any(run => not run.uses.is_empty()) { program.tests[0].uses = ["shaker"] }
  program
}

// Eight samples at most, with a deadline that's close to what the busiest rig needs.
pub fn small_rig_program(seed: Int) -> Program {
  var rng = random.new(seed + 1)
  var program = with_rigs(small_program(seed), seed)
  for edit listed in program.tests { listed.days = min(listed.days, 3) }
  while program.tests.sum(listed => listed.samples) > 8 {
    name = program.tests.pop()?.name else panic("some test has those samples")
    program.series.retain(series => not series.has(name))
  }

  busiest = program.rigs.map(rig => {
    users = program.tests.filter(listed => listed.uses.has(rig.name))
    users.sum(listed => listed.days * listed.samples).ceil_div(rig.places)
  })

  program.deadline = ((busiest.max() else 0) + rng.between(0, 1)).clamp(3, 8)
  program
}

// Eight samples at most, in short tests and up to two series that build on each other's treatments.
pub fn treated_program(seed: Int) -> Program {
  var rng = random.new(seed + 1)
  var program = Program { deadline: rng.between(4, 6), conditions: ["worn", "wet", "hot"] }
  for number in 0..rng.between(4, 7) {
    left = program.conditions.filter(name => program.tests.any(run => run.leaves.has(name)))
    program.tests.push(Test {
      name: "T{number}",
      days: rng.between(1, 2),
      samples: if number == 0 { rng.between(1, 2) } else { 1 },
      needs: rng.sample(left, rng.between(0, min(left.size, 2))),
      accepts: rng.sample(program.conditions, rng.between(2, 3)),
      leaves: rng.sample(program.conditions, rng.between(0, 1)),
    })
  }

  for at in [1, 3] {
    if at + 1 >= program.tests.size or rng.chance(0.6) { continue }
    program.tests[at + 1].needs = program.tests[at].leaves
    program.series.push(["T{at}", "T{at + 1}"])
  }

  rng.shuffle(edit program.tests)
  with_rigs(program, seed)
}

// This many programs of each of the two kinds above.
pub fn rig_programs(count: Size) -> List<Program> {
  List.filled_by(count, small_rig_program) + List.filled_by(count, treated_program)
}

// Adds tests that have a rig and units to themselves, and so can't help or hinder the others.
pub fn among_bystanders(drawn: Program, seed: Int) -> Program {
  var rng = random.new(seed), program = copy drawn
  program.rigs.push(Rig { name: "bench", places: 4 })
  for number in 0..9 {
    program.tests.push(Test { name: "Check {number}", days: 1, uses: ["bench"] })
  }

  rng.shuffle(edit program.tests)
  program
}

// Two or three chains of treatments that take most of the time, and that mostly share a chamber.
pub fn chains(edit rng: random.Rng) -> Program {
  var program = Program {
    deadline: 12,
    options: [BuildOption { name: "door", values: ["a", "b"] }],
  }

  has_a_chamber = rng.chance(0.8)
  for chain in 0..rng.between(2, 3) {
    samples = rng.between(2, 6)
    var had = List<Text>()
    for link, days in [rng.between(1, 2), rng.between(4, 7), rng.between(1, 2)] {
      name = "{chain}.{link}"
      uses: List<Text> = if has_a_chamber and link != 1 { ["chamber"] } else { [] }
      program.tests.push(Test { name, days, samples, needs: had, leaves: [name], uses })
      had.push(name)
    }

    program.conditions.append(had)
  }

  program.conditions.push("scuffed")
  program.rigs.push(Rig { name: "chamber", places: rng.between(3, 5) })
  program
}

// Adds tests and series that use no rig, and whose only condition is one that a series gives
// itself.
pub fn with_easy_tests(rest: Program, edit rng: random.Rng) -> Program {
  var program = copy rest
  for number in 0..rng.between(1, 4) {
    easy = Test {
      name: "Easy {number}",
      days: rng.between(1, 5),
      samples: rng.between(1, 5),
      build: if rng.chance(0.3) {
        [BuildOption { name: "door", values: [rng.sample(["a", "b"], 1)[0]] }]
      } else {
        []
      },
      accepts: if rng.chance(0.3) { program.conditions } else { [] },
      leaves: if rng.chance(0.3) { ["scuffed"] } else { [] },
    }

    at = rng.below(program.tests.size + 1)
    if rng.chance(0.3) {
      after = Test { ..easy, name: "After {number}", needs: easy.leaves }
      program.tests.insert(at, after)
      program.tests.insert(at, easy)
      program.series.push([easy.name, after.name])
    } else {
      program.tests.insert(at, Test { ..easy, is_destructive: rng.chance(0.2) })
    }
  }

  program
}

// Short tests with several samples each, which leave one of three rigs with hardly a free day.
pub fn crowded(edit rng: random.Rng) -> Program {
  rigs = ["oven", "crane", "bench"].map(name => Rig { name, places: 2 })
  var tests = List<Test>()
  for number in 0..20 {
    uses = rigs.map(rig => rig.name).filter(_ => rng.chance(0.6))
    tests.push(Test {
      name: "T{number}",
      days: rng.between(1, 6),
      samples: rng.between(1, 4),
      uses: if uses.is_empty() { ["oven"] } else { uses },
    })
  }

  booked = rigs.map(rig => tests.sum(run => Int(run.uses.has(rig.name)) * run.days * run.samples))
  Program { deadline: (booked.max() else panic("there are rigs")) / 2 + 2, rigs, tests }
}
