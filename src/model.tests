// A slow, plain planner that's written from the spec's words and calls none of the real code.
import ./program { Program, Test }

// The fewest units that the program can be run on, or none if it can't be run.
pub fn fewest_units(program: Program) -> Int? { fewest_units_for(program, program.tests) }

// The same for just some tests. The others may be run too, but no more often than they're listed.
pub fn fewest_units_for(program: Program, required: [Test]) -> Int? {
  var possible = Set<List<Bool>>(), known = Map<List<Int>, Int?>()
  collect_units(program, [], edit possible)
  samples = program.tests.map(listed => Int(listed.samples))
  cover(samples, program.tests.map(listed => required.has(listed)), possible.keys(), edit known)
}

pub fn can_share_a_unit(program: Program, tests: [Test]) -> Bool {
  var possible = Set<List<Bool>>()
  collect_units(program, [], edit possible)
  Set.of(tests.map(run => run.name)).size == tests.size
    and possible.has(program.tests.map(listed => tests.has(listed)))
}

// Tries every order of tests, and notes which sets of them one unit can go through.
fn collect_units(program: Program, done: [Test], edit possible: Set<List<Bool>>) {
  if program.series.all(series => is_whole_or_absent(series, done)) {
    possible.add(program.tests.map(listed => done.has(listed)))
  }

  for next in program.tests {
    if splits_a_series(program, done, next) { continue }
    if can_run_next(program, done, next) { collect_units(program, done + [next], edit possible) }
  }
}

// Every order of tests that one unit can go through, if it never has to wait.
pub fn orders(program: Program, done: [Test] = []) -> List<List<Test>> {
  var found = List<List<Test>>()
  if program.series.all(series => is_whole_or_absent(series, done)) { found.push(copy done) }
  for next in program.tests {
    if splits_a_series(program, done, next) { continue }
    if can_run_next(program, done, next) { found.append(orders(program, done + [next])) }
  }

  found
}

fn is_whole_or_absent(series: [Text], done: [Test]) -> Bool {
  names = done.map(run => run.name)
  not series.any(name => names.has(name)) or ",{names.join(",")},".contains(",{series.join(",")},")
}

// This only saves time, by dropping orders that `is_whole_or_absent` would reject in the end.
fn splits_a_series(program: Program, done: [Test], next: Test) -> Bool {
  program.series.any(series => {
    series.find(next.name) is some(step) and step > 0 and done.last()?.name != series[step - 1]
  })
}

fn can_run_next(program: Program, done: [Test], next: Test) -> Bool {
  had = done.flat_map(run => run.leaves)
  requirements = (done + [next]).flat_map(run => run.build)
  not done.any(run => run == next or run.is_destructive)
    and done.sum(run => run.days) + next.days <= program.deadline
    and next.needs.all(needed => had.has(needed))
    and had.all(condition => next.needs.has(condition) or next.accepts.has(condition))
    and program.options.all(option => {
      option.values.any(value => {
        requirements.all(required => required.name != option.name or required.values.has(value))
      })
    })
}

fn cover(
  samples: [Int],
  is_required: [Bool],
  possible: [List<Bool>],
  edit known: Map<List<Int>, Int?>,
) -> Int? {
  first =
    List.filled_by(samples.size, i => is_required[i] and samples[i] > 0).find(true) else return 0
  if known.get(samples) is some(answer) { return answer }
  var counts = List<Int>()
  for unit in possible {
    rest = List.filled_by(samples.size, i => samples[i] - Int(unit[i]))
    if not unit[first] or rest.any(count => count < 0) { continue }
    if cover(rest, is_required, possible, edit known) is some(count) { counts.push(count + 1) }
  }

  known[copy samples] = counts.min()
  counts.min()
}

// The program as an engineer would have it after cutting these tests out of the file by hand.
pub fn cut(program: Program, names: [Text]) -> Program {
  var rest = Program { ..program, tests: [], series: [] }
  for listed in program.tests {
    if not names.has(listed.name) { rest.tests.push(listed) }
  }

  for series in program.series {
    var steps: List<Text> = copy series
    steps.retain(name => not names.has(name))
    if steps.size >= 2 { rest.series.push(steps) }
  }

  rest
}
