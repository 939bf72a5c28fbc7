// The rigs, and what each job asks of them. Rigs are numbered by their positions in the program.
// A time is a count of days gone by, so a test that starts at time 0 has day 1 as its first.
import ./fit { Problem }

// One test of a job.
pub data Step { days: Int, rigs: List<Size> }

pub data Lab {
  deadline: Int,
  places: List<Int>,        // By rig.
  steps: List<List<Step>>,  // By job.
  kinds: List<Size>,        // Jobs of one kind could trade places in any unit's order.
}

pub fn Lab.new(problem: Problem) -> Lab {
  program = problem.program
  steps = problem.jobs.map(job => {
    job.tests.map(run => {
      rigs: List<Size> = run.uses.map(name => {
        program.rigs.find_where(rig => rig.name == name) else panic("only declared rigs are used")
      })

      Step { days: run.days, rigs }
    })
  })

  var kinds = List<Size>(), firsts = Map<(List<Step>, List<List<Size>>, Bool), Size>()
  for at, job in problem.jobs {
    conditions: List<List<Size>> = [job.needs.list(), job.refuses.list(), job.leaves.list()]
    kinds.push(firsts.get_or_insert((steps[at], conditions, job.is_destructive), at))
  }

  Lab { deadline: program.deadline, places: program.rigs.map(rig => Int(rig.places)), steps, kinds }
}

// Given jobs that the rigs rule out, returns some rigs that are enough for that. A rig is only let
// off when that's confirmed of a lab that has no limit on it.
pub fn Lab.rigs_at_fault(self, jobs: [Size], is_ruled_out: fn(Lab) -> Bool) -> List<Size> {
  used = Set.of(jobs.flat_map(job => @steps[job].flat_map(step => step.rigs))).keys().sorted()
  var kept = copy used
  for rig in used.reversed() {
    rest = kept.filter(other => other != rig)
    if not rest.is_empty() and is_ruled_out(@limited_to(rest)) { kept = rest }
  }

  kept
}

fn Lab.limited_to(self, rigs: [Size]) -> Lab {
  var eased = copy self
  for edit steps in eased.steps {
    for edit step in steps { step.rigs.retain(rig => rigs.has(rig)) }
  }

  eased
}

// How many places of each rig are taken, as time goes by. It only notes the changes, since a
// deadline may be too far off to keep a count for each day.
pub type Load { levels: List<List<Level>> }

// A level lasts until the next. A rig's first is from time 0, and its last has no places taken.
type Level { from: Int, taken: Int }

pub fn Load.new(lab: Lab) -> Load {
  Load { levels: List.filled(lab.places.size, List.filled(1, Level { from: 0, taken: 0 })) }
}

pub fn Load.book(edit self, step: Step, start: Int) { @change(step, start, 1) }

pub fn Load.release(edit self, step: Step, start: Int) { @change(step, start, -1) }

fn Load.change(edit self, step: Step, start: Int, count: Int) {
  for rig in step.rigs {
    edit levels = @levels[rig]
    first = split_at(edit levels, start)
    after = split_at(edit levels, start + step.days)
    for at in first..after { levels[at].taken += count }
    for at in [after, first] {
      if at > 0 and levels[at].taken == levels[at - 1].taken { _ = levels.remove(at) }
    }
  }
}

fn level_at(levels: [Level], time: Int) -> Size {
  levels.partition_point(level => level.from <= time) - 1
}

// Makes a level begin at this time, and returns its position.
fn split_at(edit levels: List<Level>, time: Int) -> Size {
  at = level_at(levels, time)
  if levels[at].from == time { return at }
  levels.insert(at + 1, Level { from: time, taken: levels[at].taken })
  at + 1
}

// The first time, from the one given, when a step finds a place in each of its rigs for all its
// days. Returns none if it would then pass the deadline.
pub fn Load.earliest(self, lab: Lab, step: Step, from: Int) -> Int? {
  var start = from
  while start <= lab.deadline - step.days {
    tried = start
    for rig in step.rigs {
      start = first_gap(@levels[rig], lab.places[rig], start, step.days)
    }

    if start == tried { return start }
  }

  none
}

fn first_gap(levels: [Level], places: Int, from: Int, days: Int) -> Int {
  var start = from
  for at in level_at(levels, from)..levels.size {
    if levels[at].from - start >= days { break }
    if levels[at].taken >= places { start = levels[at + 1].from }
  }

  start
}
