import random

test "a step's earliest start is the one that a calendar of each day gives" (seed: u32) {
  var rng = random.new(seed)
  lab = Lab { deadline: 20, places: [1, 2, 3], steps: [], kinds: [] }
  var load = Load(lab), booked = List<(Step, Int)>()
  for _ in 0..40 {
    rigs = rng.sample([Size(0), 1, 2], rng.between(0, 3))
    (step, from) = (Step { days: rng.between(1, 6), rigs }, rng.below(20))
    is_free = List.filled_by(20, day => {
      rigs.all(rig => {
        booked.count(((other, start)) => other.rigs.has(rig) and start <= day < start + other.days)
          < lab.places[rig]
      })
    })

    expected = List.filled_by(21 - step.days, start => Int(start)).first_where(start => {
      start >= from and not is_free[start..start + step.days].has(false)
    })

    expect load.earliest(lab, step, from) == expected
    if expected is some(start) {
      load.book(step, start)
      booked.push((step, start))
    } else if not booked.is_empty() {
      (other, start) = booked.remove(rng.below(booked.size))
      load.release(other, start)
    }
  }
}

test "the last day that can be counted can be booked" {
  last = Int.max_value()
  lab = Lab { deadline: last, places: [1], steps: [], kinds: [] }
  var load = Load(lab)
  load.book(Step { days: last - 2, rigs: [0] }, 0)
  expect load.earliest(lab, Step { days: 2, rigs: [0] }, 0) == last - 2
  expect load.earliest(lab, Step { days: last, rigs: [0] }, 0) is none
}
