import ./draw
import ./helpers { expect_complete, listing, plenty }
import ./model
import ./rig_model

test "it reaches the model's count on small programs" {
  set_time_limit(120s)
  for program in draw.programs(200) {
    count = model.fewest_units(program) else continue
    problem = Problem(program)
    expect repack(problem, [], count, 10_000_000) is some(units)
      and units.size == count
      and units.all(unit => problem.fit(unit) is :in_order(_))
      and problem.all_jobs().all(job => {
        units.count(unit => unit.has(job)) == problem.jobs[job].samples
      })
  }
}

test "with rigs too, it reaches the model's count, and gives up on one fewer" {
  set_time_limit(120s)
  for seed in 0..600 {
    program = draw.small_rig_program(seed)
    count = rig_model.fewest_units(program) else continue
    problem = Problem(program)
    lab = Lab(problem)
    loose =
      rebook(problem, lab, [], problem.samples(problem.all_jobs()), 1_000_000) else panic("none")
    tight = rebook(problem, lab, loose, count, 1_000_000) else panic("none on {count} units")
    expect_complete(problem, loose, 8)
    expect_complete(problem, tight, count)
    expect rebook(problem, lab, tight, count - 1, 20_000) is none
  }
}

test "it packs units to the last day" {
  // These are 20 triples that each add up to 100 days.
  days = List
    .filled_by(20, i => [26 + i % 7, 27 + i % 11, 47 - i % 7 - i % 11])
    .flat_map(triple => copy triple[..])
  lines = List.filled_by(days.size, i => "test: T{i}; days: {days[i]}")
  expect repack(Problem(listing(100, lines.join(";"))), [], 20, plenty) is not none
}

test "it gives up when there's no way" {
  problem = Problem(listing(9, "test: Noise; days: 1; samples: 2"))
  expect repack(problem, [], each(0, 1), 10_000) is none
}
