import ./helpers { listing }

fn problem_of(samples: Int, rig_count: Size) -> Problem {
  rigs = List.filled_by(rig_count, number => "R{number}")
  declared = rigs.map(name => "rig {name}: 1;").join("")
  Problem(listing(9, "{declared}test: A; days: 1; samples: {samples}; uses: {rigs.join(", ")}"))
}

test "each question gets the whole effort, and each transfer a hundredth" {
  expect Budget(problem_of(9, 1), 5_000_000) == Budget {
    without_rigs: 5_000_000,
    timetables: 5_000_000,
    rigs_at_fault: 5_000_000,
    transfers: Allowance { each: 50_000, left: 5_000_000 },
  }
}

test "with eight samples, only the searches that ignore the rigs are limited" {
  budget = Budget(problem_of(8, 1), 10)
  expect budget.without_rigs == 10
  expect budget.timetables == endless and budget.rigs_at_fault == endless
  expect budget.transfers.left == endless
}

test "jobs with twice the usual bookings get half the ticks for their timetables" {
  expect Budget(problem_of(10, 4), 8000).timetables == 8000
  expect Budget(problem_of(10, 8), 8000).timetables == 4000
}

test "adding the easy jobs shortens the searches, but not the transfers" {
  problem = problem_of(9, 1)
  budget = Budget.for_adding_easy_jobs(problem, 5_000_000)
  expect budget.without_rigs == 500_000 and budget.timetables == 500_000
  expect budget.transfers == Budget(problem, 5_000_000).transfers
}
