import ./program { Program, Rig, Test }

const two_chambers = Program {
  deadline: 20,
  rigs: [Rig { name: "chamber", places: 2 }],
  tests: [
    Test { name: "Noise", days: 2 },
    Test { name: "Short", days: 2, uses: ["chamber"] },
    Test { name: "Long", days: 5, uses: ["chamber"] },
  ],
}

// Each unit is given as its tests' positions and first days, and comes back tidy and in words.
fn tidied(units: [List<(Size, Int)>]) -> List<Text> {
  problem = Problem(two_chambers)
  lab = Lab(problem)
  var timetable = Timetable(lab, units.map(unit => Schedule {
    jobs: unit.map(((job, _)) => job),
    runs: unit.map(((job, day)) => Run { job, step: 0, start: day - 1 }),
  }))

  timetable.tidy(problem, lab)
  timetable.slots(problem, lab).map(slots => {
    slots
      .map(slot => "{slot.first_day}-{slot.last_day} {slot.places.map(place => place.number)}")
      .join(", ")
  })
}

test "a test moves up as far as it can, even past days on which its rig is full" {
  expect tidied([[(0, 2), (2, 4)], [], [(0, 1), (2, 3)], [(1, 15)]])
    == ["1-2 [], 3-7 [1]", "1-2 [], 3-7 [2]", "1-2 [1]"]
}

test "places go by first day and then by unit, the lowest free one first" {
  expect tidied([[(1, 1)], [(2, 1)], [(0, 1), (2, 3)], [(1, 6)]])
    == ["1-2 [], 3-7 [2]", "1-5 [1]", "1-2 [2]", "6-7 [1]"]
}

test "of equally busy units, the one that's booked first comes first" {
  expect tidied([[(0, 1)], [(1, 3)], [(1, 1)], [(1, 1)]])
    == ["1-2 [1]", "1-2 [2]", "3-4 [1]", "1-2 []"]
  expect tidied([[(0, 1), (1, 3)], [(1, 1), (0, 3)]]) == ["1-2 [1], 3-4 []", "1-2 [], 3-4 [1]"]
}
