import ./draw
import ./facts
import ./helpers { listing, possible_units }

// What stops our tests, which are called A0, A1 and so on, from joining theirs, B0, B1 and so on.
fn objection(ours: [Str], theirs: [Str], deadline: Int = 9) -> Text? {
  lines = List.filled_by(ours.size, i => "test: A{i}; days: 1; {ours[i]}")
    + List.filled_by(theirs.size, i => "test: B{i}; days: 1; {theirs[i]}")
  problem = Problem(listing(deadline, lines.join(";")))
  jobs = problem.all_jobs()
  why_not_together(problem, jobs[..ours.size], jobs[ours.size..])
}

test "each cause names the tests at fault, and no others" {
  expect why_not_together(Problem(listing(9, "test: A; days: 1; samples: 2")), [0], [0])
    == "the 2 samples of 'A' have to be different units"
  expect objection(
    ["build: door = steel or glass", "", "build: door = glass or wood"],
    ["build: door = wood or glass", "build: door = wood or steel", "build: door = wood"],
  ) == "'A0' needs door = steel or glass, and 'B0' and 'B1' there need door = wood"
  expect objection(["", "leaves: destroyed"], ["", "leaves: destroyed"])
    == "'A1' destroys the unit, and so does 'B1' there"
  expect objection(["", "leaves: wet"], ["", "leaves: destroyed"])
    == "'B1' destroys the unit, and 'A1' leaves the unit wet, which 'B1' doesn't accept"
  expect objection(["", ""], [""], deadline: 2) == "their 2 days would run past the deadline"
  expect objection(
    ["", "leaves: worn; accepts: wet", "needs: worn", "accepts: anything; leaves: destroyed"],
    ["leaves: wet; accepts: worn", "needs: wet", "accepts: anything"],
  )
    == "'B1' needs the unit wet, which 'A2' doesn't accept, "
      + "and 'A2' needs the unit worn, which 'B1' doesn't accept"
  expect objection(
    ["", "leaves: wet; accepts: dented", "leaves: worn; accepts: wet", "accepts: anything"],
    ["leaves: dented; accepts: worn", "accepts: anything; leaves: destroyed"],
  ) == "in every order, 'A1' or 'A2' or 'B0' would get the unit in the wrong condition"
}

test "whichever two units meet, the cause that's given is true, and is the firmest" {
  set_time_limit(120s)
  var kinds = Map<Text, Int>()
  for program in draw.programs(100) + List.filled_by(30, draw.tangled_program) {
    problem = Problem(program) catch _ { continue }
    units = possible_units(problem)
    for ours in units {
      for theirs in units {
        on_both = ours.filter(job => theirs.has(job))
        if on_both.any(job => problem.jobs[job].samples == 1) { continue }
        answer = why_not_together(problem, ours, theirs)
        expect (answer is none) == problem.can_join(ours, theirs)
        said = answer else continue
        expect facts.is_objection_to_all(program, said, problem.tests(ours), problem.tests(theirs))
        for words in ["samples", " need ", "so does", "accept", "deadline", "every order"] {
          if said.contains(words) { kinds.increment(words) }
        }
      }
    }
  }

  expect kinds.size == 6 and kinds.all((_, count) => count >= 10)
}
