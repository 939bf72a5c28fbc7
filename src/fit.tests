import ./helpers { listing }

// Each text gives the details of a test that takes one day.
fn problem_of(deadline: Int, details: [Str]) -> Problem {
  lines = List.filled_by(details.size, i => "test: T{i}; days: 1; {details[i]}")
  Problem(listing(deadline, lines.join(";")))
}

fn fit_of(details: [Str]) -> Fit {
  problem_of(3, details).fit(List.filled_by(details.size, i => Size(i)))
}

test "each kind of clash is found" {
  expect problem_of(2, ["", ""]).clash(0, 1) is none
  expect problem_of(2, [""]).clash(0, 0) == :same_job
  expect problem_of(1, ["", ""]).clash(0, 1) == :too_long
  expect problem_of(2, ["build: door = wood", "build: door = steel"]).clash(0, 1) == :build(0)
  expect problem_of(2, ["leaves: destroyed", "leaves: destroyed"]).clash(0, 1) == :both_destructive
  expect problem_of(2, ["leaves: wet", "needs: worn"]).clash(0, 1) == :condition
}

test "a destructive test goes last, and a treatment between what refuses it and what needs it" {
  expect fit_of(["accepts: anything; leaves: destroyed", "leaves: wet", ""]) == :in_order([2, 1, 0])
  expect fit_of(["needs: worn", "leaves: worn", ""]) == :in_order([2, 1, 0])
}

test "a unit says which condition it lacks" {
  expect fit_of(["needs: worn, wet", "leaves: worn"]) == :lacks(BitSet.of([1]))
  expect fit_of(["needs: worn; leaves: worn"]) == :lacks(BitSet.of([0]))
}

test "jobs that fit in pairs may not fit all together" {
  expect fit_of(["", "", "", ""]) == :too_long
  expect fit_of([
    "build: door = steel or glass",
    "build: door = glass or wood",
    "build: door = wood or steel",
  ]) == :no_build(0)

  expect fit_of([
    "leaves: worn; accepts: wet",
    "leaves: wet; accepts: dented",
    "leaves: dented; accepts: worn",
  ]) == :no_order
}
