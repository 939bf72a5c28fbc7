// Says why one unit's jobs can't all join another's. Each job brings its treatment along, so the
// cause is never that one is missing.
import ./deadlock { deadlock }
import ./fit { Problem }
import ./jobs { why_neither_first }
import ./program { BuildOption, Test }

// Each unit has to fit and be in order. If there are several causes, it gives the firmest. Returns
// none if the two together fit.
pub fn why_not_together(problem: Problem, ours: [Size], theirs: [Size]) -> Text? {
  if ours.first_where(job => theirs.has(job)) is some(job) {
    repeated = problem.jobs[job]
    return "the {repeated.samples} samples of {repeated.name()} have to be different units"
  }

  (our_tests, their_tests) = (problem.tests(ours), problem.tests(theirs))
  fit = problem.fit(ours + theirs)
  if fit is :in_order(_) { return none }
  if fit is :no_build(option) {
    return why_no_build(problem.program.options[option], our_tests, their_tests)
  }

  if our_tests.first_where(run => run.is_destructive) is some(our_last)
      and their_tests.first_where(run => run.is_destructive) is some(their_last) {
    return "'{our_last.name}' destroys the unit, and so does '{their_last.name}' there"
  }

  for job in ours {
    if theirs.first_where(other => problem.clash(job, other) == :condition) is some(other) {
      return why_neither_first(problem.program, problem.jobs[other], problem.jobs[job])
    }
  }

  if fit is :too_long {
    return "their {problem.days(ours).with_noun("day", "days")} would run past the deadline"
  }

  names = deadlock(problem, ours + theirs).map(job => problem.jobs[job].name())
  "in every order, {names.join(" or ")} would get the unit in the wrong condition"
}

// Names only the tests that it takes to leave the option with no value.
fn why_no_build(option: BuildOption, ours: [Test], theirs: [Test]) -> Text {
  our_few = enough_to_exclude(option, ours, usable_values(option, theirs))
  their_few = enough_to_exclude(option, theirs, usable_values(option, our_few))
  "{demand(option, our_few, "")}, and {demand(option, their_few, " there")}"
}

// Given tests that together can use none of these values, drops all that aren't needed for that.
fn enough_to_exclude(option: BuildOption, tests: [Test], values: [Text]) -> List<Test> {
  var kept = tests.filter(run => run.build.any(required => required.name == option.name))
  for at in reverse 0..kept.size {
    rest = kept[..at] + kept[at + 1..]
    if not usable_values(option, rest).any(value => values.has(value)) { kept = rest }
  }

  kept
}

fn usable_values(option: BuildOption, tests: [Test]) -> List<Text> {
  option.values.filter(value => {
    tests.all(run => {
      run.build.all(required => required.name != option.name or required.values.has(value))
    })
  })
}

fn demand(option: BuildOption, tests: [Test], place: Str) -> Text {
  names = tests.map(run => "'{run.name}'").join(" and ")
  verb = if tests.size == 1 { "needs" } else { "need" }
  "{names}{place} {verb} {option.name} = {usable_values(option, tests).join(" or ")}"
}
