import ./draw
import ./helpers { listing }
import ./model
import ./planner { GaveUp }
import ./program { Program }
import ./rig_model

fn groups_of(lines: Str) -> List<List<Size>> { small_groups(Problem(listing(9, lines))) }

test "a group follows a chain of treatments back, as far as eight samples" {
  chain = "test: Pull; days: 1; needs: wet; test: Soak; days: 1; needs: worn; leaves: wet;"
    + "test: Noise; days: 1; test: Slam; days: 1; leaves: worn; samples:"
  expect groups_of("{chain} 6") == [[0, 1, 3], [1, 3], [2], [3]]
  expect groups_of("{chain} 7") == [[1, 3], [2], [3]]
}

test "a series brings the treatment that it starts from, and a second one if there's room" {
  tests = """
    test: Soak; days: 1; leaves: wet
    test: Before; days: 1; needs: wet
    test: Slam; days: 1; accepts: wet; leaves: worn
    test: After; days: 1; needs: wet, worn
    same unit: Before, Slam, After
    test: Wear; days: 1; leaves: worn; samples:
    """

  expect groups_of("{tests} 4") == [[0], [0, 1, 2], [2]]
  expect groups_of("{tests} 5") == [[0], [0, 1], [2]]
}

// These tests, with every test that leaves a condition that they need, and theirs in turn.
fn with_sources(program: Program, tests: [Test]) -> List<Test> {
  more = program.tests.filter(run => {
    tests.has(run) or tests.any(other => other.needs.any(name => run.leaves.has(name)))
  })

  if more.size == tests.size { more } else { with_sources(program, more) }
}

fn with_series(program: Program, tests: [Test]) -> List<Test> {
  series = program.series.filter(names => tests.any(run => names.has(run.name)))
  program.tests.filter(run => tests.has(run) or series.any(names => names.has(run.name)))
}

// Whether some test's group has eight samples or fewer, and no plan by itself. The group is tried
// with its series, and again with all that those bring in.
fn has_a_hopeless_group(program: Program) -> Bool {
  program.tests.any(listed => {
    first = with_series(program, with_sources(program, [listed]))
    var last = first
    for _ in program.tests { last = with_series(program, with_sources(program, last)) }
    [first, last].any(tests => {
      // A series that starts on a prepared unit may get it from outside the group.
      starts = tests.filter(run => program.series.any(names => names[0] == run.name))
      others = program.tests.filter(run => not tests.has(run)).map(run => run.name)
      tests.sum(run => run.samples) <= 8
        and with_sources(program, starts).all(run => tests.has(run))
        and rig_model.fewest_units(model.cut(program, others)) is none
    })
  })
}

test "a small group that has no plan rules the whole program out at any effort, and truly" {
  set_time_limit(120s)
  ticks = each(0, 20_000)
  var by_conditions = 0, by_rigs = 0
  for seed, drawn in draw.rig_programs(1000) {
    _ = planner.solve(draw.among_bystanders(drawn, seed), ticks) catch e {
      match e {
        GaveUp(_) => expect not has_a_hopeless_group(drawn)
        Impossible(why) => {
          expect model.fewest_units(drawn) is none
          by_conditions += Int(not why.details.is_empty())
        }
        TooFewPlaces(why) => {
          named = drawn.rigs.map(rig => rig.name).filter(name => why.reason.contains(name))
          expect rig_model.fewest_units(rig_model.limited_to(drawn, named)) is none
          by_rigs += Int(why.details.is_empty())
        }
      }

      continue
    }
  }

  expect min(by_conditions, by_rigs) >= 20
}
