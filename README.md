# protoplan

protoplan plans a lab's tests on as few prototype refrigerators as it can, given that some tests
alter or ruin the unit. You list the tests, with the build options that each requires, the condition
that it needs and the condition that it leaves behind. protoplan decides which variants to build,
gives each unit an order of tests that ends by the deadline, and explains why each additional
prototype is needed.

Build it, and give it the file that lists your tests:

    stet build -o tmp/protoplan
    tmp/protoplan examples/small.txt

With no file it reads standard input. examples/fridge.txt is a fuller program, and
[Listing the tests](#listing-the-tests) says how to write your own.

## An example

examples/small.txt lists these tests:

    deadline: 20 days
    option voltage: 230V, 120V
    conditions: worn, dropped

    test: Energy use
      days: 5
      samples: 2
      build: voltage = 230V

    test: Leak before
      days: 1
    test: Door endurance
      days: 10
      leaves: worn
    test: Leak after
      days: 1
      needs: worn
    same unit: Leak before, Door endurance, Leak after

    test: Drop
      days: 1
      leaves: dropped

    test: Flammability
      days: 1
      build: voltage = 120V
      accepts: anything
      leaves: destroyed

and gets this plan:

    Build 3 prototypes. No plan has fewer. Testing ends on day 17 of 20.

    P1: voltage = 230V
      days 1-5   Energy use      sample 1 of 2
      day 6      Leak before
      days 7-16  Door endurance  leaves it worn
      day 17     Leak after

    P2: voltage = 230V
      days 1-5  Energy use  sample 2 of 2
      day 6     Drop        leaves it dropped

    P3: voltage = 120V
      day 1  Flammability  destroys it

    Why each additional prototype is needed
      P2 is needed for 'Energy use', which can't go on
        P1: its 2 samples have to be different units
      P3 is needed for 'Flammability', which can't go on
        P1, P2: it needs voltage = 120V, and the tests there need voltage = 230V

    Why no plan has fewer than 3
      2 units for 'Energy use'
      1 unit for 'Flammability'
      No unit can serve two of those lines, because their tests need different builds.

A prototype's reason is about one of its tests, if there's one that no earlier unit could take. But a
missing treatment is never the cause, since the treatment might go along with its test. Where that's
all that keeps a test off a unit, and no other test gives a reason, it's about all of them:

    P2 is needed for its tests together, which can't all go on
      P1: their 5 days would run past the deadline

## Leaving tests out

To see what waiving a test would save, or to plan without one for good, leave the file as it is and
name the test with `--without`. Give it once for each test, spelled as the plan prints it:

    tmp/protoplan --without Flammability --without Drop examples/small.txt

Those tests are left out with all their samples, and the second line lists them in the file's order:

    Build 2 prototypes. No plan has fewer. Testing ends on day 17 of 20.
    Left out: 'Drop', 'Flammability'.

All the rest, even "no plan exists", is about the other tests alone. But the whole file is still
checked for mistakes, and a name that's no test's exits with 2.

A series goes on with its other steps in their order. **It still has to include its treatments,** so
`--without "Door endurance"` exits with 2 here, unless 'Leak after' is left out too.

## Sharing rigs

examples/rigs.txt has one chamber, which two of its tests need:

    deadline: 10 days
    option voltage: 230V, 120V
    conditions: aged, worn
    rig chamber: 1
    rig power meter: 2

    test: Heat ageing
      days: 5
      build: voltage = 230V
      uses: chamber
      leaves: aged

    test: Insulation
      days: 5
      needs: aged
      uses: power meter

    test: Energy
      days: 5
      build: voltage = 120V
      uses: chamber, power meter

    test: Slam
      days: 4
      build: voltage = 120V
      leaves: worn

'Energy' has to wait for the chamber, which leaves no time for 'Slam' after it:

    Build 3 prototypes. No plan has fewer. Testing ends on day 10 of 10.

    P1: voltage = 230V
      days 1-5   Heat ageing  uses chamber 1; leaves it aged
      days 6-10  Insulation   uses power meter 1

    P2: voltage = 120V
      days 6-10  Energy  uses chamber 1, power meter 2

    P3: voltage = 120V
      days 1-4  Slam  leaves it worn

    Bookings for chamber 1
      days 1-5   P1  Heat ageing
      days 6-10  P2  Energy

    Bookings for power meter 1
      days 6-10  P1  Insulation

    Bookings for power meter 2
      days 6-10  P2  Energy

    Why each additional prototype is needed
      P2 is needed for 'Energy', which can't go on
        P1: it needs voltage = 120V, and the tests there need voltage = 230V
      P3 is needed for 'Slam', which can't go on
        P1: it needs voltage = 120V, and the tests there need voltage = 230V
        P2: waiting for chamber would run past the deadline

    Why no plan has fewer than 3
      With no limit on rigs, 2 would do, but no timetable fits the rigs on fewer than 3.

A unit may wait before any test that uses a rig, even inside a series. Waiting gets no row, but it
counts toward the deadline. Tests are reordered and regrouped to suit the rigs, and more prototypes
are built only when that fails. If no number of them is enough, it names the rigs at fault:

    protoplan: no plan exists: chamber is overbooked
      chamber is needed for 11 days, and has 10 available: 1 place until day 10

## Listing the tests

Each line is `key: value`. Indentation is optional, and a line that starts with `#` is a comment.

| Line | Meaning |
|-|-|
| `deadline: 30 days` | The last day of testing. Every unit is ready on day 1. |
| `option door: steel, glass` | A build option and its values. |
| `conditions: worn, dropped` | The lasting conditions that tests can leave a unit in. None may have `destroyed` anywhere in its name, in any capitals. |
| `rig chamber: 2` | A rig with 1 to 1,000 places, each of which holds one unit at a time. |
| `same unit: A, B, C` | A series: these tests run on one unit, in this order, with no other test between them. Use it for a measurement, a treatment and a second measurement. **List the treatment too.** The series is refused if a later test needs a condition that the first test doesn't need and no earlier test of the series leaves. |
| `test: Name` | Starts a test, which the lines below describe. Only `days:` is required. |
| `days: 5` | How many whole days it takes. |
| `samples: 3` | How many different units it's run on. The default is 1, and the limit is 1,000. |
| `build: door = steel or glass, voltage = 230V` | The options that it requires. |
| `needs: worn` | Conditions that earlier tests must have left the unit in. The default is `new`. |
| `accepts: worn` | Other conditions that it puts up with, or `anything`, or `anything but dropped`. **Any condition that it doesn't need or accept disqualifies the unit.** |
| `leaves: worn` | The conditions that it leaves behind. Only `destroyed` makes it a destructive test. |
| `uses: chamber, power meter` | Each sample holds one place in each of these rigs, the same place for all its days. |

A destructive test is written `leaves: destroyed`. `destroyed.`, `destroyed # scrap` and `gasket
destroyed` are all refused as conditions, though a test, an option, a value or a rig may have the
word in its name. **Only that word is caught:** if you declare `scrapped`, `destoyed` or
`de-stroyed`, it's an ordinary condition, and a test that accepts it may follow.

## How few is it?

The plan's first line says one of two things:

- **"No plan has fewer"** means that counting or an exhaustive search has shown it. Programs of a
  few hundred tests usually get this answer within a second.
- **"Fewer may be possible, but not fewer than 5"** means that the plan is sound, but the search for
  a smaller one gave up, which takes some seconds.

`--effort 10` searches ten times as long before it gives up.

## When there's no plan to print

The exit code says how a run ended:

| Code | Meaning |
|-|-|
| 0 | A plan was printed. |
| 1 | No plan exists, and the message says why. |
| 2 | There's a mistake in the file or on the command line. |
| 3 | The output was lost. |
| 4 | It gave up before it had a plan with a reason for each prototype. Try a higher `--effort`. |

These are the usual causes of giving up:

- Rigs that are almost fully booked. A hundred tests with rigs that are three-quarters booked
  usually take under a second, or a few if they're in long series.
- Chains of treatments, where one test prepares a unit for a second and that for a third.
- Many tests that compete for few prepared units.

But you can count on an answer in these cases:

- **The program is small.** With eight samples or fewer in all, rigs never make it give up or say
  "Fewer may be possible". Here and below, every test of a series counts toward the eight.
- **A small group of tests has no plan.** A test's group is that test, the tests that leave a
  condition that it needs, and theirs in turn, with their series and whatever prepares a unit for
  those. If a group of eight samples or fewer has no plan by itself, it says "no plan exists",
  whatever else is in the program. That may take as long as giving up would.
- **The hard tests get a plan by themselves.** The easy ones are then added, on units of their own
  if need be. An easy test fits the deadline, uses no rig, needs no condition and leaves none that's
  needed. A series is judged as a whole, so what it only needs from its own steps doesn't count. On
  rigs that are almost fully booked, this may still, rarely, exit with 4 for lack of a reason.

## What's proved, checked and tested

With `--without`, what's said here of a plan is about the tests that are kept.

### Checked on every run

Each plan that's found goes through a separate check (src/rules.stet), and the program stops with a
panic if that fails. It's **proved** that in any plan that passes the check:

- No test gets a unit whose options or earlier treatment disqualify it.
- Nothing follows a destructive test.
- Each test is run on exactly as many different units as it has samples.
- A unit that gets one test of a series gets them all, in order, with no other test between them.
- Each test gets all its days in one stretch, after the unit's test before it has ended.
- With the waiting counted, every unit finishes by the deadline. One that uses no rig never waits.
- Each test has a place in each of its rigs for all its days, and no place holds two units on a day.

### Proved, for every test program and every effort

Here "a plan" is any that would pass that check. So "no plan has fewer" doesn't count one that
interrupts a series or repeats a treatment, say.

- When it says "No plan has fewer", none has. When it says "not fewer than 5", no plan has fewer
  than 5.
- When it says "no plan exists" and exits with 1, there's none on any number of units.
- Those answers are only tested where it blames the rigs, either for more prototypes ("With no limit
  on rigs, 2 would do") or for there being no plan. It never blames them if no test uses one.
- It never accepts a file in which two tests or two options have one name, a test is in two series,
  or a series names an unknown test.
- If a later test of a series needs a condition that the first doesn't need, an earlier test of that
  series leaves the unit in it. **That doesn't make the unit new at the start:** if the first test
  accepts the condition, another test may already have left it so.
- `--without` takes out just the named tests, and each series keeps its other steps in their order.
  A test that's left out is on no unit and in no booking, and every other test gets all its samples.
  If the option isn't given, nothing is taken out.
- `--without` is refused if a name is no test's or a series would lack a treatment, and never
  otherwise. A treatment only counts if a later step `needs` its condition, not if it `accepts` it.
- A unit's rows give each of its tests, in order, by name and with the days that it runs on.

The proofs don't say that protoplan gives an answer. It may give up, panic, run out of memory or
search for a very long time. They also take the tests as they were read, and stop short of the
printed page: that each line is read as it's meant, and that the page shows the plan, is only tested.

### Only tested

The rest is tested on thousands of small random programs, mostly by comparing the answers with those
of slow planners that try everything. Those programs have up to three series, and the ones with rigs
mostly have eight samples or fewer.

- **That you get an answer.** It's only tested that a plan is found, that it reaches the fewest
  prototypes, and that it doesn't give up in the cases above. Nor does it give up when one test, or
  the destructive tests together, need more units in some condition than the treatments leave.
- **That the rigs are rightly blamed.** This covers the verdict itself, the rigs that are named, the
  days that are needed and available, and how many prototypes would do with no limit on rigs.
- **That the explanations are true.** This covers each prototype's reason, the lines under "Why no
  plan has fewer" and the lines under "no plan exists". It's also only tested that no prototype's
  tests could all go on one earlier unit, that no reason is just a missing treatment, and that
  waiting is only blamed as a last resort.
- **That your input is read as you meant it.** This covers which tests are destructive, that no
  condition has `destroyed` in its name, that a series with its treatments isn't refused, and that
  the names after `--without` are the ones that are left out.
- **That the page shows the plan.** This covers the first line, the "Left out" line, the variants,
  the sample numbers, the places and the bookings. It's also only tested that no unit waits
  needlessly, and how places and prototypes are numbered.
- **That it's quick.** A hundred tests with three rigs three-quarters booked get their plan within
  ten seconds. A hundred with up to ten samples each get an answer, or give up, in seconds. Without
  rigs, the printed plans are checked for up to some 870 tests and 190 series.

## Working on the code

`stet prove --thorough` proves the claims, and `stet test --thorough --scripts` runs the tests.
NOTES.md has the rules that a change has to keep.

Start with src/planner.stet, which says what's tried in what order, and src/effort.stet, which says
for how long. The searches move *jobs* between units. A job is one test or one series, and each of
its tests is a *step*. Their work is counted in *ticks*.

The claims are in src/rules.stet, and on `Solution` in src/solution.stet, `solve` in
src/planner.stet and src/main.stet, `parse` in src/parse.stet, `leave_out` and
`only_the_named_tests_are_missing` in src/waivers.stet, and `verdict` and `schedule_rows` in
src/report.stet. src/layout.stet has the idea behind the proofs of "no plan has fewer" and "no plan
exists", and src/proofs/ has the lemmas.

A module's tests are beside it, and those that run the whole command are in src/command/, by topic.
src/draw.tests draws the random programs. The slow planners (`*model.tests`) and the facts
(`*facts.tests`) judge the answers, so they must never call the real code. The scripts in test/ run
the built program on large inputs.
