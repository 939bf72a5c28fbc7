# protoplan

Threads a test program through as few prototype refrigerators as it can. It decides which variants
to build, gives each unit an order of tests that ends by the deadline, and explains why each
additional prototype is needed.

    stet build -o tmp/protoplan
    tmp/protoplan examples/small.txt

With no file it reads standard input. examples/fridge.txt is a fuller program.

## An example

examples/small.txt lists these tests:

    deadline: 20 days
    option voltage: 230V, 120V
    conditions: worn, dropped

    test: Energy use
      days: 5
      samples: 2
      build: voltage = 230V

    test: Leak before
      days: 1
    test: Door endurance
      days: 10
      leaves: worn
    test: Leak after
      days: 1
      needs: worn
    same unit: Leak before, Door endurance, Leak after

    test: Drop
      days: 1
      leaves: dropped

    test: Flammability
      days: 1
      build: voltage = 120V
      accepts: anything
      leaves: destroyed

and gets this plan:

    Build 3 prototypes. No plan has fewer. Testing ends on day 17 of 20.

    P1: voltage = 230V
      days 1-5   Energy use      sample 1 of 2
      day 6      Leak before
      days 7-16  Door endurance  leaves it worn
      day 17     Leak after

    P2: voltage = 230V
      days 1-5  Energy use  sample 2 of 2
      day 6     Drop        leaves it dropped

    P3: voltage = 120V
      day 1  Flammability  destroys it

    Why each additional prototype is needed
      P2 is needed for 'Energy use', which can't go on
        P1: its 2 samples have to be different units
      P3 is needed for 'Flammability', which can't go on
        P1, P2: it needs voltage = 120V, and the tests there need voltage = 230V

    Why no plan has fewer than 3
      2 units for 'Energy use'
      1 unit for 'Flammability'
      No unit can serve two of those lines, because their tests need different builds.

A prototype's reason is about one of its tests, if there's one that no earlier unit could take. But a
missing treatment is never the cause, since the treatment might go along with its test. Where that's
all that keeps a test off a unit, and no other test gives a reason, it's about all of them:

    P2 is needed for its tests together, which can't all go on
      P1: their 5 days would run past the deadline

## Leaving tests out

To see what waiving a test would save, or to plan without one for good, leave the file as it is and
name the test with `--without`. Give it once for each test, spelled as the plan prints it:

    tmp/protoplan --without Flammability --without Drop examples/small.txt

Those tests are left out with all their samples, and the second line lists them in the file's order:

    Build 2 prototypes. No plan has fewer. Testing ends on day 17 of 20.
    Left out: 'Drop', 'Flammability'.

All the rest, even "no plan exists", is about the other tests alone. But the whole file is still
checked for mistakes, and a name that's no test's exits with 2.

A series goes on with its other steps in their order. **It still has to include its treatments,** so
`--without "Door endurance"` exits with 2 here, unless 'Leak after' is left out too.

## Sharing rigs

examples/rigs.txt has one chamber, which two of its tests need:

    deadline: 10 days
    option voltage: 230V, 120V
    conditions: aged, worn
    rig chamber: 1
    rig power meter: 2

    test: Heat ageing
      days: 5
      build: voltage = 230V
      uses: chamber
      leaves: aged

    test: Insulation
      days: 5
      needs: aged
      uses: power meter

    test: Energy
      days: 5
      build: voltage = 120V
      uses: chamber, power meter

    test: Slam
      days: 4
      build: voltage = 120V
      leaves: worn

'Energy' has to wait for the chamber, which leaves no time for 'Slam' after it:

    Build 3 prototypes. No plan has fewer. Testing ends on day 10 of 10.

    P1: voltage = 230V
      days 1-5   Heat ageing  uses chamber 1; leaves it aged
      days 6-10  Insulation   uses power meter 1

    P2: voltage = 120V
      days 6-10  Energy  uses chamber 1, power meter 2

    P3: voltage = 120V
      days 1-4  Slam  leaves it worn

    Bookings for chamber 1
      days 1-5   P1  Heat ageing
      days 6-10  P2  Energy

    Bookings for power meter 1
      days 6-10  P1  Insulation

    Bookings for power meter 2
      days 6-10  P2  Energy

    Why each additional prototype is needed
      P2 is needed for 'Energy', which can't go on
        P1: it needs voltage = 120V, and the tests there need voltage = 230V
      P3 is needed for 'Slam', which can't go on
        P1: it needs voltage = 120V, and the tests there need voltage = 230V
        P2: waiting for chamber would run past the deadline

    Why no plan has fewer than 3
      With no limit on rigs, 2 would do, but no timetable fits the rigs on fewer than 3.

A unit may wait before any test that uses a rig, even inside a series. Waiting gets no row, but it
counts toward the deadline. Tests are reordered and regrouped to suit the rigs, and more prototypes
are built only when that fails. If no number of them is enough, it names the rigs at fault:

    protoplan: no plan exists: chamber is overbooked
      chamber is needed for 11 days, and has 10 available: 1 place until day 10

## Listing the tests

Each line is `key: value`. Indentation is optional, and a line that starts with `#` is a comment.

| Line | Meaning |
|-|-|
| `deadline: 30 days` | The last day of testing. Every unit is ready on day 1. |
| `option door: steel, glass` | A build option and its values. |
| `conditions: worn, dropped` | The lasting conditions that tests can leave a unit in. None may have `destroyed` anywhere in its name, in any capitals. |
| `rig chamber: 2` | A rig with 1 to 1,000 places, each of which holds one unit at a time. |
| `same unit: A, B, C` | A series: these tests run on one unit, in this order, with no other test between them. Use it for a measurement, a treatment and a second measurement. **List the treatment too.** The series is refused if a later test needs a condition that the first test doesn't need and no earlier test of the series leaves. |
| `test: Name` | Starts a test, which the lines below describe. Only `days:` is required. |
| `days: 5` | How many whole days it takes. |
| `samples: 3` | How many different units it's run on. The default is 1, and the limit is 1,000. |
| `build: door = steel or glass, voltage = 230V` | The options that it requires. |
| `needs: worn` | Conditions that earlier tests must have left the unit in. The default is `new`. |
| `accepts: worn` | Other conditions that it puts up with, or `anything`, or `anything but dropped`. **Any condition that it doesn't need or accept disqualifies the unit.** |
| `leaves: worn` | The conditions that it leaves behind. Only `destroyed` makes it a destructive test. |
| `uses: chamber, power meter` | Each sample holds one place in each of these rigs, the same place for all its days. |

A destructive test is written `leaves: destroyed`. `destroyed.`, `destroyed # scrap` and `gasket
destroyed` are all refused as conditions, though a test, an option, a value or a rig may have the
word in its name. **Only that word is caught:** if you declare `scrapped`, `destoyed` or
`de-stroyed`, it's an ordinary condition, and a test that accepts it may follow.

## How few is it?

The first line says "No plan has fewer" when counting or an exhaustive search has shown it. Programs
of a few hundred tests usually get there within a second. If the searches give up, which takes some
seconds, it says "Fewer may be possible", and how few. `--effort 10` searches ten times as long.

Rigs never make it give up, or say "Fewer may be possible", on eight samples or fewer in all, where
every test of a series counts.
A hundred tests with rigs that are three-quarters booked usually take under a second, or a few if
they're in long series. Rigs that are almost fully booked may defeat it.

Chains of treatments, where one test prepares a unit for a second and that for a third, may make it
give up too, even with no rig. So may many tests that compete for few prepared units. Try a higher
`--effort`.

Some tests are easy: they use no rig, need no condition, leave none that's needed, and fit the
deadline. A series is easy if that's true of it as a whole, so what it only needs from its own
earlier steps doesn't count as needed. If the other tests get a plan by
themselves, a plan is found with the easy ones too, on units of their own if need be. It still
has to have a reason for each prototype, which may rarely fail if the rigs are almost fully booked.

Take any test, with every test that leaves a condition that it needs, and theirs in turn, and the
series of all those, with whatever prepares a unit for those series. If they come to eight samples
or fewer and have no plan by themselves, it says "no plan exists", whatever else is in the program.
That may take as long as giving up would.

It exits with 0 for a plan, 1 if no plan exists (and says why), 2 for a mistake in the input, 3 if
the output was lost, and 4 if it gave up before it had a plan with a reason for each prototype.

## What's proved, checked and tested

With `--without`, what's said here of a plan is about the tests that are kept.

**Checked on every run.** Each plan that's found goes through a separate check (src/rules.stet), and
the program stops with a panic if that fails. It's **proved** that in any plan that passes the check:

- No test gets a unit whose options or earlier treatment disqualify it.
- Nothing follows a destructive test.
- Each test is run on exactly as many different units as it has samples.
- A unit that gets one test of a series gets them all, in order, with no other test between them.
- Each test gets all its days in one stretch, after the unit's test before it has ended.
- With the waiting counted, every unit finishes by the deadline. One that uses no rig never waits.
- Each test has a place in each of its rigs for all its days, and no place holds two units on a day.

**Proved, for every test program and every effort.** Here "a plan" is any that would pass that check.
So "no plan has fewer" doesn't count one that interrupts a series or repeats a treatment, say.

- When it says "No plan has fewer", none has. When it says "not fewer than 5", no plan has fewer
  than 5.
- When it says "no plan exists" and exits with 1, there's none on any number of units.
- Those answers are only tested where it blames the rigs, either for more prototypes ("With no limit
  on rigs, 2 would do") or for there being no plan. It never blames them if no test uses one.
- It never accepts a file in which two tests or two options have one name, a test is in two series,
  or a series names an unknown test.
- If a later test of a series needs a condition that the first doesn't need, an earlier test of that
  series leaves the unit in it. **That doesn't make the unit new at the start:** if the first test
  accepts the condition, another test may already have left it so.
- `--without` takes out just the named tests, and each series keeps its other steps in their order.
  A test that's left out is on no unit and in no booking, and every other test gets all its samples.
  If the option isn't given, nothing is taken out.
- `--without` is refused if a name is no test's or a series would lack a treatment, and never
  otherwise. A treatment only counts if a later step `needs` its condition, not if it `accepts` it.
- A unit's rows give each of its tests, in order, by name and with the days that it runs on.

The proofs don't say that protoplan gives an answer. It may give up, panic, run out of memory or
search for a very long time. They also take the tests as they were read, and stop short of the
printed page: that each line is read as it's meant, and that the page shows the plan, is only tested.

The claims are in src/rules.stet, and on `Solution` in src/solution.stet, `solve` in src/planner.stet and
src/main.stet, `parse` in src/parse.stet, `leave_out` and `only_the_named_tests_are_missing` in
src/waivers.stet, and `verdict` and `schedule_rows` in src/report.stet. src/layout.stet has the idea
behind the first two rules, and src/proofs/ has the lemmas.

**Only tested,** mostly on hundreds of small random programs, with up to three series each:

- That a plan is found, and has as few prototypes as a brute-force planner's.
- That adding easy tests to a program doesn't cost it its plan.
- That it doesn't give up when one test, or the destructive tests together, need more units in some
  condition than the treatments leave.
- That each line of the file is read as it's meant, which includes which tests are destructive.
  Programs are written out with awkward names and in many layouts, and have to read back the same.
- That no condition has `destroyed` in its name, on thousands of ways to write and punctuate it.
- That a series which includes its treatments isn't refused.
- That the names on the command line are the ones that are left out, and the "Left out" line. Apart
  from that line, a plan is compared word for word with the one for a file with those tests cut.
- That no prototype's tests could all go on one earlier unit, and that no reason is just a missing
  treatment.
- The explanations: the tests that are named for each additional prototype and the cause for each
  earlier unit, the lines under "Why no plan has fewer", the list after "no way to run even these",
  and the lines under "no plan exists". Each sentence is compared with what's true of the tests.
- The rest of the printing, such as the variants, the sample numbers, the first line's count and
  last day, and the layout. It's compared word for word with the plan. test/large.py also checks the
  printed plans of programs with up to some 870 tests and 190 series.

**Only tested, about rigs,** mostly on thousands of random programs of eight samples or fewer,
against a brute-force planner that tries every test on every day:

- That no plan has fewer prototypes when the rigs are said to raise the minimum, and that there's no
  plan when they're said to rule one out. Both rest on counting and on src/rig_search.stet.
- That such a small program always gets one answer or the other: the fewest prototypes, or no plan.
- That a test's group of eight samples or fewer is found among other tests, and rules the program
  out if it has no plan.
- The rigs that are named as at fault, the days needed and available, and how many prototypes would
  do with no limit on rigs.
- That waiting is a true cause wherever it's given, and is only given as a last resort.
- That no unit waits needlessly for a rig, and how places and prototypes are numbered.
- The places in the rows, and the lists of bookings. test/rigs.py checks those on 40 programs of 100
  tests, with three rigs three-quarters booked, and that each gets its plan within ten seconds.
- That 100 tests with up to ten samples each get an answer, or give up, in seconds. test/patience.py
  times that with busy rigs, series of up to 50 tests, and tests that spoil units for each other.
