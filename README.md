# protoplan

Threads a test program through as few prototype refrigerators as it can. It decides which variants
to build, gives each unit an order of tests that ends by the deadline, and explains why each
additional prototype is needed.

    stet build -o tmp/protoplan
    tmp/protoplan examples/small.txt

With no file it reads standard input. examples/fridge.txt is a fuller program.

## An example

examples/small.txt lists these tests:

    deadline: 20 days
    option voltage: 230V, 120V
    conditions: worn, dropped

    test: Energy use
      days: 5
      samples: 2
      build: voltage = 230V

    test: Leak before
      days: 1
    test: Door endurance
      days: 10
      leaves: worn
    test: Leak after
      days: 1
      needs: worn
    same unit: Leak before, Door endurance, Leak after

    test: Drop
      days: 1
      leaves: dropped

    test: Flammability
      days: 1
      build: voltage = 120V
      accepts: anything
      leaves: destroyed

and gets this plan:

    Build 3 prototypes. No plan has fewer. Testing ends on day 17 of 20.

    P1: voltage = 230V
      days 1-5   Energy use      sample 1 of 2
      day 6      Leak before
      days 7-16  Door endurance  leaves it worn
      day 17     Leak after

    P2: voltage = 230V
      days 1-5  Energy use  sample 2 of 2
      day 6     Drop        leaves it dropped

    P3: voltage = 120V
      day 1  Flammability  destroys it

    Why each additional prototype is needed
      P2 is needed for 'Energy use', which can't go on
        P1: its 2 samples have to be different units
      P3 is needed for 'Flammability', which can't go on
        P1, P2: it needs voltage = 120V, and the tests there need voltage = 230V

    Why no plan has fewer than 3
      2 units for 'Energy use'
      1 unit for 'Flammability'
      No unit can serve two of those lines, because their tests need different builds.

A prototype's reason is about one of its tests, if there's one that no earlier unit could take. But a
missing treatment is never the cause, since the treatment might go along with its test. Where that's
all that keeps a test off a unit, and no other test gives a reason, it's about all of them:

    P2 is needed for its tests together, which can't all go on
      P1: their 5 days would run past the deadline

## Listing the tests

Each line is `key: value`. Indentation is optional, and a line that starts with `#` is a comment.

| Line | Meaning |
|-|-|
| `deadline: 30 days` | The last day of testing. Every unit starts on day 1. |
| `option door: steel, glass` | A build option and its values. |
| `conditions: worn, dropped` | The lasting conditions that tests can leave a unit in. |
| `same unit: A, B, C` | A series: these tests run back to back on one unit, in this order. Use it for a measurement, a treatment and a second measurement. **List the treatment too.** The series is refused if a later test needs a condition that the first test doesn't need and no earlier test of the series leaves. |
| `test: Name` | Starts a test, which the lines below describe. Only `days:` is required. |
| `days: 5` | How many whole days it takes. |
| `samples: 3` | How many different units it's run on. The default is 1, and the limit is 1,000. |
| `build: door = steel or glass, voltage = 230V` | The options that it requires. |
| `needs: worn` | Conditions that earlier tests must have left the unit in. The default is `new`. |
| `accepts: worn` | Other conditions that it puts up with, or `anything`, or `anything but dropped`. **Any condition that it doesn't need or accept disqualifies the unit.** |
| `leaves: worn` | The conditions that it leaves behind. Only `destroyed` makes it a destructive test. |

## How few is it?

The first line says "No plan has fewer" when counting or an exhaustive search has shown it. Programs
of a few hundred tests usually get there within a second. If the searches give up, which takes some
seconds, it says "Fewer may be possible", and how few. `--effort 10` searches ten times as long.

It exits with 0 for a plan, 1 if no plan exists (and says why), 2 for a mistake in the input, 3 if
the output was lost, and 4 if it gave up before finding any plan.

## What's proved, checked and tested

**Checked on every run.** Each plan that's found goes through a separate check (src/rules.stet), and
the program stops with a panic if that fails. It's **proved** that in any plan that passes the check:

- No test gets a unit whose options or earlier treatment disqualify it.
- Nothing follows a destructive test.
- Each test is run on exactly as many different units as it has samples.
- A unit that gets one test of a series gets them all, back to back and in order.
- No unit's tests take longer than the deadline.

**Proved, for every program and every effort.** Here a plan is anything that would pass that check,
so these follow NOTES.md's reading of the spec, in which a series runs back to back, for example.

- When it says "No plan has fewer", none has. When it says "not fewer than 5", no plan has fewer
  than 5. That covers both the counting and the exhaustive search.
- When the planner ends with "no plan exists" and exit code 1, there's none on any number of units.
- A program that's read has no two tests or options of one name, and its series name only listed
  tests, share none and include their treatments. The two proofs above rest on that.
- If a later test of a series needs a condition that the first doesn't need, then in any plan the
  unit is given it inside the series.
- The rows that are made for a unit's schedule have each of its tests, in order, by name and with
  the days that it runs on.

The claims are on `Solution` and `solve` in src/planner.stet, `solve` in src/main.stet, `parse`,
`no_series_lacks_its_treatment` in src/rules.stet, and `verdict` and `schedule_rows` in
src/report.stet. src/layout.stet has the idea behind the first two, and src/proofs/ has the lemmas.

The proofs don't say that the program gives an answer. It may give up, panic or run out of memory.
They start at the program as it was read, and end before the page is put together.

**Only tested,** mostly on hundreds of small random programs, with up to three series each:

- That a plan is found, and has as few prototypes as a brute-force planner's.
- That it doesn't give up when one test, or the destructive tests together, need more units in some
  condition than the treatments leave.
- That each line of the file is read as it's meant, which includes which tests are destructive.
  Programs are written out with awkward names and in many layouts, and have to read back the same.
- That a series which includes its treatments isn't refused.
- That no prototype's tests could all go on one earlier unit, and that no reason is just a missing
  treatment.
- The explanations: the tests that are named for each additional prototype and the cause for each
  earlier unit, the lines under "Why no plan has fewer", the list after "no way to run even these",
  and the lines under "no plan exists". Each sentence is compared with what's true of the tests.
- The rest of the printing, such as the variants, the sample numbers, the first line's count and
  last day, and the layout. It's compared word for word with the plan. test/large.py also checks the
  printed plans of programs with up to some 870 tests and 190 series.
