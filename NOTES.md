# Notes

## Rules that must always hold

1. No test is given a unit whose options or earlier treatment disqualify it.
2. Nothing follows a destructive test, or one whose row says that it leaves the unit destroyed,
   however that was punctuated.
3. A test that needs three samples gets three different units, unless `--without` names it. Then
   it's on no unit and in no booking.
4. Before-and-after measurements are made on the same unit, in order. If a later test of a series
   needs a condition that the first doesn't need, the unit is given it inside the series.
5. With the waiting counted, every unit finishes by the deadline.
6. No place in a rig holds two units on one day, and every test has its places for all its days.
7. When I'm told that no plan has fewer prototypes, or that there is no plan, that's true with
   the rigs as listed.
8. Every prototype after the first comes with a true reason why it's needed. If one has none, the
   plan isn't printed, and it exits with 4. A reason is never just that a treatment is on another
   unit, or comes too late.
9. A program of 100 tests, with up to ten samples each, gets its answer or gives up in seconds, not
   minutes.

## Other rules that a user would notice

### The file and the command line

- Names are case-sensitive and can't have commas. Options, conditions and rigs have to be declared,
  so a misspelled one is refused.
- `new`, `anything` and `destroyed` are written in lower case, and can't be declared as conditions,
  even with capitals. `destroyed` is also caught in wide letters, or with an invisible character
  such as a soft hyphen inside the word.
- Lines end in LF or CR LF. Any other line break inside a line is refused, even in a comment.
- The tests of a series need equal samples. To use a measurement in two series, list it under two
  names.
- A program is refused if its samples add up to 2^31 or more, or its days over all samples to 2^63.
- Only the first mistake in a file is reported, and it comes before a name that `--without` got
  wrong.
- Leaving a treatment out doesn't leave out the tests that need it. A series that's down to one test
  is planned as that test alone.
- Only a plan lists what was left out. "No plan exists" and the other messages don't.

### The plan

- The same input and effort always give the same plan.
- Only the number of prototypes is minimized, and not the finishing day or the number of variants.
- Every combination of options can be built. An option that no test on a unit cares about gets its
  first listed value.
- A unit is never repaired, and no treatment is repeated just to prepare one. If the listed samples
  leave too few aged units, say, there is no plan.
- Units only compete for the declared rigs, and one that waits holds no place.
- No unit waits needlessly: no test could start sooner, with its unit's order and all other tests
  left as they are.
- Places are handed out by first day and then prototype number, the lowest free place first.
- Among units of one variant with equally many days of tests, the one that's first in a rig has the
  lower number. One that uses no rig comes after those that do.
- If all of a prototype's tests could go on one earlier unit, the plan puts them there, even if the
  searches gave up. With rigs, that's if they fit with the other units' days as printed.

### The explanations

- A reason names every earlier unit once, with the firmest true cause. From the firmest, those are a
  sample on both units, the build, two destructive tests, two tests that disqualify the unit for
  each other, the deadline, the order of three or more, and waiting for rigs.
- A reason that doesn't need waiting is preferred, even if it's about all the prototype's tests.
- Waiting is a cause only if it holds in every order of the earlier unit's tests. The tests that
  would move give up their own bookings, and all others keep their printed days.
- A reason is about the plan as it's printed. After "Fewer may be possible", a prototype that has
  one might still be spared by rearranging several units.
- Rigs are only blamed for there being no plan if one is overbooked, or there's a plan without them,
  for the whole program or for the small group that they rule out.
- The rigs that are named as at fault are enough to cause the trouble by themselves. If either of
  two would be, it's the one that's declared first.
- If several small groups have no plan, the first in the file is reported, and those that rigs rule
  out come last.

### After the searches of the whole program have given up

- Only then are small groups tried by themselves, and easy tests set aside.
- The tests that aren't easy are planned just as `--without` would plan them. Once the easy ones are
  added, the search for fewer prototypes is a tenth as long, and samples may be moved so that two
  units have a test in common, if that gives a prototype its reason.
