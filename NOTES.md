# Notes

## Open questions about the spec

- **May a plan be printed with a prototype that has no reason?** The ticket says that easy tests
  must never be why no plan is found, and one always is found. But on rigs that are almost fully
  booked, it may be too hard to tell whether an easy test's own unit could be spared. Rule 7 wins
  there: it exits with 4, and says that a plan was found but not whether all its prototypes are
  called for. The alternative is to print the plan, and say that this one's reason isn't known.

## Rules that must always hold

1. No test is given a unit whose options or earlier treatment disqualify it.
2. Nothing follows a destructive test, or one whose row says that it leaves the unit destroyed,
   however that was punctuated.
3. A test that needs three samples gets three different units, and no test is left out unless
   `--without` names it.
4. Before-and-after measurements are made on the same unit, in order.
5. With the waiting counted, every unit finishes by the deadline.
6. When I'm told that no plan has fewer prototypes, or that there is no plan, that's true with
   the rigs as listed.
7. Every prototype after the first comes with a true reason why it's needed, which is never just
   that a treatment is on another unit. A treatment that comes too late counts as missing.
8. If a later test of a series needs a condition that the first doesn't need, the unit is given it
   inside the series.
9. No place in a rig holds two units on one day, and every test has its places for all its days.
10. A test that's left out is on no unit and in no booking.
11. A program of 100 tests, with up to ten samples each, gets its answer or gives up in seconds, not
    minutes.

## Other rules that a user would notice

- No other test comes between a series' steps, though the unit may wait there for a rig.
- A test accepts only a new unit, unless it says otherwise.
- There's no repair, so a condition stays with the unit for good.
- No treatment is repeated just to prepare a unit. Each test is run exactly as often as its samples
  say, and if that leaves too few aged units, say, there is no plan.
- Every combination of options can be built, and all variants cost the same.
- The planner may give up, if it says so. Where many tests compete for few prepared units, it may
  find no plan though one exists. The same goes for chains of treatments, and for rigs that are
  almost fully booked.
- An easy test uses no rig, needs no condition and leaves none that's needed. What a series only
  needs from its own earlier steps doesn't count as needed.
- Easy tests are only set aside once the searches have given up on the whole program. The rest are
  then planned just as `--without` would, and the search for fewer prototypes is a tenth as long.
- If a prototype's reason can't be shown, it gives up with exit code 4, though it has a sound plan.
  Where easy tests were added last, it first moves samples so that units have a test in common.
- With eight samples or fewer in all, rigs never make it give up or say "Fewer may be possible".
  Every test of a series counts toward the eight.
- Only the declared rigs are limited. Apart from those, units are tested side by side from day 1.
- A test is never interrupted, and a unit that waits holds no place.
- No unit waits needlessly: no test could start sooner, with its unit's order and all other tests
  left as they are.
- Places are handed out by first day and then prototype number, the lowest free place first.
- Among units of one variant with equally many days of tests, the one that's first in a rig has the
  lower number. One that uses no rig comes after those that do.
- Rigs are only blamed for there being no plan if one is overbooked, or there's a plan without them,
  for the whole program or for the small group that they rule out.
- A small group that has no plan is only looked for once the searches have given up. The first one
  in the file is reported, and those that rigs rule out come last.
- A group whose series starts on a prepared unit takes in that treatment too, and it counts toward
  the eight samples. Without it, the group would have no plan even if the program had one (rule 6).
- An option that no test on a unit cares about gets its first listed value.
- A reason names every earlier unit once, with the firmest true cause. From the firmest, those are a
  sample on both units, the build, two destructive tests, two tests that disqualify the unit for
  each other, the deadline, the order of three or more, and waiting for rigs.
- Waiting is a cause only if it holds in every order of the earlier unit's tests. The tests that
  would move give up their own bookings, and all others keep their printed days.
- A reason that doesn't need waiting is preferred, even if it's about all the prototype's tests.
- The rigs that are named as at fault are enough to cause the trouble by themselves. If either of
  two would be, it's the one that's declared first.
- If all of a prototype's tests could go on one earlier unit, the plan puts them there, even if the
  searches gave up. With rigs, that's if they fit with the other units' days as printed.
- A reason is about the plan as it's printed. After "Fewer may be possible", a prototype that has
  one might still be spared by rearranging several units.
- The same input and effort always give the same plan.
- Only the number of prototypes is minimized, and not the finishing day or the number of variants.
- The tests of a series need equal samples, and a test can be in only one series. To use a
  measurement twice, list it under two names.
- Leaving a treatment out doesn't leave out the tests that need it. If no other test can prepare
  their units, there is no plan.
- A series that's down to one test is planned as that test alone.
- A mistake in the file is reported before a name that `--without` got wrong.
- Only a plan lists what was left out. "No plan exists" and the other messages don't.
- Names are case-sensitive and can't have commas. Options, conditions and rigs have to be declared,
  so a misspelled one is refused. Only the first mistake in a file is reported.
- `new`, `anything` and `destroyed` are written in lower case, and can't be declared as conditions,
  even with capitals.
- A condition's name counts as having `destroyed` in it even in wide letters, or with an invisible
  character such as a soft hyphen inside the word.
- Lines end in LF or CR LF. Any other line break inside a line is refused, even in a comment.
- A program is refused if its samples add up to 2^31 or more, or its days over all samples to 2^63.
