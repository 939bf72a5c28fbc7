# Notes

## Open questions about the spec

- **Is a treatment that comes too late a missing one?** Say an earlier unit is only worn by the test
  that destroys it, so a test that needs a worn unit has no place in its order. Here that counts as
  a missing treatment and isn't given as a cause, since rule 7 forbids it in any words. The
  alternative is to say that "in every order, some test would get the unit in the wrong condition".

## Rules that must always hold

1. No test is given a unit whose options or earlier treatment disqualify it.
2. Nothing follows a destructive test.
3. A test that needs three samples gets three different units, and no test is left out.
4. Before-and-after measurements are made on the same unit, in order.
5. Every unit finishes by the deadline.
6. When I'm told that no plan has fewer prototypes, or that there is no plan, that's true.
7. Every prototype after the first comes with a true reason why it's needed, which is never just
   that a treatment is on another unit.
8. If a later test of a series needs a condition that the first doesn't need, the unit is given it
   inside the series.

## Other rules that a user would notice

- A series runs back to back, with no other test between its steps.
- A test accepts only a new unit, unless it says otherwise.
- There's no repair, so a condition stays with the unit for good.
- No treatment is repeated just to prepare a unit. Each test is run exactly as often as its samples
  say, and if that leaves too few aged units, say, there is no plan.
- Every combination of options can be built, and all variants cost the same.
- The planner may give up, if it says so. Where many tests compete for few prepared units, it may
  find no plan though one exists.
- Chambers and staff aren't limited, so all units start on day 1 and are tested side by side.
- An option that no test on a unit cares about gets its first listed value.
- A reason names every earlier unit once, with the firmest true cause. From the firmest, those are a
  sample on both units, the build, two destructive tests, two tests that disqualify the unit for
  each other, the deadline, and the order of three or more.
- If all of a prototype's tests could go on one earlier unit, the plan puts them there, even if the
  searches gave up.
- A reason is about the plan as it's printed. After "Fewer may be possible", a prototype that has
  one might still be spared by rearranging several units.
- The same input and effort always give the same plan.
- Only the number of prototypes is minimized, and not the finishing day or the number of variants.
- The tests of a series need equal samples, and a test can be in only one series. To use a
  measurement twice, list it under two names.
- Names are case-sensitive and can't have commas. Options and conditions have to be declared, so a
  misspelled one is refused. Only the first mistake in a file is reported.
- `new`, `anything` and `destroyed` are written in lower case, and can't be declared as conditions,
  even with capitals.
- Lines end in LF or CR LF. Any other line break inside a line is refused, even in a comment.
- A program is refused if its samples add up to 2^31 or more, or its days over all samples to 2^63.
