# Notes

## Open questions about the spec

- **May other tests come between a "before" and its "after"?** The spec only says that they share a
  unit. Here they run back to back with the treatment that the engineer names, since anything else
  that altered the unit would spoil the comparison.
- **What does a test accept if the engineer doesn't say?** Only a new unit. Forgetting a condition
  can then cost a prototype, but it can't spoil a measurement.
- **Can a unit be repaired?** No. A condition stays with the unit for good.
- **May a treatment be repeated just to prepare a unit?** No. Each test is run exactly as often as
  its samples say. If that leaves too few aged units, say, there is no plan.
- **Are chambers and staff limited?** The spec names no such limit, so all units start on day 1 and
  are tested side by side.
- **Can every combination of options be built?** Yes, and all variants cost the same.

## Rules that must always hold

1. No test is given a unit whose options or earlier treatment disqualify it.
2. Nothing follows a destructive test.
3. A test that needs three samples gets three different units, and no test is left out.
4. Before-and-after measurements are made on the same unit, in order.
5. Every unit finishes by the deadline.
6. When I'm told that no plan has fewer prototypes, or that there is no plan, that's true.
7. Every prototype after the first comes with a true reason why it's needed.
