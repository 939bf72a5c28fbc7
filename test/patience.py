#!/usr/bin/env python3
"""Checks that a program of 100 tests, with up to ten samples each, ends in seconds.

None of these has an easy answer, so most of them make the searches use up their ticks.
"""
import random

from harness import Program, Test, run

PATIENCE = 30  # In seconds of work, which leaves room for a slow machine.


def busy_series(rng, length, samples, rig_count, rigs_per_test):
    """About 100 tests in series of this length, with the busiest rig nine-tenths booked."""
    rigs = [f"R{number}" for number in range(rig_count)]
    program, longest = Program(deadline=0, rigs=dict.fromkeys(rigs, 1)), 0
    for _ in range(100 // length):
        steps = [Test(rng.randint(1, 9), samples, uses=rng.sample(rigs, rigs_per_test))
                 for _ in range(length)]
        names = [program.add(step) for step in steps]
        program.series += [names] * (length > 1)
        longest = max(longest, sum(step.days for step in steps))
    program.deadline = max(longest, max(map(program.days_booked, rigs)) * 10 // 9)
    return program


def crowded(rng):
    """70 short tests that fill a rig, so that it's hard to see if one could change units."""
    rigs = ["R0", "R1", "R2"]
    program = Program(deadline=0, rigs=dict.fromkeys(rigs, 5))
    for _ in range(70):
        days, samples = rng.randint(1, 6), rng.randint(1, 10)
        program.add(Test(days, samples, uses=[rig for rig in rigs if rng.random() < 0.6] or ["R0"]))
    program.deadline = max(map(program.days_booked, rigs)) // 5 + 1
    return program


def rivals(rng):
    """100 tests that mostly spoil a unit for each other, so each unit is slow to spare."""
    program = Program(1000, conditions=[f"C{number}" for number in range(100)])
    for own in program.conditions:
        accepts = [name for name in program.conditions if name == own or rng.random() < 0.3]
        program.add(Test(rng.randint(1, 5), 10, accepts=accepts, leaves=[own]))
    return program


def check(title, program):
    result = run(program, timeout=3 * PATIENCE)
    print(f"{title}, {result.seconds:.1f} s: {result.first_line()}")
    assert result.exit_code in (0, 1, 4) and result.seconds < PATIENCE


for shape in [
    # A series' length, its samples, the rigs, and how many of them each test uses.
    (20, 10, 20, 8),
    (25, 10, 6, 3),
    (50, 4, 3, 1),
    (25, 2, 3, 1),
    (12, 1, 6, 2),
    (5, 10, 10, 4),
    (1, 1, 20, 8),
]:
    check(shape, busy_series(random.Random(0), *shape))

# With these seeds, hundreds of moves between units can neither be made nor ruled out.
for seed in [2, 22]:
    check(f"crowded {seed}", crowded(random.Random(seed)))

check("rivals", rivals(random.Random(0)))
