#!/usr/bin/env python3
"""Checks that a program of 100 tests, with up to ten samples each, ends in seconds.

None of these has an easy answer, so most of them make the searches use up their ticks.
"""
import os
import random
import subprocess

PATIENCE = 30  # In seconds of work, which leaves room for a slow machine.


def in_series(rng, length, samples, rig_count, rigs_per_test):
    """Lists about 100 tests in series of this length, with the busiest rig nine-tenths booked."""
    lines, booked, longest = [], [0] * rig_count, 0
    for first in range(0, 101 - length, length):
        names, total = [f"T{number}" for number in range(first, first + length)], 0
        for name in names:
            days, rigs = rng.randint(1, 9), rng.sample(range(rig_count), rigs_per_test)
            lines += [f"test: {name}", f"days: {days}", f"samples: {samples}"]
            lines.append("uses: " + ", ".join(f"R{rig}" for rig in rigs))
            total += days
            for rig in rigs:
                booked[rig] += days * samples
        longest = max(longest, total)
        lines += ["same unit: " + ", ".join(names)] * (length > 1)
    lines += [f"rig R{rig}: 1" for rig in range(rig_count)]
    return "\n".join(lines + [f"deadline: {max(longest, max(booked) * 10 // 9)}"])


def crowded(rng):
    """Lists 70 short tests that fill a rig, so that it's hard to see if one could change units."""
    lines, booked = [], [0] * 3
    for number in range(70):
        days, samples = rng.randint(1, 6), rng.randint(1, 10)
        rigs = [rig for rig in range(3) if rng.random() < 0.6] or [0]
        lines += [f"test: T{number}", f"days: {days}", f"samples: {samples}"]
        lines.append("uses: " + ", ".join(f"R{rig}" for rig in rigs))
        for rig in rigs:
            booked[rig] += days * samples
    lines += [f"rig R{rig}: 5" for rig in range(3)]
    return "\n".join(lines + [f"deadline: {max(booked) // 5 + 1}"])


def rivals(rng):
    """Lists 100 tests that mostly spoil a unit for each other, so each unit is slow to spare."""
    lines = ["deadline: 1000", "conditions: " + ", ".join(f"C{n}" for n in range(100))]
    for number in range(100):
        accepted = [f"C{n}" for n in range(100) if n == number or rng.random() < 0.3]
        lines += [f"test: T{number}", f"days: {rng.randint(1, 5)}", "samples: 10"]
        lines += [f"leaves: C{number}", "accepts: " + ", ".join(accepted)]
    return "\n".join(lines)


def check(title, listing):
    before = os.times().children_user
    run = subprocess.run([os.environ["PROGRAM"]], input=listing, text=True, capture_output=True,
                         timeout=3 * PATIENCE)
    seconds = os.times().children_user - before
    print(f"{title}, {seconds:.1f} s: {(run.stdout + run.stderr).splitlines()[0]}")
    assert run.returncode in (0, 1, 4) and seconds < PATIENCE


for shape in [
    # A series' length, its samples, the rigs, and how many of them each test uses.
    (20, 10, 20, 8),
    (25, 10, 6, 3),
    (50, 4, 3, 1),
    (25, 2, 3, 1),
    (12, 1, 6, 2),
    (5, 10, 10, 4),
    (1, 1, 20, 8),
]:
    check(shape, in_series(random.Random(0), *shape))

# With these seeds, hundreds of moves between units can neither be made nor ruled out.
for seed in [2, 22]:
    check(f"crowded {seed}", crowded(random.Random(seed)))

check("rivals", rivals(random.Random(0)))
