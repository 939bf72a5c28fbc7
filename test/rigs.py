#!/usr/bin/env python3
"""Runs the built program on large test programs with rigs, and checks the days that it prints."""
import collections
import os
import random
import re
import subprocess

RIGS = ["shaker", "chamber", "power meter"]
ROW = re.compile(r"  days? (\d+)(?:-(\d+))? +(\w+) *(.*)")


def invent(rng):
    """Returns the deadline, 100 tests, their series, and rigs that are nearly 3/4 booked."""
    deadline = rng.choice([20, 30, 60, 150, 365])
    lengths = rng.choice([[1, 2, 3, 4, 5], [1, 2, 3, 5, 10, 14], [3, 5, 7, 10]])
    tests, series = {}, []

    def add(samples, *lines):
        name = f"T{len(tests)}"
        days = 1 if "needs: worn" in lines else rng.choice(lengths)
        tests[name] = {"days": days, "samples": samples, "uses": [], "lines": list(lines)}
        return name

    while len(tests) < 100:
        samples, kind = rng.choice([1, 1, 1, 2, 3]), rng.random()
        build = [f"build: door = {rng.choice(['steel', 'glass'])}"] * (rng.random() < 0.3)
        if kind < 0.1 and len(tests) < 99:
            pair = [add(samples, "leaves: worn", *build), add(samples, "needs: worn")]
            series += [pair] * (kind < 0.05)
        elif kind < 0.2:
            add(samples, "accepts: anything", "leaves: destroyed", *build)
        else:
            add(samples, *build, *["accepts: worn"] * (kind < 0.6))
    total = sum(test["days"] * test["samples"] for test in tests.values())
    rigs = {name: max(1, int(total / deadline * rng.choice([0.2, 0.4, 0.8]))) for name in RIGS}
    for name, places in rigs.items():
        days_left = places * deadline * 3 // 4
        for test in rng.sample(list(tests.values()), len(tests)):
            if test["days"] * test["samples"] <= days_left:
                test["uses"].append(name)
                days_left -= test["days"] * test["samples"]
    return deadline, tests, series, rigs


def listing(deadline, tests, series, rigs):
    lines = [f"deadline: {deadline}", "conditions: worn", "option door: steel, glass"]
    lines += [f"rig {name}: {places}" for name, places in rigs.items()]
    for name, test in tests.items():
        lines += [f"test: {name}", f"days: {test['days']}", f"samples: {test['samples']}"]
        lines += test["lines"] + ["uses: " + ", ".join(test["uses"])] * bool(test["uses"])
    return "\n".join(lines + ["same unit: " + ", ".join(names) for names in series])


def read_rows(section):
    for line in section.splitlines()[1:]:
        first, last, word, rest = ROW.match(line).groups()
        yield int(first), int(last or first), word, rest


def check_days(output, deadline, tests, rigs):
    sections = output.split("\n\n")
    runs = []
    for unit, section in enumerate((part for part in sections if part.startswith("P")), 1):
        ready = 1
        for first, last, name, remarks in read_rows(section):
            assert ready <= first and last == first + tests[name]["days"] - 1 <= deadline, section
            runs.append((first, unit, last, ready, name, remarks))
            ready = last + 1
    assert sections[0].endswith(f"day {max(run[2] for run in runs)} of {deadline}.")
    samples = collections.Counter(run[4] for run in runs)
    assert samples == {name: test["samples"] for name, test in tests.items()}

    # Hands the places out again, which fails if a rig is full.
    bookings = {rig: [[] for _ in range(places)] for rig, places in rigs.items()}
    taken = collections.Counter()
    for first, unit, last, _, name, remarks in sorted(runs):
        held = []
        for rig in tests[name]["uses"]:
            place = next(i for i, had in enumerate(bookings[rig]) if not had or had[-1][1] < first)
            bookings[rig][place].append((first, last, f"P{unit}", name))
            held.append(f"{rig} {place + 1}")
            taken.update((rig, day) for day in range(first, last + 1))
        assert re.findall(r"uses ([^;]*)", remarks) == [", ".join(held)] * bool(held), remarks
    printed = [(part.splitlines()[0], list(read_rows(part)))
               for part in sections if part.startswith("Bookings")]
    assert printed == [(f"Bookings for {rig} {place}", had) for rig in rigs
                       for place, had in enumerate(bookings[rig], 1) if had]

    for first, _, last, ready, name, _ in runs:
        for sooner in range(ready, first):
            new_days = range(sooner, min(sooner + tests[name]["days"], first))
            assert any(taken[rig, day] == rigs[rig]
                       for rig in tests[name]["uses"] for day in new_days)


def check(deadline, tests, series, rigs, left_out=()):
    command = [os.environ["PROGRAM"]] + [word for name in left_out for word in ("--without", name)]
    before = os.times().children_user
    output = subprocess.run(command, input=listing(deadline, tests, series, rigs),
                            text=True, stdout=subprocess.PIPE, check=True, timeout=60).stdout
    seconds = os.times().children_user - before
    print(f"{seconds:.1f} s: {output.splitlines()[0]}")
    assert seconds < 10
    if left_out:
        summary, notice, rest = output.split("\n", 2)
        assert notice == f"Left out: {', '.join(repr(name) for name in tests if name in left_out)}."
        output = f"{summary}\n{rest}"
        tests = {name: test for name, test in tests.items() if name not in left_out}
    check_days(output, deadline, tests, rigs)
    return output


for seed in range(40):
    assert "No plan has fewer." in check(*invent(random.Random(seed)))

# Treatments are kept, since other tests need them.
for seed in range(10):
    rng = random.Random(seed)
    deadline, tests, series, rigs = invent(rng)
    spare = [name for name, test in tests.items() if "leaves: worn" not in test["lines"]]
    check(deadline, tests, series, rigs, left_out=rng.sample(spare, 25))

# The most samples, in the largest rig and in the smallest, with every day of the smallest booked.
most = {
    "Soak": {"days": 500, "samples": 1000, "uses": ["hall"], "lines": []},
    "Drop": {"days": 1, "samples": 1000, "uses": ["hall", "crane"], "lines": []},
}
assert check(1000, most, [], {"hall": 1000, "crane": 1}).startswith("Build 1,000 prototypes.")


def in_series(lines):
    """Each line is a series, in which c6 is a test of 6 days in rig c, and 6 one with no rig."""
    tests, series = {}, []
    for line in lines:
        series.append([])
        for rig, days in re.findall(r"([a-z]?)(\d+)", line):
            name = f"T{len(tests)}"
            tests[name] = {"days": int(days), "samples": 1, "uses": list(rig), "lines": []}
            series[-1].append(name)
    return tests, series


# Eight series are far more than eight samples.
check(259, *in_series([
    "c6 d7 c1 c9 d6 d1 c4 s2 c7 c4 s9 d1",
    "c2 d1 c7 c4 c9 s5 d3 d2 d5 c3 s4 d2",
    "d2 d1 s4 s9 s6 s8 c5 d3 c4 d5 s8 s8",
    "c2 s9 s3 s3 c7 d2 s6 d6 d8 c8 s2 d8",
    "c2 d5 s8 d7 c6 s8 d3 s2 c1 c5 s4 s7",
    "c2 s8 s9 s3 s9 s7 c7 c3 c3 d4 c4 d8",
    "s3 c5 s3 s9 c6 d9 s1 s9 s7 c7 d8 c7",
    "c4 s4 c3 d6 c1 d1 d3 s2 c1 d4 c7 s5",
]), {"c": 1, "s": 1, "d": 1})

tests, series = in_series(f"c5 {days} c5 {days} c5 {days} c5" for days in range(3, 11))
tests["Label"] = {"days": 1, "samples": 1, "uses": [], "lines": []}
check(80, tests, series, {"c": 2}, left_out=["Label"])
