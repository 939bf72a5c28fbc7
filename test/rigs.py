#!/usr/bin/env python3
"""Runs the built program on large test programs with rigs, and checks the days that it prints."""
import collections
import random
import re

from harness import Program, Test, run, sections

RIGS = ["shaker", "chamber", "power meter"]
DECLARED = {"options": {"door": ["steel", "glass"]}, "conditions": ["worn"]}  # In every program.


def invent(rng):
    """100 tests, with rigs that are nearly 3/4 booked."""
    deadline = rng.choice([20, 30, 60, 150, 365])
    lengths = rng.choice([[1, 2, 3, 4, 5], [1, 2, 3, 5, 10, 14], [3, 5, 7, 10]])
    program = Program(deadline, **DECLARED)
    tests = program.tests
    while len(tests) < 100:
        samples, kind = rng.choice([1, 1, 1, 2, 3]), rng.random()
        door = rng.choice(["steel", "glass"])
        build = {"door": [door]} if rng.random() < 0.3 else {}
        test = Test(rng.choice(lengths), samples, build)
        name = program.add(test)
        if kind < 0.1 and len(tests) < 100:
            test.leaves = ["worn"]
            follow_up = program.add(Test(1, samples, needs=["worn"]))
            program.series += [[name, follow_up]] * (kind < 0.05)
        elif kind < 0.2:
            test.accepts, test.leaves = ["anything"], ["destroyed"]
        elif kind < 0.6:
            test.accepts = ["worn"]
    total = sum(test.days * test.samples for test in tests.values())
    for rig in RIGS:
        program.rigs[rig] = max(1, int(total / deadline * rng.choice([0.2, 0.4, 0.8])))
    for rig, places in program.rigs.items():
        days_left = places * deadline * 3 // 4
        for test in rng.sample(list(tests.values()), len(tests)):
            if test.days * test.samples <= days_left:
                test.uses.append(rig)
                days_left -= test.days * test.samples
    return program


def from_shorthand(deadline, rigs, lines):
    """Each line is a series, in which c6 is a test of 6 days in rig c, and 6 one with no rig."""
    program = Program(deadline, rigs=rigs, **DECLARED)
    for line in lines:
        words = re.findall(r"([a-z]?)(\d+)", line)
        steps = [Test(int(days), uses=list(rig)) for rig, days in words]
        program.series.append([program.add(step) for step in steps])
    return program


def check_days(output, deadline, tests, rigs):
    runs = []
    for unit, (_, rows) in enumerate(sections(output, "P"), 1):
        ready = 1
        for first, last, name, remarks in rows:
            assert ready <= first and last == first + tests[name].days - 1 <= deadline, rows
            runs.append((first, unit, last, ready, name, remarks))
            ready = last + 1
    last_day = max(last for _, _, last, _, _, _ in runs)
    assert output.split("\n\n")[0].endswith(f"day {last_day} of {deadline}.")
    samples = collections.Counter(name for _, _, _, _, name, _ in runs)
    assert samples == {name: test.samples for name, test in tests.items()}

    # Hands the places out again, which fails if a rig is full.
    bookings = {rig: [[] for _ in range(places)] for rig, places in rigs.items()}
    taken = collections.Counter()
    for first, unit, last, _, name, remarks in sorted(runs):
        held = []
        for rig in tests[name].uses:
            place = next(i for i, had in enumerate(bookings[rig]) if not had or had[-1][1] < first)
            bookings[rig][place].append((first, last, f"P{unit}", name))
            held.append(f"{rig} {place + 1}")
            taken.update((rig, day) for day in range(first, last + 1))
        assert re.findall(r"uses ([^;]*)", remarks) == [", ".join(held)] * bool(held), remarks
    assert sections(output, "Bookings") == [
        (f"Bookings for {rig} {place}", had)
        for rig in rigs for place, had in enumerate(bookings[rig], 1) if had
    ]

    for first, _, last, ready, name, _ in runs:
        for sooner in range(ready, first):
            new_days = range(sooner, min(sooner + tests[name].days, first))
            assert any(taken[rig, day] == rigs[rig] for rig in tests[name].uses for day in new_days)


def check(program, left_out=()):
    result = run(program, left_out, timeout=60)
    print(f"{result.seconds:.1f} s: {result.first_line()}")
    assert result.exit_code == 0 and result.seconds < 10, result.errors
    output, tests = result.output, program.tests
    if left_out:
        summary, notice, rest = output.split("\n", 2)
        assert notice == f"Left out: {', '.join(repr(name) for name in tests if name in left_out)}."
        output = f"{summary}\n{rest}"
        tests = {name: test for name, test in tests.items() if name not in left_out}
    check_days(output, program.deadline, tests, program.rigs)
    return output


for seed in range(40):
    assert "No plan has fewer." in check(invent(random.Random(seed)))

# Treatments are kept, since other tests need them.
for seed in range(10):
    rng = random.Random(seed)
    drawn = invent(rng)
    spare = [name for name, test in drawn.tests.items() if "worn" not in test.leaves]
    check(drawn, left_out=rng.sample(spare, 25))

# The most samples, in the largest rig and in the smallest, with every day of the smallest booked.
most = Program(1000, rigs={"hall": 1000, "crane": 1}, **DECLARED, tests={
    "Soak": Test(500, 1000, uses=["hall"]),
    "Drop": Test(1, 1000, uses=["hall", "crane"]),
})
assert check(most).startswith("Build 1,000 prototypes.")

# Eight series are far more than eight samples.
check(from_shorthand(259, {"c": 1, "s": 1, "d": 1}, [
    "c6 d7 c1 c9 d6 d1 c4 s2 c7 c4 s9 d1",
    "c2 d1 c7 c4 c9 s5 d3 d2 d5 c3 s4 d2",
    "d2 d1 s4 s9 s6 s8 c5 d3 c4 d5 s8 s8",
    "c2 s9 s3 s3 c7 d2 s6 d6 d8 c8 s2 d8",
    "c2 d5 s8 d7 c6 s8 d3 s2 c1 c5 s4 s7",
    "c2 s8 s9 s3 s9 s7 c7 c3 c3 d4 c4 d8",
    "s3 c5 s3 s9 c6 d9 s1 s9 s7 c7 d8 c7",
    "c4 s4 c3 d6 c1 d1 d3 s2 c1 d4 c7 s5",
]))

# So are these, once Label is left out. They book every day of their rig.
measured = from_shorthand(80, {"c": 2}, [f"c5 {n} c5 {n} c5 {n} c5" for n in range(3, 11)])
measured.tests["Label"] = Test(1)
check(measured, left_out=["Label"])
