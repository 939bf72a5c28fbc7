#!/usr/bin/env python3
"""Runs the built program on large test programs, and checks the text that it prints.

Each program is made by inventing tests for a hidden set of units, so a plan with that many exists.
"""
import random
import re

from harness import Program, Test, run, sections

DEADLINE = 40
OPTIONS = {"voltage": ["230V", "120V"], "door": ["steel", "glass", "wood"], "ice": ["no", "yes"]}
CONDITIONS = ["worn", "wet", "dented", "aged", "drilled", "hot"]


def invent(rng, unit_count, series_chance):
    units = [
        {"build": {name: rng.choice(values) for name, values in OPTIONS.items()},
         "conditions": set(), "free": rng.randint(DEADLINE // 2, DEADLINE)}
        for _ in range(unit_count)
    ]
    program = Program(DEADLINE, options=OPTIONS, conditions=CONDITIONS)
    stretches, chosen = [], []
    while live := [unit for unit in units if unit["free"] > 0]:
        # A series is a stretch of tests on the same units.
        can_go_on = series_chance and chosen and all(unit["free"] > 0 for unit in chosen)
        if not (can_go_on and rng.random() < series_chance):
            chosen = rng.sample(live, min(len(live), rng.choice([1, 1, 1, 2, 3])))
            stretches.append([])
        had = [unit["conditions"] for unit in chosen]
        test = Test(
            days=min(rng.choice([1, 2, 3, 5, 10, 14]), *(unit["free"] for unit in chosen)),
            samples=len(chosen),
            build={name: sorted({unit["build"][name] for unit in chosen})
                   for name in OPTIONS if rng.random() < 0.7},
            needs=[name for name in sorted(set.intersection(*had)) if rng.random() < 0.2],
            accepts=sorted(set.union(*had)),
            leaves=[rng.choice(CONDITIONS)] if rng.random() < 0.4 else [],
        )
        if stretches[-1]:  # A series' first test has to need whatever the series doesn't leave.
            steps = [program.tests[name] for name in stretches[-1]]
            known = steps[0].needs + [name for step in steps for name in step.leaves]
            steps[0].needs += [name for name in test.needs if name not in known]
        for unit in chosen:
            unit["conditions"].update(test.leaves)
            unit["free"] -= test.days
        if all(unit["free"] == 0 for unit in chosen) and rng.random() < 0.5:
            test.leaves.append("destroyed")
        stretches[-1].append(program.add(test))
    program.tests = dict(rng.sample(list(program.tests.items()), len(program.tests)))
    program.series = [names for names in stretches if len(names) > 1]
    return program


def check_unit(program, heading, rows):
    """Walks one printed schedule, and returns the names of its tests."""
    build = dict(re.findall(r"(\w+) = (\w+)", heading))
    conditions, day = set(), 0
    for row in rows:
        test = program.tests[row.name]
        assert (row.first_day, row.last_day) == (day + 1, day + test.days), row
        assert all(build[option] in values for option, values in test.build.items()), row
        assert set(test.needs) <= conditions <= set(test.needs + test.accepts), row
        conditions.update(test.leaves)  # No test accepts "destroyed".
        day += test.days
    names = [row.name for row in rows]
    assert day <= DEADLINE and len(set(names)) == len(names), rows
    for steps in program.series:
        if set(steps) & set(names):
            start = names.index(steps[0])
            assert names[start:start + len(steps)] == steps, rows
    return set(names)


def check(seed, unit_count, series_chance):
    program = invent(random.Random(seed), unit_count, series_chance)
    tests, result = program.tests, run(program)
    print(f"seed {seed}, {len(tests)} tests, {len(program.series)} series: {result.first_line()}")
    assert result.exit_code == 0, result.errors
    units = [check_unit(program, *section) for section in sections(result.output, "P")]
    assert result.output.startswith(f"Build {len(units)} prototypes.") and len(units) <= unit_count
    for name, test in tests.items():
        assert sum(name in unit for unit in units) == test.samples, name
    for number in range(2, len(units) + 1):
        subject = r"(?:its tests together|(?:the series from )?'(\w+)')"
        name = re.search(rf"P{number} is needed for {subject}", result.output)[1]
        if name:
            assert name in units[number - 1]
        else:
            assert any(tests[name].needs for name in units[number - 1])


for seed, unit_count in enumerate([5, 10, 10, 20, 20, 50, 200]):
    check(seed, unit_count, series_chance=0)
    check(seed, unit_count, series_chance=0.4)
