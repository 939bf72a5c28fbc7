"""What the Python scripts here share: writing a test program, running it, and reading the plan."""
import os
import re
import subprocess
from dataclasses import dataclass, field
from typing import NamedTuple

ROW = re.compile(r"  days? (\d+)(?:-(\d+))? +(\w+) *(.*)")


@dataclass
class Test:
    days: int
    samples: int = 1
    build: dict = field(default_factory=dict)  # The values that it can use, by option.
    needs: list = field(default_factory=list)
    accepts: list = field(default_factory=list)
    leaves: list = field(default_factory=list)
    uses: list = field(default_factory=list)


@dataclass
class Program:
    deadline: int
    tests: dict = field(default_factory=dict)  # By name.
    series: list = field(default_factory=list)  # The names in each.
    options: dict = field(default_factory=dict)  # The values of each, by name.
    conditions: list = field(default_factory=list)
    rigs: dict = field(default_factory=dict)  # The places in each, by name.

    def add(self, test):
        """Gives a test the next name of T0, T1 and so on, and returns that."""
        name = f"T{len(self.tests)}"
        self.tests[name] = test
        return name

    def days_booked(self, rig):
        return sum(test.days * test.samples for test in self.tests.values() if rig in test.uses)


class Run(NamedTuple):
    exit_code: int
    output: str
    errors: str
    seconds: float  # Of work, so that other scripts running beside this one don't count.

    def first_line(self):
        return (self.output + self.errors).splitlines()[0]


class Row(NamedTuple):
    first_day: int
    last_day: int
    name: str  # A test's, or in a list of bookings a prototype's.
    rest: str


def listing(program):
    lines = [("deadline", [program.deadline]), ("conditions", program.conditions)]
    lines += [(f"option {name}", values) for name, values in program.options.items()]
    lines += [(f"rig {name}", [places]) for name, places in program.rigs.items()]
    for name, test in program.tests.items():
        build = [f"{option} = " + " or ".join(values) for option, values in test.build.items()]
        lines += [("test", [name]), ("days", [test.days]), ("samples", [test.samples])]
        lines += [("build", build), ("needs", test.needs), ("accepts", test.accepts)]
        lines += [("leaves", test.leaves), ("uses", test.uses)]
    lines += [("same unit", names) for names in program.series]
    return "\n".join(f"{key}: " + ", ".join(map(str, items)) for key, items in lines if items)


def run(program, left_out=(), timeout=None):
    """Runs the built program, which is $PROGRAM."""
    command = [os.environ["PROGRAM"]] + [word for name in left_out for word in ("--without", name)]
    before = os.times().children_user
    done = subprocess.run(command, input=listing(program), text=True, capture_output=True,
                          timeout=timeout)
    return Run(done.returncode, done.stdout, done.stderr, os.times().children_user - before)


def sections(output, start):
    """Returns the heading and the rows of each section whose heading has this start."""
    found = [part.splitlines() for part in output.split("\n\n") if part.startswith(start)]
    return [(heading, [read_row(line) for line in lines]) for heading, *lines in found]


def read_row(line):
    first, last, name, rest = ROW.match(line).groups()
    return Row(int(first), int(last or first), name, rest)
