import random
import unicode
import ./draw
import ./facts
import ./writer

const every_part = """
  # A comment.
  same unit: Leak before, Slam
  test: Leak before
    days: 1 day
    samples: 2
    needs: new
  test:   Slam
    days: 10 days
    samples: 2
    build: door = steel or glass, ice maker=yes
    accepts: anything but dropped
    leaves: worn
    uses: power meter, chamber

  test: Drop: corner #2
    days: 1
    needs: worn
    accepts: dropped
    leaves: dropped, destroyed
  deadline: 30 days
  option door: steel, glass, wood
  option ice maker: no, yes
  conditions: worn
  conditions: dropped
  rig chamber: 2
  rig power meter: 1000
  """

test "every part of the format is read, in any order" {
  expect parse(every_part) == Program {
    deadline: 30,
    options: [
      BuildOption { name: "door", values: ["steel", "glass", "wood"] },
      BuildOption { name: "ice maker", values: ["no", "yes"] },
    ],
    conditions: ["worn", "dropped"],
    rigs: [Rig { name: "chamber", places: 2 }, Rig { name: "power meter", places: 1000 }],
    tests: [
      Test { name: "Leak before", days: 1, samples: 2 },
      Test {
        name: "Slam",
        days: 10,
        samples: 2,
        build: [
          BuildOption { name: "door", values: ["steel", "glass"] },
          BuildOption { name: "ice maker", values: ["yes"] },
        ],
        accepts: ["worn"],
        leaves: ["worn"],
        uses: ["chamber", "power meter"],
      },
      Test {
        name: "Drop: corner #2",
        days: 1,
        needs: ["worn"],
        accepts: ["dropped"],
        leaves: ["dropped"],
        is_destructive: true,
      },
    ],
    series: [["Leak before", "Slam"]],
  }
}

test "a file from Windows reads the same" {
  expect parse("\u{feff}" + every_part.replace("\n", "\r\n")) == parse(every_part)
}

test "'anything' accepts every condition" {
  program = parse("deadline: 1\nconditions: a, b\ntest: T\ndays: 1\naccepts: anything")
  expect program.tests[0].accepts == ["a", "b"]
}

// Adds lines, separated by semicolons, to a valid program of five lines that ends in a test.
fn complaint(lines: Str) -> Text {
  start = "deadline: 9\noption door: steel, glass\nconditions: worn\ntest: A\ndays: 1\n"
  _ = parse(start + lines.replace(";", "\n")) catch e { return "{e.line else 0}: {e.message}" }
  "accepted"
}

test "a mistake in a line's form is refused" {
  expect complaint("samples 3") == "6: expected a line such as 'days: 3', with a colon"
  expect complaint("needs:") == "6: nothing follows 'needs:'"
  expect complaint("need: worn") == "6: 'need:' isn't known"
  expect complaint("test: \u{1b}[2J") == "6: this line has a control character"
  expect complaint("conditions: wet;samples: 2") == "7: 'samples:' belongs below a 'test:' line"
  expect complaint("leaves: worn,") == "6: a name is missing from this list"
  expect complaint("leaves: worn, worn") == "6: 'worn' is in this list twice"
}

// All of Unicode's white space breaks a line, except for the spaces and the tab.
fn line_breaks() -> List<Char> {
  List
    .filled_by(0x110000, code => Char.of(u32(code)))
    .filter_map(c => c)
    .filter(c => c.is_space() and c != '\t' and unicode.category(c) != :space_separator)
}

test "a stray line break can't hide a line in a comment or a name" {
  strays = line_breaks().filter(c => c != '\n')
  expect strays.size == 6
  for stray in strays {
    for start in ["# A note.", "test: B", "conditions: wet", "option size: big"] {
      expect complaint("{start}{stray}leaves: destroyed;days: 1")
        == "6: this line has a line break that isn't LF or CR LF"
    }
  }

  expect complaint("# A note.\r\r;\rsamples: 2\r\r;\u{c};") == "accepted"
}

test "a mistake in a number is refused" {
  expect complaint("samples: 0") == "6: 'samples:' has to be at least 1"
  expect complaint("test: B;days: 1.5") == "7: can't read '1.5' as a whole number"
  expect complaint("test: B;days: 2 weeks") == "7: can't read '2 weeks' as a whole number"
  expect complaint("test: B;days: {Int.max_value()}") == "6: the tests take too many days to add up"
  expect complaint("samples: 1000000000000000000") == "6: 'samples:' can't be more than 1000"
  expect complaint("samples: -2") == "6: 'samples:' has to be at least 1"
  expect complaint("samples: 1,000") == "6: can't read '1,000' as a whole number"
  expect complaint("deadline: 5") == "6: the deadline is given twice"
  expect parse("") fails Mistake { line: none, .. }
}

test "a count of samples is read up to the limit, and refused past it, however long it is" {
  start = each("", "+", "00")
  for count in 1..=1000 {
    expect parse("deadline: 1\ntest: A\ndays: 1\nsamples: {start}{count}").tests[0].samples == count
  }

  for zeros in 0..30 {
    for digits in ["1001", "9999"] {
      expect complaint("samples: {start}{digits}{"0".repeat(zeros)}")
        == "6: 'samples:' can't be more than 1000"
    }
  }
}

test "a mistake in a declaration is refused" {
  expect complaint("option door: wood") == "6: the option 'door' is declared twice"
  expect complaint("option a=b: c") == "6: an option's name can't have ',' or '='"
  expect complaint("option size: big or small")
    == "6: separate an option's values with commas, and not with 'or'"
  expect complaint("conditions: worn") == "6: the condition 'worn' is declared twice"
  reserved = each("new", "anything", "anything but x")
  expect complaint("conditions: {reserved}")
    == "6: '{reserved}' has a meaning of its own, so it can't be declared"
}

test "a mistake in a test is refused" {
  expect complaint("test: A") == "6: 'A' is listed twice"
  expect complaint("test: B, C") == "6: a test's name can't have a comma"
  expect complaint("test: B") == "6: this test has no 'days:' line"
  expect complaint("days: 2") == "6: 'days:' is given twice for this test"
  expect complaint("build: door") == "6: expected 'option = value' in 'door'"
  expect complaint("build: dor = steel") == "6: no option is called 'dor'"
  expect complaint("build: door = wood") == "6: door can't be 'wood', only steel or glass"
  expect complaint("build: door = steel, door = glass") == "6: 'door' is given twice"
  expect complaint("needs: new;accepts: worn")
    == "7: a test that needs a new unit can't accept anything else"
  expect complaint("needs: worn;accepts: anything but worn")
    == "7: this test both needs and refuses 'worn'"
}

test "a mistake in a rig is refused" {
  expect complaint("rig oven: 1;rig oven: 2") == "7: the rig 'oven' is declared twice"
  expect complaint("rig oven, big: 1") == "6: a rig's name can't have ',' or '='"
  expect complaint("rig a=b: 1") == "6: a rig's name can't have ',' or '='"
  expect complaint("rig: 1") == "6: 'rig:' isn't known"
  expect complaint("uses: Oven;rig oven: 1") == "6: no rig is called 'Oven'"
  expect complaint("uses: oven, oven;rig oven: 1") == "6: 'oven' is in this list twice"
  expect complaint("uses: a;uses: b;rig a: 1;rig b: 1") == "7: 'uses:' is given twice for this test"
  expect complaint("rig oven: 1;uses: oven") == "7: 'uses:' belongs below a 'test:' line"
  for count in ["0", "-1", "1001", "1,000", "1.5", "two", "99999999999999999999"] {
    expect complaint("rig oven: {count}")
      == "6: the rig 'oven' has to have 1 to 1000 places, and not '{count}'"
  }
}

test "a misspelled condition is refused wherever it's named" {
  start = each("needs:", "accepts:", "accepts: anything but", "leaves:")
  expect complaint("{start} wron") == "6: 'wron' isn't on a 'conditions:' line"
}

// Every mix of upper and lower case, alone and with a no-break space at either end.
fn spellings(word: Str) -> List<Text> {
  var found: List<Text> = [""]
  for letter in word.chars {
    found = found.flat_map(start => ["{start}{letter}", "{start}{unicode.upper_char(letter)}"])
  }

  found.flat_map(spelled => ["{spelled}", "\u{a0}{spelled}", "{spelled}\u{a0}"])
}

test "the format's own words are never taken for conditions, however they're spelled" {
  (key, word) = each(("needs", "new"), ("accepts", "anything"), ("leaves", "destroyed"))
  for name in spellings(word) {
    expect complaint("conditions: wet, {name}")
      == if word == "destroyed" {
        "6: '{name}' can't be declared, since it has 'destroyed' in it; "
          + "a destructive test is written 'leaves: destroyed'"
      } else {
        "6: '{name}' has a meaning of its own, so it can't be declared"
      }

    // Nor is the engineer told to declare one.
    advice = "6: '{name}' isn't a condition; write it as in '{key}: {word}'"
    for start in ["needs:", "accepts:", "accepts: anything but", "leaves:"] {
      line = "{start} {name}"
      expect complaint(line) == if line == "{key}: {word}" { "accepted" } else { advice }
    }
  }
}

// Puts the word among other words and marks, in any capitals, with what can't be seen inside it.
fn with_destroyed(edit rng: random.Rng) -> Text {
  extras = [
    ".",
    "!",
    "?",
    ",",
    ";",
    ":",
    " ",
    "\u{a0}",
    "\u{307}",
    "'",
    "\"",
    "(",
    ")",
    "*",
    "-",
    "_",
    "#",
    "。",
    "2",
    "un",
    "gasket",
    "scrap",
    "anything",
  ]

  var name = ""
  for _ in 0..rng.below(3) { name.add(extras[rng.below(extras.size)]) }
  for letter in "destroyed".chars {
    name.push_char(if rng.chance(0.2) { unicode.upper_char(letter) } else { letter })
    if rng.chance(0.02) {
      name.add(if rng.chance(0.5) { "\u{ad}" } else { "\u{2060}" })
    }
  }

  for _ in 0..rng.below(3) { name.add(extras[rng.below(extras.size)]) }
  name
}

test "a test that's said to leave the unit destroyed is destructive, or the file is refused" {
  var rng = random.new(0), accepted = 0, advised = 0
  for _ in 0..5000 {
    name = with_destroyed(edit rng)
    for declaration in ["", "conditions: {name}"] {
      program = parse("deadline: 9\n{declaration}\ntest: Burn\ndays: 1\nleaves: {name}") catch e {
        // With a comma there are other names, and one of those may be the first mistake.
        if name.has(',') { continue }
        expect e.line == if declaration.is_empty() { 5 } else { 2 }
        expect e.message.ends_with("'leaves: destroyed'")
        advised += 1
        continue
      }

      expect program.tests[0].is_destructive
      accepted += 1
    }
  }

  expect min(accepted, advised) >= 20
}

test "a mistake in a series is refused" {
  expect complaint("same unit: A") == "6: 'same unit:' takes at least two tests"
  expect complaint("same unit: A, B") == "6: no test is called 'B'"
  expect complaint("test: B;days: 1;samples: 2;same unit: A, B")
    == "9: these tests need different numbers of samples"
  expect complaint("test: B;days: 1;same unit: A, B;same unit: B, A")
    == "9: 'B' is already on another 'same unit:' line"

  // A treatment comes too late if it's the test itself or a later one, whatever else is wrong.
  for series in [
    "test: B;days: 1;needs: worn;leaves: worn;test: C;days: 1;same unit: A, B",
    "test: B;days: 1;needs: worn;test: C;days: 1;leaves: worn;same unit: A, B, C",
    "leaves: destroyed;test: B;days: 99;needs: worn;test: C;days: 1;same unit: A, B",
  ] {
    expect complaint(series)
      == "12: 'B' needs the unit worn, and no earlier test of this series leaves it so; "
        + "list the treatment in the series, or have 'A' need 'worn'"
  }
}

test "damaged text is read or refused, without a panic" (position: u16, new_byte: u8?) {
  var input = copy every_part.bytes
  index = Int(position) % input.size
  if new_byte is some(byte) { input[index] = byte } else { input.truncate(index) }
  _ = parse(input.utf8_lossy()) catch _ { return }
}

test "a drawn program reads back the same, however it's named and laid out" {
  for seed, drawn in draw.programs(500) {
    for plain in [drawn, draw.with_rigs(drawn, seed)] {
      program = writer.with_awkward_names(plain, seed)
      expect parse(writer.written(program, seed)) == program
    }
  }
}

test "one more need in a drawn series is refused just when the series doesn't provide it" {
  var refused = 0, needed_first = 0, left_earlier = 0
  for seed in 0..100 {
    drawn = draw.series_program(seed)
    for block in facts.blocks(drawn) {
      for step in 1..block.size {
        for condition in drawn.conditions {
          var program = copy drawn
          edit later = program.tests.first_where(run => run == block[step]) else panic("not listed")
          later.needs.push_unique(condition)
          is_needed_first = block[0].needs.has(condition)
          is_left_earlier = facts.leaves(block[..step], condition)
          needed_first += Int(is_needed_first)
          left_earlier += Int(is_left_earlier)
          text = writer.written(program, seed)
          if is_needed_first or is_left_earlier {
            expect parse(text) succeeds
            continue
          }

          expect parse(text) fails Mistake { .. }
          _ = parse(text) catch e {
            line = text.lines()[(e.line else panic("no line is given")) - 1]
            expect line.trim().starts_with("same unit") and line.contains(block[0].name)
            expect e.message.starts_with("'{block[step].name}' needs the unit {condition},")
            refused += 1
          }
        }
      }
    }
  }

  expect min(refused, min(needed_first, left_earlier)) >= 20
}
