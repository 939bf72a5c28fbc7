// Reads a test program from its text. README.md describes the format.
import unicode
import ./program {
  BuildOption, Names, Places, Positive, Program, Rig, Samples, Test, are_listed_once, are_named,
  are_named_once, check_treatments, has_its_treatments, max_places, max_samples,
}

// `line` is none for a mistake that's about the whole file.
pub data Mistake { line: Int?, message: Text }

// A line of the form `key: value`, with its spacing normalized.
type Line { number: Int, key: Text, value: Text }

// A `test:` line, and the lines below it that describe that test.
type TestLines { heading: Line, details: List<Line> = [] }

const detail_keys: List<Text> = ["days", "samples", "build", "needs", "accepts", "leaves", "uses"]

pub fn parse(text: Str) -> Program {
  claim if succeeds { result.is_well_formed() }

  var deadline: Positive? = none, options = List<BuildOption>(), conditions = List<Text>()
  var rigs = List<Rig>()
  var test_lines = List<TestLines>()
  var series_lines = List<Line>()
  var is_in_test = false
  for line in split_lines(text) {
    if detail_keys.has(line.key) {
      if not is_in_test {
        fail line.mistake("'{line.key}:' belongs below a 'test:' line")
      }

      test_lines[test_lines.size - 1].details.push(line)
      continue
    }

    is_in_test = line.key == "test"
    match line.key {
      "test" => test_lines.push(TestLines { heading: line })
      "same unit" => series_lines.push(line)
      "conditions" => add_conditions(edit conditions, line)
      "deadline" => {
        if deadline is not none { fail line.mistake("the deadline is given twice") }
        deadline = line.days()
      }
      key if key.starts_with("rig ") => add_rig(edit rigs, line)
      else => add_option(edit options, line)
    }
  }

  last_day = deadline
    else fail Mistake { line: none, message: "there's no line such as 'deadline: 30 days'" }

  // Tests and series come last, so that the file may declare what they name in any order.
  var program = Program { deadline: last_day, options, conditions, rigs }
  add_tests(edit program, test_lines)
  for line in series_lines { add_series(edit program, line) }
  program
}

fn split_lines(text: Str) -> List<Line> {
  var lines = List<Line>()
  for index, raw in text.trim_prefix("\u{feff}").lines() {
    number = index + 1

    // An editor may show what follows as a line of its own, which a comment or a name would
    // swallow.
    if raw.trim().char_list().any(is_line_break) {
      fail Mistake { line: number, message: "this line has a line break that isn't LF or CR LF" }
    }

    tidy = raw.words().list().join(" ")
    if tidy.is_empty() or tidy.starts_with("#") { continue }
    if tidy.char_list().any(c => c.is_unsafe_to_print()) {
      fail Mistake { line: number, message: "this line has a control character" }
    }

    (key, some(value)) = tidy.cut(':')
      else fail Mistake { line: number, message: "expected a line such as 'days: 3', with a colon" }

    line = Line { number, key: key.trim(), value: value.trim() }
    if line.value.is_empty() { fail line.mistake("nothing follows '{line.key}:'") }
    lines.push(line)
  }

  lines
}

// These are LF, VT, FF and CR, and Unicode's next line, line separator and paragraph separator.
fn is_line_break(c: Char) -> Bool { c is '\n'..='\r' | '\u{85}' | '\u{2028}' | '\u{2029}' }

fn add_option(edit options: List<BuildOption>, line: Line) {
  claim if are_named_once(old options) { are_named_once(options) }

  name = line.key.strip_prefix("option ") else fail line.mistake("'{line.key}:' isn't known")
  if name.has(',') or name.has('=') { fail line.mistake("an option's name can't have ',' or '='") }
  if options.any(option => option.name == name) {
    fail line.mistake("the option '{name}' is declared twice")
  }

  values = line.names(line.value, ",")
  if values.any(value => value.words().has("or")) {
    fail line.mistake("separate an option's values with commas, and not with 'or'")
  }

  options.push(BuildOption { name, values })
}

fn add_rig(edit rigs: List<Rig>, line: Line) {
  name = line.key.trim_prefix("rig ")
  if name.has(',') or name.has('=') { fail line.mistake("a rig's name can't have ',' or '='") }
  if rigs.any(rig => rig.name == name) { fail line.mistake("the rig '{name}' is declared twice") }
  count = line.value.to_int() else fail line.bad_places(name)
  rigs.push(Rig { name, places: Places.of(count) else fail line.bad_places(name) })
}

fn Line.bad_places(self, rig: Str) -> Mistake {
  @mistake("the rig '{rig}' has to have 1 to {max_places} places, and not '{@value}'")
}

fn add_conditions(edit conditions: List<Text>, line: Line) {
  for name in line.names(line.value, ",") {
    if says_destroyed(name) {
      fail line.mistake(
        "'{name}' can't be declared, since it has 'destroyed' in it; "
          + "a destructive test is written 'leaves: destroyed'"
      )
    }

    if reserved_use(name) is not none {
      fail line.mistake("'{name}' has a meaning of its own, so it can't be declared")
    }

    if conditions.has(name) {
      fail line.mistake("the condition '{name}' is declared twice")
    }

    conditions.push(name)
  }
}

// If a name reads as one of the format's own words, returns a line that uses that word properly.
fn reserved_use(name: Str) -> Text? {
  if says_destroyed(name) { return "leaves: destroyed" }
  key = unicode.name_key(name)
  match unicode.words(key) {
    ["new"] => "needs: new"
    ["anything", ..] => "accepts: anything"
    else => none
  }
}

// A later test could accept such a condition, and would then follow a row that says "destroyed".
fn says_destroyed(name: Str) -> Bool {
  var visible = ""
  for c in unicode.nfkd(name).chars {
    if not unicode.is_default_ignorable(c) { visible.push_char(c) }
  }

  visible.lower_ascii().contains("destroyed")
}

fn add_tests(edit program: Program, test_lines: [TestLines]) {
  proved require program.tests.is_empty()
  claim are_listed_once(program.tests)
  claim program.options == old program.options and program.series == old program.series

  var names = Set<Text>(), total_days = 0, total_samples = i32(0)
  for lines in test_lines {
    invariant every earlier in program.tests { names.has(earlier.name) }

    heading = lines.heading
    if heading.value.has(',') { fail heading.mistake("a test's name can't have a comma") }
    if not names.add(heading.value) { fail heading.mistake("'{heading.value}' is listed twice") }
    listed = lines.test(program)

    // Every later sum of days or samples is at most this one, so none of them can overflow.
    total_days = Int.of(i128(listed.days) * listed.samples + total_days)
      else fail heading.mistake("the tests take too many days to add up")

    // The planner starts with a unit for each sample, so they have to fit in a list.
    total_samples = i32.of(i128(listed.samples) + total_samples)
      else fail heading.mistake("the tests need too many samples to count")

    program.tests.push(listed)
  }
}

fn TestLines.detail(self, key: Str) -> Line? { @details.first_where(line => line.key == key) }

fn TestLines.test(self, program: Program) -> Test {
  claim if succeeds { result.name == @heading.value }

  for at, line in @details {
    if @details[..at].any(earlier => earlier.key == line.key) {
      fail line.mistake("'{line.key}:' is given twice for this test")
    }
  }

  days_line = @detail("days") else fail @heading.mistake("this test has no 'days:' line")
  var listed = Test { name: @heading.value, days: days_line.days() }
  if @detail("samples") is some(line) { listed.samples = line.samples() }
  if @detail("build") is some(line) { listed.build = line.build(program.options) }
  if @detail("needs") is some(line) and line.value != "new" {
    listed.needs = line.conditions(line.names(line.value, ","), program.conditions)
  }

  if @detail("accepts") is some(line) {
    if @detail("needs")?.value == "new" {
      fail line.mistake("a test that needs a new unit can't accept anything else")
    }

    listed.accepts = line.accepted(program.conditions, listed.needs)
  }

  if @detail("leaves") is some(line) {
    names = line.names(line.value, ",")
    listed.is_destructive = names.has("destroyed")
    listed.leaves = line.conditions(names.filter(name => name != "destroyed"), program.conditions)
  }

  if @detail("uses") is some(line) { listed.uses = line.rigs(program.rigs) }
  listed
}

fn add_series(edit program: Program, line: Line) {
  claim if (old program).is_well_formed() { program.is_well_formed() }

  names = line.names(line.value, ",")
  if names.size < 2 { fail line.mistake("'same unit:' takes at least two tests") }

  var steps = List<Test>()
  for at, name in names {
    invariant are_named(program, steps, names[..at])
    invariant every done in names[..at] {
      every other in program.series { not other.has(done) }
    }

    listed = program.tests.first_where(listed => listed.name == name)
      else fail line.mistake("no test is called '{name}'")

    if program.series.any(other => other.has(name)) {
      fail line.mistake("'{name}' is already on another 'same unit:' line")
    }

    steps.push(listed)
  }

  if steps.any(step => step.samples != steps[0].samples) {
    fail line.mistake("these tests need different numbers of samples")
  }

  check_treatments(steps) catch missing {
    fail line.mistake(
      "'{missing.step}' needs the unit {missing.condition}, and no earlier test of this series "
        + "leaves it so; list the treatment in the series, or have '{steps[0].name}' need "
        + "'{missing.condition}'"
    )
  }

  prove if are_listed_once(program.tests) { has_its_treatments(program.tests, names) }
  program.series.push(names)
}

fn Line.mistake(self, message: Str) -> Mistake { Mistake { line: @number, message } }

fn Line.positive(self, digits: Str) -> Positive {
  number = digits.to_int() else fail @mistake("can't read '{digits}' as a whole number")
  Positive.of(number) else fail @mistake("'{@key}:' has to be at least 1")
}

fn Line.samples(self) -> Samples {
  // A count that's too long for an Int is over the limit too, and not just unreadable.
  count = match @value.trim_prefix("+").bytes.parse_size_clamped() {
    some(clamped) if clamped > max_samples => Int(clamped)
    else => @positive(@value)
  }

  Samples.of(count) else fail @mistake("'samples:' can't be more than {max_samples}")
}

fn Line.days(self) -> Positive {
  @positive(@value.strip_suffix(" days") else @value.trim_suffix(" day"))
}

// Splits a part of this line into names that are all different.
fn Line.names(self, part: Str, separator: Str) -> Names {
  var names = List<Text>()
  for piece in part.split_text(separator) {
    name = piece.trim()
    if name.is_empty() { fail @mistake("a name is missing from this list") }
    if names.has(name) { fail @mistake("'{name}' is in this list twice") }
    names.push(name)
  }

  names
}

fn Line.conditions(self, take names: List<Text>, declared: [Text]) -> List<Text> {
  for name in names {
    if reserved_use(name) is some(example) {
      fail @mistake("'{name}' isn't a condition; write it as in '{example}'")
    }

    if not declared.has(name) { fail @mistake("'{name}' isn't on a 'conditions:' line") }
  }

  names
}

fn Line.accepted(self, declared: [Text], needs: [Text]) -> List<Text> {
  if @value == "anything" { return copy declared }
  exceptions =
    @value.strip_prefix("anything but ") else return @conditions(@names(@value, ","), declared)

  refused = @conditions(@names(exceptions, ","), declared)
  if needs.first_where(name => refused.has(name)) is some(name) {
    fail @mistake("this test both needs and refuses '{name}'")
  }

  declared.filter(name => not refused.has(name))
}

fn Line.rigs(self, declared: [Rig]) -> List<Text> {
  names = @names(@value, ",")
  if names.first_where(name => not declared.any(rig => rig.name == name)) is some(name) {
    fail @mistake("no rig is called '{name}'")
  }

  declared.filter(rig => names.has(rig.name)).map(rig => rig.name)
}

fn Line.build(self, options: [BuildOption]) -> List<BuildOption> {
  var build = List<BuildOption>()
  for part in @names(@value, ",") {
    (left, some(right)) = part.cut('=') else fail @mistake("expected 'option = value' in '{part}'")
    name = left.trim()
    option = options.first_where(option => option.name == name)
      else fail @mistake("no option is called '{name}'")

    if build.any(earlier => earlier.name == name) { fail @mistake("'{name}' is given twice") }
    values = @names(right, " or ")
    if values.first_where(value => not option.values.has(value)) is some(value) {
      fail @mistake("{name} can't be '{value}', only {option.values.join(" or ")}")
    }

    build.push(BuildOption { name, values })
  }

  build
}
