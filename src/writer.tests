// Writes programs out in the many ways that README.md allows, without calling the parser.
import random
import ./program { BuildOption, Program, Rig, Test }

// Names that look like the format's own words, or like each other, or that aren't ASCII.
const awkward_tests: List<Text> = [
  "Drop",
  "drop",
  "Drop: corner #2",
  "# 5",
  "days: 3",
  "test",
  "A or B",
  "x = y",
  "5 days",
  "it's P1",
  "冷蔵 試験",
  "Kälte -18 °C",
  "destroyed",
  "Energy use at the highest ambient temperature with both doors opened every twelve minutes",
]

const awkward_words: List<Text> = [
  "worn", "worn out", "Worn", "newer", "not new", "half destroyed", "but", "for anything", "door",
  "order", "days", "option", "größe", "2", "#1",
]

// Gives a drawn program's tests, options, values, conditions and rigs such names.
pub fn with_awkward_names(program: Program, seed: Int) -> Program {
  var rng = random.new(seed), names = Map<Text, Text>()
  rename(edit names, edit rng, program.tests.map(listed => listed.name), awkward_tests)
  condition_words = awkward_words.map(word => word.replace("destroyed", "destroy"))
  rename(edit names, edit rng, program.conditions, condition_words)
  rename(edit names, edit rng, program.options.map(option => option.name), awkward_words)
  for option in program.options { rename(edit names, edit rng, option.values, awkward_words) }
  rename(edit names, edit rng, program.rigs.map(rig => rig.name), awkward_words)
  Program {
    deadline: program.deadline,
    options: renamed_options(program.options, names),
    conditions: renamed(program.conditions, names),
    rigs: program.rigs.map(rig => Rig { ..rig, name: names[rig.name] }),
    tests: program.tests.map(listed => Test {
      ..listed,
      name: names[listed.name],
      build: renamed_options(listed.build, names),
      needs: renamed(listed.needs, names),
      accepts: renamed(program.conditions.filter(name => listed.accepts.has(name)), names),
      leaves: renamed(listed.leaves, names),
      uses: renamed(listed.uses, names),
    }),
    series: program.series.map(series => renamed(series, names)),
  }
}

fn rename(edit names: Map<Text, Text>, edit rng: random.Rng, plain: [Text], choices: [Text]) {
  for at, name in rng.sample(choices, plain.size) { names[plain[at]] = name }
}

fn renamed(plain: [Text], names: Map<Text, Text>) -> List<Text> { plain.map(name => names[name]) }

fn renamed_options(options: [BuildOption], names: Map<Text, Text>) -> List<BuildOption> {
  options.map(option => BuildOption {
    name: names[option.name],
    values: renamed(option.values, names),
  })
}

type Writer { rng: random.Rng, text: Text = "" }

pub fn written(program: Program, seed: Int) -> Text {
  var writer = Writer { rng: random.new(seed) }

  // Lines of different kinds are mixed, but those of one kind keep their order.
  var kinds = ["deadline"]
    + program.options.map(_ => "option")
    + program.conditions.map(_ => "condition")
    + program.rigs.map(_ => "rig")
    + program.tests.map(_ => "test")
    + program.series.map(_ => "series")
  writer.rng.shuffle(edit kinds)
  for at, kind in kinds {
    next = kinds[..at].count(earlier => earlier == kind)
    match kind {
      "deadline" => writer.line("deadline", [writer.days(program.deadline)])
      "option" => writer.line("option {program.options[next].name}", program.options[next].values)
      "condition" => writer.line("conditions", [program.conditions[next]])
      "rig" => writer.line("rig {program.rigs[next].name}", ["{program.rigs[next].places}"])
      "test" => writer.test(program.tests[next], program.conditions)
      else => writer.line("same unit", program.series[next])
    }
  }

  if writer.rng.chance(0.5) { writer.text.trim_end() } else { writer.text }
}

fn Writer.one_of(edit self, choices: [Str]) -> Text { choices[@rng.below(choices.size)] }

fn Writer.gap(edit self) -> Text { @one_of(["", "", " ", "  ", "\t"]) }

fn Writer.days(edit self, count: Int) -> Text { "{count}{@one_of(["", " day", " days"])}" }

// Writes nothing if there are no items.
fn Writer.line(edit self, key: Str, items: [Text]) {
  if items.is_empty() { return }
  aside = @one_of(["", "", "", "\n", " \t\n", "# days: 99\n", "  #test: Old\n"])
  value = items.join("{@gap()},{@gap()}").replace(" ", @one_of([" ", " ", "  ", "\t"]))
  line = "{aside}{@gap()}{key}{@gap()}:{@gap()}{value}{@gap()}{@one_of(["\n", "\r\n"])}"
  @text.add(line)
}

fn Writer.test(edit self, listed: Test, conditions: [Text]) {
  @line("test", [listed.name])
  var keys = ["days", "samples", "build", "needs", "accepts", "leaves", "uses"]
  @rng.shuffle(edit keys)
  for key in keys { @line(key, @detail(key, listed, conditions)) }
}

fn Writer.detail(edit self, key: Str, listed: Test, conditions: [Text]) -> List<Text> {
  is_spelled_out = @rng.chance(0.5)
  refused = conditions.filter(name => not listed.accepts.has(name))
  match key {
    "days" => [@days(listed.days)]
    "samples" => if listed.samples > 1 or is_spelled_out { ["{listed.samples}"] } else { [] }
    "build" => {
      equals = "{@gap()}={@gap()}"
      listed.build.map(option => "{option.name}{equals}{option.values.join(" or ")}")
    }
    "uses" => @rng.sample(listed.uses, listed.uses.size)
    "needs" if is_spelled_out and listed.needs.is_empty() and listed.accepts.is_empty() => ["new"]
    "needs" => listed.needs
    "accepts" if is_spelled_out or listed.accepts.is_empty() => listed.accepts
    "accepts" if refused.any(name => listed.needs.has(name)) => listed.accepts
    "accepts" if refused.is_empty() => ["anything"]
    "accepts" => ["anything but {refused.join(", ")}"]
    else => {
      var leaves = listed.leaves
      if listed.is_destructive { leaves.insert(@rng.below(leaves.size + 1), "destroyed") }
      leaves
    }
  }
}
