import system { FakeEnv }

fn parse(line: Str) -> Options {
  with Env = FakeEnv { arguments: line.words().map(word => copy word) } {
    cli.read<Options>("racetune")
  }
}

fn complaint(line: Str) -> Text {
  options = parse(line)
  _ = (options.plan(), options.setup()) catch Misuse(misuse) { return misuse.message }
  "accepted"
}

test "scenes come before the first --, and all the rest is the command" {
  options = parse(`--current t=4 --try t=2,4 --try t=8 a b -- render --seed {t} -- {scene}`)
  expect options.command() == ["render", "--seed", `{t}`, "--", `{scene}`]

  plan = options.plan()
  expect plan.scenes == ["a", "b"] and plan.current.text() == "t=4"
  expect plan.candidates.map(candidate => candidate.text()).sorted() == ["t=2", "t=8"]
}

test "each number reaches the plan" {
  numbers = "--candidates 2 --first-scenes 5 --slowdown 6 --passes 7 --margin 8"
  plan = parse(numbers + ` --current t=4 --try t=1,2,3 a -- render {t} {scene}`).plan()
  expect (plan.candidates.size, plan.first_scenes, plan.slowdown) == (2, 5, 6)
  expect plan.terms == final.Terms { passes: 7, margin: 8 }
}

test "a race needs scenes, and a command that uses them" {
  start = "--current t=4 --try t=2 "
  expect complaint(start + each("a", "a --", "-- render")) == "expected SCENE... -- COMMAND..."
  expect complaint(start + `a -- render {t}`) == `the command doesn't use {scene}`
}

test "mistakes in the settings are refused" {
  end = ` a -- render {t} {scene}`
  expect complaint("--try t=2" + end) == "t needs a --current value"
  expect complaint("--current t=4 --current t=2" + end) == "t has two current values"
  expect complaint("--current t=4 --try t=2," + end) == "--try t has an empty value"
  expect complaint("--current tile=4" + end) == `the command doesn't use {tile}`
  expect complaint("--current scene=4" + end) == `"scene" can't be the name of a setting`
  expect complaint(each("", "--current t=4 --try t=4") + end)
    == "give --try at least one value that isn't the current one"
}

test "an empty check is refused" {
  expect complaint(`--check= --current t=4 --try t=2 a -- render {t} {scene}`)
    == "an empty --check would pass any output"
}

test "a check's limit is a whole number of seconds, and needs a check" {
  end = ` --current t=4 --try t=2 a -- render {t} {scene}`
  expect parse("--check true" + end).setup().check_limit == 600s
  expect parse("--check true --check-limit 1" + end).setup().check_limit == 1s
  expect parse("--check true --check-limit {Int.max_value()}" + end).setup().check_limit >= forever
  expect complaint("--check-limit " + each("5", "600") + end) == "--check-limit needs a --check"
}

test "the memory ceiling is a size in powers of 1,024" {
  end = ` --current t=4 --try t=2 a -- render {t} {scene}`
  expect parse("--memory 1.5G" + end).setup().memory_ceiling == 3 << 29
  expect complaint(each("--memory lots", "--memory 0") + end)
    == "--memory has to be a size, such as 512M or 8G"
}

const recorded_line =
  `--memory 1G --check true --current t=4 --current u=1 --try t=2,8 a b -- render {t} {u} {scene}`

fn changes_by(before: Str, after: Str) -> List<Text> {
  recorded = parse(recorded_line).identity()
  given = parse(recorded_line.replace(before, after)).identity()
  changes = recorded.changes_to(given)
  expect changes.is_empty() == (given == recorded)
  changes
}

test "another value or order makes a different race, and is named" {
  (before, after, name) = each(
    (" a b ", " b a ", "the scenes"),
    (" a b ", " a b b ", "the scenes"),
    (`{t} {u}`, `{u} {t}`, "the command"),
    ("t=4", "t=3", "the settings' --current"),
    ("t=4 --current u=1", "u=1 --current t=4", "the settings' --current"),
    ("t=2,8", "t=8,2", "the settings' --try"),
    ("1G", "2G", "--memory"),
    ("--memory 1G", "", "--memory"),
    ("true", "none", "--check"),
    ("--check true", "", "--check"),
  )

  expect changes_by(before, after)[0].starts_with("{name} ")
}

test "each number is part of the race, but spelling out its default changes nothing" {
  (name, default) = each(
    ("--check-limit", 600),
    ("--candidates", 16),
    ("--seed", 1),
    ("--first-scenes", 2),
    ("--slowdown", 3),
    ("--passes", 3),
    ("--margin", 2),
  )

  expect changes_by("1G", "1G {name} 50") == ["{name} changed from {default} to 50"]
  expect changes_by("1G", "1G {name} {default}") == []
}

test "another --retries makes a different race, and 0 is the default" {
  expect changes_by("1G", "1G --retries 10") == ["--retries changed from 0 to 10"]
  expect changes_by("1G", "1G --retries 0") == []
}

test "the same values make the same race, however they're written" {
  expect changes_by("1G", each("1024M", "1G --record r --budget 5")) == []
  expect changes_by("t=2,8", each("t=2 --try t=8", "t=2,4,8")) == []
}
