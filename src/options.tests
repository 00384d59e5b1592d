fn parse(line: Str) -> Options { cli.parse<Options>("racetune", line.words().list()) }

fn complaint(line: Str) -> Text {
  options = parse(line)
  _ = (options.plan(), options.setup()) catch Misuse(misuse) { return misuse.message }
  "accepted"
}

test "scenes come before the first --, and all the rest is the command" {
  options = parse(`--current t=4 --try t=2,4 --try t=8 a b -- render --seed {t} -- {scene}`)
  expect options.command() == ["render", "--seed", `{t}`, "--", `{scene}`]

  plan = options.plan()
  expect plan.scenes == ["a", "b"] and plan.current.text() == "t=4"
  expect plan.candidates.map(candidate => candidate.text()).sorted() == ["t=2", "t=8"]
}

test "each number reaches the plan" {
  numbers = "--candidates 2 --first-scenes 5 --slowdown 6 --passes 7 --margin 8"
  plan = parse(numbers + ` --current t=4 --try t=1,2,3 a -- render {t} {scene}`).plan()
  expect (plan.candidates.size, plan.first_scenes, plan.slowdown) == (2, 5, 6)
  expect plan.terms == final.Terms { passes: 7, margin: 8 }
}

test "a race needs scenes, and a command that uses them" {
  start = "--current t=4 --try t=2 "
  expect complaint(start + each("a", "a --", "-- render")) == "expected SCENE... -- COMMAND..."
  expect complaint(start + `a -- render {t}`) == `the command doesn't use {scene}`
}

test "mistakes in the settings are refused" {
  end = ` a -- render {t} {scene}`
  expect complaint("--try t=2" + end) == "t needs a --current value"
  expect complaint("--current t=4 --current t=2" + end) == "t has two current values"
  expect complaint("--current t=4 --try t=2," + end) == "--try t has an empty value"
  expect complaint("--current tile=4" + end) == `the command doesn't use {tile}`
  expect complaint("--current scene=4" + end) == `"scene" can't be the name of a setting`
  expect complaint(each("", "--current t=4 --try t=4") + end)
    == "give --try at least one value that isn't the current one"
}

test "an empty check is refused" {
  expect complaint(`--check= --current t=4 --try t=2 a -- render {t} {scene}`)
    == "an empty --check would pass any output"
}

test "a check's limit is a whole number of seconds, and needs a check" {
  end = ` --current t=4 --try t=2 a -- render {t} {scene}`
  expect parse("--check true" + end).setup().check_limit == 600s
  expect parse("--check true --check-limit 1" + end).setup().check_limit == 1s
  expect parse("--check true --check-limit {Int.max_value()}" + end).setup().check_limit >= forever
  expect complaint("--check-limit " + each("5", "600") + end) == "--check-limit needs a --check"
}

test "the memory ceiling is a size in powers of 1,024" {
  end = ` --current t=4 --try t=2 a -- render {t} {scene}`
  expect parse("--memory 1.5G" + end).setup().memory_ceiling == 3 << 29
  expect complaint(each("--memory lots", "--memory 0") + end)
    == "--memory has to be a size, such as 512M or 8G"
}
