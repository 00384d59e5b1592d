import ./fakes { bench, named }

const scenes: List<Text> = ["cave", "city", "reef"]

with Bench = bench([("a", :finished(2s))])

test "a timing adds up every scene, and each trial gets the time that's left" {
  expect time_scenes(named("a"), scenes, 10s) == :finished(6s)
  expect Bench.run.calls.map(call => call.args.limit) == [10s, 8s, 6s]
}

test "no scene is started once the allowance is used up" {
  allowance = each(3s, 4s)
  expect time_scenes(named("a"), scenes, allowance) == :cut_off
  expect Bench.trials == ["a cave", "a city"]
}

test "a cut on the last scene isn't a timing" {
  expect time_scenes(named("a"), scenes, 5s) == :cut_off
}

test "a fault ends the candidate's trials" {
  Bench.outcomes["a city"] = :rejected("city", :over_memory(9))
  expect time_scenes(named("a"), scenes, 10s) == :rejected("city", :over_memory(9))
  expect Bench.trials == ["a cave", "a city"]
}

test "an interrupted trial has no outcome" {
  Bench.run.answer_next(each(:canceled, :timed_out, :malformed))
  expect time_scenes(named("a"), scenes, 10s) fails Abort { reason: "interrupted" }
}

test "a refusal ends the candidate's trials, and is passed on as it is" (refusal: Refusal) {
  Bench.run.answer_next(:refused(refusal))
  expect time_scenes(named("a"), scenes, 10s) fails Refusal(passed) and passed == refusal
  expect Bench.run.calls.size == 1
}
