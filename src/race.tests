import random
import ./fakes { bench, name_of, named }
import ./trial { Abort, Bench, Stage }

fn plan_of(candidates: Size, scenes: Size) -> Plan {
  Plan {
    current: named("old"),
    candidates: List.filled_by(candidates, at => named("c{at}")),
    scenes: List.filled_by(scenes, at => "s{at}"),
    first_scenes: 1,
    slowdown: 3,
    terms: final.Terms { passes: 2, margin: 2 },
  }
}

with Bench = bench([("old", :finished(200s))])

// The times are so close that nobody is cut off before a round's last scene.
fn add_close_field(size: Size) {
  for at in 0..size { Bench.outcomes["c{at}"] = :finished(100s + at * 1s) }
}

fn scenes_run_by(name: Str) -> Text {
  Bench.trials.filter_map(line => copy line.strip_prefix("{name} s")).join("")
}

fn winner_of(plan: Plan) -> Text? {
  if run(plan) is :switch(winner, _) { name_of(winner) } else { none }
}

test "the field halves as the scenes grow" {
  add_close_field(8)
  expect winner_of(plan_of(8, 5)) == "c0"
  expect scenes_run_by("c4") == "0"
  expect scenes_run_by("c3") == "0" + "01"
  expect scenes_run_by("c1") == "0" + "01" + "01234"
  expect scenes_run_by("c0") == "0" + "01" + "01234" + "01234" + "01234"
}

test "the bench is told of each stage" {
  add_close_field(4)
  expect winner_of(plan_of(4, 2)) == "c0"
  expect Bench.begin.calls.map(call => call.args.stage)
    == [:baseline, :round(1), :round(2), :pass(1), :pass(2)]
}

test "the runner-up wins if the leader's output is wrong on a late scene" {
  add_close_field(8)
  Bench.outcomes["c0 s4"] = :rejected("s4", :wrong_output("differs"))
  expect winner_of(plan_of(8, 5)) == "c1"
}

test "candidates that hang are given up on, and the current settings stay" {
  for name in ["c0", "c1"] { Bench.outcomes[name] = :finished(1000h) }
  expect run(plan_of(2, 1)) == :keep(:no_challenger)
  expect Bench.run.calls[2..].map(call => call.args.limit) == [600s, 600s]
}

test "each time limit is a multiple of the current settings' time on the same scenes" {
  for at, time in [200s, 300s, 500s] { Bench.outcomes["old s{at}"] = :finished(time) }
  add_close_field(8)
  expect winner_of(plan_of(8, 3)) == "c0"

  // c0 goes first in three rounds and has two passes, so it starts each with the whole limit.
  starts =
    Bench.run.calls.filter(call => call.args.candidate == named("c0") and call.args.scene == "s0")
  expect starts.map(call => call.args.limit) == [600s, 1500s, 3000s, 3000s, 3000s]
}

test "the largest slowdown and first round that can be given still make a race" {
  add_close_field(3)
  most = Int.max_value()
  expect winner_of(Plan { ..plan_of(3, 2), first_scenes: most, slowdown: most }) == "c0"
  expect scenes_run_by("c2") == "01"
}

test "a lone candidate goes straight to the final" {
  add_close_field(1)
  expect winner_of(plan_of(1, 2)) == "c0"
  expect scenes_run_by("c0") == "0101"
}

test "nobody is raced if the current settings can't match their own output" {
  Bench.run.answer_next(:ok(:finished(1s)))
  Bench.run.answer_next(:ok(:rejected("s0", :wrong_output("differs"))))
  expect run(plan_of(4, 1)) fails Abort { .. }
  expect Bench.run.calls.size == 2
}

// Its times vary from run to run, and a candidate is faulty only now and then.
type ErraticBench { rng: random.Rng }

ErraticBench is Bench {
  fn begin(self, _stage: Stage) {}

  fn run(edit self, candidate: Candidate, scene: Str, limit: Duration) -> Bench.run {
    if name_of(candidate) == "old" { return :ok(:finished(@rng.between(5, 15) * 1s)) }
    if @rng.chance(0.05) { return :ok(:rejected(scene, :over_memory(1))) }
    time = @rng.between(1, 12) * 1s
    :ok(if time > limit { :cut_off } else { :finished(time) })
  }
}

type Few = Int where 1 <= it <= 9

test "a winner has finished every one of its trials" (seed: Int, candidates: Few, scenes: Few) {
  with Bench = ErraticBench { rng: random.new(seed) } {
    :switch(winner, _) = run(plan_of(candidates, scenes)) else return
    for call in Bench.run.calls {
      if call.args.candidate == winner { expect call.result is some(:ok(:finished(_))) }
    }
  }
}
