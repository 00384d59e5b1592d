// A trial is one run of the command, with one candidate's settings, on one scene.
import ./refusal { Refusal }
import ./space { Candidate }

// What came of one trial, or of a candidate's trials on several scenes.
pub type Outcome =
  | finished(Duration)  // It ran to its end, under the memory ceiling, and passed the output check.
  | cut_off  // It used all the time that it had. There's no number here to mistake for a timing.
  | rejected(scene: Text, fault: Fault)

pub type Fault = over_memory(bytes: Int) | wrong_output(Text) | failed(Text) | crashed(Text)

// Rounds and the final's passes are numbered from 1.
pub type Stage = baseline | round(Int) | pass(Int)

// Runs trials. `:broken` means that the tuner itself can't go on, which is no candidate's fault.
pub port Bench {
  begin(stage: Stage)  // The trials that follow belong to this stage.
  run(candidate: Candidate, scene: Str, limit: Duration) within forever
    -> ok(Outcome) | broken(Text) | refused(Refusal) | out_of_budget
    guarded claim if result is :ok(:finished(time)) { 0s <= time <= limit }
}

// Ends the whole race, with no change recommended.
pub data Abort { reason: Text }

// Ends this run, and leaves the race for another to carry on.
pub data OutOfBudget {}

// A trial that was cut off has used at least its limit.
spec fn micros_used() -> Int {
  Bench.run.calls.sum(call => {
    if call.result is some(:ok(:finished(time))) { time.micros() } else { call.args.limit.micros() }
  })
}

pub spec fn has_always_finished(candidate: Candidate) -> Bool {
  every Bench.run(tried, _, _) returned answer { tried != candidate or answer is :ok(:finished(_)) }
}

// A turn is one call of `time_scenes`. This is its time, if it has come and all its trials
// finished.
pub spec fn timing_at(turn: Int) -> Duration? {
  if time_scenes.calls.get(turn)?.result is some(:finished(time)) { time } else { none }
}

// Runs a candidate on each scene in turn, for as long as its total stays within `allowance`.
pub fn time_scenes(candidate: Candidate, scenes: [Text], allowance: Duration) -> Outcome {
  claim before Bench.run(tried, _, _) { tried == candidate }

  // Each trial gets just the time that's left, and none is started with none.
  claim before Bench.run(_, _, limit) {
    limit > 0s and limit.micros() == allowance.micros() - micros_used()
  }

  // A timing is the sum of one finished trial on each scene.
  claim if succeeds and result is :finished(total) {
    Bench.run.calls.map(call => call.args.scene) == scenes
      and every Bench.run returned answer { answer is :ok(:finished(_)) }
      and total.micros() == micros_used()
      and total >= 0s
  }

  claim if succeeds and result is :finished(_) {
    every scene in scenes { Bench.run(candidate, scene) returned :ok(:finished(_)) }
  }

  // Nobody is cut off with time left, or rejected without a fault.
  claim if succeeds and result is :cut_off { micros_used() >= allowance.micros() }
  claim if succeeds and result is :rejected(_, _) { Bench.run returned :ok(:rejected(_, _)) }

  // A refusal is passed on as it is.
  claim every Bench.run returned answer {
    if answer is :refused(given) { fails Refusal(given) }
  }

  var used = 0s
  for scene in scenes {
    if used >= allowance { return :cut_off }
    match Bench.run(candidate, scene, allowance - used) {
      :ok(:finished(time)) => used += time
      :ok(unfinished) => return unfinished
      :broken(reason) => fail Abort { reason }
      :refused(refusal) => fail refusal
      :out_of_budget => fail OutOfBudget {}
      :canceled | :timed_out | :malformed => fail Abort { reason: "interrupted" }
    }
  }

  :finished(used)
}
