// The final: the winner of the rounds and the current settings are both timed afresh.
import ./progress
import ./space { Candidate }
import ./trial { Abort, time_scenes }

pub type Count = Int where 1 <= it
pub type Percent = Int where 0 <= it <= 99

pub data Terms { passes: Count, margin: Percent }

// Each side's total for one run through all the scenes.
pub data Pass { current: Duration, challenger: Duration }

pub type Verdict = switch(winner: Candidate, passes: List<Pass>) | keep(Reason)

pub table Reason | message: Str {
  no_challenger  | "no candidate qualified for the final"
  unfinished     | "the challenger didn't finish the final"
  not_faster     | "the challenger didn't beat them by the margin in every pass"
}

pub fn Verdict.summary(self) -> Text {
  match self {
    :keep(reason) => "Keep the current settings: {reason.message}."
    :switch(winner, passes) => {
      before = passes.sum(pass => pass.current.float_seconds())
      after = passes.sum(pass => pass.challenger.float_seconds())
      "Switch to {winner}: {(100.0 * (1.0 - after / before)).to_fixed(1)}% less time in the final."
    }
  }
}

fn Pass.is_won(self, margin: Percent) -> Bool {
  i128(@challenger.micros()) * 100 < i128(@current.micros()) * (100 - margin)
}

// Asking for a win in every pass keeps one disturbed timing from unseating the current settings.
pub fn run(
  current: Candidate,
  challenger: Candidate,
  scenes: [Text],
  limit: Duration,
  terms: Terms,
) -> Verdict {
  claim before time_scenes(_, used, _) { used == scenes }

  // A switch rests on finished timings that were taken here, and on no others.
  claim if succeeds and result is :switch(winner, passes) {
    winner == challenger
      and passes.size == terms.passes
      and time_scenes.calls.size == 2 * terms.passes
      and every time_scenes returned outcome { outcome is :finished(_) }
      and every pass in passes {
        time_scenes(current) returned :finished(pass.current)
          and time_scenes(challenger) returned :finished(pass.challenger)
      }
  }

  // It never makes things slower, and it saves more than the margin each time.
  claim if succeeds and result is :switch(_, passes) {
    every pass in passes {
      saved = pass.current.micros() - pass.challenger.micros()
      saved > 0 and saved * 100 > pass.current.micros() * terms.margin
    }
  }

  var passes = List<Pass>()
  for index in 0..terms.passes {
    progress.say("Final, pass {index + 1} of {terms.passes}")

    // They take turns to go first, so that a machine that's warming up doesn't favor one side.
    early = if index % 2 == 1 { some(retime_current(current, scenes)) } else { none }
    outcome = time_scenes(challenger, scenes, limit)
    progress.outcome(challenger, outcome, limit)
    :finished(time) = outcome else return :keep(:unfinished)
    pass = Pass { current: early else retime_current(current, scenes), challenger: time }

    if not pass.is_won(terms.margin) { return :keep(:not_faster) }
    passes.push(pass)
  }

  :switch(challenger, passes)
}

fn retime_current(current: Candidate, scenes: [Text]) -> Duration {
  time = time_current(current, scenes)
  progress.say("  {current} (current): {progress.seconds(time)}")
  time
}

// The current settings are never cut off. If they don't finish, there's nothing to beat.
pub fn time_current(current: Candidate, scenes: [Text]) -> Duration {
  match time_scenes(current, scenes, forever) {
    :finished(time) => time
    :cut_off => panic("a trial with no time limit was cut off")
    :rejected(scene, fault) => fail Abort {
      reason: "the current settings were rejected on {scene}: {progress.describe(fault)}",
    }
  }
}
