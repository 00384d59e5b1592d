// The final: the winner of the rounds and the current settings are both timed afresh.
import ./numbers { Percent, Positive }
import ./progress
import ./space { Candidate }
import ./trial { Abort, Bench, has_always_finished, time_scenes, timing_at }

pub data Terms { passes: Positive, margin: Percent }

// Each side's total for one run through all the scenes.
pub data Pass { current: Duration, challenger: Duration }

pub type Verdict = switch(winner: Candidate, passes: List<Pass>) | keep(Reason)

pub table Reason | message: Str {
  no_challenger  | "no candidate qualified for the final"
  unfinished     | "the challenger didn't finish the final"
  not_faster     | "the challenger didn't beat them by the margin in every pass"
}

pub fn Verdict.summary(self) -> Text {
  match self {
    :keep(reason) => "Keep the current settings: {reason.message}."
    :switch(winner, passes) => {
      before = passes.sum(pass => pass.current.float_seconds())
      after = passes.sum(pass => pass.challenger.float_seconds())
      "Switch to {winner}: {(100.0 * (1.0 - after / before)).to_fixed(1)}% less time in the final."
    }
  }
}

fn Pass.is_won(self, margin: Percent) -> Bool {
  i128(@challenger.micros()) * 100 < i128(@current.micros()) * (100 - margin)
}

// Each pass has two places of its own in the order of the final's timings.
spec fn challenger_turn(pass: Int) -> Int { 2 * pass + pass % 2 }
spec fn current_turn(pass: Int) -> Int { 2 * pass + 1 - pass % 2 }

spec fn was_won(pass: Int, margin: Int) -> Bool {
  timing_at(current_turn(pass)) is some(usual)
    and timing_at(challenger_turn(pass)) is some(tuned)
    and (usual.micros() - tuned.micros()) * 100 > usual.micros() * margin
}

// Asking for a win in every pass keeps one disturbed timing from unseating the current settings.
pub fn run(
  current: Candidate,
  challenger: Candidate,
  scenes: [Text],
  limit: Duration,
  terms: Terms,
) -> Verdict {
  // Each pass times both sides on the same scenes, and only the challenger has a time limit.
  claim before time_scenes(candidate, used, allowance) {
    turn = time_scenes.calls.size
    used == scenes
      and if turn == challenger_turn(turn / 2) {
        candidate == challenger and allowance == limit
      } else {
        candidate == current and allowance == forever
      }
  }

  // A switch rests on finished timings that were taken here, and on no others.
  claim if succeeds and result is :switch(winner, passes) {
    winner == challenger
      and has_always_finished(winner)
      and passes.size == terms.passes
      and time_scenes.calls.size == 2 * terms.passes
      and every time_scenes returned outcome { outcome is :finished(_) }
      and every pass in passes {
        time_scenes(current) returned :finished(pass.current)
          and time_scenes(challenger) returned :finished(pass.challenger)
      }
  }

  // Each pass is won on its own two timings, so one lucky pair can't count twice.
  claim if succeeds and result is :switch(_, passes) {
    every index, pass in passes {
      timing_at(current_turn(index)) == pass.current
        and timing_at(challenger_turn(index)) == pass.challenger
        and was_won(index, terms.margin)
    }
  }

  // The challenger is only turned down if it was seen to lose a pass, for the reason that's given.
  claim if succeeds and result is :keep(reason) {
    turns = time_scenes.calls.size
    pass = (turns - 1) / 2
    0 < turns <= 2 * terms.passes and match reason {
      :unfinished => turns - 1 == challenger_turn(pass) and timing_at(turns - 1) is none
      :not_faster => timing_at(current_turn(pass)) is not none
        and timing_at(challenger_turn(pass)) is not none
        and not was_won(pass, terms.margin)
      :no_challenger => false
    }
  }

  // There's a verdict unless the bench gave out, or the current settings were rejected.
  claim if fails {
    time_scenes failed _ or time_scenes(current) returned :rejected(_, _)
  }

  // It never makes things slower, and it saves more than the margin each time.
  claim if succeeds and result is :switch(_, passes) {
    every pass in passes {
      saved = pass.current.micros() - pass.challenger.micros()
      saved > 0 and saved * 100 > pass.current.micros() * terms.margin
    }
  }

  var passes = List<Pass>()
  for index in 0..terms.passes {
    progress.say("Final, pass {index + 1} of {terms.passes}")
    Bench.begin(:pass(index + 1))

    // They take turns to go first, so that a machine that's warming up doesn't favor one side.
    early = if index % 2 == 1 { some(retime_current(current, scenes)) } else { none }
    outcome = time_scenes(challenger, scenes, limit)
    progress.outcome(challenger, outcome, limit)
    :finished(time) = outcome else return :keep(:unfinished)
    pass = Pass { current: early else retime_current(current, scenes), challenger: time }

    if not pass.is_won(terms.margin) { return :keep(:not_faster) }
    passes.push(pass)
  }

  :switch(challenger, passes)
}

fn retime_current(current: Candidate, scenes: [Text]) -> Duration {
  time = time_current(current, scenes)
  progress.say("  {current} (current): {progress.seconds(time)}")
  time
}

// The current settings are never cut off. If they don't finish, there's nothing to beat.
pub fn time_current(current: Candidate, scenes: [Text]) -> Duration {
  match time_scenes(current, scenes, forever) {
    :finished(time) => time
    :cut_off => panic("a trial with no time limit was cut off")
    :rejected(scene, fault) => fail Abort {
      reason: "the current settings were rejected on {scene}: {progress.describe(fault)}",
    }
  }
}
