// The whole race: a baseline, rounds until one candidate is left, and the final.
import ./final { Verdict, time_current }
import ./numbers { Positive }
import ./progress
import ./round
import ./space { Candidate, are_distinct }
import ./trial { Bench, has_always_finished, time_scenes, timing_at }

pub type Scenes = List<Text> where it.size > 0

pub data Plan {
  current: Candidate,
  candidates: List<Candidate>,
  scenes: Scenes,
  first_scenes: Positive,
  // A candidate is given up on when it has taken this many times as long as the current settings.
  slowdown: Positive,
  terms: final.Terms,
}

spec fn has_always_advanced(candidate: Candidate) -> Bool {
  every round.run returned ranking { ranking.leaders.any(leader => leader.candidate == candidate) }
}

// Everyone at first, and then just those who advanced from the latest round, fastest first.
spec fn are_still_in(plan: Plan, field: [Candidate]) -> Bool {
  (round.run never called and field == plan.candidates)
    or (last round.run returned ranking
      and field == ranking.leaders.map(leader => leader.candidate))
}

// `slowdown` times what the current settings took on those scenes, or else the longest Duration.
spec fn is_limit_for(plan: Plan, scene_count: Int, limit: Duration) -> Bool {
  last time_baseline returned times
    and 0 <= scene_count <= times.size
    and limit.micros()
      == min(times[..scene_count].sum(time => time.micros()) * plan.slowdown, 1 << 60)
}

pub fn run(plan: Plan) -> Verdict {
  proved require are_distinct(plan.candidates)

  // No trial starts until the one before it is over.
  claim before Bench.run {
    every call in Bench.run.calls { call.result is not none }
  }

  // Nobody else is tried on a scene until the current settings have finished it, which makes its
  // reference output.
  claim before Bench.run(candidate, scene, _) {
    candidate == plan.current or Bench.run(plan.current, scene) returned :ok(:finished(_))
  }

  // Only the final can unseat the current settings, and it's run on all the scenes.
  claim before final.run(current, _, scenes, _, terms) {
    current == plan.current and scenes == plan.scenes and terms == plan.terms
  }

  claim final.run.calls.size <= 1
  claim if succeeds {
    final.run returned result or (final.run never called and result is :keep(:no_challenger))
  }

  // Nobody who was put out of a round comes back to win.
  claim if succeeds and result is :switch(winner, _) {
    plan.candidates.has(winner) and has_always_advanced(winner)
  }

  // Settings that were cut off or rejected in any trial at all can't win.
  claim if succeeds and result is :switch(winner, _) { has_always_finished(winner) }

  // Nobody is lost on the way. There are rounds until one is left for the final, or none is.
  claim before round.run(entrants, _, _) { entrants.size > 1 and are_still_in(plan, entrants) }
  claim before final.run(_, challenger, _, _, _) { are_still_in(plan, [challenger]) }
  claim if succeeds { final.run called or are_still_in(plan, []) }

  // A round has twice the scenes of the one before, in the order given. The last two get them all.
  claim before round.run(entrants, scenes, _) {
    doubled = plan.first_scenes * 2.power(round.run.calls.size)
    scenes.is_prefix_of(plan.scenes)
      and scenes.size
        == if entrants.size == 2 { plan.scenes.size } else { min(doubled, plan.scenes.size) }
  }

  // Each time limit comes from the current settings' time on the very same scenes.
  claim before time_baseline(timed) { timed == plan and time_baseline never called }
  claim before round.run(_, scenes, limit) { is_limit_for(plan, scenes.size, limit) }
  claim before final.run(_, _, scenes, limit, _) { is_limit_for(plan, scenes.size, limit) }

  baseline = time_baseline(plan)
  prove every time in baseline { time >= 0s }
  var field = plan.candidates, scene_count = 0, number = 0
  while field.size > 1 {
    invariant every entrant in field {
      plan.candidates.has(entrant) and has_always_advanced(entrant)
    }

    invariant every entrant in field { has_always_finished(entrant) }
    invariant are_still_in(plan, field) and are_distinct(field)
    invariant number == round.run.calls.size
    invariant if number == 0 {
      scene_count == 0
    } else {
      field.size <= 1
        or scene_count == min(plan.first_scenes * 2.power(number - 1), plan.scenes.size)
    }

    number += 1
    scene_count = next_scene_count(plan, scene_count, field.size)
    progress.say(
      "Round {number}: {field.size} candidates on {scene_count.with_noun("scene", "scenes")}"
    )
    Bench.begin(:round(number))
    limit = total(baseline[..scene_count]) * plan.slowdown
    ranking = round.run(field, plan.scenes[..scene_count], limit)

    // The fastest go first in the next round, where their times soon tighten the cutoff.
    field = ranking.leaders.map(leader => leader.candidate)
  }

  winner = field.first() else return :keep(:no_challenger)
  final.run(plan.current, winner, plan.scenes, total(baseline) * plan.slowdown, plan.terms)
}

// Times the current settings on each scene, which also makes the outputs that others must match.
fn time_baseline(plan: Plan) -> List<Duration> {
  // Each time is from a finished trial of the current settings on that scene alone.
  claim before time_scenes(candidate, scenes, _) {
    turn = time_scenes.calls.size
    candidate == plan.current and scenes == [plan.scenes.get(turn) else plan.scenes[0]]
  }

  claim if succeeds {
    result.size == plan.scenes.size
      and every at, time in result { timing_at(at) == time and time >= 0s }
  }

  claim if succeeds {
    every scene in plan.scenes { Bench.run(plan.current, scene) returned :ok(:finished(_)) }
  }

  claim if succeeds {
    every Bench.run returned answer { answer is :ok(:finished(_)) }
  }

  progress.say("Current settings: {plan.current}")
  Bench.begin(:baseline)
  var times = List<Duration>()
  for scene in plan.scenes {
    time = time_current(plan.current, [scene])
    progress.say("  {scene}: {progress.seconds(time)}")
    times.push(time)
  }

  // If they can't match their own output, nobody could, and it's better to say so now.
  _ = time_current(plan.current, plan.scenes[..1])
  times
}

// The set doubles each round. The last two candidates meet on all of it, so that a fault on a late
// scene hands the place in the final to the runner-up. `previous` is 0 before the first round.
fn next_scene_count(plan: Plan, previous: Size, entrants: Size) -> Size {
  claim 1 <= result <= plan.scenes.size
  claim result > previous or result == plan.scenes.size

  if entrants <= 2 { return plan.scenes.size }
  min(max(previous * 2, plan.first_scenes), plan.scenes.size)
}

fn total(times: [Duration]) -> Duration {
  claim if every time in times { time >= 0s } {
    result.micros() == min(times.sum(time => time.micros()), 1 << 60)
  }

  var sum = 0s
  for time in times { sum += time }
  sum
}
