// The whole race: a baseline, rounds until one candidate is left, and the final.
import ./final { Count, Verdict, time_current }
import ./progress
import ./round
import ./space { Candidate }
import ./trial { time_scenes }

pub type Scenes = List<Text> where it.size > 0

pub data Plan {
  current: Candidate,
  candidates: List<Candidate>,
  scenes: Scenes,
  first_scenes: Count,
  // A candidate is given up on when it has taken this many times as long as the current settings.
  slowdown: Count,
  terms: final.Terms,
}

spec fn has_always_advanced(candidate: Candidate) -> Bool {
  every round.run returned ranking { ranking.leaders.any(leader => leader.candidate == candidate) }
}

pub fn run(plan: Plan) -> Verdict {
  // Only the final can unseat the current settings, and it's run on all the scenes.
  claim before final.run(current, _, scenes, _, terms) {
    current == plan.current and scenes == plan.scenes and terms == plan.terms
  }

  claim final.run.calls.size <= 1
  claim if succeeds {
    final.run returned result or (final.run never called and result is :keep(:no_challenger))
  }

  // Nobody who was put out of a round comes back to win.
  claim if succeeds and result is :switch(winner, _) {
    plan.candidates.has(winner) and has_always_advanced(winner)
  }

  baseline = time_baseline(plan)
  var field = plan.candidates, scene_count = 0, number = 0
  while field.size > 1 {
    invariant every entrant in field {
      plan.candidates.has(entrant) and has_always_advanced(entrant)
    }

    number += 1
    scene_count = next_scene_count(plan, scene_count, field.size)
    progress.say(
      "Round {number}: {field.size} candidates on {scene_count.with_noun("scene", "scenes")}"
    )
    limit = total(baseline[..scene_count]) * plan.slowdown
    ranking = round.run(field, plan.scenes[..scene_count], limit)

    // The fastest go first in the next round, where their times soon tighten the cutoff.
    field = ranking.leaders.map(leader => leader.candidate)
  }

  winner = field.first() else return :keep(:no_challenger)
  final.run(plan.current, winner, plan.scenes, total(baseline) * plan.slowdown, plan.terms)
}

// Times the current settings on each scene, which also makes the outputs that others must match.
fn time_baseline(plan: Plan) -> List<Duration> {
  progress.say("Current settings: {plan.current}")
  var times = List<Duration>()
  for scene in plan.scenes {
    time = time_current(plan.current, [scene])
    progress.say("  {scene}: {progress.seconds(time)}")
    times.push(time)
  }

  // If they can't match their own output, nobody could, and it's better to say so now.
  _ = time_current(plan.current, plan.scenes[..1])
  times
}

// The set doubles each round. The last two candidates meet on all of it, so that a fault on a late
// scene hands the place in the final to the runner-up. `previous` is 0 before the first round.
fn next_scene_count(plan: Plan, previous: Size, entrants: Size) -> Size {
  claim 1 <= result <= plan.scenes.size
  claim result > previous or result == plan.scenes.size

  if entrants <= 2 { return plan.scenes.size }
  min(max(previous * 2, plan.first_scenes), plan.scenes.size)
}

fn total(times: [Duration]) -> Duration {
  var sum = 0s
  for time in times { sum += time }
  sum
}
