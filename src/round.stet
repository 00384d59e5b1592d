// One round: each entrant runs the same scenes in turn, and the better half advances.
import ./progress
import ./space { Candidate, are_distinct }
import ./standings { Finisher, Standings }
import ./trial { Bench, has_always_finished, time_scenes }

// The leaders of the result are those who advance, fastest first.
pub fn run(entrants: [Candidate], scenes: [Text], limit: Duration) -> Standings {
  require entrants.size > 0

  // Everyone is tried, and on the same scenes.
  claim before time_scenes(_, used, _) { used == scenes }
  claim if succeeds {
    every entrant in entrants { time_scenes(entrant) returned _ }
  }

  // Nobody gets a second try or more than the round's limit, and nobody takes two places.
  claim before time_scenes(candidate, _, allowance) {
    entrants.get(time_scenes.calls.size) == candidate and allowance <= limit
  }

  claim if succeeds and are_distinct(entrants) {
    are_distinct(result.leaders.map(leader => leader.candidate))
  }

  claim if succeeds and are_distinct(entrants) {
    every leader in result.leaders { has_always_finished(leader.candidate) }
  }

  // There are places for half of them, and nobody gets one without a finished timing.
  claim if succeeds {
    result.places == (entrants.size + 1) / 2 and result.limit == limit
  }

  claim if succeeds {
    every leader in result.leaders {
      entrants.has(leader.candidate)
        and time_scenes(leader.candidate) returned :finished(leader.time)
    }
  }

  // Whoever was dropped for their time couldn't have qualified, even in hindsight.
  claim if succeeds {
    every time_scenes(candidate, _, allowance) returned outcome {
      match outcome {
        :finished(time) =>
          result.leaders.has(Finisher { candidate, time }) or result.rules_out(time)
        :cut_off => result.rules_out(allowance)
        :rejected(_, _) => true
      }
    }
  }

  var ranking = Standings((entrants.size + 1) / 2, limit)
  for at, candidate in entrants {
    invariant every leader in ranking.leaders { entrants[..at].has(leader.candidate) }
    invariant every Bench.run(tried, _, _) returned _ { entrants[..at].has(tried) }
    invariant if are_distinct(entrants) {
      are_distinct(ranking.leaders.map(leader => leader.candidate))
    }

    invariant if are_distinct(entrants) {
      every leader in ranking.leaders { has_always_finished(leader.candidate) }
    }

    allowance = ranking.allowance()
    outcome = time_scenes(candidate, scenes, allowance)
    progress.outcome(candidate, outcome, allowance)
    if outcome is :finished(time) { ranking.record(Finisher { candidate, time }) }
  }

  ranking
}
