// One round: each entrant runs the same scenes in turn, and the better half advances.
import ./progress
import ./space { Candidate }
import ./standings { Finisher, Standings }
import ./trial { time_scenes }

// The leaders of the result are those who advance, fastest first.
pub fn run(entrants: [Candidate], scenes: [Text], limit: Duration) -> Standings {
  require entrants.size > 0

  // Everyone is tried, and on the same scenes.
  claim before time_scenes(_, used, _) { used == scenes }
  claim if succeeds {
    every entrant in entrants { time_scenes(entrant) returned _ }
  }

  // There are places for half of them, and nobody gets one without a finished timing.
  claim if succeeds {
    result.places == (entrants.size + 1) / 2 and result.limit == limit
  }

  claim if succeeds {
    every leader in result.leaders {
      entrants.has(leader.candidate)
        and time_scenes(leader.candidate) returned :finished(leader.time)
    }
  }

  // Whoever was dropped for their time couldn't have qualified, even in hindsight.
  claim if succeeds {
    every time_scenes(candidate, _, allowance) returned outcome {
      match outcome {
        :finished(time) =>
          result.leaders.has(Finisher { candidate, time }) or result.rules_out(time)
        :cut_off => result.rules_out(allowance)
        :rejected(_, _) => true
      }
    }
  }

  var ranking = Standings((entrants.size + 1) / 2, limit)
  for candidate in entrants {
    allowance = ranking.allowance()
    outcome = time_scenes(candidate, scenes, allowance)
    progress.outcome(candidate, outcome, allowance)
    if outcome is :finished(time) { ranking.record(Finisher { candidate, time }) }
  }

  ranking
}
