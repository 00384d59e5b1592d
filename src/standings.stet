// Who is qualifying so far in a round, and how much time that leaves the next candidate.
import ./space { Candidate, are_distinct }

pub data Finisher { candidate: Candidate, time: Duration }

// `places` is how many may advance, and `limit` is the time that's too slow however few finish.
pub type Standings {
  pub readonly places: Size,
  pub readonly limit: Duration,
  pub readonly leaders: List<Finisher> = [],
}
  claim 1 <= @places and @leaders.size <= @places
  claim every leader in @leaders { leader.time < @limit }
  claim every later in 0..@leaders.size {
    every earlier in 0..later { @leaders[earlier].time <= @leaders[later].time }
  }

pub fn Standings.new(places: Size, limit: Duration) -> Standings {
  require places >= 1

  Standings { places, limit }
}

// Whether a candidate that has used this much time can't qualify. A tie goes to the earlier one.
pub spec fn Standings.rules_out(self, time: Duration) -> Bool {
  time >= @limit or (@leaders.size == @places and every leader in @leaders { leader.time <= time })
}

// Returns the time at which a candidate should be cut off.
pub fn Standings.allowance(self) -> Duration {
  // That's neither too soon nor later than it need be.
  claim every time: Duration { @rules_out(time) == (time >= result) }

  if @leaders.size == @places { @leaders[@places - 1].time } else { @limit }
}

pub fn Standings.record(edit self, finisher: Finisher) {
  claim @places == old @places and @limit == old @limit
  claim every leader in @leaders { leader == finisher or (old @leaders).has(leader) }
  claim if are_distinct((old @leaders).map(leader => leader.candidate))
      and every leader in old @leaders { leader.candidate != finisher.candidate } {
    are_distinct(@leaders.map(leader => leader.candidate))
  }

  // Only those who can't qualify are left out, and no later result gives them a chance again.
  claim @leaders.has(finisher) or finisher.time >= @allowance()
  claim every leader in old @leaders { @leaders.has(leader) or leader.time >= @allowance() }
  claim @allowance() <= (old self).allowance()

  if finisher.time >= @allowance() { return }
  if @leaders.size == @places { _ = @leaders.pop() }
  place = @leaders.find_where(leader => leader.time > finisher.time) else @leaders.size
  @leaders.insert(place, finisher)
}
