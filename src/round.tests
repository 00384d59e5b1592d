import ./fakes { bench, name_of, named }
import ./trial { Bench }

const scenes: List<Text> = ["cave", "city"]

with Bench = bench([])

fn advancing(names: [Text], limit: Duration) -> List<Text> {
  run(names.map(name => named(name)), scenes, limit).leaders
    .map(leader => name_of(leader.candidate))
}

test "the cutoff tightens once the places are filled" {
  for (name, time) in [("a", 4s), ("b", 2s), ("c", 1s), ("d", 5s)] {
    Bench.outcomes[name] = :finished(time)
  }

  expect advancing(["a", "b", "c", "d"], 60s) == ["c", "b"]
  expect Bench.run.calls.map(call => call.args.limit) == [60s, 56s, 60s, 58s, 8s, 7s, 4s]
}

test "a slow first scene doesn't end a candidate that can still make up for it" {
  Bench.outcomes["steady"] = :finished(5s)
  Bench.outcomes["uneven cave"] = :finished(9s)
  Bench.outcomes["uneven city"] = :finished(0.5s)
  expect advancing(["steady", "uneven"], 60s) == ["uneven"]
}

test "places stay empty rather than go to those who didn't finish" {
  Bench.outcomes["hangs"] = :finished(1000h)
  Bench.outcomes["wrong"] = :rejected("cave", :wrong_output("differs"))
  expect advancing(["hangs", "wrong"], 60s) == []
}

// The range is small so that ties are common.
type Seconds = Int where 1 <= it <= 6
data Entrant { cave: Seconds, city: Seconds, is_faulty: Bool }

test "the same candidates advance as if nobody were cut off" (
  first: Entrant,
  others: List<Entrant>,
  limit: Seconds,
) {
  var names = List<Text>(), totals = List<(Int, Text)>()
  for at, entrant in [first] + others {
    names.push("{at}")
    Bench.outcomes["{at} cave"] = :finished(entrant.cave * 1s)
    Bench.outcomes["{at} city"] = if entrant.is_faulty {
      :rejected("city", :crashed("killed by signal 11"))
    } else {
      :finished(entrant.city * 1s)
    }

    total = entrant.cave + entrant.city
    if not entrant.is_faulty and total < limit * 2 { totals.push((total, "{at}")) }
  }

  better_half = totals.sorted_by(entry => entry.0).map(entry => entry.1)
  expect advancing(names, limit * 2s) == better_half.first_items(names.size.ceil_div(2))
}
