type ValueCount = Int where 1 <= it <= 5
type Shape = List<ValueCount> where it.size <= 4

fn numbered_knobs(counts: [Int]) -> List<Knob> {
  List.filled_by(counts.size, at => Knob("k{at}", "0", List.filled_by(counts[at], n => "{n}")))
}

test "a small space is sampled in full, apart from the current settings" {
  knobs = [Knob("threads", "4", ["8", "4", "8"]), Knob("tile", "32", ["64"])]
  expect current(knobs).text() == "threads=4 tile=32"
  expect sample(knobs, 16, 1).map(candidate => candidate.text()).sorted()
    == ["threads=4 tile=64", "threads=8 tile=32", "threads=8 tile=64"]
}

test "a sample has no repeats, and its seed repeats it" (shape: Shape, wanted: u8, seed: Int) {
  knobs = numbered_knobs(shape.map(count => Int(count)))
  var combinations = 1
  for count in shape { combinations *= count }

  sampled = sample(knobs, wanted, seed)
  expect sampled.size == min(Int(wanted), combinations - 1)
  expect Set.of(sampled).size == sampled.size
  expect not sampled.has(current(knobs))
  expect sampled == sample(knobs, wanted, seed)
}

test "every new value is tried, if there are as many candidates as values" (seed: Int) {
  sampled = sample(numbered_knobs([8, 5, 8]), 8, seed)
  for value in 1..8 {
    expect sampled.any(candidate => candidate.choices[2].value == "{value}")
  }
}

test "a space that's too large to count can be sampled" {
  expect sample(numbered_knobs(List.filled(40, 10)), 20, 1).size == 20
}
