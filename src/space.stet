// The settings that can be tuned, and how candidates are sampled from their combinations.
import bytes { Bytes }
import random

// One setting, with each value that it may take. The first is its current value.
pub type Knob { pub readonly name: Text, pub readonly values: List<Text> } where values.size > 0

pub Knob is Bytes

// A value for each setting.
pub data Candidate { choices: List<Choice> }
pub data Choice { name: Text, value: Text }

pub Candidate is Bytes

pub Candidate is Shown {
  fn text(self) -> Text {
    @choices.map(choice => "{choice.name}={choice.value}").join(" ")
  }
}

pub spec fn are_distinct(candidates: [Candidate]) -> Bool {
  every later in 0..candidates.size {
    every earlier in 0..later { candidates[earlier] != candidates[later] }
  }
}

// The current value is always among the choices, so a candidate can leave this setting alone.
pub fn Knob.new(name: Str, current: Str, others: [Text]) -> Knob {
  var values = Set<Text>()
  values.add(current)
  values.extend(others)
  Knob { name, values: values.keys() }
}

pub fn current(knobs: [Knob]) -> Candidate {
  Candidate { choices: knobs.map(knob => Choice { name: knob.name, value: knob.values[0] }) }
}

// Returns `wanted`, or the number of combinations besides the current one if there are fewer.
fn sample_size(knobs: [Knob], wanted: Int) -> Int {
  var combinations = 1
  for knob in knobs {
    combinations = combinations.checked_mul(knob.values.size) else return wanted
  }

  min(wanted, combinations - 1)
}

// Returns `wanted` different candidates, or all that there are. The current settings aren't one.
//
// Each setting's values are dealt from a shuffled deck, so all are tried before any is repeated.
pub fn sample(knobs: [Knob], wanted: Int, seed: Int) -> List<Candidate> {
  claim are_distinct(result)

  size = sample_size(knobs, wanted)
  unchanged = current(knobs)
  var rng = random.new(seed), decks = knobs.map(_ => List<Text>()), sampled = Set<Candidate>()
  while sampled.size < size {
    var candidate = Candidate { choices: [] }
    for at, knob in knobs { candidate.choices.push(knob.deal(edit decks[at], edit rng)) }
    if candidate != unchanged { sampled.add(candidate) }
  }

  sampled.keys()
}

fn Knob.deal(self, edit deck: List<Text>, edit rng: random.Rng) -> Choice {
  if deck.is_empty() {
    deck = @values
    rng.shuffle(edit deck)
  }

  Choice { name: @name, value: deck.pop() else panic("a setting has at least one value") }
}
