// What several modules' tests share, such as a bench that runs no programs.
import io
import ./final { Terms }
import ./identity { Identity }
import ./setup { Setup }
import ./space { Candidate, Choice, Knob }
import ./trial { Bench, Outcome, Stage }

// Stands in for main, in a test that only needs the simulated machine.
pub fn idle() -> u8 { 0 }

pub fn named(name: Str) -> Candidate { Candidate { choices: [Choice { name: "id", value: name }] } }

pub fn name_of(candidate: Candidate) -> Text { candidate.choices[0].value }

pub fn two_scenes() -> Identity {
  Identity {
    scenes: ["cave", "city"],
    knobs: [Knob("id", "old", ["new"])],
    setup: Setup { command: ["render"], check: none, check_limit: 1m, memory_ceiling: none },
    candidates: 16,
    seed: 1,
    first_scenes: 2,
    slowdown: 3,
    terms: Terms { passes: 3, margin: 2 },
  }
}

// `outcomes` has what each trial would come to with no time limit. A key is a candidate's name, as
// in "a", or a name and a scene, as in "a cave", which takes precedence.
pub shared type FakeBench { pub outcomes: Map<Text, Outcome>, pub trials: List<Text> = [] }

pub fn bench(outcomes: List<(Text, Outcome)>) -> FakeBench {
  FakeBench { outcomes: Map.of_pairs(outcomes) }
}

pub FakeBench is Bench {
  fn begin(self, _stage: Stage) {}

  fn run(edit self, candidate: Candidate, scene: Str, limit: Duration) -> Bench.run {
    name = name_of(candidate)
    @trials.push("{name} {scene}")
    outcome = @outcomes.get("{name} {scene}") else @outcomes.get(name) else panic("no outcome")
    if outcome is :finished(time) and time > limit { :ok(:cut_off) } else { :ok(outcome) }
  }
}

// Saves the same file in two outputs, the folders `a` and `b`.
pub fn save_in_both(name: Str, bytes: [u8]) {
  for side in ["a", "b"] {
    io.make_folders("./{side}/layers")
    io.save("./{side}/layers/{name}", bytes)
  }
}
