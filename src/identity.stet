// What tells one race from another: the command line, with its defaults filled in.
import bytes { Bytes }
import ./final { Terms }
import ./numbers { Positive }
import ./setup { Setup }
import ./space { Knob }

pub data Identity {
  scenes: List<Text>,
  knobs: List<Knob>,
  setup: Setup,
  candidates: Positive,
  seed: Int,
  first_scenes: Positive,
  slowdown: Positive,
  terms: Terms,
}

pub Identity is Bytes { is_saved = true }

// Describes each way in which `given` differs.
pub fn Identity.changes_to(self, given: Identity) -> List<Text> {
  recorded = @descriptions()
  given.descriptions().filter_map((name, value) => {
    if value == recorded[name] { none } else { "{name} changed from {recorded[name]} to {value}" }
  })
}

fn Identity.descriptions(self) -> Map<Text, Text> {
  Map.of_pairs([
    ("the scenes", "{@scenes}"),
    ("the command", "{@setup.command}"),
    ("the settings' --current values", "{@knobs.map(knob => (knob.name, knob.values[0]))}"),
    ("the settings' --try values", "{@knobs.map(knob => (knob.name, knob.values[1..]))}"),
    ("--memory", @setup.memory_ceiling.map(bytes => "{bytes} bytes") else "none"),
    ("--check", @setup.check.map(line => "'{line}'") else "none"),
    ("--check-limit", "{@setup.check_limit.seconds()}"),
    ("--candidates", "{@candidates}"),
    ("--seed", "{@seed}"),
    ("--first-scenes", "{@first_scenes}"),
    ("--slowdown", "{@slowdown}"),
    ("--passes", "{@terms.passes}"),
    ("--margin", "{@terms.margin}"),
    ("--retries", "{@setup.retries}"),
  ])
}
