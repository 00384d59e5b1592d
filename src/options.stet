// The command line, and how it becomes a plan for the race.
import cli
import settings
import ./final
import ./identity { Identity }
import ./numbers { Percent, Positive }
import ./race { Plan }
import ./setup { Retries, Setup }
import ./space { Knob }
import ./template

const default_check_seconds = 600

// Races settings for a command: racetune [options] SCENE... -- COMMAND...
// In COMMAND, {NAME} is a setting, {scene} is the scene, and {out} is an empty folder for its
// output.
pub data Options {
  current: List<(Text, Text)>,  // a setting's current value
  alternatives: List<(Text, Text)>,  // other values for it, with commas between
  memory: Text?,  // the ceiling on a trial's resident memory, such as 512M or 8G
  check: Text?,  // a shell line that passes or fails $OUT, given $REFERENCE and $SCENE
  check_limit: Positive?,  // how long each run of --check may take (600 by default)
  candidates: Positive = 16,  // how many combinations to sample
  seed: Int = 1,  // which sample to draw
  first_scenes: Positive = 2,  // how many scenes the first round has
  slowdown: Positive = 3,  // give up on a candidate at N times the current settings' time
  passes: Positive = 3,  // how many times the final compares the two
  margin: Percent = 2,  // the winner has to save more than this in every pass
  retries: Retries = 0,  // try a trial that fails up to N more times
  record: cli.File?,  // keep the race in this folder, or carry on the one that's there
  budget: Positive?,  // stop after this long, with exit code 3 (needs --record)
  operands: List<Operand>,
}

pub type Operand =
  | word(Text)  // a test input for the command
  | separator

pub Options is cli.Cli {
  current as "--current NAME=VALUE"
  alternatives as "--try NAME=VALUES"
  memory as "--memory SIZE"
  check as "--check LINE"
  check_limit as "--check-limit SECONDS"
  margin as "--margin PERCENT"
  record as "--record DIR"
  budget as "--budget SECONDS"
}

pub Operand is cli.Cli { word as "SCENE", separator as "--" }

pub data Misuse { message: Text }

fn Options.scenes(self) -> List<Text> { words_of(@operands[..@scene_count()]) }

// The command's words, with their placeholders.
fn Options.command(self) -> List<Text> { words_of(@operands[@scene_count()..]) }

fn Options.scene_count(self) -> Size { @operands.find(:separator) else @operands.size }

fn words_of(operands: [Operand]) -> List<Text> {
  operands.filter_map(operand => if operand is :word(word) { copy word } else { none })
}

fn demand(condition: Bool, message: Str) {
  if not condition { fail Misuse { message } }
}

// A value that never reached the command would have the race measure nothing but noise.
fn Options.demand_mention(self, name: Str) {
  demand(
    template.mentions(@command(), name),
    "the command doesn't use {template.placeholder(name)}",
  )
}

pub fn Options.setup(self) -> Setup {
  claim if succeeds { result.retries == @retries }

  if @check is some(line) {
    demand(not line.is_blank(), "an empty --check would pass any output")
  } else {
    demand(@check_limit is none, "--check-limit needs a --check")
  }

  memory_ceiling = if @memory is some(size) { some(parse_ceiling(size)) } else { none }
  check_limit = Duration.from_seconds(@check_limit else default_check_seconds)
  Setup { command: @command(), check: @check, check_limit, memory_ceiling, retries: @retries }
}

fn parse_ceiling(size: Str) -> Int {
  if settings.SizeBase.binary.parse_size(size) is some(bytes) and bytes > 0 { return bytes }
  fail Misuse { message: "--memory has to be a size, such as 512M or 8G" }
}

pub fn Options.time_budget(self) -> Duration {
  seconds = @budget else return forever
  demand(@record is not none, "--budget needs a --record")
  Duration.from_seconds(seconds)
}

pub fn Options.plan(self) -> Plan {
  scenes = @scenes()
  demand(not scenes.is_empty() and not @command().is_empty(), "expected SCENE... -- COMMAND...")
  @demand_mention("scene")

  knobs = @knobs()
  candidates = space.sample(knobs, @candidates, @seed)
  demand(not candidates.is_empty(), "give --try at least one value that isn't the current one")
  Plan {
    current: space.current(knobs),
    candidates,
    scenes,
    first_scenes: @first_scenes,
    slowdown: @slowdown,
    terms: @terms(),
  }
}

pub fn Options.identity(self) -> Identity {
  Identity {
    scenes: @scenes(),
    knobs: @knobs(),
    setup: @setup(),
    candidates: @candidates,
    seed: @seed,
    first_scenes: @first_scenes,
    slowdown: @slowdown,
    terms: @terms(),
  }
}

// Nothing that shapes a race is left out of its identity.
pub proof fn identity_decides_the_race(first: Options, later: Options) {
  require first.identity() succeeds, later.identity() succeeds
  require first.plan() succeeds, later.plan() succeeds
  claim if first.identity() == later.identity() {
    first.plan() == later.plan() and first.setup() == later.setup()
  }
}

fn Options.terms(self) -> final.Terms { final.Terms { passes: @passes, margin: @margin } }

fn Options.knobs(self) -> List<Knob> {
  var others = Map<Text, List<Text>>()
  for (name, _) in @current {
    demand(is_setting_name(name), "\"{name}\" can't be the name of a setting")
    demand(not others.has(name), "{name} has two current values")
    @demand_mention(name)
    others[name] = []
  }

  for (name, values) in @alternatives {
    edit listed = others.get(name) else fail Misuse { message: "{name} needs a --current value" }
    for value in values.split(',') {
      demand(not value.is_empty(), "--try {name} has an empty value")
      listed.push(value)
    }
  }

  @current.map(((name, value)) => Knob(name, value, others[name]))
}

fn is_setting_name(name: Str) -> Bool {
  name is not "" | "scene" | "out"
    and name.bytes.all(c => c.is_letter() or c.is_digit() or c is '_' | '-')
}
