// The real bench, which runs the user's command and checks its output.
import exec
import io
import ./outputs
import ./space { Candidate }
import ./supervisor
import ./template
import ./trial { Abort, Bench, Outcome }

pub data Setup { command: List<Text> }

// The first trial on a scene makes that scene's reference output, so it has to be of the current
// settings. `folder` is a temporary one, which holds the references and the latest trial's files.
pub type CommandBench { setup: Setup, folder: Path, references: Map<Text, Path> = Map() }

pub fn CommandBench.new(setup: Setup, folder: Path) -> CommandBench {
  CommandBench { setup, folder }
}

pub CommandBench is Bench {
  fn run(edit self, candidate: Candidate, scene: Str, limit: Duration) -> Bench.run {
    outcome = @run_trial(candidate, scene, limit) catch e {
      return match e {
        supervisor.Interrupted(_) => :canceled
        Abort(abort) => :broken(abort.reason)
        io.Error(cause) => :broken("{cause}")
      }
    }

    :ok(outcome)
  }
}

// Every trial writes to the same path, in case the output has its own name in it.
fn CommandBench.out(self) -> Path { "{@folder}/out" }
fn CommandBench.log(self) -> Path { "{@folder}/log" }

fn CommandBench.run_trial(edit self, candidate: Candidate, scene: Str, limit: Duration) -> Outcome {
  io.remove_tree(@out(), durable: false)
  io.make_folders(@out(), durable: false)
  time = match supervisor.run(@job(candidate, scene, limit)) {
    :succeeded(elapsed) => elapsed
    :out_of_time => return :cut_off
    :failed(detail) => return :rejected(scene, :failed(@with_last_message(detail)))
  }

  reference = @references.get(scene) else {
    @keep_as_reference(scene)
    return :finished(time)
  }

  if @output_problem(reference) is some(problem) { return :rejected(scene, :wrong_output(problem)) }
  :finished(time)
}

fn CommandBench.job(self, candidate: Candidate, scene: Str, limit: Duration) -> supervisor.Job {
  var values = Map.of(candidate.choices, choice => (choice.name, choice.value))
  values["scene"] = scene
  values["out"] = exec.path_argument(@out())
  supervisor.Job {
    words: template.fill(@setup.command, values),
    output: if template.mentions(@setup.command, "out") { none } else { "{@out()}/stdout" },
    log: @log(),
    time_limit: limit,
  }
}

fn CommandBench.keep_as_reference(edit self, scene: Str) {
  if outputs.is_empty(@out()) {
    fail Abort { reason: "the current settings made no output to check for {scene}" }
  }

  reference: Path = "{@folder}/reference-{@references.size}"
  io.rename(@out(), reference, durable: false)
  @references[scene] = reference
}

fn CommandBench.output_problem(self, reference: Path) -> Text? {
  if not io.exists(@out()) { return "the output folder is gone" }
  outputs.difference(reference, @out())
}

// A command that fails usually says why in the last line that it prints.
fn CommandBench.with_last_message(self, detail: Str) -> Text {
  file = io.open(@log()) catch io.Error { reason: :missing, .. } { return detail }
  var tail = List<u8>()
  file.read_with(at: max(file.size() - 200, 0), chunk => tail.extend(chunk))
  if tail.utf8_lossy().trim().lines().last() is some(line) { "{detail} ({line})" } else { detail }
}
