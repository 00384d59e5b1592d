// The real bench, which runs the user's command and checks its output.
import exec
import io
import ./outputs
import ./space { Candidate }
import ./supervisor
import ./template
import ./trial { Bench, Outcome }

// `check` is a shell line that takes the place of comparing outputs byte for byte.
pub data Setup { command: List<Text>, check: Text?, memory_ceiling: Int? }

// The first trial on a scene makes that scene's reference output, so it has to be of the current
// settings. `folder` is a temporary one, which holds the references and the latest trial's files.
pub type CommandBench { setup: Setup, folder: Path, references: Map<Text, Path> = Map() }

pub fn CommandBench.new(setup: Setup, folder: Path) -> CommandBench {
  CommandBench { setup, folder }
}

pub CommandBench is Bench {
  fn run(edit self, candidate: Candidate, scene: Str, limit: Duration) -> Bench.run {
    // The race gets the outcome of one trial, which is the one that it asked for.
    claim before CommandBench.run_trial(_, tried, used, allowed) {
      tried == candidate
        and used == scene
        and allowed == limit
        and CommandBench.run_trial never called
    }

    claim if result is :ok(reported) {
      CommandBench.run_trial returned reported
    } else {
      CommandBench.run_trial failed _
    }

    outcome = @run_trial(candidate, scene, limit) catch e {
      return match e {
        supervisor.Interrupted(_) => :canceled
        io.Error(cause) => :broken("{cause}")
      }
    }

    :ok(outcome)
  }
}

// Every trial writes to the same path, in case the output has its own name in it.
fn CommandBench.out(self) -> Path { "{@folder}/out" }
fn CommandBench.log(self) -> Path { "{@folder}/log" }

fn CommandBench.run_trial(edit self, candidate: Candidate, scene: Str, limit: Duration) -> Outcome {
  // The first job is the command, under the trial's limits.
  claim before supervisor.run(job) {
    supervisor.run called
      or (job.time_limit == limit and job.memory_ceiling == old @setup.memory_ceiling)
  }

  // A trial only finishes if the command succeeded in that time, and its output passed the check.
  claim if succeeds {
    supervisor.run.calls.first()?.result is some(ending) and match ending {
      :succeeded(elapsed) => last CommandBench.output_problem returned found
        and if found is some(problem) {
          result == :rejected(scene, :wrong_output(problem))
        } else {
          result == :finished(elapsed)
        }
      :out_of_time => result is :cut_off
      :over_memory(_) => result is :rejected(_, :over_memory(_))
      :failed(_) => result is :rejected(_, :failed(_))
    }
  }

  io.remove(@log(), durable: false)
  io.remove_tree(@out(), durable: false)
  io.make_folders(@out(), durable: false)
  time = match supervisor.run(@job(candidate, scene, limit)) {
    :succeeded(elapsed) => elapsed
    :out_of_time => return :cut_off
    :over_memory(bytes) => return :rejected(scene, :over_memory(bytes))
    :failed(detail) => return :rejected(scene, :failed(@with_last_message(detail)))
  }

  if @output_problem(scene) is some(problem) { return :rejected(scene, :wrong_output(problem)) }
  if not @references.has(scene) { @keep_as_reference(scene) }
  :finished(time)
}

fn CommandBench.job(self, candidate: Candidate, scene: Str, limit: Duration) -> supervisor.Job {
  var values = Map.of(candidate.choices, choice => (choice.name, choice.value))
  values["scene"] = scene
  values["out"] = exec.path_argument(@out())
  supervisor.Job {
    words: template.fill(@setup.command, values),
    output: if template.mentions(@setup.command, "out") { none } else { "{@out()}/stdout" },
    log: @log(),
    time_limit: limit,
    memory_ceiling: @setup.memory_ceiling,
  }
}

fn CommandBench.keep_as_reference(edit self, scene: Str) {
  reference: Path = "{@folder}/reference-{@references.size}"
  io.rename(@out(), reference, durable: false)
  @references[scene] = reference
}

fn CommandBench.output_problem(self, scene: Str) -> Text? {
  if not io.exists(@out()) { return "the output folder is gone" }
  reference = @references.get(scene)

  // A scene's first output is its own reference, and the user's check may still find fault with it.
  if @setup.check is some(line) { return @run_check(line, scene, reference else @out()) }
  if reference is some(expected) { return outputs.difference(expected, @out()) }
  if outputs.is_empty(@out()) { "there's no output to compare" } else { none }
}

fn CommandBench.run_check(self, line: Str, scene: Str, reference: Path) -> Text? {
  variables: List<exec.Variable> = [
    exec.Variable { name: "OUT", value: exec.path_argument(@out()) },
    exec.Variable { name: "REFERENCE", value: exec.path_argument(reference) },
    exec.Variable { name: "SCENE", value: scene },
  ]

  job = supervisor.Job { words: ["sh", "-c", line], output: none, log: @log(), variables }
  match supervisor.run(job) {
    :succeeded(_) => none
    :failed(detail) => @with_last_message(detail)
    :out_of_time | :over_memory(_) => panic("a check has no limits")
  }
}

// A command that fails usually says why in the last line that it prints.
fn CommandBench.with_last_message(self, detail: Str) -> Text {
  file = io.open(@log()) catch io.Error { reason: :missing, .. } { return detail }
  var tail = List<u8>()
  file.read_with(at: max(file.size() - 200, 0), chunk => tail.extend(chunk))
  if tail.utf8_lossy().trim().lines().last() is some(line) { "{detail} ({line})" } else { detail }
}
