// The real bench, which runs the user's command and checks its output.
import exec
import io
import tasks
import ./job_log
import ./links
import ./outputs
import ./progress
import ./space { Candidate }
import ./supervisor
import ./template
import ./trial { Bench, Outcome, Stage }
import ./workspace { Workspace }

const left_processes = "left processes running"

pub type Retries = Int where 0 <= it <= 10

// `check` is a shell line that takes the place of comparing outputs byte for byte.
pub data Setup {
  command: List<Text>,
  check: Text?,
  check_limit: Duration,
  memory_ceiling: Int?,
  retries: Retries = 0,
}

// A scene's reference output is that of the first trial to finish on it, which is of the `current`
// settings.
pub type CommandBench {
  setup: Setup,
  pub readonly current: Candidate,
  pub readonly workspace: Workspace,
}

pub fn CommandBench.new(setup: Setup, current: Candidate, workspace: Workspace) -> CommandBench {
  claim result.setup == setup and result.current == current
  claim identical(result.workspace, workspace)

  CommandBench { setup, current, workspace }
}

spec fn failures() -> Int {
  CommandBench.run_trial.calls.count(call => call.result is some(:rejected(_, :failed(_))))
}

spec fn has_at_worst_failed() -> Bool {
  (every supervisor.run returned ending { ending is :succeeded(_) | :left_processes | :failed(_) })
    and every CommandBench.output_problem returned problem { problem is none }
}

pub CommandBench is Bench {
  fn begin(self, _stage: Stage) {}

  pub fn run(edit self, candidate: Candidate, scene: Str, limit: Duration) -> Bench.run {
    // Each attempt is at the trial that the race asked for, and only follows a pause or a failure.
    claim before CommandBench.run_trial(_, tried, used, allowed) {
      tried == candidate
        and used == scene
        and allowed == limit
        and every CommandBench.run_trial returned earlier { earlier is :rejected(_, :failed(_)) }
        and every CommandBench.run_trial failed e { e is supervisor.Suspended(_) }
    }

    // The race gets the last attempt's outcome, so no other's time is in it, and nor is any wait.
    claim if result is :ok(reported) {
      last CommandBench.run_trial returned reported
    } else {
      any CommandBench.run_trial failed e { e is not supervisor.Suspended(_) }
        or wait_to_retry returned false
    }

    // Each failure uses up one retry, and a pause none. A failure only stands once they're used up.
    claim before CommandBench.run_trial {
      failures() <= old @setup.retries
        and wait_to_retry.calls.size == failures()
        and wait_to_retry never returned false
    }

    claim if result is :ok(:rejected(_, :failed(_))) { failures() == old @setup.retries + 1 }
    claim before wait_to_retry(time) { time.micros() == 1_000_000 * 2.power(failures() - 1) }

    // No retry makes up for a crash, a cutoff, too much memory or a wrong output.
    claim if result is :ok(:finished(_)) { has_at_worst_failed() }

    var retried = 0
    loop {
      invariant retried == failures() and has_at_worst_failed()

      outcome = @run_trial(candidate, scene, limit) catch e {
        return match e {
          supervisor.Interrupted(_) => :canceled
          io.Error(cause) => :broken("{cause}")
          supervisor.Suspended(_) => {
            if not tasks.is_canceled() {
              progress.say("  {candidate}: suspended on {scene}, so the trial starts again")
            }

            continue
          }
        }
      }

      // Settings that crash, go over the ceiling or fail the check can't win, so they get no retry.
      :rejected(_, :failed(reason)) = outcome else return :ok(outcome)
      if retried == @setup.retries { return :ok(outcome) }

      wait = 1s * 2.pow(retried)
      retried += 1
      progress.say("  {candidate}: retrying on {scene} in {wait.seconds()}s: {reason}")
      if not wait_to_retry(wait) { return :canceled }
    }
  }
}

// Returns false if a signal or the budget ended the wait.
fn wait_to_retry(time: Duration) -> Bool { tasks.sleep(time) is :woke }

fn CommandBench.run_trial(edit self, candidate: Candidate, scene: Str, limit: Duration) -> Outcome {
  // race.run proves that it asks for trials in this order.
  require candidate == @current or @workspace.references.has(scene)

  // A reference is never replaced, and only a finished trial of the current settings makes one.
  claim @setup == old @setup
    and @current == old @current
    and identical(@workspace.folder, old @workspace.folder)
  claim every other: Text {
    @workspace.references.get(other) == (old @workspace.references).get(other)
      or (other == scene
        and not (old @workspace.references).has(scene)
        and candidate == @current
        and succeeds
        and result is :finished(_))
  }

  claim if succeeds and result is :finished(_) { @workspace.references.has(scene) }

  // The output that's checked is this trial's alone, and it's checked as this scene's.
  claim before supervisor.run {
    any io.remove_tree(cleared, _) returned _ { identical(cleared, (old @workspace).out()) }
  }

  claim before CommandBench.output_problem(bench, checked) {
    checked == scene
      and identical(bench, old self)
      and (supervisor.run returned :succeeded(_) or supervisor.run returned :left_processes)
  }

  // The first job is the command for this candidate and scene, under the trial's limits.
  claim before CommandBench.job(_, tried, used, _) { tried == candidate and used == scene }
  claim before supervisor.run(job) {
    supervisor.run called
      or (job.time_limit == limit and job.memory_ceiling == old @setup.memory_ceiling)
  }

  // A trial only finishes if the command succeeded in that time, and its output passed the check.
  claim if succeeds {
    supervisor.run.calls.first()?.result is some(ending) and match ending {
      :succeeded(elapsed) => last CommandBench.output_problem returned found
        and if found is some(problem) {
          result == :rejected(scene, :wrong_output(problem))
        } else {
          result == :finished(elapsed)
        }
      :left_processes => last CommandBench.output_problem returned found
        and if found is some(problem) {
          result == :rejected(scene, :wrong_output(problem))
        } else {
          result is :rejected(_, :failed(_))
        }
      :out_of_time => result is :cut_off
      :over_memory(_) => result is :rejected(_, :over_memory(_))
      :failed(_) => result is :rejected(_, :failed(_))
      :crashed(_) => result is :rejected(_, :crashed(_))
    }
  }

  // A worse fault is never passed off as a failure, which could be retried.
  claim if succeeds and result is :finished(_) | :rejected(_, :failed(_)) { has_at_worst_failed() }
  claim if fails supervisor.Suspended(_) { has_at_worst_failed() }

  // Once it has been timed, no pause discards it.
  claim if fails supervisor.Suspended(_) { supervisor.run never returned _ }

  @workspace.clear_for_attempt()
  time = match @workspace.run_job(@job(candidate, scene, limit)) {
    :succeeded(elapsed) => elapsed
    :left_processes => {
      // A check writes over the log.
      reason = job_log.with_last_message(@workspace.log(), left_processes)
      if @output_problem(scene) is some(problem) { return :rejected(scene, :wrong_output(problem)) }
      return :rejected(scene, :failed(reason))
    }
    :out_of_time => return :cut_off
    :over_memory(bytes) => return :rejected(scene, :over_memory(bytes))
    :failed(detail) =>
      return :rejected(scene, :failed(job_log.with_last_message(@workspace.log(), detail)))
    :crashed(detail) =>
      return :rejected(scene, :crashed(job_log.with_last_message(@workspace.log(), detail)))
  }

  if @output_problem(scene) is some(problem) { return :rejected(scene, :wrong_output(problem)) }
  if not @workspace.references.has(scene) { @workspace.keep_as_reference(scene) }
  :finished(time)
}

fn CommandBench.job(self, candidate: Candidate, scene: Str, limit: Duration) -> supervisor.Job {
  var values = Map.of(candidate.choices, choice => (choice.name, choice.value))
  values["scene"] = scene
  values["out"] = @workspace.absolute(@workspace.out())
  supervisor.Job {
    words: template.fill(@setup.command, values),
    output: if template.mentions(@setup.command, "out") {
      none
    } else {
      "{@workspace.out()}/stdout"
    },
    log: @workspace.log(),
    time_limit: limit,
    memory_ceiling: @setup.memory_ceiling,
  }
}

fn CommandBench.output_problem(self, scene: Str) -> Text? {
  // Either check compares the output with the reference of its own scene.
  claim before outputs.difference(expected, actual) {
    identical(some(expected), @workspace.reference(scene)) and identical(actual, @workspace.out())
  }

  claim before CommandBench.run_check(bench, line, checked, expected) {
    identical(bench, self)
      and @setup.check == line
      and checked == scene
      and identical(expected, @workspace.reference(scene) else @workspace.out())
  }

  // No output passes without its check.
  claim if succeeds and result is none {
    if @setup.check is not none {
      last CommandBench.run_check returned none
    } else if @workspace.references.has(scene) {
      last outputs.difference returned none
    } else {
      last outputs.is_empty returned false
    }
  }

  // Nor does one that has a part outside its folder.
  claim if succeeds and result is none {
    any links.stray_link(searched) returned none { identical(searched, @workspace.out()) }
  }

  // And none is turned down unless a check found fault with it.
  claim if succeeds and result is not none {
    outputs.is_folder returned false
      or links.stray_link returned some(_)
      or CommandBench.run_check returned some(_)
      or outputs.difference returned some(_)
      or outputs.is_empty returned true
  }

  if not outputs.is_folder(@workspace.out()) { return "the output folder is gone" }
  links.make_links_relative(@workspace.out())
  if links.stray_link(@workspace.out()) is some(name) {
    return "{name} is a link that may leave the output folder"
  }

  reference = @workspace.reference(scene)

  // A scene's first output is its own reference, and the user's check may still find fault with it.
  if @setup.check is some(line) {
    return @run_check(line, scene, reference else @workspace.out())
  }

  if reference is some(expected) { return outputs.difference(expected, @workspace.out()) }
  if outputs.is_empty(@workspace.out()) { "there's no output to compare" } else { none }
}

fn CommandBench.run_check(self, line: Str, scene: Str, reference: Path) -> Text? {
  claim before supervisor.run(started) { started.words == ["sh", "-c", line] }
  claim if succeeds {
    last supervisor.run returned ending and (result is none) == (ending is :succeeded(_))
  }

  // Each run has the whole limit, and an output only passes one that ended within it.
  claim before supervisor.run(started) { started.time_limit == @setup.check_limit }
  claim if succeeds and result is none {
    last supervisor.run returned :succeeded(time) and time < @setup.check_limit
  }

  variables: List<exec.Variable> = [
    exec.Variable { name: "OUT", value: @workspace.absolute(@workspace.out()) },
    exec.Variable { name: "REFERENCE", value: @workspace.absolute(reference) },
    exec.Variable { name: "SCENE", value: scene },
  ]

  job = supervisor.Job {
    words: ["sh", "-c", line],
    output: none,
    log: @workspace.log(),
    variables,
    time_limit: @setup.check_limit,
  }

  loop {
    // The trial has been timed by now, so a pause only costs its check.
    ending = @workspace.run_job(job) catch supervisor.Suspended(_) { continue }
    return match ending {
      :succeeded(_) => none
      :left_processes => job_log.with_last_message(@workspace.log(), left_processes)
      :failed(detail) | :crashed(detail) => job_log.with_last_message(@workspace.log(), detail)
      :out_of_time => "timed out after {@setup.check_limit.seconds()}s"
      :over_memory(_) => panic("a check has no memory ceiling")
    }
  }
}
