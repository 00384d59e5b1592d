// One attempt at a trial, which runs the user's command and checks its output.
import io
import ./job_log { with_last_message }
import ./output_check
import ./setup { Setup }
import ./space { Candidate }
import ./supervisor { Ending, Job, left_processes_reason }
import ./template
import ./trial { Outcome }
import ./workspace { Workspace }

pub spec fn has_at_worst_failed() -> Bool {
  (every supervisor.run returned ending { ending is :succeeded(_) | :left_processes | :failed(_) })
    and every output_check.problem returned problem { problem is none }
}

pub fn run(
  setup: Setup,
  workspace: Workspace,
  candidate: Candidate,
  scene: Str,
  limit: Duration,
) -> Outcome {
  // The output that's checked is this attempt's alone, and it's checked as this scene's.
  claim before supervisor.run {
    any io.remove_tree(cleared, _) returned _ { identical(cleared, workspace.out()) }
  }

  claim before output_check.problem(used, place, checked) {
    checked == scene
      and used == setup
      and identical(place, workspace)
      and (supervisor.run returned :succeeded(_) or supervisor.run returned :left_processes)
  }

  // The first job is the command for this candidate and scene, under the trial's limits.
  claim before job_for(_, _, tried, used, _) { tried == candidate and used == scene }
  claim before supervisor.run(job) {
    supervisor.run called
      or (job.time_limit == limit and job.memory_ceiling == setup.memory_ceiling)
  }

  // It only finishes if the command succeeded in that time, and its output passed the check.
  claim if succeeds {
    supervisor.run.calls.first()?.result is some(ending) and match ending {
      :succeeded(elapsed) => last output_check.problem returned found
        and if found is some(problem) {
          result == :rejected(scene, :wrong_output(problem))
        } else {
          result == :finished(elapsed)
        }
      :left_processes => last output_check.problem returned found
        and if found is some(problem) {
          result == :rejected(scene, :wrong_output(problem))
        } else {
          result is :rejected(_, :failed(_))
        }
      :out_of_time => result is :cut_off
      :over_memory(_) => result is :rejected(_, :over_memory(_))
      :failed(_) => result is :rejected(_, :failed(_))
      :crashed(_) => result is :rejected(_, :crashed(_))
    }
  }

  // A worse fault is never passed off as a failure, which could be retried.
  claim if succeeds and result is :finished(_) | :rejected(_, :failed(_)) { has_at_worst_failed() }
  claim if fails supervisor.Suspended(_) { has_at_worst_failed() }

  // Once it has been timed, no pause discards it.
  claim if fails supervisor.Suspended(_) { supervisor.run never returned _ }

  workspace.clear_for_attempt()
  ending = workspace.run_job(job_for(setup, workspace, candidate, scene, limit))

  // This reads the log, so it has to come before a check writes over that.
  outcome = unchecked_outcome(ending, scene, workspace.log())
  if ending is not :succeeded(_) | :left_processes { return outcome }
  problem = output_check.problem(setup, workspace, scene) else return outcome
  :rejected(scene, :wrong_output(problem))
}

fn unchecked_outcome(ending: Ending, scene: Str, log: Path) -> Outcome {
  match ending {
    :succeeded(time) => :finished(time)
    :left_processes => :rejected(scene, :failed(with_last_message(log, left_processes_reason)))
    :out_of_time => :cut_off
    :over_memory(bytes) => :rejected(scene, :over_memory(bytes))
    :failed(detail) => :rejected(scene, :failed(with_last_message(log, detail)))
    :crashed(detail) => :rejected(scene, :crashed(with_last_message(log, detail)))
  }
}

fn job_for(
  setup: Setup,
  workspace: Workspace,
  candidate: Candidate,
  scene: Str,
  limit: Duration,
) -> Job {
  var values = Map.of(candidate.choices, choice => (choice.name, choice.value))
  values["scene"] = scene
  values["out"] = workspace.absolute(workspace.out())
  Job {
    words: template.fill(setup.command, values),
    output: if template.mentions(setup.command, "out") { none } else { "{workspace.out()}/stdout" },
    log: workspace.log(),
    time_limit: limit,
    memory_ceiling: setup.memory_ceiling,
  }
}
