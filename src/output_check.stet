// The output check, which is byte for byte unless the user gave a shell line for it.
import exec
import ./job_log
import ./links
import ./outputs
import ./setup { Setup }
import ./supervisor
import ./workspace { Workspace }

// Describes what's wrong with the workspace's latest output, if anything is.
pub fn problem(setup: Setup, workspace: Workspace, scene: Str) -> Text? {
  // Either check compares the output with the reference of its own scene.
  claim before outputs.difference(expected, actual) {
    identical(some(expected), workspace.reference(scene)) and identical(actual, workspace.out())
  }

  claim before run_line(line, limit, place, checked, expected) {
    identical(place, workspace)
      and limit == setup.check_limit
      and setup.check == line
      and checked == scene
      and identical(expected, workspace.reference(scene) else workspace.out())
  }

  // No output passes without its check.
  claim if succeeds and result is none {
    if setup.check is not none {
      last run_line returned none
    } else if workspace.references.has(scene) {
      last outputs.difference returned none
    } else {
      last outputs.is_empty returned false
    }
  }

  // Nor does one that has a part outside its folder.
  claim if succeeds and result is none {
    any links.stray_link(searched) returned none { identical(searched, workspace.out()) }
  }

  // And none is turned down unless a check found fault with it.
  claim if succeeds and result is not none {
    outputs.is_folder returned false
      or links.stray_link returned some(_)
      or run_line returned some(_)
      or outputs.difference returned some(_)
      or outputs.is_empty returned true
  }

  if not outputs.is_folder(workspace.out()) { return "the output folder is gone" }
  links.make_links_relative(workspace.out())
  if links.stray_link(workspace.out()) is some(name) {
    return "{name} is a link that may leave the output folder"
  }

  reference = workspace.reference(scene)

  // A scene's first output is its own reference, and the user's check may still find fault with it.
  if setup.check is some(line) {
    return run_line(line, setup.check_limit, workspace, scene, reference else workspace.out())
  }

  if reference is some(expected) { return outputs.difference(expected, workspace.out()) }
  if outputs.is_empty(workspace.out()) { "there's no output to compare" } else { none }
}

fn run_line(
  line: Str,
  limit: Duration,
  workspace: Workspace,
  scene: Str,
  reference: Path,
) -> Text? {
  claim before supervisor.run(started) { started.words == ["sh", "-c", line] }
  claim if succeeds {
    last supervisor.run returned ending and (result is none) == (ending is :succeeded(_))
  }

  // Each run has the whole limit, and an output only passes one that ended within it.
  claim before supervisor.run(started) { started.time_limit == limit }
  claim if succeeds and result is none {
    last supervisor.run returned :succeeded(time) and time < limit
  }

  variables: List<exec.Variable> = [
    exec.Variable { name: "OUT", value: workspace.absolute(workspace.out()) },
    exec.Variable { name: "REFERENCE", value: workspace.absolute(reference) },
    exec.Variable { name: "SCENE", value: scene },
  ]

  job = supervisor.Job {
    words: ["sh", "-c", line],
    output: none,
    log: workspace.log(),
    variables,
    time_limit: limit,
  }

  loop {
    // The trial has been timed by now, so a pause only costs its check.
    ending = workspace.run_job(job) catch supervisor.Suspended(_) { continue }
    return match ending {
      :succeeded(_) => none
      :left_processes => job_log.with_last_message(job.log, supervisor.left_processes_reason)
      :failed(detail) | :crashed(detail) => job_log.with_last_message(job.log, detail)
      :out_of_time => "timed out after {limit.seconds()}s"
      :over_memory(_) => panic("a check has no memory ceiling")
    }
  }
}
