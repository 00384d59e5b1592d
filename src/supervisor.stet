// Runs one command against the clock, and leaves none of its processes behind.
import exec
import tasks

pub type Ending = succeeded(Duration) | out_of_time | failed(Text)

// `log` gets the command's standard error, and its standard output too if there's no `output` file.
pub data Job {
  words: List<Text>,
  output: Path?,
  log: Path,
  variables: List<exec.Variable> = [],
  time_limit: Duration = forever,
}

pub data Interrupted {}

// How long a command has between SIGTERM and SIGKILL, and its helpers have to follow it out.
const grace = 1s

pub fn run(job: Job) -> Ending {
  // In a tree, even the processes that detach themselves are tracked, and end with the command.
  options = exec.Start {
    output: :file(job.output else job.log, :truncate),
    error: if job.output is none { :same_as_output } else { :file(job.log, :truncate) },
    env: job.variables,
    group: :tree(grace),
  }

  started = Clock.monotonic()
  child = match exec.start(exec.any_program(job.words[0], job.words[1..]), options) {
    :started(running) => running
    :failed(:canceled) => fail Interrupted {}
    :failed(cause) => return :failed("couldn't start {job.words[0]}: {cause}")
    :not_runnable => return :failed("{job.words[0]} isn't a program")
  }

  ending = watch(child, started, job) catch e {
    stop(child)
    fail e
  }

  stop(child)
  ending
}

// Returns as soon as the ending is known, which may be while the command is still running.
fn watch(child: exec.Child, started: MonotonicTime, job: Job) -> Ending {
  loop {
    if tasks.is_canceled() { fail Interrupted {} }

    // The clock is read second, so a timing is never shorter than the run.
    has_ended = Exec.has_ended(child)
    used = Clock.monotonic() - started
    if used >= job.time_limit { return :out_of_time }
    if has_ended { return judge_exit(child, used) }

    _ = tasks.limit_waits(job.time_limit - used, () => Exec.wait_without_reaping(child))
  }
}

fn judge_exit(child: exec.Child, used: Duration) -> Ending {
  had_leftovers = Exec.killed_leftovers(child)
  match exec.wait_for_end(child) {
    // What was left running may have been part of the work.
    :exited(0) if had_leftovers => :failed("left processes running")
    :exited(0) => :succeeded(used)
    :exited(code) => :failed("exit code {code}")
    :killed(signal) => :failed("killed by signal {signal}")
    :timed_out => fail Interrupted {}
    :gone => panic("nothing else waits for the child")
  }
}

fn stop(child: exec.Child) {
  if Exec.has_ended(child) { return }

  // A large process can take a while to die, and it mustn't overlap the next trial.
  if exec.stop(child, :term, grace) is :timed_out { _ = exec.wait_for_end(child) }
}
