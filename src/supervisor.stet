// Runs one command against the clock and a memory ceiling, and leaves none of its processes behind.
import exec
import sockets { SignalQueue }
import tasks
import ./memory
import ./proc
import ./tty

pub type Ending =
  | succeeded(Duration)
  | left_processes  // It exited with 0 in time, but what it left had to be killed.
  | out_of_time
  | over_memory(bytes: Int)
  | failed(Text)
  | crashed(Text)

pub const left_processes_reason = "left processes running"

// `log` gets the command's standard error, and its standard output too if there's no `output` file.
pub data Job {
  words: List<Text>,
  output: Path?,
  log: Path,
  variables: List<exec.Variable> = [],
  time_limit: Duration = forever,
  memory_ceiling: Int? = none,
}

pub data Interrupted {}

// The tuner was suspended while it timed the job, so neither the time nor the ending can be
// trusted.
pub data Suspended {}

// How long a command has between SIGTERM and SIGKILL, and its helpers have to follow it out.
const grace = 1s

pub fn run(job: Job) -> Ending {
  claim before Signals.open_queue(queued) { queued == [:cont] }
  claim before supervise(supervised, _) { identical(supervised, job) and supervise never called }
  claim if succeeds { supervise returned result }
  claim if succeeds and result is :succeeded(time) { time < job.time_limit }

  // SIGSTOP can't be caught, so a pause is known by the SIGCONT that ends it. Each job has a queue
  // of its own, which leaves out any pause before it.
  sockets.receive_signals([:cont], resumes => supervise(job, resumes))
}

fn supervise(job: Job, resumes: SignalQueue) -> Ending {
  // The command is started once, and is watched under the job's own limits from before its start.
  claim before exec.start { Clock.monotonic.calls.size == 1 and exec.start never called }
  claim before watch(child, started, watched) {
    exec.start returned :started(child)
      and Clock.monotonic.calls.first()?.result == started
      and watched.time_limit == job.time_limit
      and watched.memory_ceiling == job.memory_ceiling
      and watch never called
      and Exec.signal never called
  }

  // What was seen then is what's reported, even if the command exits with 0 when it's stopped.
  claim if succeeds {
    watch returned result or (result is :failed(_) and exec.start never returned :started(_))
  }

  // Nothing is reported unless, after the clock was last read, there was still no sign of a pause.
  claim if succeeds {
    SignalQueue.next never returned some(_)
      and after Clock.monotonic returned _ { SignalQueue.next returned none }
  }

  claim if fails Suspended(_) { SignalQueue.next returned some(_) }

  // However the watch ends, the command's whole tree has then ended or been sent SIGKILL.
  claim before exec.start(_, how) { how.group is :tree(_) }
  claim after exec.start returned :started(child) {
    Exec.has_ended(child) returned true or exec.stop(child) called
  }

  claim after exec.stop(child, _, _) returned :timed_out { exec.wait_for_end(child) called }

  // In a tree, even the processes that detach themselves are tracked, and end with the command.
  options = exec.Start {
    output: :file(job.output else job.log, :truncate),
    error: if job.output is none { :same_as_output } else { :file(job.log, :truncate) },
    env: job.variables,
    group: :tree(grace),
  }

  if tasks.is_canceled() { fail Interrupted {} }
  started = Clock.monotonic()
  child = match exec.start(exec.any_program(job.words[0], job.words[1..]), options) {
    :started(running) => running
    :failed(:canceled) => fail Interrupted {}
    :failed(cause) => return confirm(:failed("couldn't start {job.words[0]}: {cause}"), resumes)
    :not_runnable => return confirm(:failed("{job.words[0]} isn't a program"), resumes)
  }

  ending = confirm(watch(child, started, job, resumes), resumes) catch e {
    stop(child, grace)
    fail e
  }

  // One that's over the ceiling would only grow further while it was given time.
  stop(child, if ending is :over_memory(_) { 0s } else { grace })
  ending
}

// An ending only stands if there was no pause before it was seen.
fn confirm(take ending: Ending, resumes: SignalQueue) -> Ending {
  if resumes.next(wait: 0s) is not none { fail Suspended {} }
  if tasks.is_canceled() { fail Interrupted {} }  // The queue then says nothing either way.
  ending
}

spec fn has_exited_cleanly() -> Bool {
  last exec.wait_for_end returned :exited(0) and last Exec.killed_leftovers returned false
}

spec fn has_crashed() -> Bool {
  last exec.wait_for_end returned status
    and (status is :killed(_)
      or (status is :exited(code) and (0 < code - 128 < 32 or 1 < 256 - code < 32)))
}

spec fn was_seen_to_exit() -> Bool {
  has_exited_with_error returned true or Exec.has_ended returned true
}

spec fn was_seen_over(ceiling: Int) -> Bool {
  memory.Watch.look returned some(_)
    or any Exec.resource_usage returned :ok(_, _, some(peak)) { peak > ceiling }
}

// Returns as soon as the ending is known, which may be while the command is still running.
fn watch(child: exec.Child, started: MonotonicTime, job: Job, resumes: SignalQueue) -> Ending {
  // A command only succeeds if it exited with 0 by itself, in time, and was never seen over the
  // ceiling. It's only turned down for breaking one of those rules, and an error is never a cutoff.
  claim Exec.signal never called
  claim if succeeds {
    last Clock.monotonic returned now and match result {
      :succeeded(time) => has_exited_cleanly()
        and time == now - started
        and time < job.time_limit
        and if job.memory_ceiling is some(ceiling) { not was_seen_over(ceiling) }
      :left_processes =>
        last exec.wait_for_end returned :exited(0) and last Exec.killed_leftovers returned true
      :out_of_time => (any Clock.monotonic returned seen { seen - started >= job.time_limit })
        and (exec.wait_for_end returned :exited(0)
          or (last has_exited_with_error returned false and last Exec.has_ended returned false))
      :over_memory(bytes) =>
        job.memory_ceiling is some(ceiling) and was_seen_over(ceiling) and bytes > ceiling
      :failed(_) => tty.Watch.is_stuck returned true
        or (last exec.wait_for_end returned :exited(code) and code != 0 and not has_crashed())
      :crashed(_) => has_crashed()
    }
  }

  // One that's seen to be stuck at the terminal isn't waited for.
  claim before wait_up_to { tty.Watch.is_stuck never returned true }

  // Its time runs until after it was seen to end.
  claim before exec.wait_for_end {
    last Exec.has_ended returned true
      and after Exec.has_ended returned true { Clock.monotonic called }
  }

  // No wait is allowed more than the time that's left, until the command has exited.
  claim before wait_up_to(_, allowed, _) {
    was_seen_to_exit()
      or (last Clock.monotonic returned now and allowed <= job.time_limit - (now - started))
  }

  // Under a ceiling, it's looked at before each wait, no wait is over half a second, and its peak
  // is read while that's on record.
  claim before memory.Watch.look(watcher) { job.memory_ceiling == watcher.ceiling }
  claim before Exec.wait_without_reaping {
    job.memory_ceiling is none
      or memory.Watch.look.calls.size > Exec.wait_without_reaping.calls.size
  }

  claim before wait_up_to(_, allowed, _) { job.memory_ceiling is none or allowed <= 500ms }
  claim before Exec.resource_usage { last Exec.has_ended returned true }
  claim before exec.wait_for_end { job.memory_ceiling is none or Exec.resource_usage called }

  // Leftovers, too, are only on record between its end and the wait for its exit status.
  claim before Exec.killed_leftovers {
    last Exec.has_ended returned true and exec.wait_for_end never called
  }

  var lookout = Lookout(Exec.pid(child), job)
  loop {
    invariant not lookout.is_limit_lifted or was_seen_to_exit()
    invariant job.memory_ceiling is none
      or memory.Watch.look.calls.size >= Exec.wait_without_reaping.calls.size

    if tasks.is_canceled() { fail Interrupted {} }

    // The clock is read second, so a timing is never shorter than the run.
    has_whole_tree_ended = Exec.has_ended(child)
    used = Clock.monotonic() - started
    if has_whole_tree_ended { return judge_exit(child, used, job) }

    if lookout.is_stuck(used) { return :failed("stuck at the terminal") }
    if lookout.is_out_of_time(child, used) { return :out_of_time }
    if lookout.excess_memory(used) is some(bytes) { return :over_memory(bytes) }

    time_left = lookout.time_left(Clock.monotonic() - started)
    wait_up_to(child, min(lookout.due() - used, time_left), resumes)
  }
}

// Looks for reasons to end a job that's still running. Its times, such as `used`, are all measured
// from the job's start.
type Lookout {
  command_pid: Int,
  time_limit: Duration,
  is_limit_lifted: Bool = false,
  terminal_watch: tty.Watch,
  memory_watch: memory.Watch?,
}

fn Lookout.new(command_pid: Int, job: Job) -> Lookout {
  Lookout {
    command_pid,
    time_limit: job.time_limit,
    terminal_watch: tty.Watch(),
    memory_watch: job.memory_ceiling.map(ceiling => memory.Watch(ceiling)),
  }
}

// There's a look at the time limit too, so that a job that's stuck isn't taken for a slow one.
fn Lookout.is_stuck(edit self, used: Duration) -> Bool {
  used >= min(@terminal_watch.due, @time_limit) and @terminal_watch.is_stuck(@command_pid, used)
}

// An error stands, and what the command left is gone within the grace period. So the limit is
// lifted if it has exited with one, or if its whole tree has just ended and is yet to be judged.
fn Lookout.is_out_of_time(edit self, child: exec.Child, used: Duration) -> Bool {
  if used < @time_limit or @is_limit_lifted { return false }
  if not has_exited_with_error(@command_pid) and not Exec.has_ended(child) { return true }
  @is_limit_lifted = true
  false
}

fn Lookout.time_left(self, used: Duration) -> Duration {
  if @is_limit_lifted { forever } else { @time_limit - used }
}

fn Lookout.excess_memory(edit self, used: Duration) -> Int? {
  edit watcher = @memory_watch else return none
  watcher.look(used)
}

// When to look next.
fn Lookout.due(self) -> Duration { min(@terminal_watch.due, @memory_watch?.due else forever) }

// The command's own process stays listed, as a zombie, until the rest of its tree has ended.
fn has_exited_with_error(pid: Int) -> Bool {
  proc.stat_of(pid) is some(stat) and stat.state is :exited and stat.status != 0
}

fn wait_up_to(child: exec.Child, timeout: Duration, resumes: SignalQueue) {
  (_, signal) = tasks.limit_waits(timeout, () => {
    tasks.race(() => Exec.wait_without_reaping(child), () => resumes.next())
  })

  if signal is not none { fail Suspended {} }
}

fn judge_exit(child: exec.Child, used: Duration, job: Job) -> Ending {
  // The kernel's record of the peak catches a spike that came after the last look.
  if job.memory_ceiling is some(ceiling) and Exec.resource_usage(child) is :ok(_, _, some(peak)) {
    if peak > ceiling { return :over_memory(peak) }
  }

  had_leftovers = Exec.killed_leftovers(child)
  match exec.wait_for_end(child) {
    :exited(0) if used >= job.time_limit => :out_of_time
    // What was left running may have been part of the work.
    :exited(0) if had_leftovers => :left_processes
    :exited(0) => :succeeded(used)
    // A shell script adds 128 to the signal that killed its command, and other wrappers negate it.
    // But -1, or 255, is a common way to report any error.
    :exited(code) if code is 129..=159 | 225..=254 => :crashed("exit code {code}")
    :exited(code) => :failed("exit code {code}")
    :killed(signal) => :crashed("killed by signal {signal}")
    :timed_out => fail Interrupted {}
    :gone => panic("nothing else waits for the child")
  }
}

fn stop(child: exec.Child, notice: Duration) {
  if Exec.has_ended(child) { return }

  // A large process can take a while to die, and it mustn't overlap the next trial.
  if exec.stop(child, :term, notice) is :timed_out { _ = exec.wait_for_end(child) }
}
