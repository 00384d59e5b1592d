import exec { FakeExec, FakeStreams, Script, Scripts }
import io
import sim
import sockets { FakeSignals }
import system { FakeDisk }
import unix { FakeProcess }
import ./fake_proc { kib, list_children, list_trial, set_machine, set_memory, set_state, tracker }

with Exec, Scripts = FakeExec.new(),
  Process = FakeProcess.new(),
  Signals = FakeSignals.new(),
  Net = FakeStreams.new(),
  Fs, Disk, FileInfo, FileControl = FakeDisk.new()

fn render(time_limit: Duration) -> Job {
  Job { words: ["render"], output: "output", log: "log", time_limit }
}

test "a command that succeeds is timed" {
  sim.set_max_delay(0ms)
  Exec.register("render", Script { steps: [:sleep(1234ms)] })
  expect run(render(each(2s, forever))) == :succeeded(1234ms)
  expect Exec.signals == []
}

test "a command that runs out of time is stopped, even if it ignores SIGTERM" {
  sim.set_max_delay(0ms)
  Exec.register("render", Script { steps: [:sleep(1h)], ignores_signals: true })
  started = Clock.monotonic()
  expect run(render(5s)) == :out_of_time
  expect Clock.monotonic() - started == 6s
  expect Exec.signals.has(:term) and Exec.signals.has(:kill)
}

test "a command that fails or can't start has no timing" {
  Exec.register("render", Script { code: 3 })
  expect run(render(5s)) == :failed("exit code 3")
  Exec.register("render", Script { runnable: false })
  expect run(render(5s)) == :failed("render isn't a program")
}

test "an interruption stops the command, and isn't taken for a cutoff" {
  Exec.register("render", Script { steps: [:sleep(1h)] })
  expect tasks.limit_waits(1s, () => run(render(5s))) fails Interrupted {}
  expect Exec.signals.has(:term)
}

test "nothing is started once the run's time is up" {
  Exec.register("render", Script {})
  expect tasks.limit_waits(0s, () => run(render(5s))) fails Interrupted {}
  expect Exec.calls == []
}

test "a peak that no look saw is caught at the exit" {
  Exec.register("render", Script { resource_usage: (0, 0, 1000) })
  expect run(Job { ..render(5s), memory_ceiling: 999 }) == :over_memory(1000)
  expect run(Job { ..render(5s), memory_ceiling: 1000 }) is :succeeded(_)
}

test "a command that exits with 0 just as its time runs out has no timing" {
  sim.set_max_delay(0ms)
  Exec.register("render", Script { steps: [:sleep(5s)] })
  expect run(render(5s)) == :out_of_time
  expect run(render(5001ms)) == :succeeded(5s)
}

test "a command that exits with 0 after it was told to stop has no timing" {
  sim.set_max_delay(0ms)
  Exec.register("render", Script { steps: [:sleep(5.5s)], ignores_signals: true })
  expect run(render(5s)) == :out_of_time
  expect Exec.wait returned :exited(0)
}

test "a command that's killed or leaves processes behind has no timing" {
  Exec.register("render", Script {})
  Exec.killed_leftovers.answer_next(true)
  expect run(render(5s)) == :left_processes
  Exec.wait.answer_next(:killed(11))
  expect run(render(5s)) == :crashed("killed by signal 11")
}

test "an exit code is a crash if it's how a shell or a wrapper reports a signal" {
  var of_signals = Set<Int>()
  for signal in 1..=31 { of_signals.extend([128 + signal, 256 - signal]) }
  for code in 1..=255 {
    Exec.register("render", Script { code })
    reason = "exit code {code}"
    if of_signals.has(code) and code != 255 {
      expect run(render(5s)) == :crashed(reason)
    } else {
      expect run(render(5s)) == :failed(reason)
    }
  }
}

test "a command that's seen over the ceiling is killed at once" {
  sim.set_max_delay(0ms)
  Exec.register("render", Script { steps: [:sleep(0.5s)], ignores_signals: true })
  list_trial("10")
  set_memory(10, resident: 101)
  started = Clock.monotonic()
  expect run(Job { ..render(5s), memory_ceiling: 100 * kib }) == :over_memory(101 * kib)
  expect Clock.monotonic() == started and Exec.signals.has(:kill)
  expect run(Job { ..render(5s), memory_ceiling: 101 * kib }) == :succeeded(0.5s)
}

test "a command whose memory can't be watched is stopped, and has no timing" {
  Exec.register("render", Script { steps: [:sleep(1s)] })
  expect run(Job { ..render(5s), memory_ceiling: 100 * kib }) fails io.Error {
    reason: :missing,
    ..,
  }

  expect Exec.signals.has(:term)
}

test "a command is stopped as soon as the tuner goes on after a pause" {
  sim.set_max_delay(0ms)
  Exec.register("render", Script { steps: [:sleep(1h)], ignores_signals: true })
  started = Clock.monotonic()
  Signals.after(2s, :cont)
  expect run(render(each(5s, forever))) fails Suspended {}
  expect Clock.monotonic() - started == 3s
  expect Exec.signals.has(:term) and Exec.signals.has(:kill)
}

test "no ending stands after a pause, even one that's seen without a wait" {
  Exec.register("render", each(Script {}, Script { code: 3 }, Script { runnable: false }))
  list_trial("10")
  set_memory(10, resident: each(1, 101))
  Signals.scheduled.push(:cont)
  job = Job {
    ..render(each(0s, 5s)),
    words: [each("render", "missing")],
    memory_ceiling: 100 * kib,
  }

  expect run(job) fails Suspended {}
}

// Linux takes about 40 ms to work out the share of a process that has 4 GiB.
data SlowShares {}

SlowShares is Fs {
  fn read(self, at: system.At, max_bytes: Int) -> Fs.read {
    answer = Fs.read(at, max_bytes)
    if is_share(answer) { _ = tasks.sleep(40ms) }
    answer
  }

  forward begin,
    write,
    list,
    list_with_stat,
    stat_path,
    prefetch,
    mkdir,
    mkdir_above,
    rename,
    remove
}

fn is_share(answer: Fs.read) -> Bool { answer is :ok(report) and report.contains("Pss:") }

const gib = 1 << 20  // In KiB, as the fake /proc's sizes are.

// Workers that share a scene of 4 GiB. Each has its own `tiles`, and a part of the scene that it
// has `copied` by writing to it. `outside` is what other programs hold.
data Farm { workers: Int = 16, tiles: Int = gib / 16, copied: Int = 0, outside: Int = 8 * gib }

// The oldest workers are the ones that are left out.
fn Farm.show(self) {
  own = @tiles + @copied
  var pids = ""
  for pid in 80..100 {
    if pid < 100 - @workers {
      set_memory(pid, resident: 0)
    } else {
      set_memory(pid, resident: 4 * gib + @tiles, share: 4 * gib / @workers + own)
      pids.add("{pid} ")
    }
  }

  list_children(tracker, tracker, pids)
  set_machine(anonymous: @outside + 4 * gib + @workers * own)
}

fn run_farm(time: Duration, ceiling: Int, changes: concurrent fn() fails io.Error) -> Ending {
  sim.set_max_delay(0ms)
  Exec.register("render", Script { steps: [:sleep(time)] })
  list_trial("")
  Farm {}.show()
  job = Job { ..render(forever), memory_ceiling: ceiling * kib }
  tasks.all(() => with Fs = SlowShares {} { run(job) }, changes).0
}

table Growth       | farm: Farm {
  new_tiles        | Farm { tiles: gib / 4 }
  new_workers      | Farm { workers: 18, tiles: gib / 8 }
  copied_scene     | Farm { copied: gib / 8 }
  as_others_shrink | Farm { tiles: gib / 4, outside: 0 }
}

type Tenths = Int where 0 <= it <= 40

test "three seconds over the ceiling are seen, whenever they come" (start: Tenths, growth: Growth) {
  ending = run_farm(8s, ceiling: 6 * gib, () => {
    _ = tasks.sleep(100ms * start)
    growth.farm.show()
    _ = tasks.sleep(3s)
    Farm {}.show()
  })

  expect ending is :over_memory(_)
}

type Gap = Int where 0 <= it <= 200

test "a trial that only shrinks stays under the ceiling" (start: Gap, gap: Gap) {
  ending = run_farm(4s, ceiling: 5 * gib, () => {
    _ = tasks.sleep(3ms * start)
    for workers in reverse 1..16 {
      Farm { workers }.show()
      _ = tasks.sleep(1ms * gap)
    }
  })

  expect ending is :succeeded(_)
}

test "a trial that holds steady is seldom disturbed" {
  expect run_farm(4s, ceiling: 6 * gib, () => {}) == :succeeded(4s)
  expect Fs.read.calls.count(call => call.result is some(answer) and is_share(answer)) == 16
}

test "an error within the limit stands, whatever it leaves" {
  sim.set_max_delay(0ms)
  (exit, linger) = (each(0s, 1.5s, 1999ms, 2001ms, 3s), each(0s, 2ms, 1s))
  (code, verdict) = each((75, Ending.failed("exit code 75")), (139, :crashed("exit code 139")))

  // As for a real tree, the fake only ends with its last helper.
  Exec.register("render", Script { code, steps: [:sleep(exit + linger)] })
  Exec.pid.answer_next(10)
  set_state(10, "S")
  (ending, _) = tasks.all(
    () => run(render(2s)),
    () => {
      _ = tasks.sleep(exit)
      set_state(10, "Z", status: code << 8)
    },
  )

  expect ending == if exit < 2s { verdict } else { :out_of_time }
}

test "a helper that outlasts the limit is cut off after a clean exit, and hides no peak" {
  (code, expected) = each((0, Ending.out_of_time), (75, :over_memory(101 * kib)))
  Exec.register("render", Script { code, steps: [:sleep(1s)], resource_usage: (0, 0, 101 * kib) })
  Exec.pid.answer_next(10)
  list_trial("10")
  set_state(10, "Z", status: code << 8)
  expect run(Job { ..render(0.5s), memory_ceiling: 100 * kib }) == expected
  expect Exec.signals.has(:term) == (code == 0)
}

test "a command that's stopped, or has only lost its main thread, is still cut off" {
  Exec.register("render", Script { code: 75, steps: [:sleep(1h)] })
  Exec.pid.answer_next(10)
  (state, threads) = each(("T", 1), ("Z", 2))
  set_state(10, state, status: 19, threads)
  expect run(render(2s)) == :out_of_time
}
