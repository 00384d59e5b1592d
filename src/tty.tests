import system { FakeDisk }
import unix { FakeProcess }
import ./fake_proc { list_trial, set_state, set_thread }

with Fs, Disk, FileInfo, FileControl = FakeDisk.new(), Process = FakeProcess.new()

const own_terminal = 34816

// Looks at a command in this state, whose helper is process 11.
fn three_looks(state: Str = "S") -> List<Bool> {
  list_trial("10 11")
  set_state(Process.pid(), "R", terminal: own_terminal)
  set_state(10, state, terminal: own_terminal)
  var watch = Watch()
  [1s, 2s, 3s].map(used => watch.is_stuck(10, used))
}

test "only a stop by the terminal counts, and one that's unexplained has to last" {
  (signal, expected) = each(
    (sigttin, [true, true, true]),
    (sigttou, [true, true, true]),
    (19, [false, false, false]),
    (0, [false, false, true]),
  )

  set_thread(11, thread: 12, "State:\tT (stopped)\n", "")
  set_state(11, each("T", "Z"), status: signal, threads: 2, terminal: own_terminal)
  expect three_looks() == expected
}

test "a terminal of the command's own is its own business" {
  set_state(11, "T", status: sigttin, terminal: own_terminal + 1)
  expect not three_looks().has(true)
}

test "a stuck helper doesn't turn a crash or a wrong output into a failure" {
  set_state(11, "T", status: sigttin, terminal: own_terminal)
  expect not three_looks(state: "Z").has(true)
}
