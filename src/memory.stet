// Watches the resident memory of a running trial, through /proc. That needs no privileges, as a
// control group would, and doesn't count address space that's only reserved, as RLIMIT_AS would.
import io
import unix

pub type Watch { pub readonly ceiling: Int, was_over: Bool = false }

pub fn Watch.new(ceiling: Int) -> Watch { Watch { ceiling } }

// Takes one look, and returns how much memory the trial has used if that's over the ceiling.
pub fn Watch.look(edit self) -> Int? {
  claim @ceiling == old @ceiling
  claim if succeeds and result is some(bytes) { bytes > @ceiling }

  processes = trial_processes()
  var resident = 0
  for pid in processes {
    status = status_of(pid)
    peak = bytes_in(status, "VmHWM:")
    if peak > @ceiling { return peak }
    resident += bytes_in(status, "VmRSS:")
  }

  // That sum counts a shared page once for each process. The exact figure has the kernel walk their
  // page tables, which disturbs the timing, so it's only asked for when it could matter.
  used = if resident > @ceiling { processes.sum(pid => proportional_size(pid)) } else { resident }

  // While processes start and end, one look can count a page twice. So it takes two in a row.
  was_over = replace(edit @was_over, used > @ceiling)
  if was_over and used > @ceiling { used } else { none }
}

// This program's own child only tracks the trial's tree, and adopts its orphans. The trial is all
// that's below that.
fn trial_processes() -> List<Int> {
  own = Process.pid()

  // This fails on a kernel that doesn't list children, where a trial would seem to use nothing.
  _ = io.read("/proc/{own}/task/{own}/children")
  var found = Set<Int>(), parents = children_of(own)
  while parents.pop() is some(parent) {
    for child in children_of(parent) {
      if found.add(child) { parents.push(child) }
    }
  }

  found.keys()
}

fn threads_of(pid: Int) -> List<Text> {
  io.list_names("/proc/{pid}/task") catch e {
    if not is_gone(e) { fail e }
    []
  }
}

// Linux lists a child under the thread that started it.
fn children_of(pid: Int) -> List<Int> {
  var children = List<Int>()
  for thread in threads_of(pid) {
    listed = read_unless_gone("/proc/{pid}/task/{thread}/children")
    for word in listed.words() { children.push(word.to_int() else fail garbled()) }
  }

  children
}

// A process's memory, with each shared page divided among those that share it. A process can hide
// that figure, and then its pages count in full.
fn proportional_size(pid: Int) -> Int {
  rollup = memory_report(pid, "smaps_rollup", "Pss:") catch io.Error { reason: :denied, .. } {
    return bytes_in(status_of(pid), "VmRSS:")
  }

  bytes_in(rollup, "Pss:")
}

fn status_of(pid: Int) -> List<u8> { memory_report(pid, "status", "VmRSS:") }

// Once a process's main thread has exited, only its other threads' reports have its memory.
fn memory_report(pid: Int, name: Str, label: Str) -> List<u8> {
  own = read_unless_gone("/proc/{pid}/{name}")
  if own.contains(label) { return own }
  for thread in threads_of(pid) {
    report = read_unless_gone("/proc/{pid}/task/{thread}/{name}")
    if report.contains(label) { return report }
  }

  own
}

// A process can end at any moment, and then it has no memory and no children.
fn read_unless_gone(path: Path) -> List<u8> {
  io.read(path) catch e {
    if not is_gone(e) { fail e }
    []
  }
}

// Linux says ESRCH of a process that has exited and is still listed.
fn is_gone(failure: io.Error) -> Bool {
  failure.reason is :missing or FileInfo.take_cause(failure.reason)?.name() == "ESRCH"
}

// Linux gives a process at most 2^56 bytes of address space.
type Kibibytes = Int where 0 <= it <= 1 << 46

// A report that makes no sense ends the race, like one that can't be read.
fn garbled() -> io.Error { io.error("/proc", :invalid) }

// Reads a line such as "VmRSS:  1708 kB". A process that's exiting has no such lines.
fn bytes_in(report: [u8], label: Str) -> Int {
  for line in report.split('\n') {
    amount = line.strip_prefix(label) else continue
    number = amount.words().first()?.to_int() else fail garbled()
    return (Kibibytes.of(number) else fail garbled()) * 1024
  }

  0
}
