// Watches the resident memory of a running trial, through /proc. That needs no privileges, as a
// control group would, and doesn't count address space that's only reserved, as RLIMIT_AS would.
import io
import unix
import ./proc { Processes, bytes_in, memory_report, read_unless_gone, trial_processes }
import ./shmem

// `rest` is how long to wait before the next look.
pub type Watch {
  pub readonly ceiling: Int,
  pub readonly rest: Duration = 0s,
  latest: Count? = none,
  least_shmem: Int = Int.max_value(),  // The least shared memory that the machine has had.
}

// A trial's memory with shared pages counted once. For that the kernel walks each process's page
// tables, which is slow and disturbs the timing. So a count is kept until it's `due`, unless the
// figures that are quick to read say that the trial may have outgrown the ceiling.
data Count { total: Int, bound: Int, anonymous: Int, due: MonotonicTime }

pub fn Watch.new(ceiling: Int) -> Watch { Watch { ceiling } }

// Takes one look, and returns how much memory the trial has used if that's over the ceiling.
pub fn Watch.look(edit self) -> Int? {
  claim @ceiling == old @ceiling
  claim if succeeds and result is some(bytes) { bytes > @ceiling }

  began = Clock.monotonic()
  processes = trial_processes()
  (resident, peak) = resident_and_peak(processes)
  @rest = rest_after(began, longest: 500ms)
  if peak > @ceiling { return peak }

  machine = io.read("/proc/meminfo")
  (anonymous, all_shmem) = (bytes_in(machine, "AnonPages:"), bytes_in(machine, "Shmem:"))
  @least_shmem = min(@least_shmem, all_shmem)
  new_shmem = all_shmem - @least_shmem

  // This has a shared page once for each process, so no count could be higher.
  bound = resident + new_shmem
  if bound <= @ceiling {
    @latest = none
    return none
  }

  if edit @latest is some(count) {
    count.anonymous = min(count.anonymous, anonymous)
    if began < count.due and count.estimate(bound, anonymous) <= @ceiling { return none }
  }

  was_over = @latest is some(count) and count.total > @ceiling
  total = exact_total(processes, new_shmem)
  (after, _) = resident_and_peak(trial_processes())
  (least, most) = (min(resident, after) + new_shmem, max(resident, after) + new_shmem)
  due = Clock.monotonic() + rest_after(began, longest: 5s)
  @latest = Count { total, bound: least, anonymous, due }

  // While processes start and end, a count can have a page twice. So it takes two in a row, and the
  // second is scaled down by as much as the trial changed meanwhile.
  used = total.mul_div(least, most, :floor) else panic("a trial that's counted has some memory")
  if was_over and used > @ceiling { used } else { none }
}

// Writing to a shared page copies it. That adds to the machine's anonymous memory, but to no
// process's resident size.
fn Count.estimate(self, bound: Int, anonymous: Int) -> Int {
  @total + max(bound - @bound, anonymous - @anonymous)
}

// Slow work is done less often, to leave the machine to the trial.
fn rest_after(began: MonotonicTime, longest: Duration) -> Duration {
  min(max(20ms, (Clock.monotonic() - began) * 20), longest)
}

// The sum of the processes' resident sizes, and the most that any one of them has had.
fn resident_and_peak(processes: Processes) -> (Int, Int) {
  var resident = 0, peak = 0
  for pid, _ in processes {
    status = status_of(pid)
    resident += bytes_in(status, "VmRSS:")
    peak = max(peak, bytes_in(status, "VmHWM:"))
  }

  (resident, peak)
}

// Without privileges, Linux doesn't say whose shared memory is whose. So what the machine has
// gained is taken to be the trial's, up to the size that the trial has mapped.
fn exact_total(processes: Processes, new_shmem: Int) -> Int {
  var total = 0, counted_shmem = 0
  for pid, starter in processes {
    if starter is some(thread) and borrows_memory(pid, thread) { continue }
    (size, of_shmem) = proportional_size(pid)
    total += size
    counted_shmem += of_shmem
  }

  if new_shmem <= counted_shmem { return total }
  own_shmem = min(new_shmem, shmem.mapped_size(processes.keys()) else new_shmem)
  total + max(own_shmem - counted_shmem, 0)
}

// A child of vfork or posix_spawn runs in its parent's memory until it starts its program, and
// /proc reports all of that for both. Nothing there marks such a child, but the thread that started
// it waits in state D, and their figures are the same. Those of the heap change too fast to
// compare.
fn borrows_memory(pid: Int, starter: Path) -> Bool {
  parent = read_unless_gone("{starter}/status")
  if not parent.contains("State:\tD") { return false }
  child = status_of(pid)
  ["VmSize:", "RssFile:"].all(label => bytes_in(child, label) == bytes_in(parent, label))
}

// A process's memory, and how much of that is shmem, with each shared page divided among those that
// share it. A process can hide those figures, and then its pages count in full.
fn proportional_size(pid: Int) -> (Int, Int) {
  rollup = memory_report(pid, "smaps_rollup", "Pss:") catch io.Error { reason: :denied, .. } {
    status = status_of(pid)
    return (bytes_in(status, "VmRSS:"), bytes_in(status, "RssShmem:"))
  }

  (bytes_in(rollup, "Pss:"), bytes_in(rollup, "Pss_Shmem:"))
}

fn status_of(pid: Int) -> List<u8> { memory_report(pid, "status", "VmRSS:") }
