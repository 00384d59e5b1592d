// Watches the resident memory of a running trial, through /proc. That needs no privileges, as a
// control group would, and doesn't count address space that's only reserved, as RLIMIT_AS would.
import io
import unix
import ./pace { Pace }
import ./proc { Processes, bytes_in, memory_report, read_unless_gone, trial_processes }
import ./shmem

const sampling = Pace { shortest_rest: 20ms, longest_rest: 500ms }
const counting = Pace { shortest_rest: 20ms, longest_rest: 5s }

pub type Watch {
  pub readonly ceiling: Int,
  pub readonly due: Duration = 0s,  // How long after the job's start to look next.
  latest: ExactCount? = none,
  least_shmem: Int = Int.max_value(),  // The least shared memory that the machine has had.
}

// The figures that are quick to read, which every look takes.
data Sample {
  began: MonotonicTime,
  processes: Processes,
  resident: Int,   // This has a shared page once for each process.
  new_shmem: Int,  // The shared memory that the machine has gained.
  machine_anonymous: Int,
}

// A trial's memory with shared pages counted once. For that the kernel walks each process's page
// tables, which is slow and disturbs the timing. So a count is kept until it `expires`, unless a
// sample says that the trial may have outgrown the ceiling. Growth is measured from the `base_`
// figures.
data ExactCount { total: Int, base_upper_bound: Int, base_anonymous: Int, expires: MonotonicTime }

pub fn Watch.new(ceiling: Int) -> Watch { Watch { ceiling } }

// Takes one look at a trial that has run for `used`, and returns how much memory it has if that's
// over the ceiling.
pub fn Watch.look(edit self, used: Duration) -> Int? {
  claim @ceiling == old @ceiling
  claim if succeeds and result is some(bytes) { bytes > @ceiling }

  began = Clock.monotonic()
  processes = trial_processes()
  (resident, peak) = resident_and_peak(processes)
  @due = used + sampling.rest_after(began)
  if peak > @ceiling { return peak }

  (new_shmem, machine_anonymous) = @read_machine()
  sample = Sample { began, processes, resident, new_shmem, machine_anonymous }
  if sample.upper_bound() <= @ceiling {
    @latest = none
    return none
  }

  if @needs_count(sample) { @count_excess(sample) } else { none }
}

// Returns the shared memory that the machine has gained, and all its anonymous memory. Each is
// taken to grow from the lowest that it has been.
fn Watch.read_machine(edit self) -> (Int, Int) {
  report = io.read("/proc/meminfo")
  (anonymous, all_shmem) = (bytes_in(report, "AnonPages:"), bytes_in(report, "Shmem:"))
  @least_shmem = min(@least_shmem, all_shmem)
  if edit @latest is some(count) { count.base_anonymous = min(count.base_anonymous, anonymous) }
  (all_shmem - @least_shmem, anonymous)
}

// No count could be higher than this.
fn Sample.upper_bound(self) -> Int { @resident + @new_shmem }

fn Watch.needs_count(self, sample: Sample) -> Bool {
  count = @latest else return true
  sample.began >= count.expires or count.estimate(sample) > @ceiling
}

// Writing to a shared page copies it. That adds to the machine's anonymous memory, but to no
// process's resident size.
fn ExactCount.estimate(self, sample: Sample) -> Int {
  @total + max(sample.upper_bound() - @base_upper_bound, sample.machine_anonymous - @base_anonymous)
}

// Takes a count, and returns the trial's memory if it's surely over the ceiling. While processes
// start and end, a count can have a page twice. So it takes two in a row, and the second is scaled
// down.
fn Watch.count_excess(edit self, sample: Sample) -> Int? {
  was_over = @latest is some(earlier) and earlier.total > @ceiling
  (count, scaled_total) = take_count(sample)
  @latest = count
  if was_over and scaled_total > @ceiling { scaled_total } else { none }
}

// Also returns the count's total, scaled down by as much as the trial grew or shrank meanwhile.
fn take_count(sample: Sample) -> (ExactCount, Int) {
  total = exact_total(sample.processes, sample.new_shmem)
  (resident_now, _) = resident_and_peak(trial_processes())
  smaller_bound = min(sample.resident, resident_now) + sample.new_shmem
  larger_bound = max(sample.resident, resident_now) + sample.new_shmem
  count = ExactCount {
    total,
    base_upper_bound: smaller_bound,
    base_anonymous: sample.machine_anonymous,
    expires: Clock.monotonic() + counting.rest_after(sample.began),
  }

  scaled_total = total.mul_div(smaller_bound, larger_bound, :floor)
  (count, scaled_total else panic("a trial that's counted has some memory"))
}

// The sum of the processes' resident sizes, and the most that any one of them has had.
fn resident_and_peak(processes: Processes) -> (Int, Int) {
  var resident = 0, peak = 0
  for pid, _ in processes {
    status = status_of(pid)
    resident += bytes_in(status, "VmRSS:")
    peak = max(peak, bytes_in(status, "VmHWM:"))
  }

  (resident, peak)
}

// Without privileges, Linux doesn't say whose shared memory is whose. So what the machine has
// gained is taken to be the trial's, up to the size that the trial has mapped.
fn exact_total(processes: Processes, new_shmem: Int) -> Int {
  var total = 0, counted_shmem = 0
  for pid, starter in processes {
    if starter is some(thread) and borrows_memory(pid, thread) { continue }
    (size, of_shmem) = proportional_size(pid)
    total += size
    counted_shmem += of_shmem
  }

  if new_shmem <= counted_shmem { return total }
  own_shmem = min(new_shmem, shmem.mapped_size(processes.keys()) else new_shmem)
  total + max(own_shmem - counted_shmem, 0)
}

// A child of vfork or posix_spawn runs in its parent's memory until it starts its program, and
// /proc reports all of that for both. Nothing there marks such a child, but the thread that started
// it waits in state D, and their figures are the same. Those of the heap change too fast to
// compare.
fn borrows_memory(pid: Int, starter: Path) -> Bool {
  parent = read_unless_gone("{starter}/status")
  if not parent.contains("State:\tD") { return false }
  child = status_of(pid)
  ["VmSize:", "RssFile:"].all(label => bytes_in(child, label) == bytes_in(parent, label))
}

// A process's memory, and how much of that is shmem, with each shared page divided among those that
// share it. A process can hide those figures, and then its pages count in full.
fn proportional_size(pid: Int) -> (Int, Int) {
  rollup = memory_report(pid, "smaps_rollup", "Pss:") catch io.Error { reason: :denied, .. } {
    status = status_of(pid)
    return (bytes_in(status, "VmRSS:"), bytes_in(status, "RssShmem:"))
  }

  (bytes_in(rollup, "Pss:"), bytes_in(rollup, "Pss_Shmem:"))
}

fn status_of(pid: Int) -> List<u8> { memory_report(pid, "status", "VmRSS:") }
