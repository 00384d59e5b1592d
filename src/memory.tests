import system { FakeDisk }
import unix { FakeProcess }
import ./fake_proc { kib, list_children, list_trial, set_machine, set_maps, set_memory, set_thread }

with Fs, Disk, FileInfo, FileControl = FakeDisk.new(), Process = FakeProcess.new()

fn two_looks(ceiling: Int) -> (Int?, Int?) {
  var watch = Watch(ceiling)
  first = watch.look(0s)
  (first, watch.look(0s))
}

test "one process's peak counts at once, even after it has given the memory back" {
  list_trial("10")
  set_memory(10, resident: 1, peak: 100)
  expect Watch(100 * kib - 1).look(0s) == 100 * kib
  expect two_looks(100 * kib) is (none, none)
}

test "orphans, and the children of every thread, count toward the total" {
  list_trial("10 11")
  for pid in 10..=13 { set_memory(pid, resident: 25) }
  list_children(10, thread: 20, "12")
  list_children(12, thread: 12, "13")
  expect two_looks(100 * kib - 1) == (none, some(100 * kib))
  expect two_looks(100 * kib) is (none, none)
}

test "shared pages count once, unless a process hides its share" {
  list_trial("10 11")
  for pid in [10, 11] { set_memory(pid, resident: 80, share: 40) }
  expect two_looks(100 * kib) is (none, none)
  Fs.denied.push("/proc/11/smaps_rollup")
  expect two_looks(100 * kib) == (none, some(120 * kib))
}

test "a total has to be over the ceiling in two looks in a row" {
  list_trial("10 11")
  set_memory(10, resident: 60)
  var watch = Watch(100 * kib)
  for resident in [60, 10, 60] {
    set_memory(11, resident)
    expect watch.look(0s) is none
  }

  expect watch.look(0s) == 120 * kib
}

test "a process that's exiting or gone doesn't hide the others" {
  list_trial("10 11 12 13")
  Fs.write_file("/proc/11/status", "State:\tZ (zombie)\n")
  for pid in [12, 13] { set_memory(pid, resident: 60) }
  expect two_looks(100 * kib) == (none, some(120 * kib))
}

test "memory that can't be read isn't taken for none" {
  expect two_looks(100 * kib) fails io.Error { reason: :missing, .. }
  list_trial("10")
  set_memory(10, resident: 200)
  Fs.denied.push("/proc/10/status")
  expect two_looks(100 * kib) fails io.Error { reason: :denied, .. }
}

test "a garbled report isn't taken for no memory" {
  list_trial("10 11")
  for pid in [10, 11] { set_memory(pid, resident: 60) }
  (name, contents) = each(
    ("task/10/children", "p"),
    ("status", "VmHWM:"),
    ("status", "VmRSS:9223372036854775"),
    ("smaps_rollup", "Pss:"),
  )
  Fs.write_file("/proc/10/{name}", contents)
  expect two_looks(100 * kib) fails io.Error { reason: :invalid, .. }
}

type Thread =
  | running
  | exited
  | spawning            // It waits in vfork, for a child that runs in this process's memory.
  | running_with_twin   // It has a child whose own memory looks just the same.
  | reading_with_child  // It waits for the disk, and has a forked child of the same size.
  | spawning_with_twin  // It has a twin from earlier, and now waits in vfork.

type Threads = List<Thread> where 1 <= it.size <= 3
data Worker { resident: u8, threads: Threads }
type Workers = List<Worker> where it.size <= 3

fn set_living(pid: Int, thread: Int, state: Str, size: Int, of_files: Int = 4) {
  status = "State:\t{state}\nVmSize: 999 kB\nVmRSS: {size} kB\nRssFile: {of_files} kB\n"
  set_thread(pid, thread, "{status}VmHWM: {size} kB\n", "Pss: {size} kB\n")
}

// Returns how much memory that adds to the trial, in KiB.
fn add_worker(pid: Int, worker: Worker) -> Int {
  size = Int(worker.resident)
  var copies = if worker.threads.all(thread => thread is :exited) { 0 } else { 1 }
  for at, activity in worker.threads {
    (thread, forked, spawned) = (pid + at, pid + at + 10, pid + at + 20)
    match activity {
      :exited => set_thread(pid, thread, "State:\tZ (zombie)\n", "")
      :running | :running_with_twin => set_living(pid, thread, "R (running)", size)
      else => set_living(pid, thread, "D (disk sleep)", size)
    }

    var children = ""
    if activity is :running_with_twin | :spawning_with_twin | :reading_with_child {
      of_files = if activity is :reading_with_child { 0 } else { 4 }
      set_living(forked, forked, "R (running)", size, of_files)
      children.add("{forked} ")
      copies += 1
    }

    if activity is :spawning | :spawning_with_twin {
      set_living(spawned, spawned, "R (running)", size)
      children.add("{spawned}")
    }

    list_children(pid, thread, children)
  }

  copies * size
}

test "each process counts once, whatever its threads are doing" (workers: Workers) {
  set_memory(10, resident: 1)
  var pids = "10", total = kib
  for at, worker in workers {
    pid = 10_000 + 100 * at
    pids.add(" {pid}")
    total += add_worker(pid, worker) * kib
  }

  list_trial(pids)
  expect two_looks(total) is (none, none)
  expect two_looks(total - 1).1 == total
}

table Backing | device: Str | title: Str {
  anonymous   | "00:01"     | "/dev/zero (deleted)"
  labeled     | "00:01"     | "[anon_shmem:my cache]"
  memfd       | "00:01"     | "/memfd:cache (deleted)"
  system_v    | "00:01"     | "/SYSV00000000 (deleted)"
  tmpfs       | "00:1f"     | "/dev/shm/my cache"
}

// The sizes of a cache's parts: one that's `in_use` by a living process, one that exited workers
// `left` filled, and one that's only `reserved`.
data Cache { backing: Backing, in_use: u8, left: u8, reserved: u8 }
type Caches = List<Cache> where it.size <= 3

test "a cache counts once for all that's been filled, whoever did it" (
  caches: Caches,
  others: u16,
) {
  in_use = caches.sum(cache => Int(cache.in_use))
  filled = in_use + caches.sum(cache => Int(cache.left))
  var mappings = List<(Int, Text)>()
  for inode, cache in caches {
    size = Int(cache.in_use) + cache.left + cache.reserved
    mappings.push((size, "rw-s 00000000 {cache.backing.device} {inode}    {cache.backing.title}"))
  }

  total = (20 + filled) * kib
  for ceiling in [total - 1, total] {
    list_trial("10 11")
    for pid in [10, 11] { set_memory(pid, resident: 1) }
    set_machine(shmem: others)
    var watch = Watch(ceiling)
    expect watch.look(0s) is none

    for pid in [10, 11] { set_maps(pid, mappings) }
    set_memory(10, resident: 10 + in_use)
    Fs.write_file("/proc/10/smaps_rollup", "Pss: {10 + in_use} kB\nPss_Shmem: {in_use} kB\n")
    set_memory(11, resident: 10)
    set_machine(shmem: others + filled)
    expect watch.look(0s) is none
    expect watch.look(0s) == if total > ceiling { some(total) } else { none }
  }
}

// Looks while the machine's shared memory goes through these sizes, and once more.
fn looks_through(sizes: [Int]) -> Int? {
  list_trial("10")
  set_memory(10, resident: 10)
  var watch = Watch(100 * kib)
  for size in sizes {
    set_machine(shmem: size)
    expect watch.look(0s) is none
  }

  watch.look(0s)
}

test "shared memory that the trial hasn't mapped isn't its own" {
  set_maps(10, [
    (90, "rw-s 00000000 00:01 7    /dev/zero (deleted)"),
    (900, "rw-p 00000000 00:00 0"),
    (900, "rw-p 00000000 00:05 4    /dev/zero"),
    (900, "r-xp 00000000 00:1f 8    /dev/shm/render"),
    (900, "rw-s c000000000000000 00:1f 3    /dev/kfd"),
    (900, "rw-s 00000000 fe:00 9    /cache"),
    (900, "r--s 00000000 00:31 9    /scenes/cave"),
  ])

  expect looks_through([0, 500]) is none
}

test "a cache counts though it replaces one that an earlier trial left" {
  set_maps(10, [(900, "rw-s 00000000 00:1f 7    /dev/shm/cache")])
  expect looks_through([500, 0, 500]) == 510 * kib
}

test "a process can't hide a cache by hiding its mappings" {
  set_maps(10, [])
  Fs.denied.push("/proc/10/maps")
  expect looks_through([0, 500]) == 510 * kib
}
