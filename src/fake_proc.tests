// Writes the files of /proc that describe a trial's processes, on a test's fake disk.
import io
import unix

pub const kib = 1024

pub const tracker = 2

const mounts = """
  32 2 254:0 / / rw,relatime - ext4 /dev/vda rw
  35 32 0:31 / /dev/shm rw,relatime shared:4 - tmpfs tmpfs rw
  36 32 0:49 / /scenes rw,relatime - nfs4 store:/scenes rw

  """

fn write(folder: Path, name: Str, contents: Str) {
  io.make_folders(folder)
  io.save("{folder}/{name}", contents, durable: false)
}

pub fn list_children(pid: Int, thread: Int, children: Str) {
  write("/proc/{pid}/task/{thread}", "children", "{children} ")
}

// The process that tracks the trial is made large, since it mustn't count.
pub fn list_trial(processes: Str) {
  list_children(Process.pid(), Process.pid(), "{tracker}")
  list_children(tracker, tracker, processes)
  set_memory(tracker, resident: 1_000_000)
  set_machine()
  write("/proc/{Process.pid()}", "mountinfo", mounts)
}

// What all the machine's programs hold, in KiB.
pub fn set_machine(anonymous: Int = 0, shmem: Int = 0) {
  write("/proc", "meminfo", "AnonPages:  {anonymous} kB\nShmem:  {shmem} kB\n")
}

// Lists a process's mappings, each as its size in KiB and the rest of its line.
pub fn set_maps(pid: Int, mappings: [(Int, Text)]) {
  var lines = "", from = 0x7f0000000000
  for (size, rest) in mappings {
    lines.add("{from.hex(1)}-{(from + size * kib).hex(1)} {rest}\n")
    from += size * kib
  }

  write("/proc/{pid}", "maps", lines)
}

// The sizes are in KiB.
pub fn set_memory(pid: Int, resident: Int, peak: Int? = none, share: Int? = none) {
  write("/proc/{pid}", "status", "VmHWM:\t  {peak else resident} kB\nVmRSS:\t  {resident} kB\n")
  write("/proc/{pid}", "smaps_rollup", "Rss:  {resident} kB\nPss:  {share else resident} kB\n")
}

// Each living thread reports its whole process's memory. The process's own files are those of its
// main thread, whose id is the pid.
pub fn set_thread(pid: Int, thread: Int, status: Str, rollup: Str) {
  var folders: List<Path> = ["/proc/{pid}/task/{thread}"]
  if thread == pid { folders.push("/proc/{pid}") }
  for folder in folders {
    write(folder, "status", status)
    write(folder, "smaps_rollup", rollup)
  }
}

// `status` is the wait status of a process that has exited, or the signal that stopped it.
pub fn set_state(pid: Int, state: Str, status: Int = 0, threads: Int = 1, terminal: Int = 0) {
  numbers = "1 1 1 {terminal} {"0 ".repeat(12)}{threads} {"0 ".repeat(31)}{status}"
  write("/proc/{pid}", "stat", "{pid} (a) b) {state} {numbers}\n")
}
