// Writes the files of /proc that describe a trial's processes, on a test's fake disk.
import io
import unix

pub const kib = 1024

pub const tracker = 2

fn write(folder: Path, name: Str, contents: Str) {
  io.make_folders(folder)
  io.save("{folder}/{name}", contents, durable: false)
}

pub fn list_children(pid: Int, thread: Int, children: Str) {
  write("/proc/{pid}/task/{thread}", "children", "{children} ")
}

// The process that tracks the trial is made large, since it mustn't count.
pub fn list_trial(processes: Str) {
  list_children(Process.pid(), Process.pid(), "{tracker}")
  list_children(tracker, tracker, processes)
  set_memory(tracker, resident: 1_000_000)
  set_machine()
}

// What all the machine's programs hold, in KiB.
pub fn set_machine(anonymous: Int = 0) { write("/proc", "meminfo", "AnonPages:  {anonymous} kB\n") }

// The sizes are in KiB.
pub fn set_memory(pid: Int, resident: Int, peak: Int? = none, share: Int? = none) {
  write("/proc/{pid}", "status", "VmHWM:\t  {peak else resident} kB\nVmRSS:\t  {resident} kB\n")
  write("/proc/{pid}", "smaps_rollup", "Rss:  {resident} kB\nPss:  {share else resident} kB\n")
}

// Each living thread reports its whole process's memory. The process's own files are those of its
// main thread, whose id is the pid.
pub fn set_thread(pid: Int, thread: Int, status: Str, rollup: Str) {
  var folders: List<Path> = ["/proc/{pid}/task/{thread}"]
  if thread == pid { folders.push("/proc/{pid}") }
  for folder in folders {
    write(folder, "status", status)
    write(folder, "smaps_rollup", rollup)
  }
}
