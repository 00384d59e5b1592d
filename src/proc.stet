// Finds a trial's processes in /proc, and reads what Linux reports there.
import io
import unix

// Each process's id, and the folder of the thread that started it if it's that thread's latest.
pub type Processes = Map<Int, Path?>

// This program's own child only tracks the trial's tree, and adopts its orphans. The trial is all
// that's below that.
pub fn trial_processes() -> Processes {
  own = Process.pid()

  // This fails on a kernel that doesn't list children, where a trial would seem to use nothing.
  _ = io.read("/proc/{own}/task/{own}/children")
  var found = Processes(), parents = children_of(own).keys()
  while parents.pop() is some(parent) {
    for child, starter in children_of(parent) {
      if not found.has(child) { parents.push(child) }
      found[child] = starter
    }
  }

  found
}

fn threads_of(pid: Int) -> List<Text> { list_unless_gone("/proc/{pid}/task") }

fn list_unless_gone(folder: Path) -> List<Text> {
  io.list_names(folder) catch e {
    if not is_gone(e) { fail e }
    []
  }
}

// Linux lists children under the thread that started them, oldest first.
fn children_of(pid: Int) -> Processes {
  var children = Processes()
  for thread in threads_of(pid) {
    folder: Path = "/proc/{pid}/task/{thread}"
    listed = read_unless_gone("{folder}/children")
    started = listed.words().map(word => word.to_int() else fail garbled())
    for child in started { children[child] = none }
    if started.last() is some(latest) { children[latest] = folder }
  }

  children
}

pub type State = running | stopped | exited

// `status` is the wait status of a process that has exited, or the signal that stopped it. It's 0
// if Linux won't say. `terminal` is the number of its controlling terminal.
pub data Stat { state: State, status: Int, terminal: Int? }

// Returns none if the process is gone.
pub fn stat_of(pid: Int) -> Stat? {
  report = read_unless_gone("/proc/{pid}/stat")
  if report.is_empty() { return none }

  // These are the fields from the third on. The second is a name, which may hold anything.
  fields = (report.cut_last(')').1 else fail garbled()).words().list()
  status = fields.get(49)?.to_int() else fail garbled()
  terminal = fields[4].to_int() else fail garbled()
  (letter, threads) = (fields[0], fields[17])

  // The letter is that of the main thread, which others may outlive.
  state: State = match letter {
    "Z" if threads == "1" => :exited
    "Z" if has_stopped_thread(pid) => :stopped
    "T" => :stopped
    else => :running
  }

  Stat { state, status, terminal: if terminal == 0 { none } else { terminal } }
}

fn has_stopped_thread(pid: Int) -> Bool {
  threads_of(pid)
    .any(thread => read_unless_gone("/proc/{pid}/task/{thread}/status").contains("State:\tT"))
}

// These are in the order of O_RDONLY, O_WRONLY and O_RDWR.
pub type Access = reading | writing | both
pub data OpenFile { mount: Int, inode: Int, access: Access }

// A process can hide these, and Linux before 5.14 doesn't say which files they are.
pub fn open_files(pid: Int) -> List<OpenFile> {
  folder: Path = "/proc/{pid}/fdinfo"
  (list_unless_gone(folder)
      .filter_map(
        name => open_file(read_unless_gone("{folder}/{name}"))
      )) catch io.Error { reason: :denied, .. } {
    []
  }
}

fn open_file(report: [u8]) -> OpenFile? {
  ["pos:", _, "flags:", flags, "mnt_id:", mount, "ino:", inode, ..] =
    report.words().list() else return none
  access = try Access.all.get((try flags.parse_digits(8)) & 3)
  OpenFile { mount: try mount.to_int(), inode: try inode.to_int(), access }
}

// `device` is written as in a process's maps, such as "00:1f".
pub data Mount { id: Int, device: Text, path: Text, is_tmpfs: Bool }

pub fn mounts() -> List<Mount> {
  io.read("/proc/{Process.pid()}/mountinfo").utf8_lossy().lines().map(line => {
    [id, _, device, _, path, ..] = line.words().list() else fail garbled()
    Mount {
      id: id.to_int() else fail garbled(),
      device: device.split(':').map(part => (part.to_int() else fail garbled()).hex(2)).join(":"),
      path,
      is_tmpfs: line.contains(" - tmpfs "),
    }
  })
}

// Once a process's main thread has exited, only its other threads' reports have its memory.
pub fn memory_report(pid: Int, name: Str, label: Str) -> List<u8> {
  own = read_unless_gone("/proc/{pid}/{name}")
  if own.contains(label) { return own }
  for thread in threads_of(pid) {
    report = read_unless_gone("/proc/{pid}/task/{thread}/{name}")
    if report.contains(label) { return report }
  }

  own
}

// A process can end at any moment, and then it has no memory and no children.
pub fn read_unless_gone(path: Path) -> List<u8> {
  io.read(path) catch e {
    if not is_gone(e) { fail e }
    []
  }
}

// Linux says ESRCH of a process that has exited and is still listed.
fn is_gone(failure: io.Error) -> Bool {
  failure.reason is :missing or FileInfo.take_cause(failure.reason)?.name() == "ESRCH"
}

// Linux gives a process at most 2^56 bytes of address space.
type Kibibytes = Int where 0 <= it <= 1 << 46

// A report that makes no sense ends the race, like one that can't be read.
fn garbled() -> io.Error { io.error("/proc", :invalid) }

// Reads a line such as "VmRSS:  1708 kB". A process that's exiting has no such lines.
pub fn bytes_in(report: [u8], label: Str) -> Int {
  for line in report.split('\n') {
    amount = line.strip_prefix(label) else continue
    number = amount.words().first()?.to_int() else fail garbled()
    return (Kibibytes.of(number) else fail garbled()) * 1024
  }

  0
}
