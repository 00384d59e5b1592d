// Watches for a job that's stuck at the tuner's terminal. A job runs in the background there, so it
// never gets a key, and Linux stops it if it reads the terminal or changes its modes.
import file_details
import unix
import ./pace { Pace }
import ./proc { Access }
import ./progress

// A look is slow if the job has many open files.
const looking = Pace { shortest_rest: 1s, longest_rest: 5s }

// A sign that's less than certain has to be there in this many looks in a row.
const patience = 3

const sigttin = 21
const sigttou = 22

pub type Watch {
  pub readonly due: Duration,  // How long after the job's start to look next.
  terminal: Int?,
  looks_waiting: Int = 0,
  looks_open: Int = 0,
}

pub fn Watch.new() -> Watch {
  terminal = proc.stat_of(Process.pid())?.terminal
  Watch { terminal, due: if terminal is none { forever } else { looking.shortest_rest } }
}

// Takes one look at a job that has run for `used`, and whose own process is `command`.
pub fn Watch.is_stuck(edit self, command: Int, used: Duration) -> Bool {
  if @terminal is none { return false }
  began = Clock.monotonic()
  is_stuck = @look(command)
  @due = used + looking.rest_after(began)
  is_stuck
}

fn Watch.look(edit self, command: Int) -> Bool {
  // A command that has exited is judged by that, and what it left is about to be killed.
  if proc.stat_of(command)?.state == :exited { return false }

  var accesses = List<Access>(), has_unexplained_stop = false
  for pid, _ in proc.trial_processes() {
    stat = proc.stat_of(pid) else continue
    if stat.terminal != @terminal { continue }
    if stat.state is :stopped {
      if stat.status == sigttin or stat.status == sigttou { return true }
      if stat.status == 0 { has_unexplained_stop = true }
    }

    accesses.append(terminal_accesses(pid))
  }

  // One that polls for a key isn't stopped. If it can write too, that may be all that it does.
  @looks_waiting = if has_unexplained_stop or accesses.has(:reading) {
    @looks_waiting + 1
  } else {
    0
  }

  @looks_open = if accesses.has(:both) { @looks_open + 1 } else { 0 }
  if @looks_open == patience {
    progress.say("  A command has the terminal open, and is stuck if it's waiting for a key")
  }

  @looks_waiting >= patience
}

// How a process has /dev/tty open.
fn terminal_accesses(pid: Int) -> List<Access> {
  inode = file_details.metadata("/dev/tty", follow: true)?.inode
  proc.open_files(pid)
    .filter(file => file.inode == inode and is_of_devices(file.mount))
    .map(file => file.access)
}

fn is_of_devices(id: Int) -> Bool {
  proc.mounts().any(mount => mount.id == id and mount.path is "/dev" | "/dev/tty")
}
