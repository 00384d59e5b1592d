// The log is the file that a job, which is a trial's command or a check, has as its standard error.
// It shows why a job failed, and whether one from an earlier run is still running.
import file_details
import io
import tasks
import unix
import ./proc

// A command that fails usually says why in the last line that it prints.
pub fn with_last_message(log: Path, detail: Str) -> Text {
  file = io.open(log) catch io.Error { reason: :missing, .. } { return detail }
  var tail = List<u8>()
  file.read_with(at: max(file.size() - 200, 0), chunk => tail.extend(chunk))
  if tail.utf8_lossy().trim().lines().last() is some(line) { "{detail} ({line})" } else { detail }
}

// A job's processes keep the log open. So does the tuner, if the user has sent its output there.
pub fn has_running_job(log: Path) -> Bool {
  if io.is_open_for_writing(log) != true { return false }
  inode = file_details.metadata(log, follow: false)?.inode
  not proc.open_files(Process.pid()).any(own => own.inode == inode)
}

// A killed tuner's trial is killed too, but a large process takes a while to die, and keeps its
// memory and its locks until then. Returns false if it's still there.
pub fn wait_for_earlier_job(log: Path, limit: Duration) -> Bool {
  claim if succeeds {
    last has_running_job returned is_running and result != is_running
  }

  give_up = Clock.monotonic() + limit
  while has_running_job(log) {
    if Clock.monotonic() >= give_up or tasks.sleep(10ms) is not :woke { return false }
  }

  true
}
