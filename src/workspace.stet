// The folder in which trials run. It has the latest trial's files, `out` and `log`, and each
// scene's reference output, `reference-NUMBER`.
import exec
import file_details
import io
import tasks
import ./links
import ./supervisor { Ending, Job }

pub type Workspace {
  pub readonly folder: Path,
  pub readonly references: Map<Text, Size> = Map(),
  is_lasting: Bool = false,  // Other runs use the same folder.
}
  // Each scene's reference has a number of its own.
  claim every at, entry in @references.entry_list() { entry.value == at }

pub fn Workspace.temporary(folder: Path) -> Workspace {
  claim result.references.is_empty()

  Workspace { folder }
}

// A folder that lasts from run to run. `finished` has the scene of each trial that has finished
// there, in order.
pub fn Workspace.lasting(folder: Path, finished: [Text]) -> Workspace {
  claim every scene: Text { result.references.has(scene) == finished.has(scene) }

  var references = Map<Text, Size>()
  for scene in finished {
    if not references.has(scene) { references[scene] = references.size }
  }

  Workspace { folder, references, is_lasting: true }
}

// Every trial writes to the same path, in case the output has its own name in it.
pub fn Workspace.out(self) -> Path { "{@folder}/out" }
pub fn Workspace.log(self) -> Path { "{@folder}/log" }

pub fn Workspace.reference(self, scene: Str) -> Path? {
  claim if @references.get(scene) is some(number) {
    identical(result, some(reference_path(@folder, number)))
  } else {
    result is none
  }

  reference_path(@folder, try @references.get(scene))
}

fn reference_path(folder: Path, number: Size) -> Path { "{folder}/reference-{number}" }

pub fn Workspace.keep_as_reference(edit self, scene: Str) {
  proved require not @references.has(scene)
  claim before io.rename_new(moved, _, _) {
    any links.unshare(unshared) returned _ { identical(unshared, moved) }
  }

  claim if succeeds {
    any io.rename_new(from, to, _) returned _ {
      identical(from, @out()) and identical(some(to), @reference(scene))
    }
  }

  // A command may link its output to a file that it rewrites each time, and any would match that.
  links.unshare(@out())
  number = @references.size
  io.rename_new(@out(), reference_path(@folder, number), durable: false)
  @references[scene] = number
}

// $TMPDIR may be relative, and a job may change folder before it uses a path that it's given. A
// lasting folder's is always resolved, so that {out} is the same however each run spells it.
pub fn Workspace.absolute(self, path: Path) -> Text {
  written = exec.path_argument(path)
  if written.starts_with("/") and not @is_lasting { written } else { io.real_path(path) }
}

// Removes the log, and leaves an empty output folder.
pub fn Workspace.clear_for_attempt(self) {
  io.remove(@log(), durable: false)
  io.remove_tree(@out(), durable: false)
  io.make_folders(@out(), durable: false)
}

// However a job ends, what it leaves has to be removable.
pub fn Workspace.run_job(self, job: Job) -> Ending {
  ending = supervisor.run(job) catch e {
    // `as_cleanup` has no time left after a pause that outlasts the budget.
    tasks.uncanceled(5s, () => unlock_folders(@out())) catch _ {}  // `e` is what to report.
    fail e
  }

  unlock_folders(@out())
  ending
}

// Removes the latest trial's files, and any reference from a trial that didn't count.
pub fn Workspace.clear_leftovers(self) {
  var leftovers: List<Path> = [@out(), @log()]
  for name in io.list_names(@folder) {
    number = name.strip_prefix("reference-")?.to_int() else continue
    if number >= @references.size { leftovers.push("{@folder}/{name}") }
  }

  for path in leftovers {
    unlock_folders(path)
    io.remove_tree(path, durable: false)
  }
}

// Lets the owner list and change every folder at or below `path`, so that it can be checked and
// removed. Files are left alone, since one may be a hard link to a file of the user's.
fn unlock_folders(path: Path) {
  details = file_details.metadata(path, follow: false) else return
  if details.kind is not :folder { return }
  if details.mode & 0o700 != 0o700 { file_details.chmod(path, (details.mode | 0o700) & 0xfff) }
  top = io.Folder.open_to_edit(path)
  _ = top.walk(enter: name => {
    mode = (file_details.metadata_in(top, name) else fail top.error(name, :missing)).mode
    if mode & 0o700 != 0o700 {
      file_details.set_metadata(top, name, mode: (mode | 0o700) & 0xfff)
    }

    true
  })
}
