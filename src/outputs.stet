// The default output check: two folders have to hold the same files, byte for byte.
import file_details
import io
import system
import tasks

const chunk_size = 1 << 18

// Describes the first way in which `actual` differs from `expected`, if there is one.
pub fn difference(expected: Path, actual: Path) -> Text? {
  expected_folder = io.Folder.open_to_read(expected)
  actual_folder = io.Folder.open_to_read(actual)
  var unmatched = listing(actual_folder)
  for name, wanted in listing(expected_folder) {
    found = unmatched.swap_remove(name) else return "{name} is missing"
    if found.kind != wanted.kind { return "{name} is another kind of file" }

    is_same = match wanted.kind {
      :file => {
        file = actual_folder.open(name) catch io.Error { reason: :denied, .. } {
          return "{name} can't be read"
        }

        have_same_bytes(expected_folder.open(name), file)
      }
      :link => file_details.link_target_in(expected_folder, name)
        == file_details.link_target_in(actual_folder, name)
      else => true
    }

    if not is_same { return "{name} differs" }
  }

  unmatched.keys().first().map(name => "{name} is extra")
}

// A link to a folder doesn't count, since every trial's could lead to the same place.
pub fn is_folder(path: Path) -> Bool { file_details.metadata(path, follow: false)?.kind == :folder }

// Whether there isn't a byte in the folder, so that matching it would show nothing.
pub fn is_empty(folder: Path) -> Bool {
  not listing(io.Folder.open_to_read(folder)).any((_, stat) => stat.kind is :file and stat.size > 0)
}

// A name in an output, with its size if it's a file.
pub data Part { name: Text, size: Int? }

pub fn parts(folder: Path) -> List<Part> {
  listing(io.Folder.open_to_read(folder))
    .map((name, stat) => Part { name, size: if stat.kind is :file { stat.size } else { none } })
}

// Describes the first of a folder's `expected` parts that's gone. If it has to be exact, then a
// part that's extra or of another size counts too.
pub fn damage(folder: Path, expected: [Part], is_exact: Bool) -> Text? {
  if not is_folder(folder) { return "its folder is gone" }
  actual = parts(folder) catch io.Error { reason: :denied, .. } { return "a folder can't be read" }
  var unmatched = Map.of(actual, found => (found.name, found))
  for wanted in expected {
    found = unmatched.swap_remove(wanted.name) else return "{wanted.name} is gone"
    if is_exact and found != wanted { return "{wanted.name} has changed" }
  }

  if is_exact {
    unmatched.keys().first().map(name => "{name} has been added")
  } else {
    none
  }
}

// Lets the owner list and change every folder at or below `path`, so that it can be checked and
// removed. Files are left alone, since one may be a hard link to a file of the user's.
pub fn unlock_folders(path: Path) {
  details = file_details.metadata(path, follow: false) else return
  if details.kind is not :folder { return }
  if details.mode & 0o700 != 0o700 { file_details.chmod(path, (details.mode | 0o700) & 0xfff) }
  top = io.Folder.open_to_edit(path)
  _ = top.walk(enter: name => {
    mode = (file_details.metadata_in(top, name) else fail top.error(name, :missing)).mode
    if mode & 0o700 != 0o700 {
      file_details.set_metadata(top, name, mode: (mode | 0o700) & 0xfff)
    }

    true
  })
}

// An absolute link into the folder wouldn't follow it when it's moved, and would lead into whatever
// took its place.
pub fn make_links_relative(path: Path) {
  folder = io.Folder.open_to_edit(path)
  for name, target in links_in(folder) {
    if not target.starts_with("/") { continue }

    // Any other absolute link is left for `stray_link` to find.
    below = path.relative_path_of(target) catch e {
      if e is :unknown(reason) { fail io.error(path, reason) }
      continue
    }

    relative = "../".repeat(name.count("/")) + below
    folder.remove(name, durable: false)
    file_details.make_symlink_below(folder, name, if relative.is_empty() { "." } else { relative })
  }
}

// Names a symbolic link that's absolute, loops or leaves the folder, if there is one. What it leads
// to isn't kept with the folder, so a later trial may overwrite it.
pub fn stray_link(path: Path) -> Text? {
  for name, target in links_in(io.Folder.open_to_read(path)) {
    if target.starts_with("/") { return name }
    _ = file_details.resolve_inside(path, name, :follow) catch e {
      match e.reason {
        :denied | :invalid => return name
        :missing | :not_folder | :is_folder => continue  // It leads nowhere, or to the top.
        else => fail e
      }
    }
  }

  none
}

// Each symbolic link's name, and the path that it holds.
fn links_in(folder: io.Folder) -> Map<Text, Text> {
  var links = Map<Text, Text>()
  for name, stat in listing(folder) {
    if stat.kind is :link {
      links[name] = system.decode_file_name(file_details.link_target_in(folder, name))
    }
  }

  links
}

// Replaces each hard link with a copy, so that nothing can change the folder by another name.
pub fn unshare(path: Path) {
  folder = io.Folder.open_to_edit(path)
  for name, _ in listing(folder) {
    details = file_details.metadata_in(folder, name) else fail folder.error(name, :missing)
    if details.kind is not :file or details.links == 1 { continue }

    // It's removed first, since a file that's read-only can't be saved over.
    original = folder.open(name)
    folder.remove(name, durable: false)
    folder.save_with(name, durable: false, add => original.read_with(add))
    file_details.set_metadata(folder, name, mode: details.mode & 0o777, modified: details.modified)
  }
}

fn listing(folder: io.Folder) -> Map<Text, io.Stat> {
  Map.of(folder.walk(enter: _ => true), entry => (entry.name, entry.stat))
}

fn have_same_bytes(left: io.File, right: io.File) -> Bool {
  size = left.size()
  if right.size() != size { return false }
  for at in 0..size by chunk_size {
    if not tasks.yield_now() { fail right.error(:canceled) }
    count = min(chunk_size, size - at)
    if left.read_exact(at, count) != right.read_exact(at, count) { return false }
  }

  true
}
