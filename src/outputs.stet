// Lists output folders and compares them, byte for byte. Nothing here changes one.
import file_details
import io
import tasks

const chunk_size = 1 << 18

// Describes the first way in which `actual` differs from `expected`, if there is one.
pub fn difference(expected: Path, actual: Path) -> Text? {
  expected_folder = io.Folder.open_to_read(expected)
  actual_folder = io.Folder.open_to_read(actual)
  var unmatched = listing(actual_folder)
  for name, wanted in listing(expected_folder) {
    found = unmatched.swap_remove(name) else return "{name} is missing"
    if found.kind != wanted.kind { return "{name} is another kind of file" }

    is_same = match wanted.kind {
      :file => {
        file = actual_folder.open(name) catch io.Error { reason: :denied, .. } {
          return "{name} can't be read"
        }

        have_same_bytes(expected_folder.open(name), file)
      }
      :link => file_details.link_target_in(expected_folder, name)
        == file_details.link_target_in(actual_folder, name)
      else => true
    }

    if not is_same { return "{name} differs" }
  }

  unmatched.keys().first().map(name => "{name} is extra")
}

// A link to a folder doesn't count, since every trial's could lead to the same place.
pub fn is_folder(path: Path) -> Bool { file_details.metadata(path, follow: false)?.kind == :folder }

// Whether there isn't a byte in the folder, so that matching it would show nothing.
pub fn is_empty(folder: Path) -> Bool {
  not listing(io.Folder.open_to_read(folder)).any((_, stat) => stat.kind is :file and stat.size > 0)
}

pub fn listing(folder: io.Folder) -> Map<Text, io.Stat> {
  Map.of(folder.walk(enter: _ => true), entry => (entry.name, entry.stat))
}

fn have_same_bytes(left: io.File, right: io.File) -> Bool {
  size = left.size()
  if right.size() != size { return false }
  for at in 0..size by chunk_size {
    if not tasks.yield_now() { fail right.error(:canceled) }
    count = min(chunk_size, size - at)
    if left.read_exact(at, count) != right.read_exact(at, count) { return false }
  }

  true
}
