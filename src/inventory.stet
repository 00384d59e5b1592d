// The names and sizes in a reference output. A record keeps them, so that a later run can tell that
// the reference has been damaged.
import io
import ./outputs

// A name in an output, with its size if it's a file.
pub data Part { name: Text, size: Int? }

pub fn parts(folder: Path) -> List<Part> {
  outputs.listing(io.Folder.open_to_read(folder))
    .map((name, stat) => Part { name, size: if stat.kind is :file { stat.size } else { none } })
}

// Describes the first of a folder's `expected` parts that's gone. If it has to be exact, then a
// part that's extra or of another size counts too.
pub fn damage(folder: Path, expected: [Part], is_exact: Bool) -> Text? {
  if not outputs.is_folder(folder) { return "its folder is gone" }
  actual = parts(folder) catch io.Error { reason: :denied, .. } { return "a folder can't be read" }
  var unmatched = Map.of(actual, found => (found.name, found))
  for wanted in expected {
    found = unmatched.swap_remove(wanted.name) else return "{wanted.name} is gone"
    if is_exact and found != wanted { return "{wanted.name} has changed" }
  }

  if is_exact {
    unmatched.keys().first().map(name => "{name} has been added")
  } else {
    none
  }
}
