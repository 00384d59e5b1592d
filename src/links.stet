// Deals with the links in an output, so that the folder holds all of it and can be moved.
import file_details
import io
import system
import ./outputs

// An absolute link into the folder wouldn't follow it when it's moved, and would lead into whatever
// took its place.
pub fn make_links_relative(path: Path) {
  folder = io.Folder.open_to_edit(path)
  for name, target in links_in(folder) {
    if not target.starts_with("/") { continue }

    // Any other absolute link is left for `stray_link` to find.
    below = path.relative_path_of(target) catch e {
      if e is :unknown(reason) { fail io.error(path, reason) }
      continue
    }

    relative = "../".repeat(name.count("/")) + below
    folder.remove(name, durable: false)
    file_details.make_symlink_below(folder, name, if relative.is_empty() { "." } else { relative })
  }
}

// Names a symbolic link that's absolute, loops or leaves the folder, if there is one. What it leads
// to isn't kept with the folder, so a later trial may overwrite it.
pub fn stray_link(path: Path) -> Text? {
  for name, target in links_in(io.Folder.open_to_read(path)) {
    if target.starts_with("/") { return name }
    _ = file_details.resolve_inside(path, name, :follow) catch e {
      match e.reason {
        :denied | :invalid => return name
        :missing | :not_folder | :is_folder => continue  // It leads nowhere, or to the top.
        else => fail e
      }
    }
  }

  none
}

// Each symbolic link's name, and the path that it holds.
fn links_in(folder: io.Folder) -> Map<Text, Text> {
  var links = Map<Text, Text>()
  for name, stat in outputs.listing(folder) {
    if stat.kind is :link {
      links[name] = system.decode_file_name(file_details.link_target_in(folder, name))
    }
  }

  links
}

// Replaces each hard link with a copy, so that nothing can change the folder by another name.
pub fn unshare(path: Path) {
  folder = io.Folder.open_to_edit(path)
  for name, _ in outputs.listing(folder) {
    details = file_details.metadata_in(folder, name) else fail folder.error(name, :missing)
    if details.kind is not :file or details.links == 1 { continue }

    // It's removed first, since a file that's read-only can't be saved over.
    original = folder.open(name)
    folder.remove(name, durable: false)
    folder.save_with(name, durable: false, add => original.read_with(add))
    file_details.set_metadata(folder, name, mode: details.mode & 0o777, modified: details.modified)
  }
}
