// Shared memory, or shmem, is what Linux keeps for a shared mapping that has no disk behind it. Its
// pages stay in memory after the processes that touched them have exited, and are then in no
// process's figures.
import io
import ./proc

// How Linux names the kinds that aren't a file in a tmpfs.
const nameless_kinds: List<Text> = ["/dev/zero", "[anon_shmem:", "/memfd:", "/SYSV"]

// The size of the shared memory that these processes have mapped, whether or not it's filled. That
// is none if one of them hides its mappings.
pub fn mapped_size(pids: [Int]) -> Int? {
  devices = proc.mounts().filter(mount => mount.is_tmpfs).map(mount => mount.device)
  var sizes = Map<(Text, Text, Text), Int>()
  for pid in pids {
    maps = proc.memory_report(pid, "maps", "\n") catch io.Error { reason: :denied, .. } {
      return none
    }

    for line in maps.utf8_lossy().lines() {
      [addresses, access, offset, device, inode, name, ..] = line.words().list() else continue
      is_in_memory = devices.has(device) or nameless_kinds.any(kind => name.starts_with(kind))
      if access.ends_with("s") and is_in_memory and end_of(addresses, offset) is some(end) {
        edit size = sizes.get_or_insert((device, inode, name), 0)
        size = max(size, end)
      }
    }
  }

  // A sum that's too large to hold sets no bound either.
  Int.of(sizes.values().sum(size => i128(size)))
}

// How far into its file a mapping reaches. That's none for a device whose offsets no file could
// have.
fn end_of(addresses: Str, offset: Str) -> Int? {
  (from, to) = addresses.cut('-')
  length = (try to?.parse_digits(16)) - (try from.parse_digits(16))
  length.checked_add(try offset.parse_digits(16))
}
