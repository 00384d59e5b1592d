import system { FakeDisk }

with Fs, Disk, FileInfo, FileControl = FakeDisk.new()

fn save_in_both(name: Str, bytes: [u8]) {
  for side in ["a", "b"] {
    io.make_folders("./{side}/layers")
    io.save("./{side}/layers/{name}", bytes)
  }
}

test "a change to any byte is noticed" {
  var frame = List.filled(chunk_size + 2, u8(7))
  save_in_both("frame", frame)
  expect difference("a", "b") is none

  frame[each(0, chunk_size - 1, chunk_size, chunk_size + 1)] = 8
  io.save("b/layers/frame", frame)
  expect difference("a", "b") == "layers/frame differs"
}

test "a shorter or longer file differs" {
  save_in_both("frame", "pixels")
  io.save("b/layers/frame", each("", "pixel", "pixels!"))
  expect difference("a", "b") == "layers/frame differs"
}

test "missing and extra files are named" {
  save_in_both("frame", "pixels")
  io.save("a/depth", "")
  expect difference("a", "b") == "depth is missing"
  expect difference("b", "a") == "depth is extra"
  io.make_folders("b/depth")
  expect difference("a", "b") == "depth is another kind of file"
}

test "links are compared by where they lead" {
  save_in_both("frame", "pixels")
  file_details.make_symlink("layers/frame", "a/latest")
  file_details.make_symlink("layers", "b/latest")
  expect difference("a", "a") is none
  expect difference("a", "b") == "latest differs"
}

test "empty files aren't output" {
  save_in_both("frame", "")
  expect is_empty("a")
  save_in_both("frame", "x")
  expect not is_empty("a")
}

test "an unshared folder keeps its bytes and modes when a file that it was linked to changes" {
  save_in_both("frame", "pixels")
  file_details.make_hard_link("a/layers/frame", "cache")
  mode = each(0o755, 0o444)
  file_details.chmod("cache", mode)
  unshare("a")

  file_details.chmod("cache", 0o600)
  io.open_to_write("cache").write_at(0, "noise!")
  expect difference("a", "b") is none
  expect file_details.metadata("a/layers/frame", follow: false)?.mode == mode
}

fn stray_with(target: Str) -> Text? {
  save_in_both("frame", "pixels")
  file_details.make_symlink("..", "a/layers/up")
  file_details.make_symlink(system.any_path(target), "a/latest")
  make_links_relative("a")
  stray_link("a")
}

test "a link may lead to the top of its folder, or to nothing in it" {
  target = each("/here/a", ".", "layers/up/layers", "missing", "/here/a/missing", "layers/frame/x")
  expect stray_with(target) is none
}

test "a link can't loop, or depend on where its folder is" {
  target = each("latest", "layers/up/../b", "../a/layers", "/here/ab", "/here/a/layers/../layers")
  expect stray_with(target) == "latest"
}

test "a part that's gone is damage, and so is any other change to an exact folder's parts" {
  save_in_both("frame", "pixels")
  expected = parts("a")
  expect damage("b", expected, is_exact: true) is none

  (name, complaint) = each(("frame", "has changed"), ("notes", "has been added"))
  io.save("b/layers/{name}", "")
  expect damage("b", expected, is_exact: true) == "layers/{name} {complaint}"
  expect damage("b", expected, is_exact: false) is none

  io.remove("b/layers/frame")
  expect damage("b", expected, is_exact: each(true, false)) == "layers/frame is gone"
}

test "a folder that can't be read is damage" {
  save_in_both("frame", "pixels")
  file_details.chmod("b/layers", 0)
  expect damage("b", parts("a"), is_exact: false) == "a folder can't be read"
}
