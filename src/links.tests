import system { FakeDisk }
import ./fakes { save_in_both }

with Fs, Disk, FileInfo, FileControl = FakeDisk.new()

test "an unshared folder keeps its bytes and modes when a file that it was linked to changes" {
  save_in_both("frame", "pixels")
  file_details.make_hard_link("a/layers/frame", "cache")
  mode = each(0o755, 0o444)
  file_details.chmod("cache", mode)
  unshare("a")

  file_details.chmod("cache", 0o600)
  io.open_to_write("cache").write_at(0, "noise!")
  expect outputs.difference("a", "b") is none
  expect file_details.metadata("a/layers/frame", follow: false)?.mode == mode
}

fn stray_with(target: Str) -> Text? {
  save_in_both("frame", "pixels")
  file_details.make_symlink("..", "a/layers/up")
  file_details.make_symlink(system.any_path(target), "a/latest")
  make_links_relative("a")
  stray_link("a")
}

test "a link may lead to the top of its folder, or to nothing in it" {
  target = each("/here/a", ".", "layers/up/layers", "missing", "/here/a/missing", "layers/frame/x")
  expect stray_with(target) is none
}

test "a link can't loop, or depend on where its folder is" {
  target = each("latest", "layers/up/../b", "../a/layers", "/here/ab", "/here/a/layers/../layers")
  expect stray_with(target) == "latest"
}
