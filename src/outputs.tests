import system { FakeDisk }
import ./fakes { save_in_both }

with Fs, Disk, FileInfo, FileControl = FakeDisk.new()

test "a change to any byte is noticed" {
  var frame = List.filled(chunk_size + 2, u8(7))
  save_in_both("frame", frame)
  expect difference("a", "b") is none

  frame[each(0, chunk_size - 1, chunk_size, chunk_size + 1)] = 8
  io.save("b/layers/frame", frame)
  expect difference("a", "b") == "layers/frame differs"
}

test "a shorter or longer file differs" {
  save_in_both("frame", "pixels")
  io.save("b/layers/frame", each("", "pixel", "pixels!"))
  expect difference("a", "b") == "layers/frame differs"
}

test "missing and extra files are named" {
  save_in_both("frame", "pixels")
  io.save("a/depth", "")
  expect difference("a", "b") == "depth is missing"
  expect difference("b", "a") == "depth is extra"
  io.make_folders("b/depth")
  expect difference("a", "b") == "depth is another kind of file"
}

test "links are compared by where they lead" {
  save_in_both("frame", "pixels")
  file_details.make_symlink("layers/frame", "a/latest")
  file_details.make_symlink("layers", "b/latest")
  expect difference("a", "a") is none
  expect difference("a", "b") == "latest differs"
}

test "empty files aren't output" {
  save_in_both("frame", "")
  expect is_empty("a")
  save_in_both("frame", "x")
  expect not is_empty("a")
}
