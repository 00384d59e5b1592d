import file_details
import system { FakeDisk }
import ./fakes { save_in_both }

with Fs, Disk, FileInfo, FileControl = FakeDisk.new()

test "a part that's gone is damage, and so is any other change to an exact folder's parts" {
  save_in_both("frame", "pixels")
  expected = parts("a")
  expect damage("b", expected, is_exact: true) is none

  (name, complaint) = each(("frame", "has changed"), ("notes", "has been added"))
  io.save("b/layers/{name}", "")
  expect damage("b", expected, is_exact: true) == "layers/{name} {complaint}"
  expect damage("b", expected, is_exact: false) is none

  io.remove("b/layers/frame")
  expect damage("b", expected, is_exact: each(true, false)) == "layers/frame is gone"
}

test "a folder that can't be read is damage" {
  save_in_both("frame", "pixels")
  file_details.chmod("b/layers", 0)
  expect damage("b", parts("a"), is_exact: false) == "a folder can't be read"
}
