import system { FakeDisk }

with Fs, Disk, FileInfo, FileControl = FakeDisk.new()

const three: List<Text> = ["one", "two\nlines", "three"]

fn add_all(entries: [Text]) {
  var (journal, found) = open("journal")
  journal.truncate(found.size)
  for entry in entries { journal.add(entry) }
}

// Returns the file's contents.
fn write(entries: [Text]) -> Text {
  io.remove("journal")
  create("journal", entries[0])
  add_all(entries[1..])
  io.read_text("journal")
}

fn read_back() -> List<Text> { open("journal").1.map(entry => entry.utf8_lossy()) }

test "wherever the file is cut, the whole entries stand and more can follow" {
  contents = write(three)
  torn = contents[..each(contents.find_or_end('\n') + 1..=contents.size)]
  io.save("journal", torn)
  whole = three[..torn.count("\n")]
  expect read_back() == whole and io.read_text("journal") == torn

  add_all(["more"])
  expect read_back() == whole + ["more"]
}

test "a changed byte is damage, unless it's in the last line" {
  var contents = write(three).into_bytes()
  at = each(0..contents.size)
  contents[at] = each(0, contents[at] ^ 1)
  io.save("journal", contents)
  whole = contents[..at].count(byte => byte == '\n')
  if contents[at..contents.size - 1].has('\n') {
    expect read_back() fails Garbled { .. }
  } else {
    expect read_back() == three[..whole]
  }
}

test "an entry isn't valid in another place, or in another journal" {
  own = write(three)
  other = write(["uno", three[1], three[2]])
  rest = each([own.lines()[2], own.lines()[1]].join("\n"), other.lines()[1..].join("\n"))
  io.save("journal", "{own.lines()[0]}\n{rest}\n")
  expect read_back() fails Garbled { line_number: 2 }
}

test "what was added or removed stays so after a power cut" {
  _ = write(three)
  var (journal, _) = open("journal")
  journal.truncate(1)
  journal.add("again")
  _ = take journal
  Disk.restart(each(0..10))
  expect read_back() == ["one", "again"]
}
