// A file of entries, one to a line, which a kill or a power cut can only tear at its end.
import codec
import crc
import io

// Nobody else can open the file until this is dropped.
pub type Journal { file: io.Appender, marks: List<Mark> }

// Where an entry ends, and the checksum of it and of all before it. So an entry is only valid in
// its own place, in its own journal.
data Mark { end: Size = 0, checksum: u32 = 0 }

pub data Garbled { line_number: Int }

// Returns the line for the entry that follows this mark, and the mark at its end.
fn Mark.next(self, entry: [u8]) -> (Text, Mark) {
  checksum = crc.crc32(@checksum, entry)
  line = "{codec.hex(checksum.be_bytes())} {codec.base64(entry)}\n"
  (line, Mark { end: @end + line.size, checksum })
}

// The file appears with the whole of its first entry, or not at all.
pub fn create(path: Path, first: [u8]) {
  (line, _) = Mark {}.next(first)
  io.save_new(path, line, wait: 0s)
}

// Also returns the entries, apart from a half-written last one. It leaves the file as it is.
pub fn open(path: Path) -> (Journal, List<List<u8>>) {
  var file = io.open_appender(path, wait: 0s), marks = List<Mark>(), entries = List<List<u8>>()
  contents = file.file.read_all()
  loop {
    previous = marks.last() else Mark {}
    (text, rest) = contents[previous.end..].cut('\n')
    if rest is none { break }
    (entry, mark) = read_line(text, previous) else {
      if rest?.size == 0 { break }
      fail Garbled { line_number: marks.size + 1 }
    }

    entries.push(entry)
    marks.push(mark)
  }

  file.sync()  // Its writer may have been killed between a write and a sync.
  (Journal { file, marks }, entries)
}

fn read_line(text: [u8], previous: Mark) -> (List<u8>, Mark)? {
  (_, encoded) = text.cut(' ')
  entry = try codec.from_base64(try encoded)
  (line, mark) = previous.next(entry)
  if line.trim_end().bytes == text { (entry, mark) } else { none }
}

// The entry survives a power cut once this has returned.
pub fn Journal.add(edit self, entry: [u8]) {
  claim if succeeds {
    io.Appender.add returned _ and after io.Appender.add returned _ { io.Appender.sync returned _ }
  }

  (line, mark) = (@marks.last() else Mark {}).next(entry)
  @file.add(line)
  @file.sync()
  @marks.push(mark)
}

// Removes all that follows the first `count` entries, including a half-written one. That has to be
// done before any is added.
pub fn Journal.truncate(edit self, count: Size) {
  require 1 <= count <= @marks.size

  @file.cut_to(@marks[count - 1].end)
  @file.sync()
  @marks.truncate(count)
}
