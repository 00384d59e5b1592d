import system { FakeDisk }
import ./fakes { named, two_scenes }

with Fs, Disk, FileInfo, FileControl = FakeDisk.new()

fn entry_of(stage: Stage, outcome: Outcome = :finished(1234567us)) -> Entry {
  Entry { trial: Trial { stage, candidate: named("new"), scene: "cave", limit: forever }, outcome }
}

fn save_entries(entries: [Entry]) {
  var record = open("r", two_scenes())
  for entry in entries { record.add(entry) }
}

test "a missing or empty folder starts a record, whose entries read back exactly" {
  if each(true, false) { io.make_folders("r") }
  entries: List<Entry> = [
    entry_of(:baseline),
    entry_of(:round(1), :cut_off),
    entry_of(:round(2), :rejected("cave", :failed("two\nlines"))),
  ]

  save_entries(entries)
  Disk.restart(each(0..4))
  expect open("r", two_scenes()).entries == entries
}

test "anything else is left untouched" {
  Fs.write_file(each("r", "r/out/frame", "r/.hidden", "r/trials.csv"), "mine")
  before = copy Fs.files
  expect open("r", two_scenes()) fails Refusal.not_a_record
  expect Fs.files == before
}

test "a power cut while a record is started doesn't spoil the folder" {
  Disk.power_loss_after = each(0..16)
  save_entries([]) catch _ {}
  Disk.restart(each(0..10))
  expect open("r", two_scenes()).entries == []
}

test "a record is refused for another race" {
  save_entries([entry_of(:baseline)])
  before = copy Fs.files
  expect open("r", Identity { ..two_scenes(), seed: 7 }) fails Refusal.different_race([
    "--seed changed from 1 to 7",
  ])
  expect Fs.files == before
}

test "a record is only in use while it's open" {
  first = open("r", two_scenes())
  expect open("r", two_scenes()) fails Refusal.in_use
  _ = take first
  expect not open("r", two_scenes()).is_new
}

test "a journal that can't be understood is damaged, and is left as it is" {
  contents = each("", "noise", "noise\n", "noise\nnoise\n")
  Fs.write_file("r/racetune.journal", contents)
  expect open("r", two_scenes()) fails Refusal.unreadable(_, _)
  expect io.read_text("r/racetune.journal") == contents
}

test "a folder in the journal's place is damage" {
  io.make_folders("r/racetune.journal")
  expect open("r", two_scenes()) fails Refusal.unreadable(_, _)
}

test "a pass only stands once it's complete, or the challenger is out" {
  earlier = [entry_of(:baseline)] + List.filled(4, entry_of(:pass(1)))
  finished = each(0..=4)
  var latest = List.filled(finished, entry_of(:pass(2)))
  is_out = finished < 4 and each(true, false)
  if is_out {
    latest.push(entry_of(:pass(2), each(:cut_off, :rejected("cave", :over_memory(9)))))
  }

  save_entries(earlier + latest)

  var record = open("r", two_scenes())
  record.trim()
  _ = take record
  expect open("r", two_scenes()).entries
    == if is_out or finished == 4 { earlier + latest } else { earlier }
}
