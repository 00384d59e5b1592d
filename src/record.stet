// A race's record: a folder with a journal, which has the race's identity and then each trial.
import bytes { Bytes }
import file_trees
import io
import ./identity { Identity }
import ./inventory { Part }
import ./journal { Journal }
import ./refusal { Refusal }
import ./space { Candidate }
import ./trial { Outcome, Stage }

const journal_name = "racetune.journal"

pub data Trial { stage: Stage, candidate: Candidate, scene: Text, limit: Duration }

// `reference` lists the trial's output, if that became its scene's reference.
pub data Entry { trial: Trial, outcome: Outcome, reference: List<Part>? = none }
  where if outcome is :finished(time) { 0s <= time <= trial.limit } else { reference is none }

pub Entry is Bytes { is_saved = true }

claim every entry: Entry { bytes.try_decode<Entry>(bytes.encode(entry)) == entry }

// No other tuner can open the record until this is dropped, or its process dies.
pub type Record {
  pub readonly folder: Path,
  pub readonly identity: Identity,
  pub readonly entries: List<Entry>,
  pub readonly is_new: Bool,
  journal: Journal,
}

// Starts a new record if the folder is missing or empty, and otherwise changes nothing.
pub fn open(folder: Path, given: Identity) -> Record {
  // A record is only opened for the race that its journal begins with, and has all that follows.
  claim if succeeds {
    result.identity == given and any journal.open returned opened {
      opened.1.size == 1 + result.entries.size
        and bytes.try_decode<Identity>(opened.1[0]) == given
        and every at, entry in result.entries { bytes.try_decode<Entry>(opened.1[1 + at]) == entry }
    }
  }

  claim before journal.create(_, heading) { heading == bytes.encode(given) }

  path: Path = "{folder}/{journal_name}"
  is_new = not io.exists(path)
  (log, saved) = {
    if is_new { start(folder, path, given) }
    journal.open(path)
  } catch e {
    match e {
      io.Error { reason: :busy | :exists, .. } => fail Refusal.in_use
      io.Error { reason: :is_folder | :not_file, .. } => fail unreadable(1)
      journal.Garbled(garbled) => fail unreadable(garbled.line_number)
      else => fail e
    }
  }

  first = saved.first() else fail unreadable(1)
  recorded = bytes.try_decode<Identity>(first) else fail unreadable(1)
  if recorded != given { fail Refusal.different_race(recorded.changes_to(given)) }

  var entries = List<Entry>()
  for at in 1..saved.size {
    entries.push(bytes.try_decode<Entry>(saved[at]) else fail unreadable(at + 1))
  }

  Record { folder, identity: recorded, entries, is_new, journal: log }
}

fn start(folder: Path, path: Path, race: Identity) {
  io.make_folders(folder) catch e {
    // What's there may be a file, or a link that leads nowhere.
    is_taken = e.reason is :exists | :not_folder or (e.reason is :missing and io.exists(folder))
    if is_taken { fail Refusal.not_a_record }
    fail e
  }

  // Another tuner may have just made the journal, or have been killed while it did.
  names = io.list_names(folder)
  if names.has(journal_name) { fail Refusal.in_use }
  if not names.all(name => file_trees.is_unfinished(name)) { fail Refusal.not_a_record }
  journal.create(path, bytes.encode(race))
}

fn unreadable(line_number: Int) -> Refusal { :unreadable(journal_name, line_number) }

pub fn Record.add(edit self, entry: Entry) {
  claim if succeeds {
    @entries == old @entries + [entry]
      and last Journal.add(_, added) returned _
      and added == bytes.encode(entry)
  } else {
    @entries == old @entries
  }

  @journal.add(bytes.encode(entry))
  @entries.push(entry)
}

// How many entries stand, which is all but those of a last pass that wasn't decided.
pub fn Record.standing_count(self) -> Size {
  // No cutoff or rejection is ever given another chance, and nor is any trial before the last pass.
  claim result <= @entries.size
  claim every at in result..@entries.size {
    @entries[at].outcome is :finished(_)
      and @entries[at].trial.stage is :pass(_)
      and @entries[at].trial.stage == @entries.last()?.trial.stage
  }

  stage = @entries.last()?.trial.stage else return 0
  if stage is not :pass(_) { return @entries.size }
  last_settled = @entries.find_last_where(entry => {
    entry.trial.stage != stage or entry.outcome is not :finished(_)
  })

  settled = if last_settled is some(at) { at + 1 } else { 0 }
  is_complete = @entries.size - settled == 2 * @identity.scenes.size
  if is_complete { @entries.size } else { settled }
}

// Removes an undecided pass and a half-written entry, so that more can be added.
pub fn Record.trim(edit self) {
  claim before Journal.truncate(_, lines) { lines == 1 + old @standing_count() }

  count = @standing_count()
  @journal.truncate(1 + count)
  @entries.truncate(count)
}
