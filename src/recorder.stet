// The bench for a race that has a record. A race depends on nothing but its plan and its trials'
// outcomes, so it's carried on by running it from its start, with the recorded ones as answers.
import io
import tasks
import ./bench { CommandBench }
import ./inventory { Part }
import ./job_log
import ./progress
import ./record { Entry, Record, Trial }
import ./refusal { Refusal }
import ./space { Candidate }
import ./spreadsheet
import ./trial { Bench, Outcome, Stage }
import ./workspace { Workspace }

// A process that has outlived a killed tuner by this long has got away, and the record is refused.
const earlier_job_limit = 5s

// The folder isn't changed until a trial has to be run, since the record may yet be refused.
type Phase = replaying | running

pub type Recorder {
  record: Record,
  bench: CommandBench,
  deadline: MonotonicTime,  // When the budget is spent.
  standing: Size,           // How many of the entries are to be replayed.
  replayed: Size = 0,
  stage: Stage = :baseline,
  phase: Phase = :replaying,
}

pub fn Recorder.new(take kept: Record, deadline: MonotonicTime) -> Recorder {
  claim result.record.entries == old kept.entries
    and result.standing == old kept.standing_count()
    and result.replayed == 0
    and result.phase is :replaying

  finished =
    kept.entries.filter(entry => entry.outcome is :finished(_)).map(entry => entry.trial.scene)
  current = space.current(kept.identity.knobs)
  Recorder {
    bench: CommandBench(kept.identity.setup, current, Workspace.lasting(kept.folder, finished)),
    deadline,
    standing: kept.standing_count(),
    record: kept,
  }
}

spec fn has_found_no_job() -> Bool { last job_log.wait_for_earlier_job returned true }

pub Recorder is Bench {
  fn begin(edit self, stage: Stage) { @stage = stage }

  fn run(edit self, candidate: Candidate, scene: Str, limit: Duration) -> Bench.run {
    // A recorded trial isn't run again. Entries are used in order, each for its own trial alone.
    claim if old @replayed < old @standing {
      CommandBench.run never called
        and Record.add never called
        and (old @record.entries).get(old @replayed) is some(entry)
        and if entry.trial == Trial { stage: old @stage, candidate, scene, limit } {
          result == :ok(entry.outcome) and @replayed == old @replayed + 1
        } else {
          result is :refused(_)
        }
    }

    // Any other outcome is from a run of just that trial.
    claim before Recorder.run_and_save(_, tried) {
      tried == Trial { stage: old @stage, candidate, scene, limit }
    }

    claim if old @replayed >= old @standing and result is :ok(_) {
      Recorder.run_and_save returned result
    }

    // This run's first trial only starts once no earlier one is seen to be running.
    claim before Recorder.run_and_save { old @phase is :running or has_found_no_job() }
    claim if @phase is :running { old @phase is :running or has_found_no_job() }

    wanted = Trial { stage: @stage, candidate, scene, limit }
    {
      if @replayed < @standing { return :ok(@replay(wanted)) }
      if @phase is not :running { @take_over() }
      @run_and_save(wanted)
    } catch e {
      match e {
        Refusal(refusal) => :refused(refusal)
        io.Error { reason: :canceled, .. } => :canceled
        io.Error(cause) => :broken("the record couldn't be saved: {cause}")
      }
    }
  }
}

fn Recorder.replay(edit self, wanted: Trial) -> Outcome {
  entry = @record.entries[@replayed]
  if entry.trial != wanted { fail Refusal.wrong_trial(@replayed + 1) }

  @replayed += 1
  entry.outcome
}

// A reference that has lost a part would have good outputs rejected, and that would be recorded.
fn Recorder.confirm_references(self) {
  is_exact = @record.identity.setup.check is none  // The user's check may keep files in one.
  for entry in @record.entries {
    expected = entry.reference else continue
    scene = entry.trial.scene
    path = @bench.workspace.reference(scene) else panic("a scene that was finished has a reference")
    if inventory.damage(path, expected, is_exact) is some(detail) {
      fail Refusal.damaged_reference(scene, detail)
    }
  }
}

// Clears away what the last run left unfinished.
fn Recorder.take_over(edit self) {
  @confirm_references()
  limit = min(earlier_job_limit, @deadline - Clock.monotonic())
  if not job_log.wait_for_earlier_job(@bench.workspace.log(), limit) { fail Refusal.still_running }

  @phase = :running
  if @standing < @record.entries.size { progress.say("  It wasn't decided, so it begins again") }
  @record.trim()
  @bench.workspace.clear_leftovers()
}

fn Recorder.run_and_save(edit self, wanted: Trial) -> Bench.run {
  // The budget never shortens a trial's own limit, which would pass for a cutoff.
  claim before CommandBench.run(_, candidate, scene, limit) {
    candidate == wanted.candidate and scene == wanted.scene and limit == wanted.limit
  }

  // What's saved is what was seen, and only if the run still hadn't been stopped after that.
  claim before Record.add(_, entry) {
    entry.trial == wanted
      and last CommandBench.run returned :ok(entry.outcome)
      and is_stopped never returned true
      and after CommandBench.run returned _ { is_stopped returned false }
  }

  // The race only goes on from an outcome that's saved. Rejected current settings end the run.
  claim if succeeds and result is :ok(reported) {
    is_fatal = wanted.candidate == @bench.current and reported is :rejected(_, _)
    last CommandBench.run returned result
      and if is_fatal { Record.add never called } else { Record.add returned _ }
  }

  is_first = @bench.workspace.reference(wanted.scene) is none
  (answer, was_stopped) = tasks.limit_waits(@deadline - Clock.monotonic(), () => {
    (@bench.run(wanted.candidate, wanted.scene, wanted.limit), is_stopped())
  })

  if was_stopped {
    return if is_stopped() { :canceled } else { :out_of_budget }
  }

  :ok(outcome) = answer else return answer

  _ = tasks.sleep(settling_time(outcome))
  if is_stopped() { return :canceled }

  // This ends the run, and the next one tries them again.
  if wanted.candidate == @bench.current and outcome is :rejected(_, _) { return answer }

  made = if is_first { @bench.workspace.reference(wanted.scene) } else { none }
  @record.add(Entry { trial: wanted, outcome, reference: made.map(path => save_reference(path)) })
  answer
}

// Whether a signal has come, or inside `limit_waits`, whether the budget is spent. This has a name
// of its own because a claim can't ask about std's.
fn is_stopped() -> Bool { tasks.is_canceled() }

// A reference has to be on the disk before the entry that lists it.
fn save_reference(path: Path) -> List<Part> {
  io.sync_tree(path)
  io.sync_parent(path)
  inventory.parts(path)
}

// A shutdown may reach a trial just before the tuner, and a trial that it ended mustn't be saved.
// Most such trials are rejected, so one that finished only waits if that costs next to nothing.
table settling_time(outcome: Outcome) -> Duration {
  :rejected(_, _) => 200ms
  :finished(time) => min(time / 100, 200ms)
  :cut_off        => 0s
}

// A race that's decided has used all its entries.
pub fn Recorder.confirm_end(self) {
  if @phase is :replaying and @replayed < @record.entries.size { fail Refusal.extra_trials }
}

// Tidies the folder and writes its table, at the end of any run that wasn't refused.
pub fn Recorder.close(self) {
  tasks.uncanceled(forever, () => {
    {
      // Without its log, the next run couldn't see a job that has got away.
      if not job_log.has_running_job(@bench.workspace.log()) { @bench.workspace.clear_leftovers() }
    } catch e {
      progress.say("racetune: files were left behind: {e}")
    }

    spreadsheet.save(@record) catch e { progress.say("racetune: the table wasn't written: {e}") }
  })
}
