// racetune [options] SCENE... -- COMMAND...
//
// Races sampled settings for a command, one trial at a time, and prints the ones to use.
import cli
import io
import sockets
import system
import ./bench { CommandBench }
import ./identity { Identity }
import ./options { Options }
import ./progress
import ./race { Plan }
import ./record
import ./recorder { Recorder }
import ./refusal { Refusal }
import ./setup { Setup }
import ./space { Candidate, Choice, are_distinct }
import ./supervisor
import ./trial { Abort, Bench, OutOfBudget }
import ./workspace { Workspace }

// Every process is run under the supervisor's rules.
claim never uses programs except [supervisor.run]

fn recommend(plan: Plan) -> Candidate {
  proved require are_distinct(plan.candidates)

  // There's one race, and its verdict is followed either way.
  claim before race.run(raced) { raced == plan and race.run never called }
  claim if succeeds {
    last race.run returned verdict and match verdict {
      :switch(winner, _) => result == winner
      :keep(_) => result == plan.current
    }
  }

  verdict = race.run(plan)
  progress.say(verdict.summary())
  match verdict {
    :switch(winner, _) => winner
    :keep(_) => plan.current
  }
}

data Recording { folder: Path, identity: Identity, deadline: MonotonicTime }

fn recording_for(given: Options, started: MonotonicTime) -> Recording? {
  claim if succeeds and result is some(recording) { recording.identity == given.identity() }

  deadline = started + given.time_budget()
  Recording { folder: (try given.record).path(), identity: given.identity(), deadline }
}

fn recommend_on_record(plan: Plan, recording: Recording) -> Candidate {
  proved require are_distinct(plan.candidates)

  // The race is only run on a record that was opened for it.
  claim before recommend(raced) {
    raced == plan and recommend never called and record.open(_, recording.identity) returned _
  }

  claim if succeeds { last recommend returned result }

  // A record that's refused isn't tidied, and gets no table.
  claim if fails Refusal(_) { Recorder.close never called }

  kept = record.open(recording.folder, recording.identity)
  if not kept.is_new {
    trials = kept.entries.size.with_noun("recorded trial", "recorded trials")
    progress.say("The race is resuming, with {trials}.")
  }

  var keeper = Recorder(kept, recording.deadline)
  recommended = {
    settings = with Bench = edit keeper { recommend(plan) }
    keeper.confirm_end()
    settings
  } catch e {
    if e is not Refusal(_) { keeper.close() }
    fail e
  }

  keeper.close()
  recommended
}

spec fn listing(choices: [Choice]) -> [u8] {
  choices.flat_map(
    choice => "{choice.name}=".bytes + system.raw_name_bytes(choice.value) + "\n".bytes
  )
}

fn print_choices(choices: [Choice]) {
  claim io.printed() == listing(choices)

  // An argument's text has escapes for bytes that aren't UTF-8, and the command got the bytes.
  for choice in choices {
    _ = Stdout.write("{choice.name}=".bytes + system.raw_name_bytes(choice.value) + "\n".bytes)
  }
}

const budget_message = "the budget is spent. The same command line carries the race on."

// Says why there are no settings to print, and returns the exit code.
fn report_stop(reason: Str, exit_code: u8, is_abandoned: Bool) -> u8 {
  progress.say("racetune: {reason}")
  if is_abandoned {
    progress.say("Keep the current settings: the race didn't finish.")
  }

  exit_code
}

fn tune(plan: Plan, setup: Setup, recording: Recording?) -> u8 {
  proved require are_distinct(plan.candidates)
  proved require if recording is some(wanted) {
    wanted.identity.setup == setup and space.current(wanted.identity.knobs) == plan.current
  }

  claim before CommandBench.new(used, current, _) { used == setup and current == plan.current }

  // It prints the recommended settings and nothing else, or nothing if the race didn't finish.
  claim before recommend(raced) { raced == plan and recommend never called }
  claim if result == 0 {
    last recommend returned settings and io.printed() == listing(settings.choices)
  } else {
    io.printed() == ""
      and if recording is none {
        io.with_temp_folder failed _
      } else {
        recommend_on_record failed _
      }
  }

  recommended = (if recording is some(wanted) {
    recommend_on_record(plan, wanted)
  } else {
    io.with_temp_folder(folder => {
      with Bench = CommandBench(setup, plan.current, Workspace.temporary(folder)) {
        recommend(plan)
      }
    })
  }) catch e {
    return match e {
      Abort(abort) => report_stop(abort.reason, exit_code: 1, is_abandoned: true)
      io.Error(cause) => report_stop("{cause}", exit_code: 1, is_abandoned: true)
      OutOfBudget(_) => report_stop(budget_message, exit_code: 3, is_abandoned: false)
      Refusal(refusal) =>
        report_stop(refusal.message(), refusal.exit_code(), refusal.interrupts_race())
    }
  }

  print_choices(recommended.choices)
  0
}

fn main() -> u8 {
  started = Clock.monotonic()
  given = cli.read<Options>("racetune") catch e { return cli.report(e) }
  (plan, setup, recording) = (
    given.plan(),
    given.setup(),
    recording_for(given, started),
  ) catch misuse {
    progress.say("racetune: {misuse.message}")
    return 2
  }

  // A signal cancels the race, which then stops its trial and removes its files.
  (exit_code, received) =
    sockets.until_signal([:int, :term, :hup], 30s, () => tune(plan, setup, recording))
  if received is some(signal) { Signals.exit_with_signal(signal) }
  exit_code
}
