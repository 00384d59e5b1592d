// racetune [options] SCENE... -- COMMAND...
//
// Races sampled settings for a command, one trial at a time, and prints the ones to use.
import cli
import io
import sockets
import system
import ./bench { CommandBench, Setup }
import ./options { Options }
import ./progress
import ./race { Plan }
import ./space { Candidate, Choice, are_distinct }
import ./supervisor
import ./trial { Abort, Bench }

// Every process is run under the supervisor's rules.
claim never uses programs except [supervisor.run]

fn recommend(plan: Plan) -> Candidate {
  proved require are_distinct(plan.candidates)

  // There's one race, and its verdict is followed either way.
  claim before race.run(raced) { raced == plan and race.run never called }
  claim if succeeds {
    last race.run returned verdict and match verdict {
      :switch(winner, _) => result == winner
      :keep(_) => result == plan.current
    }
  }

  verdict = race.run(plan)
  progress.say(verdict.summary())
  match verdict {
    :switch(winner, _) => winner
    :keep(_) => plan.current
  }
}

spec fn listing(choices: [Choice]) -> [u8] {
  choices.flat_map(
    choice => "{choice.name}=".bytes + system.raw_name_bytes(choice.value) + "\n".bytes
  )
}

fn print_choices(choices: [Choice]) {
  claim io.printed() == listing(choices)

  // An argument's text has escapes for bytes that aren't UTF-8, and the command got the bytes.
  for choice in choices {
    _ = Stdout.write("{choice.name}=".bytes + system.raw_name_bytes(choice.value) + "\n".bytes)
  }
}

fn tune(plan: Plan, setup: Setup) -> u8 {
  proved require are_distinct(plan.candidates)

  claim before CommandBench.new(used, current, _) { used == setup and current == plan.current }

  // It prints the recommended settings and nothing else, or nothing if the race didn't finish.
  claim before recommend(raced) { raced == plan and recommend never called }
  claim if result == 0 {
    last recommend returned settings and io.printed() == listing(settings.choices)
  } else {
    io.with_temp_folder failed _ and io.printed() == ""
  }

  recommended = io.with_temp_folder(folder => {
    with Bench = CommandBench(setup, plan.current, folder) { recommend(plan) }
  }) catch e {
    reason = match e {
      Abort(abort) => abort.reason
      io.Error(cause) => "{cause}"
    }

    progress.say("racetune: {reason}")
    progress.say("Keep the current settings: the race didn't finish.")
    return 1
  }

  print_choices(recommended.choices)
  0
}

fn main() -> u8 {
  given = cli.read<Options>("racetune") catch e { return cli.report(e) }
  (plan, setup) = (given.plan(), given.setup()) catch misuse {
    progress.say("racetune: {misuse.message}")
    return 2
  }

  // A signal cancels the race, which then stops its trial and removes its files.
  (exit_code, received) = sockets.until_signal([:int, :term, :hup], 30s, () => tune(plan, setup))
  if received is some(signal) { Signals.exit_with_signal(signal) }
  exit_code
}
