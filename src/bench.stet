// The real bench. It makes attempts at a trial until one stands, and decides which outputs become
// references.
import io
import tasks
import ./attempt { has_at_worst_failed }
import ./progress
import ./setup { Setup }
import ./space { Candidate }
import ./supervisor
import ./trial { Bench, Outcome, Stage }
import ./workspace { Workspace }

// A scene's reference output is that of the first trial to finish on it, which is of the `current`
// settings.
pub type CommandBench {
  setup: Setup,
  pub readonly current: Candidate,
  pub readonly workspace: Workspace,
}

pub fn CommandBench.new(setup: Setup, current: Candidate, workspace: Workspace) -> CommandBench {
  claim result.setup == setup and result.current == current
  claim identical(result.workspace, workspace)

  CommandBench { setup, current, workspace }
}

spec fn failures() -> Int {
  CommandBench.run_once.calls.count(call => call.result is some(:rejected(_, :failed(_))))
}

pub CommandBench is Bench {
  fn begin(self, _stage: Stage) {}

  pub fn run(edit self, candidate: Candidate, scene: Str, limit: Duration) -> Bench.run {
    // Each attempt is at the trial that the race asked for, and only follows a pause or a failure.
    claim before CommandBench.run_once(_, tried, used, allowed) {
      tried == candidate
        and used == scene
        and allowed == limit
        and every CommandBench.run_once returned earlier { earlier is :rejected(_, :failed(_)) }
        and every CommandBench.run_once failed e { e is supervisor.Suspended(_) }
    }

    // The race gets the last attempt's outcome, so no other's time is in it, and nor is any wait.
    claim if result is :ok(reported) {
      last CommandBench.run_once returned reported
    } else {
      any CommandBench.run_once failed e { e is not supervisor.Suspended(_) }
        or wait_to_retry returned false
    }

    // Each failure uses up one retry, and a pause none. A failure only stands once they're used up.
    claim before CommandBench.run_once {
      failures() <= old @setup.retries
        and wait_to_retry.calls.size == failures()
        and wait_to_retry never returned false
    }

    claim if result is :ok(:rejected(_, :failed(_))) { failures() == old @setup.retries + 1 }
    claim before wait_to_retry(time) { time.micros() == 1_000_000 * 2.power(failures() - 1) }

    // No retry makes up for a crash, a cutoff, too much memory or a wrong output.
    claim if result is :ok(:finished(_)) { has_at_worst_failed() }

    var retried = 0
    loop {
      invariant retried == failures() and has_at_worst_failed()

      outcome = @run_once(candidate, scene, limit) catch e {
        return match e {
          supervisor.Interrupted(_) => :canceled
          io.Error(cause) => :broken("{cause}")
          supervisor.Suspended(_) => {
            if not tasks.is_canceled() {
              progress.say("  {candidate}: suspended on {scene}, so the trial starts again")
            }

            continue
          }
        }
      }

      // Settings that crash, go over the ceiling or fail the check can't win, so they get no retry.
      :rejected(_, :failed(reason)) = outcome else return :ok(outcome)
      if retried == @setup.retries { return :ok(outcome) }

      wait = 1s * 2.pow(retried)
      retried += 1
      progress.say("  {candidate}: retrying on {scene} in {wait.seconds()}s: {reason}")
      if not wait_to_retry(wait) { return :canceled }
    }
  }
}

// Returns false if a signal or the budget ended the wait.
fn wait_to_retry(time: Duration) -> Bool { tasks.sleep(time) is :woke }

fn CommandBench.run_once(edit self, candidate: Candidate, scene: Str, limit: Duration) -> Outcome {
  // race.run proves that it asks for trials in this order.
  require candidate == @current or @workspace.references.has(scene)

  // A reference is never replaced, and only a finished trial of the current settings makes one.
  claim @setup == old @setup
    and @current == old @current
    and identical(@workspace.folder, old @workspace.folder)
  claim every other: Text {
    @workspace.references.get(other) == (old @workspace.references).get(other)
      or (other == scene
        and not (old @workspace.references).has(scene)
        and candidate == @current
        and succeeds
        and result is :finished(_))
  }

  claim if succeeds and result is :finished(_) { @workspace.references.has(scene) }

  // The outcome is that of one attempt, at just this trial.
  claim before attempt.run(given, place, tried, used, allowed) {
    attempt.run never called
      and given == old @setup
      and identical(place, old @workspace)
      and tried == candidate
      and used == scene
      and allowed == limit
  }

  claim if succeeds { attempt.run returned result }

  outcome = attempt.run(@setup, @workspace, candidate, scene, limit)
  if outcome is :finished(_) and not @workspace.references.has(scene) {
    @workspace.keep_as_reference(scene)
  }

  outcome
}
