// These tests run the real main on a simulated machine. The scripts in test/ use real processes.
import exec { Script }
import sim
import tasks
import server/scenarios {
  CommandResult, main_host, power_loss, read_file, remove_file, write_file, run_command,
  start_command,
}
import ./journal

with scenarios

// ---- Helpers ----

const arguments = `--current t=1 --try t=2,4,8,16 cave city -- render {t} {scene}`
const recorded = "--record r " + arguments

// The command line for a race on one scene.
fn short_race(tried: Str, passes: Int = 1) -> Text {
  "--current t=1 --try t={tried} --passes {passes} " + `cave -- render {t} {scene}`
}

const duel = short_race("2")

// Runs a test on a machine whose renderer is best with 2 threads. With 4 it's wrong, with 8 it
// hangs and with 16 it fails.
fn with_farm(steps: fn()) {
  scenarios.run(main, autostart: false, () => {
    renders("1", 10s)
    renders("2", 6s)
    renders("4", 1s, "garbage")
    renders("8", 100h)
    Exec.register("render", Script { code: 3, steps: [:stderr("loading\ntoo many threads\n")] }, [
      "16",
    ])
    steps()
  })
}

fn renders(threads: Str, time: Duration, picture: Str = "picture") {
  Exec.register("render", Script { steps: [:sleep(time), :stdout(picture)] }, [threads])
}

// Has the next starts with this many threads work for `time`, and succeed.
fn renders_next(threads: Str, count: Int, time: Duration) {
  for _ in 0..count {
    Exec.register_once("render", Script { steps: [:sleep(time), :stdout("picture")] }, [threads])
  }
}

// Has the next starts with this many threads work for `time`, and then get no licence.
fn fails_next(threads: Str, count: Int, time: Duration = 0s) {
  for number in 1..=count {
    steps: List<exec.ScriptStep> = [:stdout("half"), :sleep(time), :stderr("no licence {number}")]
    Exec.register_once("render", Script { code: 75, steps }, [threads])
  }
}

fn files() -> Map<Text, List<u8>> { main_host().edit_disk(disk => copy disk.files) }

// The report, without what it says about carrying on.
fn race_report(ran: CommandResult) -> List<Text> {
  ran.stderr.lines()
    .filter(line => not line.contains("resuming") and not line.contains("begins again"))
    .map(line => copy line)
}

// Keeps the journal's first trials, and then adds one that it had. Trials are numbered from 1.
fn forge_journal(kept: Size, added: Size) {
  var (file, lines) = journal.open("r/racetune.journal")
  file.truncate(1 + kept)
  file.add(lines[added])
}

// Expects the recorded race to be refused in these words, and to run and change nothing.
fn expect_refusal(last_lines: Str) {
  (before, starts) = (files(), Exec.calls.size)
  ran = run_command(recorded)
  expect ran.exit_code == 1 and ran.stdout == "" and ran.stderr.ends_with("racetune: {last_lines}")
  expect Exec.calls.size == starts and files() == before
}

// ---- The command line ----

test "a mistake on the command line runs nothing" {
  with_farm(() => {
    expect run_command("cave")
      == CommandResult { exit_code: 2, stderr: "racetune: expected SCENE... -- COMMAND...\n" }
    expect Exec.calls == []
  })
}

test "a wrong option is a mistake on the command line" {
  number = each("0", "-1", "1.5", "5s", "soon")
  (options, culprit) = each(
    ("--check true --check-limit {number}", "--check-limit"),
    ("--check-limit 5", "--check-limit"),
    ("--record r --budget {number}", "--budget"),
    ("--budget 60", "--budget"),
    ("--retries {each("11", "-1", "1.5", "many")}", "--retries"),
  )

  with_farm(() => {
    ran = run_command("{options} {arguments}")
    expect ran.exit_code == 2 and ran.stdout == "" and ran.stderr.contains(culprit)
    expect Exec.calls == [] and files().is_empty()
  })
}

// ---- The verdict ----

test "the fastest settings that work are recommended" {
  sim.set_max_delay(0ms)
  report = """
    Current settings: t=1
      cave: 10.000s
      city: 10.000s
    Round 1: 4 candidates on 2 scenes
      t=8: cut off at 60.000s
      t=4: rejected on cave: failed the output check: stdout differs
      t=2: 12.000s
      t=16: rejected on cave: exit code 3 (too many threads)
    Final, pass 1 of 3
      t=2: 12.000s
      t=1 (current): 20.000s
    Final, pass 2 of 3
      t=1 (current): 20.000s
      t=2: 12.000s
    Final, pass 3 of 3
      t=2: 12.000s
      t=1 (current): 20.000s
    Switch to t=2: 40.0% less time in the final.

    """
  with_farm(() => {
    expect run_command(arguments) == CommandResult { stdout: "t=2\n", stderr: report }
  })
}

test "the current settings stay if nothing beats them" {
  with_farm(() => {
    renders("2", 11s)
    ran = run_command(arguments)
    expect ran.exit_code == 0 and ran.stdout == "t=1\n"
  })
}

// ---- The output check ----

test "a command with no output is refused, since any settings would match it" {
  with_farm(() => {
    renders("1", 10s, "")
    ran = run_command(arguments)
    expect ran.exit_code == 1 and ran.stdout == ""
    expect ran.stderr.contains("rejected on cave: failed the output check: there's no output")
  })
}

test "whatever fails, settings with the wrong output aren't recommended" {
  with_farm(() => {
    ran = simulate(() => run_command(short_race("4")))
    expect ran.stdout == "t=1\n" or (ran.stdout == "" and ran.exit_code != 0)
  })
}

test "a check that hangs is given up on after ten minutes" {
  with_farm(() => {
    Exec.register("sh", Script { steps: [:sleep(100h)] })
    tuner = start_command("--check compare " + arguments)
    expect tuner.wait_for_exit(11m) == 1 and tuner.stdout() == ""
    expect tuner.stderr()
      .contains("rejected on cave: failed the output check: timed out after 600s")
  })
}

// ---- Suspending the tuner ----

// The whole race takes about 200 s, and its longest time limit is 60 s.
type Seconds = Int where 0 <= it <= 200
data Pause { after: Seconds, length: Seconds }
type Pauses = List<Pause> where it.size <= 4

test "however it's suspended, a race has the same timings and verdict" (pauses: Pauses) {
  sim.set_max_delay(0ms)
  with_farm(() => {
    undisturbed = run_command(arguments)
    tuner = start_command(arguments)
    for pause in pauses {
      _ = tasks.sleep(1s * pause.after + 1ms)
      tuner.signal(:stop)
      _ = tasks.sleep(1s * pause.length + 1ms)
      tuner.signal(:cont)
    }

    expect tuner.wait_for_exit(1h) == 0 and tuner.stdout() == undisturbed.stdout
    expect tuner.stderr().lines().filter(line => not line.contains("suspended"))
      == undisturbed.stderr.lines()
  })
}

test "a pause in an attempt neither uses up a retry nor gives one back" {
  sim.set_max_delay(0ms)
  failures = each(3, 4)
  with_farm(() => {
    fails_next("2", failures, 10s)
    tuner = start_command("--retries 2 " + duel)
    _ = tasks.sleep(35s)  // This is in the challenger's second attempt.
    tuner.signal(:stop)
    _ = tasks.sleep(1m)
    tuner.signal(:cont)
    expect tuner.wait_for_exit(1h) == 0
    expect tuner.stdout() == if failures == 3 { "t=2\n" } else { "t=1\n" }
    expect tuner.stderr().lines()[3..6] == [
      "  t=2: retrying on cave in 1s: exit code 75 (no licence 1)",
      "  t=2: suspended on cave, so the trial starts again",
      "  t=2: retrying on cave in 2s: exit code 75 (no licence 3)",
    ]
  })
}

// ---- Retries ----

test "each trial has its own retries, and the time of its last attempt" {
  sim.set_max_delay(0ms)
  report = """
    Current settings: t=1
      t=1: retrying on cave in 1s: exit code 75 (no licence 1)
      t=1: retrying on cave in 2s: exit code 75 (no licence 2)
      cave: 10.000s
    Final, pass 1 of 1
      t=2: retrying on cave in 1s: exit code 75 (no licence 1)
      t=2: retrying on cave in 2s: exit code 75 (no licence 2)
      t=2: 6.000s
      t=1 (current): 10.000s
    Switch to t=2: 40.0% less time in the final.

    """
  with_farm(() => {
    fails_next("1", 2, 29s)
    fails_next("2", 2, 29s)  // That's nearly all of its limit.
    expect run_command("--retries 2 " + duel) == CommandResult { stdout: "t=2\n", stderr: report }
  })
}

test "the waits double, and a trial with no retry left is rejected for its last reason" {
  sim.set_max_delay(0ms)
  (retries, waited) = each((0, 0), (1, 1), (2, 3), (3, 7), (10, 1023))
  with_farm(() => {
    fails_next("2", retries + 1)
    started = Clock.monotonic()
    ran = run_command("--retries {retries} " + duel)
    expect (Clock.monotonic() - started).seconds() == 20 + waited
    expect ran.stdout == "t=1\n" and ran.stderr.count("retrying") == retries
    expect ran.stderr.contains("t=2: rejected on cave: exit code 75 (no licence {retries + 1})")
  })
}

test "current settings with no retry left end the race" {
  with_farm(() => {
    fails_next("1", 2)
    ran = run_command("--retries 1 " + duel)
    expect ran.exit_code == 1 and ran.stdout == "" and Exec.calls.size == 2
    expect ran.stderr.contains("were rejected on cave: exit code 75 (no licence 2)")
  })
}

test "a cutoff, a wrong output or a crash ends a trial, on any attempt" {
  failures = each(0, 1)
  (script, verdict) = each(
    (Script { steps: [:sleep(1h)] }, "cut off at 30"),
    (Script { steps: [:stdout("garbage")] }, "rejected on cave: failed the output check"),
    (Script { code: 139 }, "rejected on cave: exit code 139"),
  )

  with_farm(() => {
    fails_next("2", failures)
    Exec.register_once("render", script, ["2"])
    ran = run_command("--retries 3 " + duel)
    expect ran.stdout == "t=1\n" and ran.stderr.contains("t=2: {verdict}")
    expect ran.stderr.count("retrying") == failures and Exec.calls.size == 3 + failures
  })
}

test "a signal ends the wait for a retry at once" {
  sim.set_max_delay(0ms)
  with_farm(() => {
    fails_next("2", 10)
    tuner = start_command(each("", "--record r ") + "--retries 10 " + duel)
    _ = tasks.sleep(100s)  // The seventh wait runs from about 83 s to 147 s.
    tuner.signal(each(:int, :term, :hup))
    expect tuner.wait_for_exit(10ms) is not none and tuner.stdout() == ""
    expect Exec.calls.size == 2 + 7 and not tuner.stderr().contains("rejected")
  })
}

// For each of a candidate's trials in turn, how many attempts fail before one works.
type Hiccups = List<Failures> where it.size <= 8
type Failures = Int where 0 <= it <= 3

test "hiccups that the retries cover change no timing" (usual: Hiccups, tuned: Hiccups) {
  sim.set_max_delay(0ms)
  with_farm(() => {
    undisturbed = run_command("--record whole " + arguments)
    for (threads, time, hiccups) in [("1", 10s, usual), ("2", 6s, tuned)] {
      for count in hiccups {
        fails_next(threads, count, 5s)
        renders_next(threads, 1, time)
      }
    }

    ran = run_command("--retries 3 " + recorded)
    expect ran.stdout == undisturbed.stdout
    expect ran.stderr.lines().filter(line => not line.contains("retrying"))
      == undisturbed.stderr.lines()
    expect read_file("r/trials.csv") == read_file("whole/trials.csv")
  })
}

// ---- Carrying a race on ----

test "a finished race runs nothing, and prints the same settings again" {
  with_farm(() => {
    first = run_command(recorded)
    expect first.stdout == "t=2\n" and not first.stderr.contains("resuming")
    expect Exec.calls.size == 20

    again = run_command(recorded)
    expect again == CommandResult {
      stdout: "t=2\n",
      stderr: "The race is resuming, with 20 recorded trials.\n" + first.stderr,
    }

    expect Exec.calls.size == 20
  })
}

test "a finished race needs no references" {
  with_farm(() => {
    expect run_command(recorded).stdout == "t=2\n"
    remove_file("r/reference-0/stdout")
    expect run_command(recorded).stdout == "t=2\n"
  })
}

type Stopper = sigterm | sigkill | power_cut | budget
type Moments = Int where 0 <= it <= 120_000
data Stop { after_ms: Moments, by: Stopper }
type Stops = List<Stop> where it.size <= 5

test "however it's stopped, a race has the same timings and verdict" (stops: Stops) {
  sim.set_max_delay(0ms)
  with_farm(() => {
    unbroken = run_command("--record whole " + arguments)
    for stop in stops {
      budget = if stop.by is :budget { "--budget {stop.after_ms / 1000 + 1} " } else { "" }
      tuner = start_command(budget + recorded)
      _ = tasks.sleep(1ms * stop.after_ms)
      match stop.by {
        :sigterm => tuner.signal(:term)
        :sigkill => tuner.signal(:kill)
        :power_cut => power_loss()
        :budget => {}
      }

      expect tuner.wait_for_exit(1m) is not none
    }

    ran = run_command(recorded)
    expect ran.exit_code == 0 and ran.stdout == unbroken.stdout
    expect race_report(ran) == race_report(unbroken)
    expect read_file("r/trials.csv") == read_file("whole/trials.csv")
  })
}

test "whenever it's killed or loses power, the next run finishes the race" {
  sim.set_max_delay(0ms)
  line = short_race("2,4")
  with_farm(() => {
    unbroken = run_command(line)
    _ = simulate(only: [:crash, :power_loss], () => run_command("--record r " + line))
    ran = run_command("--record r " + line)
    expect ran.stdout == "t=2\n" and race_report(ran) == race_report(unbroken)
  })
}

test "rejected current settings are tried again, in a pass that begins again" {
  line = "--record r " + duel
  with_farm(() => {
    renders_next("1", 2, 10s)
    fails_next("1", 1)
    failed = run_command(line)
    expect failed.exit_code == 1 and failed.stdout == "" and failed.stderr.contains("no licence")

    renders("2", 20s)
    ran = run_command(line)
    expect ran.stdout == "t=1\n" and ran.stderr.contains("resuming, with 3 recorded trials")
    expect Exec.calls.map(words => words[1]) == ["1", "1", "2", "1", "2", "1"]
  })
}

test "a trial that can't be saved ends the run, and is run again by the next" {
  with_farm(() => {
    tuner = start_command(recorded)
    _ = tasks.sleep(25s)
    scenarios.set_disk_fault(:error_after(0))
    expect tuner.wait_for_exit(1m) == 1 and tuner.stdout() == "" and Exec.calls.size == 3
    expect tuner.stderr().contains("the record couldn't be saved")

    scenarios.set_disk_fault(:ok)
    expect run_command(recorded).stdout == "t=2\n" and Exec.calls.size == 21
  })
}

test "a trial that a shutdown ends just before the tuner isn't recorded" {
  with_farm(() => {
    renders_next("1", 3, 10s)
    Exec.register_once(
      "render",
      Script { code: each(0, 143), steps: [:stdout("picture"), :sleep(20s)] },
      ["8"],
    )
    sim.set_max_delay(0ms)
    tuner = start_command(recorded)
    _ = tasks.sleep(50.4s)  // The fourth trial ended 0.1 s ago.
    tuner.signal(each(:term, :kill))
    expect tuner.wait_for_exit(1m) is not none and not Exec.signals.has(:term)
    expect run_command(recorded).stderr.contains("resuming, with 3 recorded trials")
  })
}

test "a record from before there were retries carries on, as a race with 0" {
  line = "--record r " + short_race("2,16")
  journal = """
    e1fd60f1 iDEoSlBIVTl1ssFW0n7d6ewQhGwdNq/d1OvZGwBGwyPg4GNGcmVuZGVyQ3t0fUd7c2NlbmV9A2FEY2F2ZQKCYLAK6wECoQLfMHx4QXRjQTFBMkIxNgE=
    b8d95997 g6RECIEbqYR3EkiacOvu68C6dYGpH6EC3zCUkUF0QTFEY2F2ZR4AgMakfo0DwULbGuLdLaEC3zD8+kZzdGRvdXQH
    d6f2d998 g6RECIEbqYR3EkiacOvu68C6dYGpH6EC3zCUkUF0QTFEY2F2ZR4AgMakfo0DwULbGmjbLeA=
    0d61fabb g6RECIEbqYR3EkiacOvu68EwrQGBqR+hAt8wlJFBdEIxNkRjYXZlGqaZicI4nkRjYXZlwRgvU2tpbGxlZCBieSBzaWduYWwgMTHg
    b8f68f2a g6RECIEbqYR3EkiacOvu68EwrQGBqR+hAt8wlJFBdEEyRGNhdmUappmJwULbGn2SHuA=

    """
  with_farm(() => {
    write_file("r/racetune.journal", journal)
    write_file("r/reference-0/stdout", "picture")
    refused = run_command("--retries 1 " + line)
    expect refused.exit_code == 2
    expect refused.stderr.contains("different race: --retries changed from 0 to 1")

    ran = run_command(each("", "--retries 0 ") + line)
    expect ran.stdout == "t=2\n" and ran.stderr.contains("resuming, with 4 recorded trials")
    expect ran.stderr.contains("t=16: rejected on cave: killed by signal 11")
    expect Exec.calls.size == 2 and run_command(line).stdout == "t=2\n"
  })
}

// ---- Refusing a record ----

test "a refusal runs nothing, and changes nothing" {
  (options, message) = each(
    ("--record r --margin 5", "different race: --margin changed from 2 to 5"),
    ("--record r/reference-0", "not a record"),
  )

  with_farm(() => {
    renders_next("1", 1, 10s)
    fails_next("1", 1)
    expect run_command(recorded).exit_code == 1
    before = files()
    ran = run_command("{options} {arguments}")
    expect ran.exit_code == 2 and ran.stdout == "" and ran.stderr.contains(message)
    expect Exec.calls.size == 2 and files() == before
  })
}

test "a record that's refused before the race gets one line" {
  (options, exit_code, message) = each(
    ("--record shots", u8(2), "what --record names is not a record, and isn't an empty folder"),
    ("--record r --seed 7", 2, "the record is of a different race: --seed changed from 1 to 7"),
    ("--record torn", 1, "the record is damaged: line 1 of racetune.journal can't be understood"),
  )

  with_farm(() => {
    write_file("shots/frame", "mine")
    write_file("torn/racetune.journal", "noise\nnoise\n")
    expect run_command(recorded).exit_code == 0
    expect run_command("{options} {arguments}")
      == CommandResult { exit_code, stderr: "racetune: {message}\n" }
  })
}

test "a record that's refused during the race also says that the race didn't finish" {
  unfinished = "Keep the current settings: the race didn't finish.\n"
  with_farm(() => {
    expect run_command("--budget 25 " + recorded).exit_code == 3
    remove_file("r/trials.csv")  // A run that isn't refused would write it again.
    _survivor = io.open_to_write("r/log")
    expect_refusal(
      "the record is in use: a trial or a check from an earlier run is still running\n{unfinished}"
    )

    remove_file("r/reference-1/stdout")
    expect_refusal("the record is damaged: in the reference for city, stdout is gone\n{unfinished}")

    forge_journal(kept: 0, added: 2)
    expect_refusal("the record is damaged: trial 1 isn't the one that's due\n{unfinished}")
  })
}

test "a record that's refused after the verdict doesn't say that the race didn't finish" {
  with_farm(() => {
    expect run_command(recorded).exit_code == 0
    remove_file("r/trials.csv")
    forge_journal(kept: 20, added: 1)
    expect_refusal("the record is damaged: it goes on after the race is decided\n")
  })
}

test "a record is damaged if a reference is gone, and even its undecided pass is left as it was" {
  with_farm(() => {
    renders_next("1", 3, 10s)
    fails_next("1", 1)
    expect run_command(recorded).stderr.contains("Final, pass 1")
    remove_file(each("r/reference-0/stdout", "r/reference-1/stdout"))
    (before, starts) = (files(), Exec.calls.size)
    ran = run_command(recorded)
    expect ran.exit_code == 1 and ran.stdout == "" and ran.stderr.contains("damaged")
    expect Exec.calls.size == starts and files() == before
  })
}

test "of two tuners that start together, one races and the other is refused at once" {
  with_farm(() => {
    runs = simulate(only: [], () => tasks.map_index(2, _ => run_command(recorded)))
    expect runs.has(CommandResult {
      exit_code: 1,
      stderr: "racetune: the record is in use by another tuner\n",
    })

    expect runs.any(ran => ran.stdout == "t=2\n") and Exec.calls.size == 20
  })
}

type Visit = patient | on_a_budget | interrupted | killed
type Visits = List<Visit> where it.size <= 4

test "however runs come and go, none starts a trial beside an earlier one" (visits: Visits) {
  with_farm(() => {
    expect run_command("--budget 15 " + recorded).exit_code == 3
    survivor = io.open_to_write("r/log")
    (before, starts) = (files(), Exec.calls.size)
    for visit in visits + [:patient] {
      tuner = start_command(if visit is :on_a_budget { "--budget 2 " + recorded } else { recorded })
      _ = tasks.sleep(1s)
      if visit is :interrupted { tuner.signal(:term) }
      if visit is :killed { tuner.signal(:kill) }
      code = tuner.wait_for_exit(10s)
      expect Exec.calls.size == starts and files() == before and tuner.stdout() == ""
      if visit is :patient | :on_a_budget { expect code == 1 and tuner.stderr().contains("in use") }
    }

    tuner = start_command(recorded)
    _ = tasks.sleep(4s)
    _ = take survivor
    expect tuner.wait_for_exit(1h) == 0 and tuner.stdout() == "t=2\n"
  })
}

// ---- The budget ----

test "the budget stops a trial or its check as a cutoff does, and that trial isn't recorded" {
  sim.set_max_delay(0ms)
  with_farm(() => {
    Exec.register(each("render", "sh"), Script { steps: [:sleep(1h)], ignores_signals: true }, [
      "1",
    ])
    line = "--budget 30 --check 1 " + recorded
    started = Clock.monotonic()
    ran = run_command(line)
    expect ran.exit_code == 3 and ran.stdout == "" and ran.stderr.contains("budget")
    expect (Clock.monotonic() - started).seconds() == 31
    expect Exec.signals.first() == :term and Exec.signals.has(:kill)
    expect run_command(line).stderr.contains("resuming, with 0 recorded trials")
  })
}

test "the budget ends the wait too, and the next run has all the retries for its one trial" {
  sim.set_max_delay(0ms)
  line = "--record r --retries 3 " + duel
  with_farm(() => {
    fails_next("2", 3 + 3)
    started = Clock.monotonic()
    stopped = run_command("--budget 24 " + line)
    expect stopped.exit_code == 3 and Exec.calls.size == 2 + 3
    expect (Clock.monotonic() - started).seconds() == 24  // The third wait runs until 27 s.

    ran = run_command(line)
    expect ran.stdout == "t=2\n" and ran.stderr.contains("resuming, with 2 recorded trials")
    expect ran.stderr.contains("in 1s: exit code 75 (no licence 4)")
    expect read_file("r/trials.csv") == """
      stage,scene,t,outcome,seconds,reason
      baseline,cave,1,finished,10.000,
      baseline,cave,1,finished,10.000,
      final 1,cave,2,finished,6.000,
      final 1,cave,1,finished,10.000,

      """
  })
}

test "a suspension counts against the budget, and nothing starts after it" {
  with_farm(() => {
    tuner = start_command("--budget 30 " + recorded)
    _ = tasks.sleep(5s)
    tuner.signal(:stop)
    _ = tasks.sleep(each(26s, 1h))
    tuner.signal(:cont)
    expect tuner.wait_for_exit(2s) == 3 and Exec.calls.size == 1
    expect tuner.stderr().lines() == [
      "Current settings: t=1",
      "racetune: the budget is spent. The same command line carries the race on.",
    ]
  })
}

test "a race that's decided ends as usual, though the budget is spent while it's read" {
  with_farm(() => {
    expect run_command("--budget {Int.max_value()} " + recorded).stdout == "t=2\n"
    scenarios.set_disk_fault(:slow(2s))
    ran = run_command("--budget 1 " + recorded)
    expect ran.exit_code == 0 and ran.stdout == "t=2\n"
  })
}

test "a budget has to fit a whole pass" {
  line = "--record r " + short_race("2", passes: 3)
  with_farm(() => {
    for _ in 0..8 { expect run_command("--budget 15 " + line).exit_code == 3 }
    for code in [3, 3, 0] { expect run_command("--budget 17 " + line).exit_code == code }
  })
}

// ---- The table of trials ----

test "the table has each recorded trial, until its pass begins again, whatever is done to it" {
  sim.set_max_delay(0ms)
  line = "--record r --current t=1 --current o=-O2 --try t=2,8,16 --passes 1 "
    + `cave -- render {t} {o} {scene}`
  rounds = """
    stage,scene,t,o,outcome,seconds,reason
    baseline,cave,1,-O2,finished,10.000,
    baseline,cave,1,-O2,finished,10.000,
    round 1,cave,8,-O2,cut off,,
    round 1,cave,2,-O2,finished,6.000,
    round 1,cave,16,-O2,rejected,,exit code 3 (too many threads)

    """
  with_farm(() => {
    renders_next("1", 2, 10s)
    fails_next("1", 1)
    expect run_command(line).exit_code == 1
    expect read_file("r/trials.csv") == rounds + "final 1,cave,2,-O2,finished,6.000,\n"

    renders("2", 7s)
    for _ in 0..2 {
      if each(true, false) { remove_file("r/trials.csv") } else { write_file("r/trials.csv", "x") }
      expect run_command(line).stdout == "t=2\no=-O2\n"
      expect read_file("r/trials.csv")
        == rounds + "final 1,cave,2,-O2,finished,7.000,\nfinal 1,cave,1,-O2,finished,10.000,\n"
    }
  })
}

test "the table is written after a signal, and when the budget is spent" {
  sim.set_max_delay(0ms)
  with_farm(() => {
    tuner = start_command("--budget 16 " + recorded)
    _ = tasks.sleep(15s)
    if each(true, false) { tuner.signal(each(:int, :term, :hup)) }
    expect tuner.wait_for_exit(1m) is not none
    expect read_file("r/trials.csv")
      == "stage,scene,t,outcome,seconds,reason\nbaseline,cave,1,finished,10.000,\n"
  })
}
