// These tests run the real main on a simulated machine. The scripts in test/ use real processes.
import exec { Script }
import sim
import tasks
import server/scenarios { CommandResult, run_command, start_command }

with scenarios

const arguments = `--current t=1 --try t=2,4,8,16 cave city -- render {t} {scene}`

fn renders(threads: Str, time: Duration, picture: Str = "picture") {
  Exec.register("render", Script { steps: [:sleep(time), :stdout(picture)] }, [threads])
}

fn with_farm(scene: fn()) {
  scenarios.run(main, autostart: false, () => {
    renders("1", 10s)
    renders("2", 6s)
    renders("4", 1s, "garbage")
    renders("8", 100h)
    Exec.register("render", Script { code: 3, steps: [:stderr("loading\ntoo many threads\n")] }, [
      "16",
    ])
    scene()
  })
}

test "the fastest settings that work are recommended" {
  sim.set_max_delay(0ms)
  report = """
    Current settings: t=1
      cave: 10.000s
      city: 10.000s
    Round 1: 4 candidates on 2 scenes
      t=8: cut off at 60.000s
      t=4: rejected on cave: failed the output check: stdout differs
      t=2: 12.000s
      t=16: rejected on cave: exit code 3 (too many threads)
    Final, pass 1 of 3
      t=2: 12.000s
      t=1 (current): 20.000s
    Final, pass 2 of 3
      t=1 (current): 20.000s
      t=2: 12.000s
    Final, pass 3 of 3
      t=2: 12.000s
      t=1 (current): 20.000s
    Switch to t=2: 40.0% less time in the final.

    """
  with_farm(() => {
    expect run_command(arguments) == CommandResult { stdout: "t=2\n", stderr: report }
  })
}

test "the current settings stay if nothing beats them" {
  with_farm(() => {
    renders("2", 11s)
    ran = run_command(arguments)
    expect ran.exit_code == 0 and ran.stdout == "t=1\n"
  })
}

test "a command with no output is refused, since any settings would match it" {
  with_farm(() => {
    renders("1", 10s, "")
    ran = run_command(arguments)
    expect ran.exit_code == 1 and ran.stdout == ""
    expect ran.stderr.contains("rejected on cave: failed the output check: there's no output")
  })
}

test "a mistake on the command line runs nothing" {
  with_farm(() => {
    expect run_command("cave")
      == CommandResult { exit_code: 2, stderr: "racetune: expected SCENE... -- COMMAND...\n" }
    expect Exec.calls == []
  })
}

test "a wrong --check-limit is a mistake on the command line" {
  limit = each("0", "-1", "1.5", "5s", "soon")
  with_farm(() => {
    ran = run_command(each("--check true --check-limit {limit} ", "--check-limit 5 ") + arguments)
    expect ran.exit_code == 2 and ran.stdout == "" and ran.stderr.contains("check-limit")
  })
}

test "whatever fails, settings with the wrong output aren't recommended" {
  with_farm(() => {
    ran = simulate(
      () => run_command(`--current t=1 --try t=4 --passes 1 cave -- render {t} {scene}`)
    )
    expect ran.stdout == "t=1\n" or (ran.stdout == "" and ran.exit_code != 0)
  })
}

// The whole race takes about 200 s, and its longest time limit is 60 s.
type Seconds = Int where 0 <= it <= 200
data Pause { after: Seconds, length: Seconds }
type Pauses = List<Pause> where it.size <= 4

test "however it's suspended, a race has the same timings and verdict" (pauses: Pauses) {
  sim.set_max_delay(0ms)
  with_farm(() => {
    undisturbed = run_command(arguments)
    tuner = start_command(arguments)
    for pause in pauses {
      _ = tasks.sleep(1s * pause.after + 1ms)
      tuner.signal(:stop)
      _ = tasks.sleep(1s * pause.length + 1ms)
      tuner.signal(:cont)
    }

    expect tuner.wait_for_exit(1h) == 0 and tuner.stdout() == undisturbed.stdout
    expect tuner.stderr().lines().filter(line => not line.contains("suspended"))
      == undisturbed.stderr.lines()
  })
}

test "a check that hangs is given up on after ten minutes" {
  with_farm(() => {
    Exec.register("sh", Script { steps: [:sleep(100h)] })
    tuner = start_command("--check compare " + arguments)
    expect tuner.wait_for_exit(11m) == 1 and tuner.stdout() == ""
    expect tuner.stderr()
      .contains("rejected on cave: failed the output check: timed out after 600s")
  })
}
