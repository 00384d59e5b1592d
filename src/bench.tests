// These tests run on a simulated machine, where a fake command's output reaches the disk.
import exec { Script }
import server/scenarios
import ./fakes { named }

with scenarios

fn idle() -> u8 { 0 }

fn with_bench(check: Text?, steps: fn(edit CommandBench) fails io.Error | supervisor.Interrupted) {
  scenarios.run(idle, autostart: false, () => {
    setup = Setup { command: ["render", `{id}`, `{scene}`], check, memory_ceiling: none }
    var bench = CommandBench(setup, named("old"), "/tmp/race")
    steps(edit bench)
  })
}

fn CommandBench.render(edit self, name: Str, scene: Str, picture: Str) -> Outcome {
  Exec.register_once("render", Script { steps: [:stdout(picture)] }, [name, scene])
  @run_trial(named(name), scene, 5s)
}

type Scene = cave | city | reef

test "an output only passes as that of its own scene" (trials: List<(Scene, Scene)>) {
  with_bench(check: none, (edit bench) => {
    for scene in Scene.all {
      expect bench.render("old", scene.name, scene.name) is :finished(_)
    }

    for (scene, pictured) in trials {
      outcome = bench.render("new", scene.name, pictured.name)
      if pictured == scene {
        expect outcome is :finished(_)
      } else {
        expect outcome == :rejected(scene.name, :wrong_output("stdout differs"))
      }
    }
  })
}

test "a rejected output of the current settings doesn't become the reference" {
  with_bench(check: none, (edit bench) => {
    expect bench.render("old", "cave", "") is :rejected(_, :wrong_output(_))
    expect bench.render("old", "cave", "picture") is :finished(_)
    expect bench.render("old", "cave", "noise") is :rejected(_, :wrong_output(_))
    expect bench.render("new", "cave", "noise") is :rejected(_, :wrong_output(_))
    expect bench.render("new", "cave", "picture") is :finished(_)
  })
}

test "the user's check is given the reference of the trial's own scene" {
  with_bench(check: "compare", (edit bench) => {
    Exec.register("sh", Script {}, ["-c", "compare"])
    for (name, scene, reference) in [
      ("old", "cave", "out"),
      ("old", "city", "out"),
      ("new", "city", "reference-1"),
      ("new", "cave", "reference-0"),
    ] {
      expect bench.render(name, scene, "picture") is :finished(_)
      check = Exec.start_settings.last() else panic("nothing was run")
      expect check.env.map(variable => "{variable.name}={variable.value}")
        == ["OUT=/tmp/race/out", "REFERENCE=/tmp/race/{reference}", "SCENE={scene}"]
    }
  })
}

test "each trial starts with an empty output folder" {
  with_bench(check: none, (edit bench) => {
    expect bench.render("old", "cave", "picture") is :finished(_)
    io.make_folders(bench.out())
    io.save("{bench.out()}/leftover", "noise")
    expect bench.render("new", "cave", "picture") is :finished(_)
  })
}
