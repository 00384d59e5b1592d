// These tests run on a simulated machine, where a fake command's output reaches the disk.
import exec { Script }
import file_details
import sockets { FakeSignals }
import system
import tasks
import server/scenarios
import ./fakes { idle, named }

// A wait for the simulated machine's own signals takes too many steps for trials that last an hour.
with scenarios, Signals = FakeSignals.new()

fn with_bench(
  check: Text?,
  steps: fn(edit CommandBench) fails io.Error | supervisor.Interrupted | supervisor.Suspended,
) {
  scenarios.run(idle, autostart: false, () => {
    setup = Setup {
      command: ["render", `{id}`, `{scene}`],
      check,
      check_limit: 1m,
      memory_ceiling: none,
    }

    var bench = CommandBench(setup, named("old"), Workspace.temporary("/tmp/race"))
    steps(edit bench)
  })
}

fn CommandBench.render(edit self, name: Str, scene: Str, picture: Str) -> Outcome {
  Exec.register_once("render", Script { steps: [:stdout(picture)] }, [name, scene])
  @run_once(named(name), scene, 5s)
}

type Scene = cave | city | reef

test "an output only passes as that of its own scene" (trials: List<(Scene, Scene)>) {
  with_bench(check: none, (edit bench) => {
    for scene in Scene.all {
      expect bench.render("old", scene.name, scene.name) is :finished(_)
    }

    for (scene, pictured) in trials {
      outcome = bench.render("new", scene.name, pictured.name)
      if pictured == scene {
        expect outcome is :finished(_)
      } else {
        expect outcome == :rejected(scene.name, :wrong_output("stdout differs"))
      }
    }
  })
}

test "a rejected output of the current settings doesn't become the reference" {
  with_bench(check: none, (edit bench) => {
    expect bench.render("old", "cave", "") is :rejected(_, :wrong_output(_))
    expect bench.render("old", "cave", "picture") is :finished(_)
    expect bench.render("old", "cave", "noise") is :rejected(_, :wrong_output(_))
    expect bench.render("new", "cave", "noise") is :rejected(_, :wrong_output(_))
    expect bench.render("new", "cave", "picture") is :finished(_)
  })
}

test "the user's check is given the reference of the trial's own scene" {
  with_bench(check: "compare", (edit bench) => {
    Exec.register("sh", Script {}, ["-c", "compare"])
    for (name, scene, reference) in [
      ("old", "cave", "out"),
      ("old", "city", "out"),
      ("new", "city", "reference-1"),
      ("new", "cave", "reference-0"),
    ] {
      expect bench.render(name, scene, "picture") is :finished(_)
      check = Exec.start_settings.last() else panic("nothing was run")
      expect check.env.map(variable => "{variable.name}={variable.value}")
        == ["OUT=/tmp/race/out", "REFERENCE=/tmp/race/{reference}", "SCENE={scene}"]
    }
  })
}

test "each trial starts with an empty output folder" {
  with_bench(check: none, (edit bench) => {
    expect bench.render("old", "cave", "picture") is :finished(_)
    io.make_folders(bench.workspace.out())
    io.save("{bench.workspace.out()}/leftover", "noise")
    expect bench.render("new", "cave", "picture") is :finished(_)
  })
}

test "a later run has the references of the trials that counted, and clears away the rest" {
  with_bench(check: none, (edit first) => {
    for scene in ["cave", "city", "reef", "cave"] {
      expect first.render("old", scene, scene) is :finished(_)
    }

    file_details.chmod(first.workspace.out(), 0)
    kept = Workspace.lasting("/tmp/race", ["cave", "city", "cave"])
    kept.clear_leftovers()
    var later = CommandBench(first.setup, named("old"), kept)
    expect io.list_names("/tmp/race") == ["reference-0", "reference-1"]
    expect later.render("old", "reef", "another picture") is :finished(_)
    expect later.render("new", "city", "city") is :finished(_)
    expect later.render("new", "cave", "city") is :rejected(_, :wrong_output(_))
  })
}

test "a lasting folder's paths don't depend on how it's spelled" {
  with_bench(check: "compare", (edit first) => {
    Exec.register("sh", Script {}, ["-c", "compare"])
    expect first.render("old", "cave", "picture") is :finished(_)
    file_details.make_symlink("race", "/tmp/link")
    folder = system.any_path(each("/tmp/link", "/tmp/race/", "../tmp/race"))
    var later = CommandBench(first.setup, named("old"), Workspace.lasting(folder, ["cave"]))
    expect later.render("new", "cave", "picture") is :finished(_)
    check = Exec.start_settings.last() else panic("nothing was run")
    expect check.env.map(variable => "{variable.value}")
      == ["/tmp/race/out", "/tmp/race/reference-0", "cave"]
  })
}

// Runs a trial on one scene, with `write` standing in for what the command does to the disk.
fn CommandBench.render_by(
  edit self,
  name: Str,
  limit: Duration = 2h,
  write: concurrent fn() fails io.Error,
) -> Outcome {
  Exec.register_once("render", Script { steps: [:stdout("log"), :sleep(1h)] }, [name])
  (outcome, _) = tasks.all(
    () => @run_once(named(name), "cave", limit),
    () => {
      _ = tasks.sleep(1m)
      write()
    },
  )

  outcome
}

table Place | path: Str {
  top       | "/tmp/race/out"
  below     | "/tmp/race/out/sub"
  outside   | "/tmp/cache"
}

table route(from: Place, to: Place) -> Str {
  :top     | :below   => "sub/"
  :top     | :outside => "../../cache/"
  :below   | :top     => "../"
  :below   | :outside => "../../../cache/"
  :outside | :top     => "../race/out/"
  :outside | :below   => "../race/out/sub/"
  _        | _        => ""
}

// A symbolic link, either to the frame or to the folder that holds it.
data Hop { to: Place, is_absolute: Bool, is_to_folder: Bool }
type Hops = List<Hop> where it.size <= 3

// Leaves a picture that's read as 0/frame in the output, by way of each hop in turn.
fn link_picture(hops: [Hop], picture: Str) {
  var place = Place.top
  for at, hop in hops {
    io.make_folders(system.any_path(place.path))
    next = if hop.is_absolute { "{hop.to.path}/{at + 1}" } else { "{route(place, hop.to)}{at + 1}" }
    folder = system.any_path("{place.path}/{at}")
    io.remove_tree(folder)
    if hop.is_to_folder {
      file_details.make_symlink(system.any_path(next), folder)
    } else {
      up = if hop.is_absolute { "" } else { "../" }
      io.make_folders(folder)
      file_details.make_symlink(system.any_path("{up}{next}/frame"), "{folder}/frame")
    }

    place = hop.to
  }

  home = system.any_path("{place.path}/{hops.size}")
  io.make_folders(home)
  io.save("{home}/frame", picture)
}

test "however a frame is linked, its reference stays put and a wrong one fails" (hops: Hops) {
  with_bench(check: none, (edit bench) => {
    first = bench.render_by("old", () => link_picture(hops, "picture"))
    if hops.any(hop => hop.to is :outside) {
      expect first is :rejected(_, :wrong_output(_))
      return
    }

    expect first is :finished(_)
    expect bench.render_by("new", () => link_picture(hops, "picture")) is :finished(_)
    expect bench.render_by("new", () => link_picture(hops, "noise"))
      is :rejected(_, :wrong_output(_))

    // These are what a check of the user's would read.
    expect io.read_text("/tmp/race/reference-0/0/frame") == "picture"
    expect io.read_text("/tmp/race/out/0/frame") == "noise"
  })
}

test "a read-only folder in the output doesn't end the race" {
  with_bench(check: none, (edit bench) => {
    for name in ["old", "old", "new"] {
      outcome = bench.render_by(name, () => {
        link_picture([], "picture")
        file_details.chmod("/tmp/race/out/0", 0o555)
      })

      expect outcome is :finished(_)
    }
  })
}

test "a frame that can't be read is only its own trial's fault" {
  with_bench(check: none, (edit bench) => {
    expect bench.render_by("old", () => link_picture([], "picture")) is :finished(_)
    outcome = bench.render_by("new", () => {
      link_picture([], "picture")
      file_details.chmod("/tmp/race/out/0/frame", 0)
    })

    expect outcome == :rejected("cave", :wrong_output("0/frame can't be read"))
  })
}

type Rights = Int where 0 <= it <= 7
data Modes { top: Rights, folder: Rights, frame: Rights }

test "whatever modes a trial leaves, it's judged and cleared away" (modes: Modes, is_late: Bool) {
  with_bench(check: none, (edit bench) => {
    hops = [Hop { to: :top, is_absolute: true, is_to_folder: false }]
    expect bench.render_by("old", () => link_picture(hops, "picture")) is :finished(_)
    outcome = bench.render_by("new", limit: if is_late { 30m } else { 2h }, () => {
      link_picture(hops, "picture")
      file_details.chmod("/tmp/race/out/1/frame", modes.frame << 6)
      for name in ["0", "1"] {
        file_details.chmod("/tmp/race/out/{name}", modes.folder << 6)
      }

      file_details.chmod("/tmp/race/out", modes.top << 6)
    })

    if is_late {
      expect outcome == :cut_off
    } else if modes.frame < 4 {
      expect outcome == :rejected("cave", :wrong_output("1/frame can't be read"))
    } else {
      expect outcome is :finished(_)
    }

    io.remove_tree("/tmp/race")
  })
}

data Attempt { has_licence: Bool, is_right: Bool, leaves_helper: Bool }
type Attempts = List<Attempt> where 1 <= it.size <= 4

test "no retry makes up for a wrong output from a command that exited with 0" (attempts: Attempts) {
  with_bench(check: none, (edit bench) => {
    expect bench.render("old", "cave", "picture") is :finished(_)
    bench.setup.retries = attempts.size - 1
    for attempt in attempts {
      picture = if attempt.is_right { "picture" } else { "noise" }
      code = if attempt.has_licence { 0 } else { 75 }
      Exec.register_once("render", Script { code, steps: [:stdout(picture)] })
    }

    decider = attempts.find_where(
      tried => tried.has_licence and not (tried.is_right and tried.leaves_helper)
    )
    for attempt in attempts[..(decider else bench.setup.retries) + 1] {
      Exec.killed_leftovers.answer_next(attempt.leaves_helper)
    }

    answer = bench.run(named("new"), "cave", 5s)
    match decider {
      some(at) if attempts[at].is_right => expect answer is :ok(:finished(_))
      some(_) => expect answer == :ok(:rejected("cave", :wrong_output("stdout differs")))
      none => expect answer is :ok(:rejected(_, :failed(_)))
    }
  })
}
