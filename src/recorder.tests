// These tests forge records that no run of this build would write. main.tests has the real ones.
import exec
import server/scenarios
import ./fakes { idle, named, two_scenes }

with scenarios

const due = Trial { stage: :round(1), candidate: named("new"), scene: "cave", limit: 5s }

fn recorder_with(recorded: Trial) -> Recorder {
  var kept = record.open("/tmp/r", two_scenes())
  kept.add(Entry { trial: recorded, outcome: :cut_off })
  Recorder(kept, MonotonicTime.distant_future())
}

test "an entry only answers for its own stage, settings, scene and limit" {
  recorded = each(
    due,
    Trial { ..due, stage: :round(2) },
    Trial { ..due, candidate: named("other") },
    Trial { ..due, scene: "city" },
    Trial { ..due, limit: 4s },
  )

  scenarios.run(idle, autostart: false, () => {
    var keeper = recorder_with(recorded)
    keeper.begin(due.stage)
    answer = keeper.run(due.candidate, due.scene, due.limit)
    if recorded == due {
      expect answer == :ok(:cut_off)
    } else {
      expect answer == :refused(:wrong_trial(1))
    }

    expect Exec.calls == []
  })
}

test "an entry that the race has no use for is damage" {
  scenarios.run(idle, autostart: false, () => {
    expect recorder_with(due).confirm_end() fails Refusal.extra_trials
  })
}
