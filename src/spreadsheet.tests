import ./fakes { named }
import ./record { Trial }

test "any scene and value read back as they were given" (scene: Text, value: Text) {
  trial = Trial { stage: :round(2), candidate: named(value), scene, limit: 1s }
  rows = csv.rows(render(["id"], [Entry { trial, outcome: :finished(49_600us) }]), ',')
  expect rows.size == 2 and rows[1] == ["round 2", scene, value, "finished", "0.050", ""]
}
