import sim
import tasks

test "a rest is twenty times as long as its look, within the pace's bounds" {
  sim.set_max_delay(0ms)
  (look, rest) = each((0ms, 20ms), (3ms, 60ms), (1s, 500ms))
  began = Clock.monotonic()
  _ = tasks.sleep(look)
  expect Pace { shortest_rest: 20ms, longest_rest: 500ms }.rest_after(began) == rest
}
