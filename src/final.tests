import ./fakes { bench, named }
import ./numbers { Percent }
import ./trial { Bench, Fault }

with Bench = bench([("old", :finished(100s)), ("new", :finished(90s))])

fn verdict(margin: Percent = 2) -> Verdict {
  run(named("old"), named("new"), ["cave"], 300s, Terms { passes: 3, margin })
}

test "a challenger that wins every pass is recommended, and the sides take turns to go first" {
  pass = Pass { current: 100s, challenger: 90s }
  expect verdict() == :switch(named("new"), [pass, pass, pass])
  expect Bench.trials == ["new cave", "old cave", "old cave", "new cave", "new cave", "old cave"]
}

test "saving exactly the margin isn't enough" {
  expect verdict(margin: 10) == :keep(:not_faster)
  expect verdict(margin: 9) is :switch(_, _)
}

test "a tie keeps the current settings, even with no margin" {
  time = each(0s, 100s)
  Bench.outcomes["old"] = :finished(time)
  Bench.outcomes["new"] = :finished(time)
  expect verdict(margin: 0) == :keep(:not_faster)
}

test "one disturbed timing of the current settings doesn't unseat them" {
  for time in [100s, 900s, 100s, 100s] { Bench.run.answer_next(:ok(:finished(time))) }
  expect verdict() == :keep(:not_faster)
  expect Bench.run.calls.size == 4
}

test "a challenger that's rejected or cut off in the last pass loses" {
  for time in [90s, 100s, 100s, 90s] { Bench.run.answer_next(:ok(:finished(time))) }
  Bench.run.answer_next(each(:ok(:cut_off), :ok(:rejected("cave", :wrong_output("differs")))))
  expect verdict() == :keep(:unfinished)
}

test "a challenger doesn't win because the current settings crashed or failed" {
  (fault, detail) = each(
    (Fault.crashed("killed by signal 11"), "killed by signal 11"),
    (:failed("exit code 1"), "exit code 1"),
  )

  Bench.outcomes["old"] = :rejected("cave", fault)
  expect verdict() fails Abort { reason }
    and reason == "the current settings were rejected on cave: {detail}"
}

test "each pass is judged by its own two timings" {
  // The machine slows down so much that a time from another pass would change the result.
  first = Pass { current: 10s, challenger: each(9s, 11s) }
  second = Pass { current: 40s, challenger: each(36s, 44s) }
  third = Pass { current: 160s, challenger: each(144s, 176s) }
  passes: List<Pass> = [first, second, third]
  lost_at = passes.find_where(pass => pass.challenger > pass.current)
  played = passes[..(lost_at else 2) + 1]
  for index, pass in played {
    times = if index == 1 {
      [pass.current, pass.challenger]
    } else {
      [pass.challenger, pass.current]
    }

    for time in times { Bench.run.answer_next(:ok(:finished(time))) }
  }

  expect verdict()
    == if lost_at is none { :switch(named("new"), passes) } else { :keep(:not_faster) }
  expect Bench.run.calls.size == 2 * played.size
}
