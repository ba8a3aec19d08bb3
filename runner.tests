import sim

fn crash(_machine: Machine) -> Step { panic("no such sensor") }

test "a check that panics has failed, and the next one still runs" {
  sim.allow_panics(1)
  [crashed, next] =
    outcomes([Check.new("sensors", Step.compute(crash)), passing()]) else panic("two")
  expect crashed is :failed(:crashed(details)) and details.contains("no such sensor")
  expect next == :passed("6 fans")
}

test "a check with no time left doesn't pass, and the next one still runs" {
  late = Check.new("late", Step.passed("fine"), time_limit: 0s)
  expect outcomes([late, passing()]) == [:failed(:timed_out(0s)), :passed("6 fans")]
}

test "a run that's already canceled reports every check as skipped" {
  ended = tasks.limit_waits(1s, () => {
    _ = tasks.sleep(2s)
    outcomes([passing(), failing()])
  })

  expect ended == [:skipped(:canceled), :skipped(:canceled)]
}
