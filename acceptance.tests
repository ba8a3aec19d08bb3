with acceptance

fn server() -> Machine { Machine { name: "r12-07" } }

fn outcomes(checks: [Check]) -> List<Outcome> {
  run(server(), checks).entries.map(entry => entry.outcome)
}

fn passing() -> Check { Check.new("fans", Step.passed("6 fans")) }
fn failing() -> Check { Check.new("power", Step.failed("one supply is dead")) }
fn skipping() -> Check { Check.new("GPU", Step.skipped("there's no GPU")) }

fn count_down(machine: Machine, left: Int) -> Step {
  if left == 0 { Step.passed(machine.name) } else { Step.compute(count_down(_, left - 1)) }
}

test "each check is reported in order, even if two have the same name" {
  report = run(server(), [failing(), passing(), skipping(), passing()])
  expect report.machine == "r12-07"
  expect report.entries.map(entry => entry.name) == ["power", "fans", "GPU", "fans"]
  expect report.entries.map(entry => entry.outcome) == [
    :failed(:rejected("one supply is dead")),
    :passed("6 fans"),
    :skipped(:not_applicable("there's no GPU")),
    :passed("6 fans"),
  ]
}

test "a check goes from step to step until one ends it" {
  expect outcomes([Check.new("count", Step.compute(count_down(_, 100)))]) == [:passed("r12-07")]
}

test "a failed check, a skipped check or no checks at all isn't a pass" {
  expect run(server(), [passing(), passing()]).all_passed()
  expect not run(server(), [passing(), failing()]).all_passed()
  expect not run(server(), [passing(), skipping()]).all_passed()
  expect not run(server(), []).all_passed()
}

test "a report prints its totals, and then each check" {
  expect "{run(server(), [passing(), failing(), skipping(), passing()])}" == """
    r12-07: 2 passed, 1 failed, 1 skipped
    fans (0s): passed: 6 fans
    power (0s): failed: one supply is dead
    GPU (0s): skipped: there's no GPU
    fans (0s): passed: 6 fans
    """
}
