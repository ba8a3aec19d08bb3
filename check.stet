// What a team writes: checks, and the steps that they're made of.

part of acceptance

// The server that's being checked.
pub data Machine { name: Text }

pub type Check { pub readonly name: Text, pub readonly time_limit: Duration, first_step: Step }

// The check fails if it's still running after `time_limit`, so that it can't hold up the report.
pub fn Check.new(name: Str, take first_step: Step, time_limit: Duration = 10m) -> Check {
  Check { name, time_limit, first_step }
}

// What a check does next. It either ends the check, or asks the runner for one thing and names the
// function, `then`, that turns the answer into the step after it.
//
// `then` is a stored function and not a closure, because a stored function can't use any port. That
// leaves a check no way to reach a path or a host except by asking the runner.
pub type Step { action: Action }

type Action = finish(Outcome) | compute(fn(Machine) -> Step)

// Passes the check. `finding` is for the report, as in "BIOS 2.4.1".
pub fn Step.passed(finding: Str) -> Step { Step { action: :finish(:passed(finding)) } }

// Fails the check, because the machine isn't as it should be.
pub fn Step.failed(finding: Str) -> Step { Step { action: :finish(:failed(:rejected(finding))) } }

// Skips the check, because it doesn't apply to this machine.
pub fn Step.skipped(reason: Str) -> Step {
  Step { action: :finish(:skipped(:not_applicable(reason))) }
}

// Calls `then` once the check is running. It's for work that needs no device or host.
pub fn Step.compute(take then: fn(Machine) -> Step) -> Step { Step { action: :compute(then) } }
