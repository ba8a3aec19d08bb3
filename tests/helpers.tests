// What several test modules share.

import acceptance { AtOnce, Check, Machine, Reply, Report, Step }

pub fn pass(_reply: Reply) -> Step { Step.passed("fine") }
pub fn crash(_machine: Machine) -> Step { panic("no such sensor") }
pub fn crash_next(_reply: Reply) -> Step { Step.compute(crash) }

// With no number, this calls `run` itself.
pub fn run_either_way(machine: Machine, checks: [Check], at_once: AtOnce?) -> Report {
  match at_once {
    some(number) => acceptance.run_at_once(machine, checks, number)
    none => acceptance.run(machine, checks)
  }
}
