#!/usr/bin/env python3
"""Adds the package to a program that doesn't trust it, and builds programs against it."""

import os
import re
import shutil
import subprocess

from builds import new_importer, replace
from lab import untimed

BAN = "nobody may use lab/acceptance/destructive.wipe"

# Each program is this, with its own declarations and its own list of checks.
PROGRAM = """
import lab/acceptance { Check, DevicePath, Hardware, Machine, ManagementHost, Step }
%s

type Absent {}

Absent is Hardware {
  fn size(self, _device: DevicePath) -> Hardware.size { :failed("absent") }
  fn read(self, _device: DevicePath, _at: Size, _size: Size) -> Hardware.read { panic("a bug") }
  fn mount_state(self, _drive: DevicePath) -> Hardware.mount_state { :unknown("absent") }
  fn overwrite(self, _drive: DevicePath, _size: Size, _byte: u8) -> Hardware.overwrite { :done }
  fn exchange(self, _host: ManagementHost, _request: [u8], _repeats: Size) -> Hardware.exchange {
    :failed("absent")
  }
}

fn main() {
  checks: List<Check> = [%s]
  with Hardware = Absent {} { Console.print("{acceptance.run(Machine { name: "a" }, checks)}") }
}
"""

RUNAWAYS = """
import lab/acceptance/standard

fn spin(machine: Machine) -> Step {
  var odd = u64(machine.name.size) | 1
  while odd != 0 { odd *%= 3 }
  Step.passed("never")
}

fn go_round(_machine: Machine) -> Step { Step.compute(go_round) }
"""


def build(app, declarations, checks, limit="", program=PROGRAM):
    entries = (app / "package.stet").read_text()
    (app / "package.stet").write_text(f"{entries}\nlimits main.stet\n  {limit or 'may run nothing'}\n")
    (app / "main.stet").write_text(program % (declarations, checks))
    done = subprocess.run(["stet", "build", "main.stet", "-o", "main"], cwd=app, text=True,
                          stdout=subprocess.PIPE, stderr=subprocess.STDOUT)
    (app / "package.stet").write_text(entries)
    return done


def expect_built(done):
    assert done.returncode == 0, done.stdout


def expect_refused(done, reason):
    assert done.returncode != 0 and re.search(reason, done.stdout), done.stdout


def report_of(app):
    report = subprocess.run([app / "main"], env={**os.environ, "STET_MEMORY": "1G"}, timeout=60,
                            check=True, capture_output=True, text=True).stdout
    return untimed(report).splitlines()


def runaway_checks_are_reported(app):
    """Simulated time and memory can't show these. It also has the ban, which mustn't get in the way."""
    expect_built(build(app, RUNAWAYS, """
    Check.new("spin", Step.compute(spin), time_limit: 100ms),
    Check.new("go round", Step.compute(go_round), time_limit: 100ms),
    standard.memory(1 << 30),
    standard.firmware("/sys/bios", []),
    Check.new("last", Step.passed("still ran")),
  """, BAN))
    assert report_of(app) == [
        "a: 1 passed, 4 failed, 0 skipped",
        "spin: failed: it ran past its time_limit of 100ms",
        "go round: failed: it ran past its time_limit of 100ms",
        "memory: failed: it ran out of memory",
        "firmware /sys/bios: failed: it panicked",
        "  read /sys/bios",
        "last: passed: still ran",
    ]


def a_runaway_check_ends_no_other(app):
    """The provider never stops computing when it's asked about one path."""
    program = PROGRAM.replace("with Hardware =", "with Hardware, acceptance.Topology =")
    program = replace(program, 'run(Machine { name: "a" }, checks)',
                      'run_at_once(Machine { name: "a" }, checks, 4)')
    expect_built(build(app, RUNAWAYS + """
fn count_down(_machine: Machine, left: Int) -> Step {
  if left == 0 { Step.passed("went on") } else { Step.compute(count_down(_, left - 1)) }
}

fn hoard(machine: Machine) -> Step { Step.passed("{List.filled(1 << 40, machine.name).size}") }

Absent is acceptance.Topology {
  fn drive_of(self, path: DevicePath) -> acceptance.Topology.drive_of {
    if path == "/dev/odd" { _ = spin(Machine { name: "a" }) }
    :no_drive
  }
}
""", """
    Check.new("beside", Step.compute(count_down(_, 1_000_000))),
    Check.new("spin", Step.compute(spin), time_limit: 100ms),
    Check.new("go round", Step.compute(go_round), time_limit: 100ms),
    Check.new("hoard", Step.compute(hoard)),
    standard.firmware("/sys/bios", []),
    Check.new("odd", Step.passed("still ran"), reads: ["/dev/odd"]),
  """, BAN, program))
    assert report_of(app) == [
        "a: 2 passed, 4 failed, 0 skipped",
        "beside: passed: went on",
        "spin: failed: it ran past its time_limit of 100ms",
        "go round: failed: it ran past its time_limit of 100ms",
        "hoard: failed: it ran out of memory",
        "firmware /sys/bios: failed: it panicked",
        "  read /sys/bios",
        "odd: passed: still ran",
    ]


def the_wipe_can_be_banned(app):
    program = ["import lab/acceptance/destructive", 'destructive.wipe("/dev/sdb")']
    expect_built(build(app, *program))
    expect_refused(build(app, *program, BAN), "over-limits.*destructive.wipe")
    expect_refused(build(app, *program, "nobody may use other opt-outs"), "over-limits.*destructive.wipe")


def there_is_no_other_way_to_write(app):
    expect_refused(build(app, "", 'Check.wiping("a", "/dev/sdb", Step.passed(""), 1m)'), "not-public")
    step = 'Step.overwrite("/dev/sdb", 1, 0, Step.passed(""))'
    expect_refused(build(app, "", f'Check.new("a", {step})'), "not-public")


def a_step_cannot_go_round_the_runner(app):
    for imports, call in [
        ("", 'Hardware.size("/dev/sda")'),
        ("import io", 'io.exists("/dev/sda") catch _ { false }'),
        ("import net", 'Net.connect("mgmt.example", 7)'),
    ]:
        stray = '%s\nfn stray(_machine: Machine) -> Step { _ = %s; Step.passed("") }' % (imports, call)
        done = build(app, stray, 'Check.new("a", Step.compute(stray))')
        expect_refused(done, "A stored function can't use ports")


def without_the_demos_provider(app):
    """These programs have their own, so they allow no C, and don't let the package read files."""
    entries = (app / "package.stet").read_text().split("\nforeign drives")[0]
    (app / "package.stet").write_text(replace(entries, "files.read, ", ""))
    shutil.rmtree(app / "local")
    for name in ["local.stet", "drives.stet", "drives.c"]:
        (app / name).unlink()
    return app


app = without_the_demos_provider(new_importer())
runaway_checks_are_reported(app)
a_runaway_check_ends_no_other(app)
the_wipe_can_be_banned(app)
there_is_no_other_way_to_write(app)
a_step_cannot_go_round_the_runner(app)
