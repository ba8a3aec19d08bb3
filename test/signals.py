#!/usr/bin/env python3
"""Sends signals to the demo and to README.md's example, while a check is computing or is paused."""

import fcntl
import itertools
import os
import re
import socket
import threading
import time
from pathlib import Path
from signal import SIGHUP, SIGINT, SIGTERM

from builds import DEMO_MAIN, build_example_for_faults, build_for_faults, readme_block, replace
from lab import (OLD_DATA, Server, expect, scan_entry, start_paused, untimed, wait_for_output,
                 wait_until, wipe_entry, wipes)

CHECKS = f"--scan /dev/sda {wipes('/dev/sdb', '/dev/sdc')}"


def a_hangup_during_a_wipe_is_reported():
    process = server.start_held_up(demo, CHECKS, ["/dev/sdb"], "write", 2)
    process.send_signal(SIGHUP)
    wait_for_output(process.stdout)
    expect(process, 1, [
        "r12-07: 1 passed, 1 failed, 1 skipped",
        *scan_entry("/dev/sda"),
        *wipe_entry("/dev/sdb", "failed: the run was canceled before it finished"),
        "wipe /dev/sdc: skipped: the run was canceled before it started",
    ])
    assert server.read("/dev/sdc") == OLD_DATA


def a_run_under_nohup_goes_on():
    pause = server.fault("/dev/sdb", call="write", number=2)
    process = start_paused(["nohup", *server.command(demo, CHECKS)], pause)
    process.send_signal(SIGHUP)
    time.sleep(0.2)  # Time for a cancel, if there were one.
    expect(process, 0, [
        "r12-07: 3 passed, 0 failed, 0 skipped",
        *scan_entry("/dev/sda"),
        *wipe_entry("/dev/sdb"),
        *wipe_entry("/dev/sdc"),
    ])


def report_after(first, command, environment):
    process = start_paused(command, environment)
    process.send_signal(first)
    wait_for_output(process.stdout)
    report = process.communicate(timeout=60)[0]
    assert process.returncode == 1, (first, process.returncode)
    return untimed(report)


def report_after_two(first, second, command, environment):
    """The second signal comes while the report is waiting for a slow reader."""
    reader, writer = os.pipe()
    backlog = os.write(writer, bytes(fcntl.fcntl(writer, fcntl.F_SETPIPE_SZ, 1 << 20)))
    process = start_paused(command, environment, writer)
    os.close(writer)
    for each in [first, second]:
        process.send_signal(each)
        time.sleep(0.2)
    while backlog:
        backlog -= len(os.read(reader, backlog))
    wait_for_output(reader)
    process.communicate(timeout=60)
    with open(reader) as report:
        return untimed(report.read())


def every_way_to_stop_gives_the_same_report(command, environment, totals):
    report = report_after(SIGTERM, command, environment)
    assert report.startswith(f"r12-07: {totals}\n"), report
    for first in [SIGHUP, SIGINT]:
        assert report_after(first, command, environment) == report, first

    # The end of a login may send both of these, and more than once.
    for pair in itertools.product([SIGHUP, SIGTERM], repeat=2):
        assert report_after_two(*pair, command, environment) == report, pair


def the_demo_can_be_stopped_anywhere():
    for drive, call, number, totals in [
        ("sda", "read", 2, "0 passed, 1 failed, 2 skipped"),
        ("sdb", "write", 1, "1 passed, 1 failed, 1 skipped"),
        ("sdb", "read", 1, "1 passed, 1 failed, 1 skipped"),
        ("sdc", "sync", 2, "2 passed, 1 failed, 0 skipped"),
    ]:
        environment = server.fault(f"/dev/{drive}", call=call, number=number)
        every_way_to_stop_gives_the_same_report(server.command(demo, CHECKS), environment, totals)


def signal_when(is_busy, signal, program, arguments, environment=None):
    process = server.start(program, arguments, environment)
    wait_until(lambda: is_busy(Path(f"/proc/{process.pid}")))
    process.send_signal(signal)
    return process


def mebibytes(file, field):
    return int(re.search(rf"{field}:\s*(\d+) kB", file.read_text())[1]) >> 10


def has_filled(size):
    return lambda process: mebibytes(process / "status", "VmRSS") >= size


def expect_canceled(process, running, waiting, used=()):
    expect(process, 1, [
        "r12-07: 0 passed, 1 failed, 1 skipped",
        f"{running}: failed: the run was canceled before it finished",
        *used,
        f"{waiting}: skipped: the run was canceled before it started",
    ])


def a_memory_check_can_be_stopped():
    size = min(16384, mebibytes(Path("/proc/meminfo"), "MemAvailable") * 3 // 4)
    for signal, at_once in itertools.product([SIGTERM, SIGINT, SIGHUP], [1, 2]):
        arguments = f"--memory {size} --bios 2.4.1 --at-once {at_once}"
        process = signal_when(has_filled(128), signal, demo, arguments)
        expect_canceled(process, "memory", "firmware /sys/class/dmi/id/bios_version")

    process = signal_when(has_filled(128), SIGTERM, demo, "--memory 2048 --scan /dev/sdc")
    expect_canceled(process, "memory", "scan /dev/sdc")


# A check for each place where a team's own code runs. None of them ever stops computing.
RUNAWAYS = """
fn spin(seed: Int) -> Step {
  var odd = u64(seed) | 1
  while odd != 0 { odd *%= 3 }
  Step.passed("never")
}

fn spin_first(machine: Machine) -> Step { spin(machine.name.size) }
fn spin_on_size(size: Size) -> Step { spin(size) }
fn spin_on_reply(reply: acceptance.Reply) -> Step { spin(reply.bytes.size) }
fn spin_on_text(text: Str) -> Step { spin(text.size) }
fn go_round(_machine: Machine) -> Step { Step.compute(go_round) }

fn runaway(options: Options) -> List<Check> {
  host = local.name_of(options.host[0])
  step = match Str(options.runaway) {
    "compute" => Step.compute(spin_first)
    "round" => Step.compute(go_round)
    "size" => Step.size("/dev/sda", spin_on_size)
    "read" => Step.read("/dev/sda", 0, 1, spin_on_reply)
    "text" => Step.read_text("/dev/sda", spin_on_text, 1 << 24)
    "exchange" => Step.exchange(host, "", spin_on_reply)
    else => panic("no such step")
  }

  [Check.new("runaway", step, ["/dev/sda"], [host]), standard.surface_scan("/dev/sda")]
}
"""


def has_computed(process):
    user_ticks = int((process / "stat").read_text().split()[13])
    return user_ticks >= 0.3 * os.sysconf("SC_CLK_TCK")


def any_step_that_never_ends_can_be_stopped():
    """The program is the demo, with an option --runaway that chooses its checks."""
    main = replace(DEMO_MAIN, "chosen_checks(options),", "runaway(options),")
    main = replace(main, "is cli.Cli {\n", "is cli.Cli {\n  runaway: Text,\n")
    program = build_for_faults(main + RUNAWAYS)
    no_fault = server.fault("/dev/sda")
    with socket.create_server(("127.0.0.1", 0)) as listener:
        listener.settimeout(60)
        host = f"127.0.0.1:{listener.getsockname()[1]}"
        read = ["  read /dev/sda"]
        for step, used in [("compute", []), ("round", []), ("size", read), ("read", read),
                           ("text", read), ("exchange", [f"  dialed {host}"])]:
            for signal, at_once in [(SIGTERM, 1), (SIGINT, 2), (SIGHUP, 2)]:
                if step == "exchange":
                    threading.Thread(target=lambda: listener.accept()[0].close()).start()
                arguments = f"--runaway {step} --host {host} --at-once {at_once}"
                process = signal_when(has_computed, signal, program, arguments, no_fault)
                expect_canceled(process, "runaway", "scan /dev/sda", used)


def the_example_can_be_stopped():
    """It's given a scan, so that there's a call to pause."""
    main = replace(readme_block("Running checks"), "memory(64)",
                   'memory(1), standard.surface_scan("/dev/sda")')
    example = build_example_for_faults(main, server.root)
    environment = server.fault("/dev/sda", call="read", number=1)
    every_way_to_stop_gives_the_same_report([example], environment, "1 passed, 1 failed, 1 skipped")


demo, server = build_for_faults(), Server()
a_hangup_during_a_wipe_is_reported()
a_run_under_nohup_goes_on()
the_demo_can_be_stopped_anywhere()
a_memory_check_can_be_stopped()
any_step_that_never_ends_can_be_stopped()
the_example_can_be_stopped()
