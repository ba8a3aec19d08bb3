"""What the scripts share: a made-up server, whose drives are image files, and runs of the demo."""

import contextlib
import fcntl
import functools
import os
import re
import select
import shutil
import signal
import subprocess
import time

from builds import new_folder

DRIVE_BYTES = (9 << 20) + 512  # Not a whole number of chunks.
OLD_DATA = b"Z" * DRIVE_BYTES


def make_server(root):
    """sda1 is mounted, and sdb and sdc are idle. Each drive has a second name in by-id."""
    files = {
        "proc/self/mountinfo": "25 1 8:1 / / rw - ext4 /dev/root rw\n",
        "sys/class/dmi/id/bios_version": "2.4.1\n",
        "sys/class/net/eth0/speed": "1000\n",
        "sys/block/sda/sda1/dev": "8:1\n",
    }
    (root / "dev/disk/by-id").mkdir(parents=True)
    (root / "sys/block/sda/sda1/holders").mkdir(parents=True)
    for index, name in enumerate(["sda", "sdb", "sdc"]):
        (root / "dev" / name).write_bytes(OLD_DATA)
        (root / f"dev/disk/by-id/ata-{index}").symlink_to(f"../../{name}")
        (root / f"sys/block/{name}/holders").mkdir(parents=True)
        files[f"sys/block/{name}/dev"] = f"8:{16 * index}\n"
        files[f"sys/block/{name}/diskseq"] = f"{index + 1}\n"
        files[f"sys/block/{name}/size"] = f"{DRIVE_BYTES // 512}\n"
    for name, text in files.items():
        (root / name).parent.mkdir(parents=True, exist_ok=True)
        (root / name).write_text(text)
    (root / "sys/class/block").symlink_to("../block")


@functools.cache
def fault_library():
    library = new_folder() / "faults.so"
    subprocess.run(["cc", "-shared", "-fPIC", "-o", library, "test/faults.c", "-ldl"], check=True)
    return library


def fault(**settings):
    """The environment that gives a program a fault, as faults.c describes."""
    named = {f"FAULT_{name.upper()}": str(value) for name, value in settings.items()}
    return {**os.environ, "LD_PRELOAD": str(fault_library()), **named}


def start(demo, root, arguments, environment=None):
    command = [demo, "--name", "r12-07", "--root", root, *arguments.split()]
    return subprocess.Popen(command, env=environment, stdout=subprocess.PIPE, text=True)


def stop_ignoring_signals():
    """This script may itself be under nohup, or in the background."""
    for each in [signal.SIGHUP, signal.SIGINT]:
        signal.signal(each, signal.SIG_DFL)


def start_paused(command, environment, output=subprocess.PIPE, pauses=1):
    process = subprocess.Popen(command, env=environment, preexec_fn=stop_ignoring_signals, text=True,
                               stdin=subprocess.PIPE, stdout=output, stderr=subprocess.PIPE)
    for _ in range(pauses):
        wait_for_output(process.stderr)
        said = os.read(process.stderr.fileno(), len(b"paused\n"))
        assert said == b"paused\n", said
    return process


def wait_for_output(pipe):
    assert select.select([pipe], [], [], 60)[0]


def wait_until(is_so):
    deadline = time.monotonic() + 30  # Linux ends a lease by itself after 45 s.
    while not is_so():
        assert time.monotonic() < deadline
        time.sleep(0.01)


@contextlib.contextmanager
def start_with_slow_file(demo, root, arguments, path):
    """Stet's own calls don't pass through faults.c, so this holds up their open by a lease."""
    signal.signal(signal.SIGIO, signal.SIG_IGN)  # Linux sends it to ask for the lease back.
    with open(root / path[1:], "r+b") as file:
        fcntl.fcntl(file, fcntl.F_SETLEASE, fcntl.F_WRLCK)
        process = start(demo, root, arguments)
        wait_until(lambda: fcntl.fcntl(file, fcntl.F_GETLEASE) != fcntl.F_WRLCK)
        yield process


def untimed(report):
    return re.sub(r" \([0-9.hms ]+, ", " (", re.sub(r" \([0-9.hms ]+\):", ":", report))


def expect(process, code, lines):
    """Compares the report, apart from what was measured."""
    report = untimed(process.communicate(timeout=120)[0])
    report = re.sub(r"passed: \d+ Mbit/s", "passed: N Mbit/s", report)
    assert (process.returncode, report.splitlines()) == (code, lines), (process.returncode, report)
