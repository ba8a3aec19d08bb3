"""What the scripts share: a made-up server, whose drives are image files, and runs of the demo."""

import contextlib
import fcntl
import functools
import os
import re
import select
import signal
import subprocess
import time

from builds import new_folder

DRIVE_BYTES = (9 << 20) + 512  # Not a whole number of chunks.
OLD_DATA = b"Z" * DRIVE_BYTES
ZEROS = bytes(DRIVE_BYTES)


class Server:
    """A new made-up server, with the drives sda, sdb and sdc. Each has a second name in by-id.

    Only sda1 is mounted, or with `is_idle`, nothing is. Paths are the server's own, as in /dev/sda.
    """

    def __init__(self, is_idle=False):
        self.root = new_folder()
        mount = "0:30 / / rw - tmpfs tmpfs" if is_idle else "8:1 / / rw - ext4 /dev/root"
        self.write("/proc/self/mountinfo", f"25 1 {mount} rw\n")
        self.write("/sys/class/dmi/id/bios_version", "2.4.1\n")
        self.write("/sys/class/net/eth0/speed", "1000\n")
        for index, name in enumerate(["sda", "sdb", "sdc"]):
            self.add_device(name, f"8:{16 * index}", OLD_DATA)
            self.write(f"/sys/block/{name}/diskseq", f"{index + 1}\n")
            self.link(f"/dev/disk/by-id/ata-{index}", f"../../{name}")
        self.add_partition("sda", "sda1", "8:1", OLD_DATA[:4096])

    def add_device(self, folder, number, contents):
        """The folder is below /sys/block, and ends in the device's name."""
        name = folder.split("/")[-1]
        self.write(f"/dev/{name}", contents)
        self.write(f"/sys/block/{folder}/dev", f"{number}\n")
        self.write(f"/sys/block/{folder}/size", f"{len(contents) // 512}\n")
        self.file(f"/sys/block/{folder}/holders").mkdir()
        self.link(f"/sys/class/block/{name}", f"../../block/{folder}")

    def add_partition(self, drive, name, number, contents):
        self.add_device(f"{drive}/{name}", number, contents)
        self.write(f"/sys/block/{drive}/{name}/partition", f"{name.removeprefix(drive)}\n")

    def file(self, path):
        return self.root / path[1:]

    def read(self, path):
        return self.file(path).read_bytes()

    def write(self, path, contents):
        self.file(path).parent.mkdir(parents=True, exist_ok=True)
        self.file(path).write_bytes(contents.encode() if isinstance(contents, str) else contents)

    def link(self, path, target):
        """If there's a link there already, it's moved with no moment in between."""
        new = self.file(f"{path}.new")
        new.parent.mkdir(parents=True, exist_ok=True)
        new.symlink_to(target)
        new.rename(self.file(path))

    def command(self, demo, arguments):
        return demo_command(demo, self.root, arguments)

    def fault(self, *drives, **settings):
        return fault(drive=":".join(str(self.file(drive)) for drive in drives), **settings)

    def start(self, demo, arguments, environment=None):
        return start(self.command(demo, arguments), environment)

    def start_held_up(self, demo, arguments, drives, call, number=1):
        """It returns once that call has been paused on each of these drives."""
        pause = self.fault(*drives, call=call, number=number)
        return start_paused(self.command(demo, arguments), pause, pauses=len(drives))

    @contextlib.contextmanager
    def start_with_slow_file(self, demo, arguments, path):
        """Stet's own calls don't pass through faults.c, so this holds up their open by a lease."""
        signal.signal(signal.SIGIO, signal.SIG_IGN)  # Linux sends it to ask for the lease back.
        with open(self.file(path), "r+b") as file:
            fcntl.fcntl(file, fcntl.F_SETLEASE, fcntl.F_WRLCK)
            process = self.start(demo, arguments)
            wait_until(lambda: fcntl.fcntl(file, fcntl.F_GETLEASE) != fcntl.F_WRLCK)
            yield process


@functools.cache
def fault_library():
    library = new_folder() / "faults.so"
    subprocess.run(["cc", "-shared", "-fPIC", "-o", library, "test/faults.c", "-ldl"], check=True)
    return library


def fault(**settings):
    """The environment that gives a program a fault, as faults.c describes."""
    named = {f"FAULT_{name.upper()}": str(value) for name, value in settings.items()}
    return {**os.environ, "LD_PRELOAD": str(fault_library()), **named}


def demo_command(demo, root, arguments):
    return [demo, "--name", "r12-07", "--root", root, *arguments.split()]


def wipes(*drives):
    """The demo's arguments that list these drives and wipe them."""
    return " ".join(f"--wipe {drive} --wipe-list {drive}" for drive in drives)


def stop_ignoring_signals():
    """This script may itself be under nohup, or in the background."""
    for each in [signal.SIGHUP, signal.SIGINT]:
        signal.signal(each, signal.SIG_DFL)


def start(command, environment=None, stdout=subprocess.PIPE, **other_pipes):
    return subprocess.Popen(command, env=environment, preexec_fn=stop_ignoring_signals, text=True,
                            stdout=stdout, **other_pipes)


def start_paused(command, environment, output=subprocess.PIPE, pauses=1):
    process = start(command, environment, output, stdin=subprocess.PIPE, stderr=subprocess.PIPE)
    for _ in range(pauses):
        wait_for_output(process.stderr)
        said = os.read(process.stderr.fileno(), len(b"paused\n"))
        assert said == b"paused\n", said
    return process


def wait_for_output(pipe):
    assert select.select([pipe], [], [], 60)[0]


def wait_until(is_so):
    deadline = time.monotonic() + 30  # Linux ends a lease by itself after 45 s.
    while not is_so():
        assert time.monotonic() < deadline
        time.sleep(0.01)


def untimed(report):
    return re.sub(r" \([0-9.hms ]+, ", " (", re.sub(r" \([0-9.hms ]+\):", ":", report))


def expect(process, code, lines):
    """Compares the report, apart from what was measured."""
    report = untimed(process.communicate(timeout=120)[0])
    report = re.sub(r"(throughput .*: passed:) \d+ Mbit/s", r"\1 N Mbit/s", report)
    assert (process.returncode, report.splitlines()) == (code, lines), (process.returncode, report)


def scan_entry(drive, outcome=f"passed: {DRIVE_BYTES} bytes read"):
    return [f"scan {drive}: {outcome}", f"  read {drive}"]


def wipe_entry(drive, outcome=f"passed: {DRIVE_BYTES} bytes wiped and read back"):
    return [f"wipe {drive}: {outcome}", f"  read {drive}", f"  wrote {drive}"]
