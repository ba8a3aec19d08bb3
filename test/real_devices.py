#!/usr/bin/env python3
"""Sets a program up as README.md says, and runs it on this machine's own /dev, /sys and /proc.

Its drives are loop devices on temporary files. Those need root, and are left out without it.
"""

import contextlib
import errno
import hashlib
import itertools
import math
import os
import random
import re
import shutil
import stat
import subprocess
import tempfile
import time
from pathlib import Path

from builds import build_demo, build_importer, new_folder
from lab import (DRIVE_BYTES, OLD_DATA, ZEROS, demo_command, expect, fault, scan_entry, start,
                 start_paused, wipe_entry, wipes)

# It does one thing to one path, and prints a line in answer.
PROGRAM = """
import codec
import sha256
import lab/acceptance { Check, DevicePath, Hardware, Machine, Reply, Step, Topology }
import lab/acceptance/destructive
import lab/acceptance/standard
import ./local

fn digest(reply: Reply) -> Step { Step.passed(codec.hex(sha256.sha256(reply.bytes))) }
fn number(word: Str) -> Size { Size(word.to_int() else panic("a number")) }

fn main() {
  [verb, argument] = Env.args() else panic("it takes a verb and a path")
  path = DevicePath("{argument}")
  order = "{verb}"
  check = match order.words().list() {
    ["scan" | "place"] => standard.surface_scan(path)
    ["wipe" | "write" | "wipe-twice"] => destructive.wipe(path)
    ["read", at, size] =>
      Check.new("read", Step.read(path, number(at), number(size), digest), reads: [path])
    else => panic("no such verb")
  }

  machine = Machine { name: "r12-07", wipe_list: [path] }
  with Hardware, Topology = local.LocalHardware.new("/", []) {
    if verb == "place" {
      match Topology.drive_of(path) {
        :drive(drive) => Console.print("on {drive}")
        :no_drive => Console.print("no drive")
        else => Console.print("unknown")
      }

      return
    }

    if verb == "wipe-twice" {
      Console.print("{acceptance.run_at_once(machine, [check, check], 2).all_passed()}")
      return
    }

    if verb == "write" {
      Console.print(if Hardware.overwrite(path, 4096, 0) is :done { "done" } else { "refused" })
      return
    }

    report = acceptance.run(machine, [check])
    Console.print("{report.entries[0].outcome}")
  }
}
"""


def expect_answer(verb, path, pattern, environment=None):
    answer = subprocess.check_output([program, verb, path], timeout=60, text=True, env=environment)
    assert re.fullmatch(pattern, answer.strip()), answer


def has_loop_devices():
    return shutil.which("losetup") and os.access("/dev/loop-control", os.W_OK)


@contextlib.contextmanager
def loop_on(path, options=()):
    attach = ["losetup", "--find", "--show", *options, path]
    drive = subprocess.check_output(attach, text=True).strip()
    with open(drive, "rb"):
        # Linux puts this off until the drive is closed, so it's freed however the script ends.
        subprocess.run(["losetup", "--detach", drive], check=True)
        yield drive


@contextlib.contextmanager
def loop_device(size=DRIVE_BYTES, options=()):
    """Gives the path of a drive that's full of old data, and the file that it's kept in."""
    with tempfile.NamedTemporaryFile(dir=folder) as file:
        image = Path(file.name)
        image.write_bytes(b"Z" * size)
        with loop_on(image, options) as drive:
            yield drive, image


def a_character_device_can_be_read():
    expect_answer("read 0 4", "/dev/zero", f"passed: {hashlib.sha256(bytes(4)).hexdigest()}")


def a_drive_can_be_scanned():
    with loop_device() as (drive, _):
        expect_answer("scan", drive, f"passed: {DRIVE_BYTES} bytes read")


def a_drive_with_a_bad_sector_fails():
    with loop_device(9 << 20) as (drive, _):
        error = f"failed: {drive}: can't read 4194304 bytes at 4194304: Input/output error"
        expect_answer("scan", drive, error, fault(drive=drive, bad_at=5 << 20))


def any_part_of_a_drive_can_be_read():
    for sector_bytes in [512, 4096]:
        end = math.ceil(DRIVE_BYTES / sector_bytes) * sector_bytes
        with loop_device(end, [f"--sector-size={sector_bytes}"]) as (drive, image):
            contents = random.Random(1).randbytes(end)
            with open(image, "r+b") as file:
                file.write(contents)
            for at in [0, 1, 4095, end - 1, end, end + 1, 1 << 56]:
                for size in [0, 2, 4096, (4 << 20) + 1, 1 << 56]:
                    digest = hashlib.sha256(contents[at:at + size]).hexdigest()
                    expect_answer(f"read {at} {size}", drive, f"passed: {digest}")


def a_drive_can_be_wiped():
    with loop_device() as (drive, image):
        expect_answer("wipe", drive, f"passed: {DRIVE_BYTES} bytes wiped and read back")
        assert image.read_bytes() == ZEROS


def a_drive_that_refuses_writes_fails():
    with loop_device(options=["--read-only"]) as (drive, _):
        expect_answer("wipe", drive, f"failed: {drive}: can't write: .+")


def hold(device):
    """Takes a device just as a mount does, but leaves no trace in /sys or the mount table."""
    return os.fdopen(os.open(device, os.O_RDONLY | os.O_EXCL), "rb")


def a_drive_that_is_mounted_out_of_sight_is_skipped():
    with loop_device() as (drive, image), hold(drive):
        expect_answer("wipe", drive, f"skipped: {drive} is in use: .+")
        assert image.read_bytes() == OLD_DATA


def a_drive_is_written_only_while_nobody_holds_any_of_it():
    """The write is also tried by itself, as if the mount had come after the check started."""
    for part in ["", "p1"]:
        with loop_device(options=["--partscan"]) as (drive, image):
            subprocess.run(["addpart", drive, "1", "2048", "2048"], check=True)
            if not os.path.exists(drive + part):
                print("No partition was tested, since this /dev doesn't get new devices.")
                continue
            with hold(drive + part):
                expect_answer("write", drive, "refused")
                expect_answer("wipe", drive, f"skipped: {drive} is in use: .+")
            assert image.read_bytes() == OLD_DATA
            expect_answer("write", drive, "done")


@contextlib.contextmanager
def second_node(device, name):
    with tempfile.TemporaryDirectory(dir="/dev") as folder:
        os.mknod(Path(folder, name), stat.S_IFBLK | 0o600, os.stat(device).st_rdev)
        yield Path(folder, name)


def a_drive_under_a_loop_device_on_a_second_node_is_skipped():
    for is_deleted in [False, True]:
        with loop_device() as (drive, image), \
                second_node(drive, Path(drive).name if is_deleted else "data") as node, \
                loop_on(node) as loop, hold(loop):
            if is_deleted:
                node.unlink()
            expect_answer("wipe", drive,
                          f"skipped: {drive} is in use: {Path(drive).name} is held by {Path(loop).name}")
            assert image.read_bytes() == OLD_DATA


def a_loop_device_on_a_deleted_file_stops_no_wipe():
    with loop_device() as (drive, _):
        (folder / "gone").write_bytes(bytes(4096))
        with loop_on(folder / "gone"):
            (folder / "gone").unlink()
            expect_answer("wipe", drive, f"passed: {DRIVE_BYTES} bytes wiped and read back")


def a_loop_device_stops_a_wipe_just_if_it_may_be_on_that_drive():
    """Names mean nothing. If the loop device can't be opened and its file is gone, nobody can tell."""
    for case in itertools.product(["drive", "partition", "other drive", "file"],
                                  ["data", "{}", "{} (deleted)"], [False, True], [False, True]):
        backing, name, is_deleted, is_shut = case
        with contextlib.ExitStack() as stack:
            drive, image = stack.enter_context(loop_device(16384, ["--partscan"]))
            other, _ = stack.enter_context(loop_device(16384))
            subprocess.run(["addpart", drive, "1", "8", "8"], check=True)
            device = {"drive": drive, "partition": f"{drive}p1"}.get(backing, other)
            if not os.path.exists(device):
                continue  # This /dev doesn't get new devices.
            node = stack.enter_context(second_node(device, name.format(Path(drive).name)))
            if backing == "file":
                node.unlink()
                node.write_bytes(bytes(16384))
            loop = stack.enter_context(loop_on(node))
            if is_deleted:
                node.unlink()

            if is_shut and (is_deleted or name.endswith("(deleted)")):
                outcome = f"skipped: can't tell whether {drive} is mounted: .*{Path(loop).name}.*"
            elif backing in ["drive", "partition"]:
                outcome = f"skipped: {drive} is in use: {Path(device).name} is held by {Path(loop).name}"
            else:
                outcome = "passed: 16384 bytes wiped and read back"
            shut = fault(drive=loop, call="open", number=1, error=errno.EACCES) if is_shut else None
            expect_answer("wipe", drive, outcome, shut)
            assert image.read_bytes() == (b"\0" if outcome.startswith("passed") else b"Z") * 16384, case


def a_drive_and_its_partition_are_on_one_drive():
    with loop_device(options=["--partscan"]) as (drive, _):
        subprocess.run(["addpart", drive, "1", "2048", "2048"], check=True)
        for path in filter(os.path.exists, [drive, f"{drive}p1"]):
            expect_answer("place", path, f"on {Path(drive).name}")


def a_wipe_lets_go_of_its_drive_before_the_next_starts():
    with loop_device() as (drive, _):
        expect_answer("wipe-twice", drive, "true")


def a_wipe_keeps_to_its_drive_when_its_link_moves():
    """The third open is the one to write, since this drive is also asked what it's on."""
    for call, number in [("open", 3), ("sync", 1), ("read", 6)]:
        with loop_device() as (drive, _), loop_device() as (other, other_image), \
                tempfile.TemporaryDirectory(dir="/dev") as folder:
            link = Path(folder, "link")
            link.symlink_to(f"../{Path(drive).name}")
            process = start_paused([program, "wipe", link],
                                   fault(drive=drive, call=call, number=number))
            link.unlink()
            link.symlink_to(f"../{Path(other).name}")
            outcome = process.communicate(timeout=60)[0]
            assert re.fullmatch("failed: .+: the path now leads to another drive\n", outcome), outcome
            assert other_image.read_bytes() == OLD_DATA


def an_open_that_gives_another_drive_fails_its_check():
    """Again a wipe's third open is the one to write."""
    swapped = "the path now leads to another drive"
    with loop_device(16384) as (drive, image), loop_device(16384) as (other, other_image):
        for check, number, entry, error in [
            (wipes(drive), 3, wipe_entry, "can't write"),
            (f"--scan {drive}", 1, scan_entry, "can't read 16384 bytes at 0"),
        ]:
            swap = fault(drive=drive, call="open", number=number, other=other)
            expect(start(demo_command(demo, "/", check), swap), 1, [
                "r12-07: 0 passed, 1 failed, 0 skipped",
                *entry(drive, f"failed: {drive}: {error}: {swapped}"),
            ])
            assert image.read_bytes() == other_image.read_bytes() == OLD_DATA[:16384]


def bytes_moved(drive):
    """What has been read from the drive itself and written to it, by the kernel's count."""
    counts = Path("/sys/block", Path(drive).name, "stat").read_text().split()
    return int(counts[2]) * 512, int(counts[6]) * 512


def a_second_scan_reaches_the_drive():
    """This script has the drive open, as a mount would, so Linux keeps what it has cached."""
    with loop_device() as (drive, _):
        for _ in range(2):
            read_before = bytes_moved(drive)[0]
            expect_answer("scan", drive, f"passed: {DRIVE_BYTES} bytes read")
            read = bytes_moved(drive)[0] - read_before
            assert read >= DRIVE_BYTES, read


def both_rounds_of_a_wipe_reach_the_drive():
    """This script has the drive open, as a monitor might, so Linux keeps what it has cached."""
    for sector_bytes in [512, 4096]:
        for size in [sector_bytes, 4 << 20, (4 << 20) + sector_bytes]:
            with loop_device(size, [f"--sector-size={sector_bytes}"]) as (drive, image):
                read_before, written_before = bytes_moved(drive)
                expect_answer("wipe", drive, f"passed: {size} bytes wiped and read back")
                read, written = bytes_moved(drive)
                assert read - read_before >= 2 * size and written - written_before == 2 * size
                assert image.read_bytes() == bytes(size)


@contextlib.contextmanager
def blank_drives(count, gibibytes):
    with contextlib.ExitStack() as stack:
        images = [stack.enter_context(tempfile.NamedTemporaryFile(dir=folder)) for _ in range(count)]
        for image in images:
            image.truncate(int(gibibytes * (1 << 30)))
        # Otherwise Linux would fill its cache with the images' zeros, which takes far longer.
        yield [stack.enter_context(loop_on(image.name, ["--direct-io=on"])) for image in images]


def run_demo(verb, drives, limit=None):
    """Checks all of the drives at once, and returns the most MiB that the demo was seen to have held."""
    checks = " ".join(f"--{verb} {drive} --wipe-list {drive}" for drive in drives)
    command = demo_command(demo, "/", f"--at-once {len(drives)} {checks}")
    environment = {**os.environ, "STET_MEMORY": limit} if limit else None
    with start(command, environment) as process:
        peak = 0  # The figure that wait4 gives would include this script's own peak.
        while process.poll() is None:
            if found := re.search(r"VmHWM:\s*(\d+)", Path(f"/proc/{process.pid}/status").read_text()):
                peak = int(found[1]) / 1024
            time.sleep(0.005)
        report = process.stdout.read()
    assert process.returncode == 0 and report.startswith(f"r12-07: {len(drives)} passed,"), report
    return peak


def large_drives_pass_under_a_memory_limit():
    for verb, count, gibibytes, limit in [("scan", 1, 8, "128M"), ("wipe", 1, 1, "128M"),
                                          ("scan", 6, 2, "512M")]:
        with blank_drives(count, gibibytes) as drives:
            run_demo(verb, drives, limit)


def each_scan_or_wipe_fits_in_64_mib_whatever_its_size():
    """A larger drive takes no more, give or take the few chunks that may be held at once."""
    for verb, count in itertools.product(["scan", "wipe"], [1, 3]):
        peaks = []
        for gibibytes in [1 / 32, 1 / 4]:
            with blank_drives(count, gibibytes) as drives:
                peaks.append(run_demo(verb, drives) / count)
        assert 0 < max(peaks) <= 64 and peaks[1] <= peaks[0] + 12, (verb, count, peaks)


program, folder = build_importer(PROGRAM), new_folder()
a_character_device_can_be_read()
for no_drive in ["/dev/zero", "/dev/no-such-drive", "/proc/version"]:
    expect_answer("place", no_drive, "no drive")
if has_loop_devices():
    a_drive_can_be_scanned()
    a_drive_with_a_bad_sector_fails()
    any_part_of_a_drive_can_be_read()
    a_drive_can_be_wiped()
    a_drive_that_refuses_writes_fails()
    a_drive_that_is_mounted_out_of_sight_is_skipped()
    a_drive_is_written_only_while_nobody_holds_any_of_it()
    a_drive_under_a_loop_device_on_a_second_node_is_skipped()
    a_loop_device_on_a_deleted_file_stops_no_wipe()
    a_loop_device_stops_a_wipe_just_if_it_may_be_on_that_drive()
    a_drive_and_its_partition_are_on_one_drive()
    a_wipe_lets_go_of_its_drive_before_the_next_starts()
    a_wipe_keeps_to_its_drive_when_its_link_moves()
    a_second_scan_reaches_the_drive()
    both_rounds_of_a_wipe_reach_the_drive()
    demo = build_demo()
    an_open_that_gives_another_drive_fails_its_check()
    large_drives_pass_under_a_memory_limit()
    each_scan_or_wipe_fits_in_64_mib_whatever_its_size()
else:
    print("No drive was tested, since this user can't make a loop device.")
