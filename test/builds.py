"""Builds the programs that the scripts run. All that it makes is removed when the script ends."""

import atexit
import re
import shutil
import subprocess
import tempfile
from pathlib import Path

PACKAGE = Path.cwd()
DEMO_MAIN = (PACKAGE / "demo/main.stet").read_text()


def new_folder():
    folder = tempfile.TemporaryDirectory()
    atexit.register(folder.cleanup)
    return Path(folder.name)


def replace(text, old, new):
    assert old in text, old
    return text.replace(old, new)


def build(folder, source):
    program = new_folder() / "main"
    subprocess.run(["stet", "build", source, "-o", program], cwd=folder, check=True)
    return program


def build_demo():
    return build(PACKAGE, "demo/main.stet")


def build_for_faults(main=DEMO_MAIN):
    """Builds this text in place of demo/main.stet, in a copy of the project.

    The copy's provider reads an image as it would a block device, through drives.c. So faults.c can
    reach every call on a drive, and nothing needs root.
    """
    folder = new_folder() / "project"
    shutil.copytree(PACKAGE, folder, ignore=shutil.ignore_patterns(".*", "out", "tmp"))
    reads, line = folder / "demo/local/reads.stet", "const uncached_kind = system.FileKind.{}\n"
    reads.write_text(replace(reads.read_text(), line.format("block_device"), line.format("file")))
    (folder / "demo/main.stet").write_text(main)
    return build(folder, "demo/main.stet")


def readme_block(heading, language="stet"):
    """The first block in that language below one of README.md's headings."""
    section = (PACKAGE / "README.md").read_text().split(f"# {heading}\n")[1]
    return re.search(rf"```{language}\n(.*?)```", section, re.DOTALL)[1]


def build_example_for_faults(main, root):
    """Builds one of README.md's programs, to check the made-up server at this root."""
    for old, new in [("lab/acceptance/", "../"), ("lab/acceptance", "acceptance"),
                     ('new("/"', f'new("{root}"')]:
        main = replace(main, old, new)
    return build_for_faults(main)


def new_importer(entries):
    """Makes a project that has added the package, with these lines below that in package.stet."""
    app = new_folder()
    (app / "package.stet").write_text((PACKAGE / "package.stet").read_text().splitlines(True)[0])
    subprocess.run(["stet", "add", PACKAGE, "lab/acceptance"], cwd=app, check=True)
    with open(app / "package.stet", "a") as file:
        file.write(entries)
    return app


PROVIDER_ENTRIES = """  may use Clock, files.read, tasks

foreign drives trusted

limits main.stet
  may read /dev, /sys, /proc
  may connect to mgmt.lab.example:5201
"""


def build_with_copied_provider(main):
    """Builds a lab's own program, in a project that's set up as README.md says."""
    app = new_importer(PROVIDER_ENTRIES)
    provider = (PACKAGE / "demo/local.stet").read_text()
    provider = replace(provider, "import acceptance", "import lab/acceptance")
    (app / "local.stet").write_text(replace(provider, "../linux", "lab/acceptance/linux"))
    shutil.copytree(PACKAGE / "demo/local", app / "local")
    for name in ["drives.stet", "drives.c"]:
        shutil.copy(PACKAGE / "demo" / name, app)
    (app / "main.stet").write_text(main)
    return build(app, "main.stet")
