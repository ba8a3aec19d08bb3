"""Builds the programs that the scripts run. All that it makes is removed when the script ends."""

import atexit
import os
import re
import shutil
import subprocess
import tempfile
from pathlib import Path

PACKAGE = Path.cwd()
DEMO_MAIN = (PACKAGE / "demo/main.stet").read_text()


def new_folder():
    folder = tempfile.TemporaryDirectory()
    atexit.register(folder.cleanup)
    return Path(folder.name)


def replace(text, old, new):
    assert old in text, old
    return text.replace(old, new)


def build(folder, source):
    program = new_folder() / "main"
    subprocess.run(["stet", "build", source, "-o", program], cwd=folder, check=True)
    return program


def build_demo():
    return build(PACKAGE, "demo/main.stet")


def build_for_faults(main=DEMO_MAIN):
    """Builds this text in place of demo/main.stet, in a copy of the project.

    The copy's provider reads an image as it would a block device, through drives.c. So faults.c can
    reach every call on a drive, and nothing needs root.
    """
    folder = new_folder() / "project"
    shutil.copytree(PACKAGE, folder, ignore=shutil.ignore_patterns(".*", "out", "tmp"))
    reads, line = folder / "demo/local/reads.stet", "const uncached_kind = system.FileKind.{}\n"
    reads.write_text(replace(reads.read_text(), line.format("block_device"), line.format("file")))
    (folder / "demo/main.stet").write_text(main)
    return build(folder, "demo/main.stet")


def readme_block(heading, language="stet"):
    """The first block in that language below one of README.md's headings."""
    section = (PACKAGE / "README.md").read_text().split(f"# {heading}\n")[1]
    return re.search(rf"```{language}\n(.*?)```", section, re.DOTALL)[1]


def build_example_for_faults(main, root):
    """Builds one of README.md's programs, to check the made-up server at this root."""
    for old, new in [("lab/acceptance/", "../"), ("lab/acceptance", "acceptance"),
                     ('new("/"', f'new("{root}"')]:
        main = replace(main, old, new)
    return build_for_faults(main)


def new_importer():
    """Makes a lab's own project, with its copy of the provider, by README.md's commands."""
    app = new_folder()
    subprocess.run(["sh", "-ec", readme_block("Running checks", "sh")], cwd=app, check=True,
                   env={**os.environ, "PACKAGE": str(PACKAGE)})
    return app


def build_importer(main):
    app = new_importer()
    (app / "main.stet").write_text(main)
    return build(app, "main.stet")
