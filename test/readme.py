#!/usr/bin/env python3
"""Follows "Running checks" in README.md word for word, on this machine."""

from builds import build_importer, readme_block
from lab import expect, start, untimed

program = build_importer(readme_block("Running checks"))
expect(start([program]), 0, untimed(readme_block("Running checks", "text")).splitlines())
