#!/usr/bin/env python3
"""Runs each command in README.md, and expects the block after it to be in what it prints."""
import os
import pathlib
import re
import subprocess
import textwrap

top = pathlib.Path(__file__).resolve().parent.parent
blocks = [textwrap.dedent(block) for block in re.findall(r"\n\n((?:    .*\n)+)", (top / "README.md").read_text())]
assert blocks and len(blocks) % 2 == 0, blocks

for commands, shown in zip(blocks[::2], blocks[1::2]):
    program, *arguments = commands.removeprefix("stet build\n").split()
    assert program == "tmp/main", commands
    run = subprocess.run([os.environ["PROGRAM"], *arguments], cwd=top, capture_output=True, text=True, timeout=60)
    assert shown in run.stdout, (commands, run.stdout, run.stderr)
