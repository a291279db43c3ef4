#!/usr/bin/env python3
"""Runs README.md's example, and expects it to print just what its `#>` lines show."""
import pathlib
import subprocess

from firm import serving

readme = (pathlib.Path(__file__).parent.parent / "README.md").read_text(encoding="utf-8")
example = readme.split("```sh\n")[1].split("```")[0]
shown = [line.removeprefix("#> ") for line in example.splitlines() if line.startswith("#> ")]

with serving():
    printed = subprocess.check_output(["bash", "-e", "-c", example], encoding="utf-8", timeout=60)
    assert printed.splitlines() == shown, printed
