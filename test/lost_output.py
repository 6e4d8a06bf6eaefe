#!/usr/bin/env python3
"""Checks that the built program exits with 3, and says why, when nobody gets its output."""
import os
import pathlib
import subprocess

mine = pathlib.Path(__file__).resolve().parents[1] / "examples" / "one-bay.json"


def check(output):
    done = subprocess.run([os.environ["PROGRAM"], mine], stdout=output, stderr=subprocess.PIPE)
    assert done.returncode == 3, done
    assert done.stderr.startswith(b"who-waits: the output is incomplete: "), done


with open("/dev/full", "w") as full_disk:
    check(full_disk)

reader, closed_pipe = os.pipe()
os.close(reader)
check(closed_pipe)
