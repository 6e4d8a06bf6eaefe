#!/usr/bin/env python3
"""Checks that the built program's help describes its options."""
import os
import subprocess

text = subprocess.check_output([os.environ["PROGRAM"], "--help"], text=True)
assert "--branches N  stop searching" in text, text
assert "--first NAME  give this loader right of way" in text, text
