#!/usr/bin/env python3
"""Checks that README.md's first example runs as it's shown."""
import textwrap

from mines import EXAMPLES, example, run

readme = (EXAMPLES.parent / "README.md").read_text()
for shown in [(EXAMPLES / "one-bay.json").read_text(), run(example("one-bay.json"))]:
    assert f"\n\n{textwrap.indent(shown, '    ')}\n" in readme, shown
