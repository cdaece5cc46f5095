#!/usr/bin/env python3
"""Types each of README.md's examples into a new game in town 7, and checks what it prints."""
import os
import pathlib
import re
import subprocess

readme = (pathlib.Path(__file__).parent.parent / "README.md").read_text()
examples = readme.split("```input\n")[1:]
assert examples
for example in examples:
    typed = example.split("```")[0]
    printed = subprocess.run(
        [os.environ["PROGRAM"], "--seed", "7"],
        input=typed, capture_output=True, text=True, check=True).stdout
    shown = re.findall(r"```output\n(.*?)```", example, re.S)
    assert shown, f"no output is shown for:\n{typed}"
    for excerpt in shown:
        assert excerpt in printed, f"expected:\n{excerpt}\nbut got:\n{printed}"
