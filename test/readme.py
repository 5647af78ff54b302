#!/usr/bin/env python3
# Runs the README's example through the built program, which has to print just what's shown there.
import os
import pathlib
import re
import subprocess

project = pathlib.Path(__file__).resolve().parent.parent
readme = (project / "README.md").read_text()
assert f"```json\n{(project / 'demo/district.json').read_text()}```" in readme

pathlib.Path("demo").symlink_to(project / "demo")
pathlib.Path("tmp").mkdir()


def undated(text):
    """The demo's story is dated from the current hour."""
    return re.sub(r"\d{4}-\d\d-\d\d \d\d:\d\d", "TIME", text)


examples = re.findall(r"(?s)```console\n\$ (.*?)\n(.*?)```", readme)
assert len(examples) == 2
for command, shown in examples:
    words = [os.environ["PROGRAM"] if word == "tmp/main" else word for word in command.split()]
    printed = subprocess.run(words, check=True, stdout=subprocess.PIPE).stdout.decode()
    assert undated(printed) == undated(shown), printed
