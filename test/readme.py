#!/usr/bin/env python3
"""The example in README.md runs as it's shown there, apart from the date."""
import os, re, subprocess
from helpers import example

os.symlink(example, "example")
os.mkdir("tmp")
os.symlink(os.environ["PROGRAM"], "tmp/main")

readme = (example.parent / "README.md").read_text()
lines = "".join(re.findall(r"```console\n(.*?)```", readme, re.DOTALL)).splitlines(keepends=True)
commands = "".join(line[2:] for line in lines if line.startswith("$ "))
shown = "".join(line for line in lines if not line.startswith("$ "))


def without_today(text):
    """The sample's own dates are all from before 2027."""
    return re.sub(r"\d+ \w+ \d{4}, \d\d:\d\d UTC|\b20(2[7-9]|[3-9]\d)\d{4}\b", "TODAY", text)


result = subprocess.run(["sh", "-c", commands], capture_output=True, text=True, timeout=60)
assert "To retype" in shown
assert (result.returncode, result.stderr) == (0, ""), result
assert without_today(result.stdout) == without_today(shown), result.stdout
