#!/usr/bin/env python3
# Runs each command that README.md shows, and compares what it prints with the output below it.
import os
import re
import subprocess
from pathlib import Path

project = Path(__file__).resolve().parent.parent
readme = (project / "README.md").read_text()

examples = re.findall(r"```sh\n(.*?)```\n```text\n(.*?)```", readme, re.DOTALL)
assert len(examples) == readme.count("```sh") > 0

environment = dict(os.environ, PROGRAM=os.path.abspath(os.environ["PROGRAM"]))
for command, shown in examples:
    script = command.replace("tmp/main", '"$PROGRAM"')
    ran = subprocess.run(["sh", "-c", script], cwd=project, env=environment, capture_output=True)
    assert (ran.returncode, ran.stdout.decode(), ran.stderr) == (0, shown, b""), ran

[record] = re.findall(r"```json\n(.*?)```", readme, re.DOTALL)
assert record == (project / "examples/march-record.json").read_text()
