#!/usr/bin/env python3
"""Runs README.md's example in one shell. Where a block of JSON follows a block of commands, that has
to be their reply."""
import json
import os
import re
import subprocess
from pathlib import Path

from service import ADMIN, server

readme = (Path(__file__).parent.parent / "README.md").read_text()
steps = re.findall(r"^```sh\n(.*?)^```\n(?:```json\n(.*?)^```\n)?", readme, re.M | re.S)
assert sum(1 for _, shown in steps if shown) == readme.count("```json") > 0

with server():
    script = "echo ---\n".join(commands for commands, _ in steps)
    settings = {**os.environ, "ADMIN_TOKEN": ADMIN, "no_proxy": "*"}
    printed = subprocess.check_output(["bash", "-ec", script], env=settings, text=True)

for (commands, shown), replies in zip(steps, printed.split("---\n"), strict=True):
    if shown:
        assert json.loads(replies) == json.loads(shown), (commands, replies)
    else:
        assert '"error"' not in replies, (commands, replies)
