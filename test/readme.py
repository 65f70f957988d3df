#!/usr/bin/env python3
"""Runs README.md's example, and checks that each command prints what its comment shows."""
import os, pathlib, re, subprocess
from harness import server

readme = (pathlib.Path(__file__).resolve().parent.parent / "README.md").read_text(encoding="utf-8")
script = "".join(re.findall(r"```bash\n(.*?)```", readme, re.DOTALL))
shown = re.findall(r"  # (.*)", script)
assert shown, "the example is missing"

with server(ADMIN_NAME="admin", ADMIN_PASSWORD="a long password"):
    command = ["bash", "-e", "-c", script.replace(":8080", ":" + os.environ["PORT"])]
    run = subprocess.run(command, stdout=subprocess.PIPE, encoding="utf-8", timeout=60, check=True)

assert run.stdout.splitlines() == shown, run.stdout
