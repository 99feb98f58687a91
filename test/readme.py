#!/usr/bin/env python3
"""Runs README.md's example as it's shown, on another port, and expects the answers that it shows."""
import json
import os
import re
import shutil
import subprocess
import sys
from pathlib import Path

sys.path.insert(0, os.path.join(os.path.dirname(os.path.abspath(__file__)), "support"))
from backups import PROJECT, project_folder
from server import PORT

if not shutil.which("curl"):
    Path(os.environ["SKIP_FILE"]).write_text("curl isn't installed")
    sys.exit()

readme = (PROJECT / "README.md").read_text().replace("8080", str(PORT))
start, *commands = re.findall(r"```sh\n(.*?)```", readme, re.DOTALL)
answers = re.findall(r"```json\n(.*?)```", readme, re.DOTALL)
assert len(commands) == len(answers) > 0

# The program is built already. `Server` isn't used, since the command that starts it is tested too.
start = "exec env " + start.removeprefix("stet build\n")
with project_folder(), subprocess.Popen(["sh", "-c", start], stdout=subprocess.PIPE) as server:
    try:
        assert server.stdout.readline().startswith(b"ready")
        for command, answer in zip(commands, answers):
            done = subprocess.run(["sh", "-c", command], capture_output=True, check=True)
            assert json.loads(done.stdout) == json.loads(answer), done
    finally:
        server.kill()
