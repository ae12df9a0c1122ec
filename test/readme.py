#!/usr/bin/env python3
"""Runs the example in README.md, and checks what its comments say."""
import json
import subprocess
from pathlib import Path

from service import start

readme = (Path(__file__).resolve().parent.parent / "README.md").read_text()
example = readme.split("```sh\n")[1].split("```")[0]

server = start()
try:
    printed = subprocess.run(["sh", "-ec", example], stdout=subprocess.PIPE, text=True, check=True).stdout
finally:
    server.kill()

replies = [json.loads(line) for line in printed.splitlines()]
assert not any("error" in reply for reply in replies), printed
preview, load, _, closed, _, declaration, savings = replies[-7:]
assert preview == load and load["granted"] == [{"name": "ann", "feed": "depth"}]
assert closed["declared"]["total"] == 2
assert [declaration[field]["total"] for field in ["declared", "adjusted", "corrected"]] == [2, -1, 1]
assert [(len(item["withdraw"]), item["change"]["total"]) for item in savings["items"]] == [(2, -1)]
