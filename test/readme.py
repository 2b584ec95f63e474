#!/usr/bin/env python3
"""Runs README.md's first workshop as it's shown, and checks that it downloads the table that's shown."""
import os, pathlib, re, subprocess
import served

readme = (pathlib.Path(__file__).parent.parent / "README.md").read_text("utf-8")
blocks = dict(re.findall(r"^```(\w+)\n(.*?)^```", readme, re.M | re.S))

with served.server():
    commands = blocks["sh"].replace(":8080", ":" + os.environ["PORT"])
    subprocess.run(["sh", "-ec", commands], check=True, timeout=120)
    assert pathlib.Path("assignments.csv").read_text("utf-8-sig") == blocks["csv"]
