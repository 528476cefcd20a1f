#!/usr/bin/env python3
"""Starts the built server without a good ADMIN_TOKEN, which it has to refuse."""
import os
import subprocess

others = {name: value for name, value in os.environ.items() if name != "ADMIN_TOKEN"}
for setting, reason in [
    ({}, "it isn't set"),
    ({"ADMIN_TOKEN": "short"}, "it's under 16 bytes, so it could be guessed"),
]:
    ended = subprocess.run(
        [os.environ["PROGRAM"]], env=others | setting, capture_output=True, text=True, timeout=30
    )
    assert ended.returncode == 2 and f"ADMIN_TOKEN: {reason}" in ended.stderr, ended
