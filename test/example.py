#!/usr/bin/env python3
"""Runs the example in README.md in one go, and checks that it prints what's shown there."""
import os
import subprocess

from broker import PORT, PROJECT, readme_block

# The program is already built, and this script has a port and an empty database of its own.
os.mkdir("tmp")
os.symlink(os.environ["PROGRAM"], "tmp/main")
os.symlink(PROJECT / "kit", "kit")
example = readme_block("Trying it", "bash").replace(":8080", f":{PORT}")
script = "stet() { :; }\n" + example + "wait\n"

ran = subprocess.run(["bash", "-c", script], stdout=subprocess.PIPE, text=True, timeout=120)
expected = readme_block("Trying it", "text")
assert ran.stdout == expected, ran.stdout + open("tmp/broker.log").read()
