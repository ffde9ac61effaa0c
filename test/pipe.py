#!/usr/bin/env python3
"""Exports from a pipe and to one, as a shell's <(…) and >(…) do. Their paths can't be resolved."""
import os
import subprocess
from pathlib import Path

DIAGRAM = b'{"boxes": [{"name": "log", "kind": "queue", "column": 0, "row": 0}], "arrows": []}'


def export(diagram, document, pipe):
    command = [os.environ["PROGRAM"], diagram, "--export", "--out", document]
    subprocess.run(command, pass_fds=[pipe], check=True, timeout=60)


reader, writer = os.pipe()
os.write(writer, DIAGRAM)
os.close(writer)
export(f"/dev/fd/{reader}", "one.txt", reader)
assert b"log    (no sample)" in Path("one.txt").read_bytes()

reader, writer = os.pipe()
Path("one.json").write_bytes(DIAGRAM)
export("one.json", f"/dev/fd/{writer}", writer)
os.close(writer)
with open(reader, "rb") as pipe:
    assert pipe.read() == Path("one.txt").read_bytes()
