#!/usr/bin/env python3
"""Exports from a pipe and to one, as a shell's <(…) and >(…) do. Their paths can't be resolved."""
import os
import subprocess
import tempfile
from pathlib import Path

from terminals import Editor, pipe_with

DIAGRAM = b'{"boxes": [{"name": "log", "kind": "queue", "column": 0, "row": 0}], "arrows": []}'


def export(diagram, document, pipe):
    command = [os.environ["PROGRAM"], diagram, "--export", "--out", document]
    subprocess.run(command, pass_fds=[pipe], check=True, timeout=60)


def export_from_editor(diagram, document, feed=lambda: None, pass_fds=()):
    with Editor(diagram, options=["--out", document], pass_fds=pass_fds) as editor:
        feed()
        editor.wait_for(b"queue")
        editor.type(b"eq")
        assert editor.process.wait(60) == 0
    assert Path(document).read_bytes() == Path("one.txt").read_bytes()


def feed_named_pipe():
    with open("named.json", "wb") as pipe:
        os.remove("named.json")
        pipe.write(DIAGRAM)


reader = pipe_with(DIAGRAM)
export(f"/dev/fd/{reader}", "one.txt", reader)
assert b"log    (no sample)" in Path("one.txt").read_bytes()

reader, writer = os.pipe()
Path("one.json").write_bytes(DIAGRAM)
export("one.json", f"/dev/fd/{writer}", writer)
os.close(writer)
with open(reader, "rb") as pipe:
    assert pipe.read() == Path("one.txt").read_bytes()

# Standard output may be a pipe, or a file that has other text already, or has no name.
command = [os.environ["PROGRAM"], "one.json", "--export", "--out", "/dev/stdout"]
assert subprocess.check_output(command, timeout=60) == Path("one.txt").read_bytes()
for output in [open("page.md", "wb", buffering=0), tempfile.TemporaryFile("wb", buffering=0)]:
    output.write(b"# Routing\n")
    subprocess.run(command, stdout=output, check=True, timeout=60)
    assert Path(f"/dev/fd/{output.fileno()}").read_bytes() == b"# Routing\n" + Path("one.txt").read_bytes()

# Standard output may also be another diagram, which isn't added to.
OTHER = DIAGRAM.replace(b"log", b"audit")
Path("other.json").write_bytes(OTHER)
with open("other.json", "ab") as output:
    refused = subprocess.run(command, stdout=output, stderr=subprocess.PIPE, timeout=60)
assert refused.returncode == 2 and b"the export would overwrite another diagram" in refused.stderr
assert Path("other.json").read_bytes() == OTHER

# The editor exports what it read from a pipe, though there's nothing left there to compare it with.
reader = pipe_with(DIAGRAM)
export_from_editor(f"/dev/fd/{reader}", "two.txt", pass_fds=[reader])

# That's so even once a named pipe has been cleared away.
os.mkfifo("named.json")
export_from_editor("named.json", "three.txt", feed=feed_named_pipe)
