#!/usr/bin/env python3
"""Exports from a pipe and to one, as a shell's <(…) and >(…) do. Their paths can't be resolved."""
import os
import pty
import select
import subprocess
import tempfile
import termios
from pathlib import Path

DIAGRAM = b'{"boxes": [{"name": "log", "kind": "queue", "column": 0, "row": 0}], "arrows": []}'


def export(diagram, document, pipe):
    command = [os.environ["PROGRAM"], diagram, "--export", "--out", document]
    subprocess.run(command, pass_fds=[pipe], check=True, timeout=60)


def export_from_editor(diagram, document, feed=lambda: None, **options):
    keyboard, terminal = pty.openpty()
    termios.tcsetwinsize(terminal, (24, 80))
    command = [os.environ["PROGRAM"], diagram, "--out", document]
    editor = subprocess.Popen(command, stdin=terminal, stdout=terminal, **options)
    try:
        feed()
        shown = b""
        while b"queue" not in shown:
            assert select.select([keyboard], [], [], 60)[0]
            shown += os.read(keyboard, 4096)
        os.write(keyboard, b"eq")
        assert editor.wait(60) == 0
    finally:
        editor.kill()
    assert Path(document).read_bytes() == Path("one.txt").read_bytes()


def feed_named_pipe():
    with open("named.json", "wb") as pipe:
        os.remove("named.json")
        pipe.write(DIAGRAM)


reader, writer = os.pipe()
os.write(writer, DIAGRAM)
os.close(writer)
export(f"/dev/fd/{reader}", "one.txt", reader)
assert b"log    (no sample)" in Path("one.txt").read_bytes()

reader, writer = os.pipe()
Path("one.json").write_bytes(DIAGRAM)
export("one.json", f"/dev/fd/{writer}", writer)
os.close(writer)
with open(reader, "rb") as pipe:
    assert pipe.read() == Path("one.txt").read_bytes()

# Standard output may be a pipe, or a file that has other text already, or has no name.
command = [os.environ["PROGRAM"], "one.json", "--export", "--out", "/dev/stdout"]
assert subprocess.check_output(command, timeout=60) == Path("one.txt").read_bytes()
for output in [open("page.md", "wb", buffering=0), tempfile.TemporaryFile("wb", buffering=0)]:
    output.write(b"# Routing\n")
    subprocess.run(command, stdout=output, check=True, timeout=60)
    assert Path(f"/dev/fd/{output.fileno()}").read_bytes() == b"# Routing\n" + Path("one.txt").read_bytes()

# Standard output may also be another diagram, which isn't added to.
OTHER = DIAGRAM.replace(b"log", b"audit")
Path("other.json").write_bytes(OTHER)
with open("other.json", "ab") as output:
    refused = subprocess.run(command, stdout=output, stderr=subprocess.PIPE, timeout=60)
assert refused.returncode == 2 and b"the export would overwrite another diagram" in refused.stderr
assert Path("other.json").read_bytes() == OTHER

# The editor exports what it read from a pipe, though there's nothing left there to compare it with.
reader, writer = os.pipe()
os.write(writer, DIAGRAM)
os.close(writer)
export_from_editor(f"/dev/fd/{reader}", "two.txt", pass_fds=[reader])

# That's so even once a named pipe has been cleared away.
os.mkfifo("named.json")
export_from_editor("named.json", "three.txt", feed=feed_named_pipe)
