#!/usr/bin/env python3
"""Presses R in the built program, on pipes and on a large diagram that's replaced as git would."""
import json
import os
import pty
import select
import shutil
import subprocess
import termios
import time
from contextlib import contextmanager
from pathlib import Path

EMPTY = b'{"boxes": [], "arrows": []}'


@contextmanager
def editor_on(diagram, **options):
    """Gives a function that types keys, and waits for some text."""
    keyboard, terminal = pty.openpty()
    termios.tcsetwinsize(terminal, (24, 80))

    def press(keys, expected):
        os.write(keyboard, keys)
        shown = b""
        while expected not in shown:
            assert select.select([keyboard], [], [], 60)[0], (expected, shown)
            shown += os.read(keyboard, 4096)

    editor = subprocess.Popen([os.environ["PROGRAM"], diagram], stdin=terminal, stdout=terminal, **options)
    try:
        yield press
        press(b"q", b"\x1b[?1049l")
        assert editor.wait(60) == 0
    finally:
        editor.kill()


# This is a shell's <(…).
reader, writer = os.pipe()
os.write(writer, EMPTY)
os.close(writer)
with editor_on(f"/dev/fd/{reader}", pass_fds=[reader]) as press:
    press(b"", b"quit")
    press(b"R", b"Not reloaded: a pipe")

# A second read of a named pipe would wait for another writer.
os.mkfifo("named.json")
with editor_on("named.json") as press:
    Path("named.json").write_bytes(EMPTY)
    press(b"", b"quit")
    press(b"R", b"Not reloaded: a pipe")


def check_out(copies):
    """Makes the folder anew, with 100,000 samples that are each promised so many copies."""
    promises = {f"t.{n}": {"q": copies} for n in range(100_000)}
    boxes = [
        dict(name="q", kind="queue", column=1, row=0),
        dict(name="p", kind="publisher", column=0, row=0, samples=list(promises), promises=promises),
    ]
    shutil.rmtree("docs", ignore_errors=True)
    os.mkdir("docs")
    arrows = [{"from": "p", "to": "q", "label": "t.*"}]
    Path("docs/reloaded.json").write_text(json.dumps({"boxes": boxes, "arrows": arrows}))


check_out(copies=1)
with editor_on("docs/reloaded.json") as press:
    press(b"", b"quit")
    check_out(copies=2)
    start = time.monotonic()
    press(b"xR", b"Reloaded")
    print(f"edit, rescue and reload: {time.monotonic() - start:.2f} s")

    # Only cells that change are sent, so the cursor is moved to clear each message before the next.
    press(b"h", b"sends")
    press(b"R", b"Already up to date")
    press(b"l", b"gets")
    press(b"e", b"Exported")
assert Path("reloaded.routing.txt").read_bytes().endswith(b"0 kept, 100000 broken\n")
assert len(json.loads(Path("reloaded.rescue.json").read_text())["boxes"]) == 1
