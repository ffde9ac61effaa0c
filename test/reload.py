#!/usr/bin/env python3
"""Presses R in the built program, on pipes and on a large diagram that's replaced as git would."""
import json
import os
import shutil
import time
from pathlib import Path

from diagrams import arrow, box, diagram
from terminals import Editor, pipe_with

EMPTY = diagram([], []).encode()

reader = pipe_with(EMPTY)
with Editor(f"/dev/fd/{reader}", pass_fds=[reader]) as editor:
    editor.wait_for(b"quit")
    editor.press(b"R", b"Not reloaded: a pipe")
    editor.quit()

# A second read of a named pipe would wait for another writer.
os.mkfifo("named.json")
with Editor("named.json") as editor:
    editor.file.write_bytes(EMPTY)
    editor.wait_for(b"quit")
    editor.press(b"R", b"Not reloaded: a pipe")
    editor.quit()


def check_out(copies):
    """Makes the folder anew, with 100,000 samples that are each promised so many copies."""
    promises = {f"t.{n}": {"q": copies} for n in range(100_000)}
    boxes = [box("q", "queue", 1, 0), box("p", "publisher", 0, 0, samples=list(promises), promises=promises)]
    shutil.rmtree("docs", ignore_errors=True)
    os.mkdir("docs")
    Path("docs/reloaded.json").write_text(diagram(boxes, [arrow("p", "q", "t.*")]))


check_out(copies=1)
with Editor("docs/reloaded.json") as editor:
    editor.wait_for(b"quit")
    check_out(copies=2)
    start = time.monotonic()
    editor.press(b"xR", b"Reloaded")
    print(f"edit, rescue and reload: {time.monotonic() - start:.2f} s")

    # Only cells that change are sent, so the cursor is moved to clear each message before the next.
    editor.press(b"h", b"sends")
    editor.press(b"R", b"Already up to date")
    editor.press(b"l", b"gets")
    editor.press(b"e", b"Exported")
    editor.quit()
assert Path("reloaded.routing.txt").read_bytes().endswith(b"0 kept, 100000 broken\n")
assert len(json.loads(Path("reloaded.rescue.json").read_text())["boxes"]) == 1
