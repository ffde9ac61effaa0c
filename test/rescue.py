#!/usr/bin/env python3
"""Ends the built program on a real terminal, with a change that it can't save."""
import json
import os
import signal
import time

from diagrams import diagram
from terminals import Editor

THEIRS = diagram([], [])


def check_rescue(name, end, exit_status):
    with Editor(f"{name}.json") as editor:
        editor.wait_for(b"quit")
        editor.file.write_text(THEIRS)
        editor.press(b"uaudit\r", b"Not saved")
        end(editor)
        assert editor.process.wait(60) == exit_status, (name, editor.process.returncode)
    assert editor.file.read_text() == THEIRS
    assert json.loads(editor.rescue.read_text())["boxes"][0]["name"] == "audit"


def keep_hanging_up(editor):
    """A shell passes its own hangup on, which may arrive in the middle of the rescue."""
    os.close(editor.keyboard)
    deadline = time.monotonic() + 60
    while editor.process.poll() is None and time.monotonic() < deadline:
        editor.process.send_signal(signal.SIGHUP)
        time.sleep(0.0001)


check_rescue("closed", lambda editor: os.close(editor.keyboard), -signal.SIGHUP)
check_rescue("shell", keep_hanging_up, -signal.SIGHUP)
for kind in [signal.SIGINT, signal.SIGTERM, signal.SIGUSR2, signal.SIGALRM]:
    check_rescue(kind.name, lambda editor: editor.process.send_signal(kind), -kind)
