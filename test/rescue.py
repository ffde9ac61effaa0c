#!/usr/bin/env python3
"""Ends the built program on a real terminal, with a change that it can't save."""
import fcntl
import json
import os
import pty
import select
import signal
import subprocess
import termios
import time
from pathlib import Path

THEIRS = '{"boxes": [], "arrows": []}'


def check_rescue(name, end, exit_status):
    keyboard, terminal = pty.openpty()
    termios.tcsetwinsize(terminal, (24, 80))
    editor = subprocess.Popen(
        [os.environ["PROGRAM"], f"{name}.json"],
        stdin=terminal,
        stdout=terminal,
        stderr=terminal,
        start_new_session=True,
        preexec_fn=lambda: fcntl.ioctl(0, termios.TIOCSCTTY, 0),
    )
    os.close(terminal)
    try:
        wait_for(keyboard, b"quit")
        Path(f"{name}.json").write_text(THEIRS)
        os.write(keyboard, b"uaudit\r")
        wait_for(keyboard, b"Not saved")
        end(editor, keyboard)
        assert editor.wait(60) == exit_status, (name, editor.returncode)
    finally:
        editor.kill()
    assert Path(f"{name}.json").read_text() == THEIRS
    assert json.loads(Path(f"{name}.rescue.json").read_text())["boxes"][0]["name"] == "audit"


def wait_for(keyboard, text):
    shown = b""
    while text not in shown:
        assert select.select([keyboard], [], [], 60)[0]
        shown += os.read(keyboard, 4096)


def keep_hanging_up(editor, keyboard):
    """A shell passes its own hangup on, which may arrive in the middle of the rescue."""
    os.close(keyboard)
    deadline = time.monotonic() + 60
    while editor.poll() is None and time.monotonic() < deadline:
        editor.send_signal(signal.SIGHUP)
        time.sleep(0.0001)


check_rescue("closed", lambda _, keyboard: os.close(keyboard), -signal.SIGHUP)
check_rescue("shell", keep_hanging_up, -signal.SIGHUP)
for kind in [signal.SIGINT, signal.SIGTERM, signal.SIGUSR2, signal.SIGALRM]:
    check_rescue(kind.name, lambda editor, _: editor.send_signal(kind), -kind)
