"""Runs the built program on a real terminal, for the scripts that type into it."""
import fcntl
import multiprocessing
import os
import pty
import select
import subprocess
import termios
import time
from pathlib import Path


class Editor:
    """Use it in a `with`, which kills the program if it's still running at the end.

    It opens `file`, which is first given these `contents` if there are any.
    """

    def __init__(self, file, contents=None, options=(), pass_fds=(), gets_hangup=True, shell=()):
        self.file = Path(file)
        self.rescue = Path(f"{self.file.stem}.rescue.json")
        if contents is not None:
            self.file.write_text(contents)
        self.keyboard, self.terminal = pty.openpty()
        termios.tcsetwinsize(self.terminal, (24, 80))
        self.process = subprocess.Popen(
            [*shell, os.environ["PROGRAM"], self.file, *options],
            stdin=self.terminal,
            stdout=self.terminal,
            stderr=self.terminal,
            pass_fds=pass_fds,
            start_new_session=True,
            preexec_fn=(lambda: fcntl.ioctl(0, termios.TIOCSCTTY, 0)) if gets_hangup else None,
        )

    def __enter__(self):
        return self

    def __exit__(self, *_):
        self.process.kill()

    def type(self, keys):
        os.write(self.keyboard, keys)

    def wait_for(self, text):
        """Reads the terminal's output as far as the text, and returns it."""
        shown = b""
        while text not in shown:
            assert select.select([self.keyboard], [], [], 60)[0], (self.file, text, shown)
            shown += os.read(self.keyboard, 4096)
        return shown

    def press(self, keys, expected):
        self.type(keys)
        self.wait_for(expected)

    def quit(self, after=b""):
        """Types q, in one write with the keys that it comes after, and expects a clean exit."""
        self.press(after + b"q", b"\x1b[?1049l")
        assert self.process.wait(60) == 0, self.file

    def add_unsaved_spare(self):
        """Returns what another program has left in the file."""
        self.wait_for(b"quit")
        theirs = self.file.read_text() + " "
        self.file.write_text(theirs)
        self.press(b"juspare\r", b"Not saved")
        return theirs


def pipe_with(contents):
    """Returns the descriptor of a pipe that holds these bytes, as a shell's <(…) does."""
    reader, writer = os.pipe()
    os.write(writer, contents)
    os.close(writer)
    return reader


def run_cases(cases, at_once):
    """Runs each (function, arguments) in another process, and fails if any does."""
    with multiprocessing.get_context("fork").Pool(at_once) as pool:
        results = [pool.apply_async(check, arguments) for check, arguments in cases]
        for result in results:
            result.wait()
    print(f"{sum(result.successful() for result in results)} of {len(cases)} cases passed")
    for result in results:
        result.get()


def expect_spare(path):
    """Waits for as long as the editor may take after a signal."""
    deadline = time.monotonic() + 5
    while not (path.exists() and '"spare"' in path.read_text()):
        assert time.monotonic() < deadline, f"spare isn't in {path}"
        time.sleep(0.05)
