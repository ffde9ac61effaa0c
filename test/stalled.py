#!/usr/bin/env python3
"""Ends the built program while its terminal takes no output, as when an ssh link hangs."""
import itertools
import os
import signal
import termios
import time

from diagrams import fan
from terminals import Editor, expect_spare, run_cases

DIAGRAM = fan(queues=10, samples=30)


def fill_buffer(editor):
    """Leaves a frame partly written."""
    for key in b"vq" * 20:
        editor.type(bytes([key]))
        time.sleep(0.1)


def stop_output(editor):
    """Leaves nothing partly written, so it's the next write that can't begin."""
    time.sleep(0.5)
    termios.tcflow(editor.terminal, termios.TCOOFF)


# Each of these makes the editor write to the terminal in a different way.
LAST_STEPS = {
    "nothing": lambda editor: None,
    "frame": lambda editor: editor.type(b"v"),
    "quit": lambda editor: editor.type(b"q"),
    "interrupt": lambda editor: editor.type(b"\x03"),
    "suspend": lambda editor: editor.type(b"\x1a"),
    "resize": lambda editor: termios.tcsetwinsize(editor.terminal, (30, 100)),
    "resume": lambda editor: editor.process.send_signal(signal.SIGCONT),
}


def check_rescue(stall, step, kind, shell=()):
    with Editor(f"{stall.__name__}-{step}-{kind.name}.json", DIAGRAM, shell=shell) as editor:
        theirs = editor.add_unsaved_spare()
        stall(editor)
        LAST_STEPS[step](editor)
        time.sleep(1)
        editor.process.send_signal(kind)
        expect_spare(editor.rescue)
        assert editor.process.wait(60) == -kind and editor.file.read_text() == theirs, editor.file


def check_save(last_key):
    """An edit is saved without waiting for the terminal, or for a signal."""
    with Editor(f"save-{last_key.hex()}.json", DIAGRAM) as editor:
        editor.wait_for(b"quit")
        stop_output(editor)
        # One write, since no more keys are read while a frame is waiting.
        editor.type(b"juspare\r" + last_key)
        expect_spare(editor.file)


def check_recovery(stall):
    """If the terminal comes back in time, it's put right, and told where the diagram is."""
    with Editor(f"{stall.__name__}-recovery.json", DIAGRAM) as editor:
        editor.add_unsaved_spare()
        stall(editor)
        editor.type(b"v")
        time.sleep(1)
        editor.process.terminate()
        expect_spare(editor.rescue)
        termios.tcflow(editor.terminal, termios.TCOON)
        frames, _, last_words = editor.wait_for(editor.rescue.name.encode()).partition(b"\x1b[?2004l")
        assert frames.endswith(b"\x1b[?2026l") and b"\x1b[?1049l" in last_words
        assert editor.process.wait(60) == -signal.SIGTERM


def check_no_signal(stall):
    """A stall that passes does no harm, though saves were tried all through it."""
    with Editor(f"{stall.__name__}-passing.json", DIAGRAM) as editor:
        theirs = editor.add_unsaved_spare()
        stall(editor)
        editor.file.write_text(theirs.strip())
        editor.type(b"q")
        expect_spare(editor.file)
        termios.tcflow(editor.terminal, termios.TCOON)
        editor.wait_for(b"\x1b[?1049l")
        assert editor.process.wait(60) == 0


def check_resumed():
    """The terminal stalls between Ctrl-Z and fg."""
    with Editor("resumed.json", DIAGRAM, shell=["bash", "-mc", '"$0" "$1"; read; fg >/dev/null 2>&1']) as editor:
        editor.add_unsaved_spare()
        job = os.tcgetpgrp(editor.keyboard)
        editor.type(b"\x1a")
        assert b"\x1b[?1049l" in editor.wait_for(b"Stopped")
        stop_output(editor)
        editor.type(b"\n")
        time.sleep(1)
        os.killpg(job, signal.SIGTERM)
        expect_spare(editor.rescue)
        termios.tcflow(editor.terminal, termios.TCOON)
        assert editor.process.wait(60) == 128 + signal.SIGTERM


STALLS = [fill_buffer, stop_output]

# The terminal's library catches SIGTERM and its like, and only the editor catches SIGUSR1.
endings = list(itertools.product(LAST_STEPS, [signal.SIGTERM, signal.SIGUSR1]))
endings += [("nothing", kind) for kind in [signal.SIGHUP, signal.SIGINT, signal.SIGQUIT]]
cases = [(check_rescue, [stall, *ending]) for stall in STALLS for ending in endings]
cases += [(check_save, [key]) for key in [b"", b"v", b"q", b"\x03", b"\x1a"]]
cases += [(check, [stall]) for check in [check_recovery, check_no_signal] for stall in STALLS]
cases += [(check_resumed, [])]

# The library also leaves a signal to the editor if it was ignored at startup, as after a script's &.
cases += [(check_rescue, [stop_output, "frame", signal.SIGINT, ["sh", "-c", 'trap "" INT; exec "$0" "$1"']])]

# With its terminal stalled, the program takes 12 s to end, so the cases run side by side.
run_cases(cases, at_once=len(cases))
