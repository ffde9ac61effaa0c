#!/usr/bin/env python3
"""Ends the built program while it's working through more keys than it has time for."""
import os
import signal
import time
from functools import partial

from diagrams import fan
from terminals import Editor, expect_spare, run_cases


def close(editor):
    os.close(editor.keyboard)
    return -signal.SIGHUP


def terminate(editor):
    editor.process.terminate()
    return -signal.SIGTERM


def send_usr1(editor):
    editor.process.send_signal(signal.SIGUSR1)
    return -signal.SIGUSR1


def check_large(end):
    """Each edit takes about half a second."""
    with Editor(f"{end.__name__}.json", fan(queues=1000, samples=10_000)) as editor:
        theirs = editor.add_unsaved_spare()
        editor.type(b"lux\r")
        time.sleep(2)
        editor.type(b"zy" * 10)
        time.sleep(0.5)
        status = end(editor)
        expect_spare(editor.rescue)
        assert editor.process.wait(60) == status and editor.file.read_text() == theirs


# Each key is quick, but a whole burst would take far more than five seconds.
BURSTS = {"edits": b"lux\r" + b"zy" * 1000, "tables": b"vq" * 1000, "exports": b"e" * 2000, "typing": b"kt" + b"x" * 2000}


def check_burst(burst, end, can_save, gets_hangup=True):
    name = f"{burst}-{end.__name__}-{can_save}-{gets_hangup}"
    with Editor(f"{name}.json", fan(queues=200, samples=10_000), gets_hangup=gets_hangup) as editor:
        if can_save:
            # The save's timer gets no turn between keys that arrive together.
            editor.wait_for(b"quit")
            editor.type(b"juspare\r" + BURSTS[burst])
        else:
            editor.add_unsaved_spare()
            editor.type(BURSTS[burst])
        time.sleep(2)
        status = end(editor)
        expect_spare(editor.file if can_save else editor.rescue)
        assert editor.process.wait(60) == status and editor.rescue.exists() != can_save, name


cases = [(check_large, [end]) for end in [close, terminate]]
cases += [(check_burst, [burst, terminate, True]) for burst in BURSTS]
for can_save in [True, False]:
    cases += [(check_burst, ["edits", end, can_save]) for end in [close, send_usr1]]
    # The terminal closes and no SIGHUP comes, as under a shell that doesn't pass it on.
    cases += [(partial(check_burst, gets_hangup=False), ["edits", close, can_save])]
run_cases(cases, at_once=2)
