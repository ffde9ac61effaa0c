#!/usr/bin/env python3
"""Ends the built program while it's working through more keys than it has time for."""
import os
import signal
import time

from terminals import Editor, expect_spare, fan


def close(editor):
    os.close(editor.keyboard)
    return -signal.SIGHUP


def terminate(editor):
    editor.process.terminate()
    return -signal.SIGTERM


def check_large(end):
    """Each edit takes about half a second."""
    with Editor(end.__name__, fan(queues=1000, samples=10_000)) as editor:
        theirs = editor.add_unsaved_spare()
        editor.type(b"lux\r")
        time.sleep(2)
        editor.type(b"zy" * 10)
        time.sleep(0.5)
        status = end(editor)
        expect_spare(editor.rescue)
        assert editor.process.wait(60) == status and editor.file.read_text() == theirs


for end in [close, terminate]:
    check_large(end)
