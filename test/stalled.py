#!/usr/bin/env python3
"""Ends the built program while its terminal takes no output, as when an ssh link hangs."""
import multiprocessing
import signal
import time

from terminals import Editor, expect_spare, fan

DIAGRAM = fan(queues=10, samples=30)


def fill_buffer(editor):
    for key in b"vq" * 20:
        editor.type(bytes([key]))
        time.sleep(0.1)


def check_rescue(kind):
    with Editor(kind.name, DIAGRAM) as editor:
        theirs = editor.add_unsaved_spare()
        fill_buffer(editor)
        editor.process.send_signal(kind)
        expect_spare(editor.rescue)
        assert editor.process.wait(60) == -kind and editor.file.read_text() == theirs


# With its terminal stalled, the program takes 12 s to end, so the cases run side by side.
with multiprocessing.get_context("fork").Pool(2) as pool:
    pool.map(check_rescue, [signal.SIGTERM, signal.SIGHUP])
