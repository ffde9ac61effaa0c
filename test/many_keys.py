#!/usr/bin/env python3
"""Sends the built program several keys in one write, up to thousands, and looks at its files.

Nothing is timed here.
"""
import json
import signal
import time
from pathlib import Path

from diagrams import fan
from terminals import Editor, run_cases

EXAMPLE = (Path(__file__).parent.parent / "examples/shop.json").read_text()
LARGE = fan(queues=200, samples=10_000)


def check_cursor_keys(contents, times):
    with Editor(f"cursor-{times}.json", contents) as editor:
        editor.wait_for(b"quit")
        editor.quit(after=b"lh" * times)
        assert editor.file.read_text() == contents


def check_unmarked_paste():
    topics = [f"t.{n}" for n in range(600)]
    with Editor("paste.json", EXAMPLE) as editor:
        editor.wait_for(b"quit")
        editor.quit(after=b"t\x15" + " ".join(topics).encode() + b"\r")
        boxes = json.loads(editor.file.read_text())["boxes"]
        assert [box["samples"] for box in boxes if box["name"] == "shop"] == [topics]


def check_suspend():
    with Editor("suspend.json", EXAMPLE, shell=["bash", "-mc", '"$0" "$1"; read; fg >/dev/null 2>&1']) as editor:
        editor.wait_for(b"quit")
        editor.press(b"jjjuspare", b"queue:")
        editor.press(b"\r\x1a", b"Stopped")
        assert '"spare"' in editor.file.read_text()
        editor.press(b"\n", b"quit")
        editor.quit()


def check_signal():
    """If the waiting keys used up the time to stop, there would be no rescue file."""
    with Editor("signal.json", LARGE) as editor:
        theirs = editor.add_unsaved_spare()
        editor.type(b"vq" * 1000)
        time.sleep(1)
        editor.process.terminate()
        editor.wait_for(editor.rescue.name.encode())
        assert editor.process.wait(60) == -signal.SIGTERM
        assert '"spare"' in editor.rescue.read_text() and editor.file.read_text() == theirs


cases = [(check_cursor_keys, [EXAMPLE, 2000]), (check_cursor_keys, [LARGE, 200])]
cases += [(check, []) for check in [check_unmarked_paste, check_suspend, check_signal]]
run_cases(cases, at_once=1)
