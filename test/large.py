#!/usr/bin/env python3
"""Exports diagrams that are far larger than any in a manual, with the built program."""
import os
import subprocess
import time
from pathlib import Path

from diagrams import arrow, box, diagram, fan


def export(name, contents, broken_rows=0):
    """Returns the words of each line of the document."""
    Path(f"{name}.json").write_text(contents)
    start = time.monotonic()
    done = subprocess.run([os.environ["PROGRAM"], f"{name}.json", "--export"], stderr=subprocess.PIPE, timeout=120)
    assert (done.returncode, done.stderr.count(b"\n")) == (3 if broken_rows else 0, broken_rows), done.stderr[:500]
    print(f"{name}: {time.monotonic() - start:.2f} s")
    with open(f"{name}.routing.txt", encoding="utf-8") as file:
        return [line.split() for line in file]


# A thousand routers in a chain, with two arrows for each hop, make 2^1000 ways to the queue.
boxes = [box("p", "publisher", 0, 0, samples=[f"t.{n}" for n in range(100)])]
boxes += [box(f"r{n}", "router", 1 + n % 20, n // 20) for n in range(1000)]
boxes += [box("q", "queue", 21, 49)]
names = [each["name"] for each in boxes]
arrows = [arrow("p", "r0", "(fallback)")]
arrows += [arrow(a, b, label) for a, b in zip(names[1:], names[2:]) for label in ["t.*", "*.*"]]
assert ["p", "t.99", "duplicated", str(2**1000), "q"] in export("chain", diagram(boxes, arrows))

# Forty routers that all feed each other have more than 39! loops.
boxes = [box("p", "publisher", 0, 0, samples=["a", "b", "a.b"])]
boxes += [box(f"r{n}", "router", 1 + n % 8, n // 8) for n in range(40)]
arrows = [arrow("p", "r0", "*")]
arrows += [arrow(f"r{a}", f"r{b}", "*") for a in range(40) for b in range(40)]
assert "3 samples: 0 delivered, 0 duplicated, 1 dropped, 2 in a loop".split() in export("mesh", diagram(boxes, arrows))

# One router fans a thousand samples out to a thousand queues.
assert ["q999", "t.999", "p", "1"] in export("fan", fan(queues=1000, samples=1000))

# Each of 100,000 samples has a promise, and half of those are broken.
promises = {f"t.{n}": {"q": 1 + n % 2} for n in range(100_000)}
boxes = [box("p", "publisher", 0, 0, samples=list(promises), promises=promises), box("q", "queue", 1, 0)]
lines = export("promised", diagram(boxes, [arrow("p", "q", "t.*")]), broken_rows=50_000)
assert lines[-1] == "100000 promises: 50000 kept, 50000 broken".split()
