"""Makes diagrams' files for the scripts."""
import json


def box(name, kind, column, row, **more):
    return dict(name=name, kind=kind, column=column, row=row, **more)


def arrow(source, target, label):
    return {"from": source, "to": target, "label": label}


def diagram(boxes, arrows):
    return json.dumps({"boxes": boxes, "arrows": arrows})


def fan(queues, samples):
    """Returns a diagram in which one router sends each of the first samples to a queue of its own."""
    boxes = [box("p", "publisher", 0, 0, samples=[f"t.{n}" for n in range(samples)]), box("r", "router", 1, 0)]
    boxes += [box(f"q{n}", "queue", 2, n) for n in range(queues)]
    arrows = [arrow("p", "r", "*.*")] + [arrow("r", f"q{n}", f"t.{n}") for n in range(queues)]
    return diagram(boxes, arrows)
