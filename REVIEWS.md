# Reviews
Nothing below is open. Of the first review, bugs 1 and 2 and question 2 are fixed. Of the second, both
bugs and question 1 are fixed. The owner has settled that all the rest stays as it is, and NOTES.md
lists it.

## 2027-01-08, of c4fe6b7
Three bugs, all about files that change while the editor is open. I found none in routing, copies or
promises.

### What I tried
All of it was with the built program, on a pseudo-terminal or from the command line.

- The ticket's six cases, which pass.
- 1,500 random diagrams against a model of my own, for deliveries, drops, copies, whether a sample
  loops, and status 3.
- 150 reloads after random keys. Each left the file alone, and `e` then matched a fresh export.
- `R` on a file that's empty, cut short, doubled, or has CR LF, a byte order mark, a repeated key or
  the largest coordinates. Pipes, links that are pointed elsewhere, and real git checkouts and merges.
- Two editors, signals, getting a rescue file back, odd file names and topics, and screens down to 1
  by 1.
- 1,201 boxes with 10,000 samples. `R` takes 0.8 s, and the session's memory peaks at 1.4 GB.

### Bugs, worst first
In each, d.json starts as a copy of examples/shop.json.

**1. Once the diagram's file has been moved or deleted, `e` replaces a newer export with the old
diagram.**

- Input: open d.json. Outside, move it to docs/d.json, relabel `order.*.paid` as `order.*.payed`
  there, and run `tmp/main docs/d.json --export`. A `git merge` of those changes does the same. Press
  `R`, which rightly says "Not reloaded: no such file or folder". Press `e`.
- Right answer: "Not exported", with d.routing.txt left alone. NOTES.md says that "`e` exports nothing
  if another program has changed the diagram's file since it was opened, saved or reloaded", and
  README.md that saving and `e` are refused after a pull.
- What it did: said "Exported to ./d.routing.txt", and put the old label and deliveries back.
  `tmp/main docs/d.json --check` went from 0 to 1. In the ticket's case 5 too, `e` is refused while
  the file has `<<<<<<< HEAD`, and exports once it's deleted.
- Saving isn't refused either. `j j j u spare ⏎` then made a new d.json from the old diagram, with no
  warning, and `q` exited with 0. The real diagram, docs/d.json, has no spare.
- That can lose an edit. Open d.json, relabel it outside, and add spare, which is "Not saved".
  Outside, move d.json away for 0.4 s, and then put the relabeled text there again. `R` should rescue
  spare (rule 7). It said only "Reloaded", and spare was in no file.

**2. An editor whose saves are being refused can overwrite another editor's saved change.**

- Input: open d.json in two editors, A and B. Wait a second after each edit.
  1. In B, delete billing (`l l x`), and then europe (`j x`). Both are saved.
  2. In A, delete billing too (`l l x`), and undo that (`z`). A says "Not saved: another program has
     changed the file".
  3. In B, undo once (`z`). That's saved, so the file has europe and no billing.
- Right answer: A still says "Not saved", and the file stays as B wrote it. By rule 7, a file that
  someone else has changed isn't overwritten, and A has never read or written this version. That's
  what happens if A deletes orders in step 2 instead.
- What it did: with no key pressed, A's warning went away, and it put billing back in the file. B
  still showed no billing, and no warning. Both quit with 0, and there was no rescue file, so B's
  deletion was lost. It needs no race, only the same edit on both sides.

**3. If switching branches remakes the working folder, `R`, `e`, saving and the rescue all fail.**

- Input: in a git repository, docs/ holds only d.json. The branch `none` has no docs/, and the branch
  `new` has the relabeled diagram. Start the editor in docs/, on `d.json`. From the repository's top,
  run `git checkout none` and `git checkout new`. Press `R`.
- Right answer: "Reloaded". The file is back where it was opened, and switching branches is what the
  ticket wants `R` for. An editor that's started above the folder does reload once it's remade.
- What it did: said "Not reloaded: no such file or folder", and `e` and saving failed the same way.
  After an edit, `q` wrote no rescue file, printed the JSON and exited with 2. This is the least of
  the three, since it warns, and a shell that's left in that folder is stranded too.

### For the owner to decide
I tried each of these. Most are named in README.md or NOTES.md, or look deliberate.

1. **`R` can discard the last copy of saved work.** Add a queue and let it be saved. Have a text
   editor or a checkout overwrite the file, and press `R`, as `e`'s refusal suggests. The queue was
   still on the screen, but now it's in no file, and there's nothing to undo. Should `R` rescue a
   diagram that was edited in this session?
2. **`e` on a mistyped path empties the export.** With the diagram in docs/d.json and its export in
   d.routing.txt, open `d.json` and press `e`. The sheet is empty, and the export now has "0 samples".
   Should `e` refuse until there's a diagram?
3. **`R`'s rescue is easy to miss.** The next key clears its message. After `R R`, the screen says
   "Already up to date", and `q` exits with 0 and names no rescue file. An `R` within a quarter of a
   second of an edit also moves that edit to a rescue file, though nobody else has touched the
   diagram. Should the editor name its rescue files on the way out?
4. **An export that blocks can lose the last edit.** With `--out` naming a pipe that nobody reads,
   `x e` freezes the editor. After SIGTERM, the deletion is neither saved nor rescued.

## 2027-01-08, of 3941787
Two bugs, in both of which a signal ends the editor with no rescue. I found none in the picture,
reading files, typed text or the page of promises. The code is the same as in the review above, and
I didn't try its bugs again.

### What I tried
I looked where that review didn't, with the built program.

- 12,000 random pictures, with up to 20 boxes and 100 arrows, read back by a reader of my own. Every
  arrow had its label and its target, and no two ran together.
- 103,000 names and labels in many scripts. Each was either refused or drawn whole.
- 150 sessions of 480 random keys, with resizes. None panicked, and undoing everything gave back the
  first diagram.
- Pastes on the sheet and in a line of text, with line breaks, hidden characters or 100,000 topics.
- Ctrl-Z with an unsaved change, and then `fg`, `bg`, `kill %1`, `exit` or closing the terminal. Each
  led to a rescue.
- Signals while the terminal is stalled, and while the editor is busy.
- Promises with odd JSON, hidden and odd file names, editing a pipe, exporting into the diagram or
  into `--check`, and a standard error that's closed or full.
- Many arrows. With 630 boxes, 2,130 arrows and 2,000 samples, an edit takes 0.5 s. With 1,230, 5,230
  and 4,000, it takes 6 s, and the export has 426 MB.

### Bugs, worst first
**1. If the terminal has stopped taking output, a signal loses the unsaved diagram.** That's how a
terminal behaves when its ssh link hangs, and a shutdown or a `kill` then sends the signal.

- Input: open d.json, a copy of examples/shop.json, on an 80 by 24 pseudo-terminal. Outside, relabel
  `order.*.paid` as `order.*.payed`. Type `j j j u spare ⏎`, and wait for "Not saved". Stop reading
  the terminal's output, but keep it open. Type `v q` ten times, which fills its buffer. Send SIGTERM
  or SIGHUP.
- Right answer: spare is in d.rescue.json. README.md promises a rescue when the editor ends by a
  signal. Its exceptions are `kill -9`, a crash, a power cut and a slow or full disk, and this is none
  of them. The rescue takes under 0.1 s if the terminal is closed instead, or is read again before
  the signal.
- What it did: ended by the signal 12 s later, with no rescue file and no JSON printed. spare was in
  no file. It's lost too if the terminal comes back 7 s after the signal. Standard error, if it goes
  to a file, has "stopped: the grace period after a signal ran out", and nothing about the diagram.

**2. Closing the terminal while the editor is working through keys loses the unsaved diagram.**

- Input: d.json has a publisher p at column 0 with the samples `t.0` to `t.9999`, a router r at
  column 1, and the queues q0 to q999 down column 2. There's an arrow `*.*` from p to r, and `t.N`
  from r to each qN. An edit takes about 0.6 s. Open it, and add a space to the file outside. Type
  `j u spare ⏎`, and wait for "Not saved". Type `l u x ⏎`, and wait a second. Send `z y` ten times in
  one write, as a lagging link would. Half a second later, close the terminal or send SIGTERM.
- Right answer: spare is in d.rescue.json, as in bug 1. It was entered seconds before those keys, and
  the disk is neither slow nor full.
- What it did: ended by the signal after 5 s, with no rescue file, and spare was in no file. This is
  the lesser bug, since it needs a large diagram and a burst of keys. With ten keys a second, the
  same diagram was rescued.

### For the owner to decide
I tried each of these.

1. **`--out` replaces another diagram without a word.** `tmp/main d.json --export --out e.json` turns
   the diagram e.json into a text export, and exits with 0. NOTES.md allows it, but it's one wrong Tab
   in a shell. Should an export refuse to replace a file that's a diagram?
2. **Diagrams with one name share an export.** Exporting a/d.json and then b/d.json from the top
   folder writes ./d.routing.txt twice, and both exit with 0. Only a later `--check` of the first
   shows it. Should the export go beside its diagram?
3. **A queue can be named `(no queue)` or `(a loop)`.** Its rows in the table of promises then have
   the same name as the program's own. The verdicts are right. Should those names be refused or quoted?
4. **A long paste is slow if the terminal doesn't mark it as a paste.** At `t`, 1,000 topics take 5 s
   and 3,000 take 45 s. A marked paste of 100,000 takes half a second.
