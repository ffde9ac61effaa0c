# Reviews

## 2027-01-08, of c4fe6b7
Three bugs, all about files that change while the editor is open. I found none in routing, copies or
promises.

### What I tried
All of it was with the built program, on a pseudo-terminal or from the command line.

- The ticket's six cases, which pass.
- 1,500 random diagrams against a model of my own, for deliveries, drops, copies, whether a sample
  loops, and status 3.
- 150 reloads after random keys. Each left the file alone, and `e` then matched a fresh export.
- `R` on a file that's empty, cut short, doubled, or has CR LF, a byte order mark, a repeated key or
  the largest coordinates. Pipes, links that are pointed elsewhere, and real git checkouts and merges.
- Two editors, signals, getting a rescue file back, odd file names and topics, and screens down to 1
  by 1.
- 1,201 boxes with 10,000 samples. `R` takes 0.8 s, and the session's memory peaks at 1.4 GB.

### Bugs, worst first
In each, d.json starts as a copy of examples/shop.json.

**1. Once the diagram's file has been moved or deleted, `e` replaces a newer export with the old
diagram.**

- Input: open d.json. Outside, move it to docs/d.json, relabel `order.*.paid` as `order.*.payed`
  there, and run `tmp/main docs/d.json --export`. A `git merge` of those changes does the same. Press
  `R`, which rightly says "Not reloaded: no such file or folder". Press `e`.
- Right answer: "Not exported", with d.routing.txt left alone. NOTES.md says that "`e` exports nothing
  if another program has changed the diagram's file since it was opened, saved or reloaded", and
  README.md that saving and `e` are refused after a pull.
- What it did: said "Exported to ./d.routing.txt", and put the old label and deliveries back.
  `tmp/main docs/d.json --check` went from 0 to 1. In the ticket's case 5 too, `e` is refused while
  the file has `<<<<<<< HEAD`, and exports once it's deleted.
- Saving isn't refused either. `j j j u spare ⏎` then made a new d.json from the old diagram, with no
  warning, and `q` exited with 0. The real diagram, docs/d.json, has no spare.
- That can lose an edit. Open d.json, relabel it outside, and add spare, which is "Not saved".
  Outside, move d.json away for 0.4 s, and then put the relabeled text there again. `R` should rescue
  spare (rule 7). It said only "Reloaded", and spare was in no file.

**2. An editor whose saves are being refused can overwrite another editor's saved change.**

- Input: open d.json in two editors, A and B. Wait a second after each edit.
  1. In B, delete billing (`l l x`), and then europe (`j x`). Both are saved.
  2. In A, delete billing too (`l l x`), and undo that (`z`). A says "Not saved: another program has
     changed the file".
  3. In B, undo once (`z`). That's saved, so the file has europe and no billing.
- Right answer: A still says "Not saved", and the file stays as B wrote it. By rule 7, a file that
  someone else has changed isn't overwritten, and A has never read or written this version. That's
  what happens if A deletes orders in step 2 instead.
- What it did: with no key pressed, A's warning went away, and it put billing back in the file. B
  still showed no billing, and no warning. Both quit with 0, and there was no rescue file, so B's
  deletion was lost. It needs no race, only the same edit on both sides.

**3. If switching branches remakes the working folder, `R`, `e`, saving and the rescue all fail.**

- Input: in a git repository, docs/ holds only d.json. The branch `none` has no docs/, and the branch
  `new` has the relabeled diagram. Start the editor in docs/, on `d.json`. From the repository's top,
  run `git checkout none` and `git checkout new`. Press `R`.
- Right answer: "Reloaded". The file is back where it was opened, and switching branches is what the
  ticket wants `R` for. An editor that's started above the folder does reload once it's remade.
- What it did: said "Not reloaded: no such file or folder", and `e` and saving failed the same way.
  After an edit, `q` wrote no rescue file, printed the JSON and exited with 2. This is the least of
  the three, since it warns, and a shell that's left in that folder is stranded too.

### For the owner to decide
I tried each of these. Most are named in README.md or NOTES.md, or look deliberate.

1. **`R` can discard the last copy of saved work.** Add a queue and let it be saved. Have a text
   editor or a checkout overwrite the file, and press `R`, as `e`'s refusal suggests. The queue was
   still on the screen, but now it's in no file, and there's nothing to undo. Should `R` rescue a
   diagram that was edited in this session?
2. **`e` on a mistyped path empties the export.** With the diagram in docs/d.json and its export in
   d.routing.txt, open `d.json` and press `e`. The sheet is empty, and the export now has "0 samples".
   Should `e` refuse until there's a diagram?
3. **`R`'s rescue is easy to miss.** The next key clears its message. After `R R`, the screen says
   "Already up to date", and `q` exits with 0 and names no rescue file. An `R` within a quarter of a
   second of an edit also moves that edit to a rescue file, though nobody else has touched the
   diagram. Should the editor name its rescue files on the way out?
4. **An export that blocks can lose the last edit.** With `--out` naming a pipe that nobody reads,
   `x e` freezes the editor. After SIGTERM, the deletion is neither saved nor rescued.
