# Notes

## Open questions
None.

## Rules that must always hold
1. A wildcard stands for exactly one word of a topic, and every other word has to be the same.
2. A fallback arrow is followed when no ordinary arrow from its box matches, and at no other time.
3. Every sample is accounted for as delivered, dropped at a named box or caught in a loop that's
   shown. Nothing is reported that the arrows don't lead to.
4. A queue is said to get a sample as many times as there are ways for it to get there.
5. The exported picture and tables say just what the diagram says: every arrow can be followed from
   its box to its target, with its whole label.
6. An edit never leaves an arrow dangling, or pointing at a different box.
7. No diagram is lost, whether it's mine or another program's.
   - If the editor gets the chance to finish, and either file can be written, my latest diagram is
     in its own file or in a rescue file. A stalled terminal or waiting keys never take that chance
     away, and `R` never replaces an unsaved diagram until that's in a rescue file.
   - The editor never replaces a version of the file that it hasn't read or written, or a file that
     can't be read. It never brings back a file that another program removed.
   - A rescue never replaces an existing file, and an export never replaces a diagram.
8. A promise is called kept just when its sample reaches exactly its queues, with its copies, and
   meets no loop. `--check` never exits with 0 while one is broken.
9. A promise changes only when I change it, rename one of its queues, remove its sample, undo or redo
   those, or reload the file. Renaming a router or a publisher doesn't, even if it has that name.
10. Promises never change where a sample goes. A diagram without any is saved and exported with no
    mention of them.
11. The editor never reloads by itself, and `R` never changes the diagram's file or the export. After
    "Reloaded" or "Already up to date", the screen and `e` give the same picture, outcomes and
    verdicts as a fresh start on that file would.

## Other rules
These are the ones that neither SPEC.md nor README.md gives.

### Names and topics
- Topics and names are compared byte for byte, as a broker does. So case matters, and the two
  spellings of `é` differ.
- A word of a label or a topic can have any visible character but `.`, `*`, `#`, a comma or a space.
  A box's name can have any, with spaces between them, and can even be `(no queue)` or `(a loop)`.
- Joiners and variation selectors don't count as visible. Nor does a character that the picture would
  lose: a joining Korean vowel or final consonant outside a syllable, or the 17th character in one
  cell, such as a letter's 16th accent. They're refused when typed and in a file.
- A topic that one publisher lists twice is one sample, at its first position, whether it's typed or
  in the file. The file keeps the repeat until an edit is saved. The same topic from two publishers
  is two samples.

### Routing
- A publisher routes as a routing point does: its arrows have labels, and it can drop a sample.
- The label `(fallback)` means a fallback arrow, when it's typed and in the file. A box can have
  several, and then all or none of them are followed.
- A sample can have several outcomes at once, and the summary counts it under each. One that's
  duplicated counts as delivered too.
- Where loops overlap, each way round has the last arrow of one that's listed. Removing those last
  arrows may still leave a loop, since a fallback arrow can then be followed.

### The screen and the export
- Loops that share a row have it at the first one's position, in the list, the tables and the export.
- In a loop's row, and in the screen's list of samples, a name is put in quotes if it has a `→` or
  two spaces in a row, starts with `"` or ends with ` copies)`. Its own quotes are doubled.
- In the screen's list, a long "publisher: topic" is shortened with "…" just until the outcomes fit,
  or have half of the row. The tables and the export always give topics whole.
- The export closes up the sheet's empty columns and rows.
- `--check` ignores the difference between LF and CR LF.
- A sample stays lit through an edit, unless that removes it or its publisher.
- Undo goes back to the last time that `R` said "Reloaded", or else to the start of the session.

### Promises
- The page of promises opens at the lit sample, or else the first. `n` looks on from the lit sample.
- `C` counts as skipped only the samples that have no promise and can't be given one. If `c` can't
  promise a sample, any promise that it has stays.
- Promises are saved in the order of their samples, and their queues in code point order. A box that
  isn't a publisher can't have `"promises"`, even an empty one.
- With status 3, standard error has only the broken rows, even if the export is out of step too. A
  loop's line ends `(a loop) promised 0, gets endless`.
- Counts of promises are plain digits, as in "1000 promises", though the summary of samples has
  "1,000 samples".

### Saving and reloading
- A change is saved within a quarter of a second, on the way out, and before Ctrl-Z suspends the
  program. `e` saves first only if a new diagram has no file yet. Just looking writes nothing.
- A save that fails is tried again. If it still fails on the way out, the diagram is rescued, even if
  the unsaved edits have all been undone.
- The editor's own version of the file is just the one that it last read or saved, and not an earlier
  one. If a save finds the screen's diagram there already, byte for byte, that counts as saved.
- If a save or `e` finds that another program has created a new diagram's file, the editor won't
  create it either, should it disappear again.
- `e` exports a diagram that came from a pipe, though there's no file to compare it with.
- `R` doesn't save first, so it rescues a change that's still waiting for its save, but only if it
  goes on to say "Reloaded". Its rescue file never takes the export's name, and isn't named again on
  the way out.
- For `R`, the order of boxes, arrows and samples is part of a diagram. That of promises isn't.
- `R`'s messages wrap to as many as four rows, and a picture that I've scrolled by hand stays put.
