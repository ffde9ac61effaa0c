# Notes

## Open questions
None.

## Rules that must always hold
1. A wildcard stands for exactly one word of a topic, and every other word has to be the same.
2. A fallback arrow is followed when no ordinary arrow from its box matches, and at no other time.
3. Every sample is accounted for as delivered, dropped at a named box or caught in a loop that's
   shown. Nothing is reported that the arrows don't lead to.
4. A queue is said to get a sample as many times as there are ways for it to get there.
5. The exported picture and tables say just what the diagram says: every arrow can be followed from
   its box to its target, with its whole label.
6. An edit never leaves an arrow dangling, or pointing at a different box.
7. My diagram isn't lost, so `R` never replaces an unsaved one until that's in a rescue file. The
   editor never replaces a version of the file that it hasn't read or written, or brings back a file
   that another program removed. A file that can't be read isn't overwritten.
8. If the editor gets the chance to finish, and either file can be written, my latest diagram is in
   its own file or in a rescue file. A stalled terminal or waiting keys never take that chance
   away.
9. A rescue never replaces an existing file.
10. A promise is called kept just when its sample reaches exactly its queues, with its copies, and
    meets no loop. `--check` never exits with 0 while one is broken.
11. A promise changes only when I change it, rename one of its queues, remove its sample, undo or
    redo those, or reload the file.
12. Promises never change where a sample goes. A diagram without any is saved and exported with no
    mention of them.
13. After "Reloaded" or "Already up to date", the screen and `e` give the same picture, outcomes and
    verdicts as a fresh start on that file would.
14. `R` never changes the diagram's file or the export, and the editor never reloads by itself.
15. An export never replaces a diagram.

## Other rules
- Topics and names are compared exactly, so case matters.
- A word can have any visible character but `.`, `*`, `#`, a comma or a space. A box's name can have
  any, with spaces between them.
- A character that the picture would lose doesn't count as visible: a joining Korean vowel or final
  consonant outside a syllable, or the 17th character in one cell, such as a letter's 16th accent. A
  file that has one is refused too.
- A publisher routes as a routing point does: its arrows have labels, and it can drop a sample.
- A box can have several fallback arrows, and then all or none of them are followed.
- The label `(fallback)` means a fallback arrow, when it's typed and in the file.
- A sample can have several outcomes at once, and the summary counts it under each. One that's
  duplicated counts as delivered too.
- In a loop's row, and in the screen's list of samples, a name is put in quotes if it has a `→` or
  two spaces in a row, starts with `"` or ends with ` copies)`. Its own quotes are doubled.
- In the screen's list, a long "publisher: topic" is shortened with "…" just until the outcomes fit,
  or have half of the row. The tables and the export always give topics whole.
- The export closes up the sheet's empty columns and rows.
- `e` exports nothing unless the diagram's file is there, just as it was last opened, saved or
  reloaded, or the diagram came from a pipe. It saves first only if a new diagram has no file yet.
- If a save or `e` finds that another program has created a new diagram's file, the editor won't
  create it either, should it disappear again.
- The editor's own version of the file is just the one that it last read or saved. If a save finds
  the screen's diagram there already, byte for byte, that counts as saved.
- `R` doesn't save first, so a change that's still waiting for its save counts as unsaved. It makes
  no rescue file when it says "Already up to date", or when it can't read a diagram.
- `R`'s rescue file never takes the export's name, where it would be in `e`'s way.
- For `R`, the order of boxes, arrows and samples is part of a diagram. That of promises isn't.
- `R`'s messages wrap to as many as four rows.
- `R` leaves a picture that I've scrolled by hand where it is.
- `--check` ignores the difference between LF and CR LF.
- A change is saved within a quarter of a second, on the way out, and before Ctrl-Z suspends the
  program. Just looking writes nothing.
- If a save fails, the title bar says why, and it's tried again. If it still fails on the way out,
  the diagram is rescued, even if the unsaved edits have all been undone.
- A sample stays lit through an edit, unless that removes it or its publisher.
- Undo goes back as far as the start of the session.
- The limit of 999 copies is for each queue. Copies that are dropped don't count.
- `C` counts as skipped only the samples that have no promise and can't be given one. If `c` can't
  promise a sample, any promise that it has stays.
- Renaming a router or a publisher changes no promise, even one that has its name.
- Promises are saved in the order of their samples, and their queues in code point order. A box that
  isn't a publisher can't have `"promises"`, even an empty one.
- With status 3, standard error has only the broken rows, even if the export is out of step too. A
  loop's line ends `(a loop) promised 0, gets endless`.
- Counts of promises are plain digits, as in "1000 promises", though the summary of samples has
  "1,000 samples".
- The page of promises opens at the lit sample, or else the first. `n` looks on from the lit sample.

The owner has settled these:
- A topic that one publisher lists twice is one sample, at its first position, whether it's typed or
  in the file. The file keeps the repeat until an edit is saved. The same topic from two publishers
  is two samples.
- A sample's loop rows that would read the same are one row, at the first one's position, in the
  list, the tables and the export.
- Each matching arrow carries its own copy, even to the same queue.
- A loop gives endless copies, to every box that it feeds.
- Where loops overlap, not every way round is listed, but each has the last arrow of one that is.
  Only the boxes of listed loops are marked. Removing those last arrows may still leave a loop, since
  a fallback arrow can then be followed.
- `#` is refused, in a label and in a topic.
- The two spellings of `é` differ, because a broker compares bytes.
- Joiners and variation selectors are refused, in a name and in a word.
- An export through a link into another folder is refused.
- A working folder that's been removed and made again needs a fresh start.
- `R` doesn't rescue work that was saved and then overwritten by another program.
- Only `R`'s own message names its rescue file. It isn't named again on the way out.
- An export to a pipe that nobody reads can lose the last edit.
- Diagrams with one name, in different folders, share a default export.
- A queue can be named `(no queue)` or `(a loop)`.
- A long paste is slow if the terminal doesn't mark it as a paste.
