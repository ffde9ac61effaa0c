# Notes

## Open questions
- **Does a message arrive twice when two arrows from one box lead it to the same queue?** Here it
  does: every arrow that matches carries its own copy. Some brokers merge such copies.
- **Does the broker stop a message that comes round again?** Here it doesn't. The sample is reported
  as caught in the loop, and a queue that the loop feeds gets "endless" copies.
- **Is there a wildcard for several words, like AMQP's `#`?** The spec has only the one-word kind, so
  `#` is refused, and isn't taken for a plain word.
- **Should text that only looks the same count as the same?** Here it doesn't, so `é` typed as one
  character doesn't match `e` with a combining accent, and two boxes can be named one of each.
  The export then shows `café` dropped beside an arrow labeled `café`. Both could be normalized.
- **Should every box that a sample goes round be shown as in a loop?** Here only the listed loops
  are. With a → b → a and a → c → b, only the first is listed, and c isn't marked "loop". There can
  be too many ways round to list, but each group of boxes that feed each other could be.
- **Is a loop that two parallel arrows close one loop or two?** Here it's two, and since a row names
  only boxes, the two rows are the same. They could be merged, or give the arrow's label.
- **May a publisher list one topic twice?** Here that's two samples. Its queue has two rows of one
  copy each, and isn't said to get a duplicate. The repeat could be refused.
- **Where should a diagram go that can't be saved when the terminal is closed?** Here it's printed to
  the closed terminal, so the changes since the last save are lost. The title bar warns of a save
  that has failed. A rescue file would keep them, but the program would need leave to write one.
- **Should a name or a word be allowed a joiner or a variation selector?** Here those count as
  invisible, so Persian with a zero-width non-joiner is refused, and so are some emoji, such as ⚠️.

## Rules that must always hold
1. A wildcard stands for exactly one word of a topic, and every other word has to be the same.
2. A fallback arrow is followed when no ordinary arrow from its box matches, and at no other time.
3. Every sample is accounted for as delivered, dropped at a named box or caught in a loop that's
   shown. Nothing is reported that the arrows don't lead to.
4. A queue is said to get a sample as many times as there are ways for it to get there.
5. The exported picture and tables say just what the diagram says: every arrow can be followed from
   its box to its target, with its whole label.
6. An edit never leaves an arrow dangling, or pointing at a different box.
7. My diagram isn't lost, and a file that can't be read, or that someone else has changed, isn't
   overwritten.

## Other rules
- Topics and names are compared exactly, so case matters.
- A word can have any visible character but `.`, `*`, `#`, a comma or a space. A box's name can have
  any, with spaces between them.
- A character that the picture would lose doesn't count as visible: a joining Korean vowel or final
  consonant outside a syllable, or the 17th character in one cell, such as a letter's 16th accent. A
  file that has one is refused too.
- A publisher routes as a routing point does: its arrows have labels, and it can drop a sample.
- A box can have several fallback arrows, and then all or none of them are followed.
- The label `(fallback)` means a fallback arrow, when it's typed and in the file.
- A sample can have several outcomes at once, and the summary counts it under each. One that's
  duplicated counts as delivered too.
- Where loops overlap, not every way round is listed, but each has the last arrow of one that is.
  Removing those arrows may still leave a loop, since a fallback arrow can then be followed.
- In a loop's row, and in the screen's list of samples, a name is put in quotes if it has a `→` or
  two spaces in a row, starts with `"` or ends with ` copies)`. Its own quotes are doubled.
- The export closes up the sheet's empty columns and rows, and replaces the file that it's given,
  unless that's the diagram.
- `e` exports nothing if another program has changed the diagram's file since it was opened or saved.
- `--check` ignores the difference between LF and CR LF.
- A change is saved within a quarter of a second, on the way out, and before Ctrl-Z suspends the
  program. Just looking writes nothing.
- If a save fails, the title bar says why, and it's tried again. If it still fails on the way out,
  the diagram's JSON is printed. That's also what happens if another program has changed the file.
- A sample stays lit through an edit, unless that removes it or its publisher.
- Undo goes back as far as the start of the session.
