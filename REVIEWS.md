# Reviews

## 2027-01-06, at 7a10f67
No bug found.

### What was tried
All of it was on the built program, in a terminal.
- About 7,700 random keys in 195 runs, with `+`, `_`, lead-ins, chakradars and cycles of 1 to 16 beats. The start, the gap or pause, the farmaishi badge and the grid's syllables always matched a separate brute-force model, and each run's composition reopened as it was saved.
- A million syllables in each line, with the cycle, subdivision, gap and tempo at or next to their limits. No key took half a second.
- Odd text in the dialogs, names in Devanagari or of 250 characters, a paste, the playhead against the clock, and resizing from 1 by 1 to 500 by 150 with dialogs open.
- Files that are cut short, doubled, out of range, deleted or replaced by a second window. A pipe in place of a file, linked files and folders, and the program piped into itself.
- Ctrl-C, SIGTERM and a closed window, on the main screen, in six dialogs and while reciting. Unsaved work was kept each time.

### For the owner to decide
Each was seen, and looks deliberate or is already in NOTES.md. Those that lose work come first. The keys are pressed from the opening example.

1. **Should a starter that was only doubled push my own phrase out of `z`?** Press Ctrl-U, `dgtn`, `p`, Enter, `+`, `p`, ↓, Enter and `z`. That brings back "ti - te - dha -", and "dha ge tin na" is gone, though the list of starters said "z brings yours back". With `4` in place of `+`, it comes back. NOTES.md says "never a starter in place of a phrase of my own", and doesn't say that a doubled starter counts as my own.
2. **Should quitting ask if my file has since been replaced or deleted?** Open one composition in two windows, and edit both. Save in the first, then in the second with `R`. `q` in the first quits without asking, though it has the only copy of its version. It does the same after the file is deleted.
3. **Should quitting ask about a phrase that only `z` has?** Ctrl-U, `dgtn`, Ctrl-U and `q` quits without asking, and the phrase is gone.
4. **Should work be saved as it's typed?** With unsaved work and a terminal that has stopped taking output, SIGTERM ended the program and saved nothing. So did `kill -9`. Work is also lost if the window is closed while the folder can't be written, as there's nowhere to print it.
5. **Should a line have a longest length?** `g`, `+` 14 times, `2` and `+` 11 times makes a phrase of 201 million pulses. With memory limited to 2 GB, one more `+` showed "A bug stopped the last change". Ctrl-C then panicked while saving, and the work was lost. A student is unlikely to get there.
6. **Should `z` keep a line's speed?** Ctrl-U, `dgtn`, Ctrl-U, `+` and `z` brings "dha ge tin na" back at twice the speed, without a word.
7. **Should `_` take the two lines as one rhythm?** With the lead-in "ge" and the phrase "dha - dha", it gives "ge" and "dha dha", so the ge goes from half a beat before the dha to a whole beat, without a word. With "ge" and "- dha - dha", whose syllables are a beat apart, it's refused. It also refuses "dha - - ge", as NOTES.md says, which does no harm.
8. **Must the grid always have four lines at 80 by 24?** The ticket says that it keeps them. After `F`, `+` three times and ↓, the sentence under the grid wraps and leaves three. Scrolling is still offered for the rest.
9. **Should a composition that's a symbolic link work?** One that leads out of the folder is listed, but can't be opened. One that stays inside opens, but can't be saved under its name. Both say "access is denied", and nothing is lost. A linked folder works.
