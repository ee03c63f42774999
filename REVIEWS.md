# Reviews

## 2027-01-06, at 7a10f67
No bug found.

### What was tried
All of it was on the built program, in a terminal.
- About 7,700 random keys in 195 runs, with `+`, `_`, lead-ins, chakradars and cycles of 1 to 16 beats. The start, the gap or pause, the farmaishi badge and the grid's syllables always matched a separate brute-force model, and each run's composition reopened as it was saved.
- A million syllables in each line, with the cycle, subdivision, gap and tempo at or next to their limits. No key took half a second.
- Odd text in the dialogs, names in Devanagari or of 250 characters, a paste, the playhead against the clock, and resizing from 1 by 1 to 500 by 150 with dialogs open.
- Files that are cut short, doubled, out of range, deleted or replaced by a second window. A pipe in place of a file, linked files and folders, and the program piped into itself.
- Ctrl-C, SIGTERM and a closed window, on the main screen, in six dialogs and while reciting. Unsaved work was kept each time.

### For the owner to decide
Each was seen, and looks deliberate or is already in NOTES.md. Those that lose work come first. The keys are pressed from the opening example.

1. **Should a starter that was only doubled push my own phrase out of `z`?** Press Ctrl-U, `dgtn`, `p`, Enter, `+`, `p`, ↓, Enter and `z`. That brings back "ti - te - dha -", and "dha ge tin na" is gone, though the list of starters said "z brings yours back". With `4` in place of `+`, it comes back. NOTES.md says "never a starter in place of a phrase of my own", and doesn't say that a doubled starter counts as my own.
2. **Should quitting ask if my file has since been replaced or deleted?** Open one composition in two windows, and edit both. Save in the first, then in the second with `R`. `q` in the first quits without asking, though it has the only copy of its version. It does the same after the file is deleted.
3. **Should quitting ask about a phrase that only `z` has?** Ctrl-U, `dgtn`, Ctrl-U and `q` quits without asking, and the phrase is gone.
4. **Should work be saved as it's typed?** With unsaved work and a terminal that has stopped taking output, SIGTERM ended the program and saved nothing. So did `kill -9`. Work is also lost if the window is closed while the folder can't be written, as there's nowhere to print it.
5. **Should a line have a longest length?** `g`, `+` 14 times, `2` and `+` 11 times makes a phrase of 201 million pulses. With memory limited to 2 GB, one more `+` showed "A bug stopped the last change". Ctrl-C then panicked while saving, and the work was lost. A student is unlikely to get there.
6. **Should `z` keep a line's speed?** Ctrl-U, `dgtn`, Ctrl-U, `+` and `z` brings "dha ge tin na" back at twice the speed, without a word.
7. **Should `_` take the two lines as one rhythm?** With the lead-in "ge" and the phrase "dha - dha", it gives "ge" and "dha dha", so the ge goes from half a beat before the dha to a whole beat, without a word. With "ge" and "- dha - dha", whose syllables are a beat apart, it's refused. It also refuses "dha - - ge", as NOTES.md says, which does no harm.
8. **Must the grid always have four lines at 80 by 24?** The ticket says that it keeps them. After `F`, `+` three times and ↓, the sentence under the grid wraps and leaves three. Scrolling is still offered for the rest.
9. **Should a composition that's a symbolic link work?** One that leads out of the folder is listed, but can't be opened. One that stays inside opens, but can't be saved under its name. Both say "access is denied", and nothing is lost. A linked folder works.

## 2027-01-06, at 7e644e9
No bug found. This review looked where the one above didn't.

### What was tried
All of it was on the built program, in a terminal.
- Ctrl-Z with unsaved work, and then `fg`, `bg`, `kill %1`, leaving the shell or closing the window. Also Ctrl-Z under a wrapper script, with no job control, and while reciting. No work was lost, and the playhead went on from where it had stopped.
- About 4,200 random keys in 30 runs, with dialogs, saving and opening, sent one at a time and then all at once. The screens and the files were the same both ways. Also the mouse, the keypad, Alt and Ctrl keys, `NO_COLOR` and three other kinds of `TERM`.
- `kill -9` at 20 moments around the save of a million syllables. The file was always the old version or the new one, and the next save worked. Thirty windows that were closed at once each kept their work.
- Twelve ways to name the folder, such as an empty or relative `XDG_DATA_HOME`, a linked `~/.local`, `..` and a plain file. A folder of 20,000 compositions, and one with a file name that isn't UTF-8.
- Files with a byte order mark, CRLF, a repeated field, an unknown field deep inside, escape codes, 100,000 brackets or 65,535 sections.
- Saves that fail at a limit on file size or on a name of 300 characters, and calling off a save or an open partway through its questions.

### For the owner to decide
Each was seen, and looks deliberate or is unlikely to happen to a student. Those that lose work come first. The keys are pressed from the opening example.

1. **May `z` swap my own phrase for a starter?** Ctrl-U, `dgtn` and `z` puts "ti ra ki ta dha" in place of "dha ge tin na". `q` then quits without asking, and my phrase is gone. NOTES.md says that `z` never brings back "a starter in place of a phrase of my own". But a test expects the swap, and another `z` undoes it, so the rule seems to mean only that a starter never pushes out a phrase that's kept.
2. **Should Ctrl-C keep a phrase that only `z` has?** Ctrl-U, `dgtn`, `p`, Enter and Ctrl-C saves the starter "ti te dha" as "unsaved 1", and my phrase is gone. It's the gap in case 3 above, which NOTES.md names.
3. **Should discarding need more than `D`?** The ← key is sent as Esc, `[` and `D`. Press Ctrl-U, `dgtn`, `q` and ←, with the `D` arriving 0.1 s late, as it might over a poor link. The program takes it for "discard them", and quits with nothing saved. A ← that arrives whole does nothing there.
4. **Which signals should save my work?** NOTES.md says "a signal". SIGTERM, SIGHUP and SIGQUIT save it. SIGUSR1, SIGALRM and SIGXCPU end the program with nothing saved, and the first two don't put the terminal back.
5. **Should a file whose name ends in a space be listed?** Put "a .json" and "a.json" in the folder by hand, and both are listed as "a". Open the first, edit it, and press `s` and Enter. It says "Something else is already saved as a", and `R` replaces the second.
6. **Should the dialogs' lists work in a very short terminal?** At 80 by 11 or shorter, `p` and ↓ nine times moves the selection out of sight, PgDn doesn't show it, and Enter takes a starter that I can't see. The list of compositions does the same. At 12 rows or fewer, with ten files listed, the reason that a damaged one can't be opened is out of sight too. README.md says that sizes under 40 by 14 are only tested not to crash.
7. **Should "(edited)" show after a long name?** At 80 by 24, save as "Teental chakradar from Monday lesson" and press `g`. The title is cut to "Teental chakradar from Monday l…", with no sign of the unsaved change.
