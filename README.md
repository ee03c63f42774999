# Land the Tihai

This program helps a tabla student compose a tihai in the terminal. A tihai is a phrase played three times, with two equal gaps, so that its last stroke lands on *sam*, the first beat of the cycle. You type a phrase, and the program finds the starts and gaps that bring it home. It draws each repetition in its own color, and sweeps a silent playhead along for you to recite to.

Build it and start it like this. The screen is best at 80 by 24 or larger.

    stet build
    tmp/main

## A first tihai
The program opens on an example in teental, a cycle of sixteen beats. Each beat divides into *pulses*, and each syllable or rest lasts one pulse.

**Compose it.** Press Ctrl-U to clear the phrase, `1` for one pulse to a beat, and `i` `e` `d` for *ti te dha*. Press ↑ twice to shorten the gap to one pulse. The tihai now starts on beat 7, and its last dha is under the `X` that marks sam:

    ╥1 X─┬2───┬3───┬4───╥5 2─┬6───┬7───┬8───╥9 0─┬10──┬11──┬12──╥13 3┬14──┬15──┬16──
    ║ ·  │ ·  │ ·  │ ·  ║ ·  │ ·  │ Ti │ te ║dha │ ~  │ Ti │ te ║dha │ ~  │ Ti │ te
    ╥1 X─┬2───┬3───┬4───╥5 2─┬6───┬7───┬8───╥9 0─┬10──┬11──┬12──╥13 3┬14──┬15──┬16──
    ║DHA │ ·  │ ·  │ ·  ║ ·  │ ·  │ ·  │ ·  ║ ·  │ ·  │ ·  │ ·  ║ ·  │ ·  │ ·  │ ·

You can choose the start instead. Press → to try beat 8. No gap can land from there, so you're shown beats 7 and 9. Press Enter to take beat 9, which needs no gaps. Whichever you chose last, the start or the gap, stays as you edit, and the other is worked out again.

**Recite it.** Press Space. The playhead counts in for four beats, moves through the tihai, and stops a beat after sam. Press `<` or `>` to go slower or faster.

**Save it.** Press `s`, type `first` and press Enter. The screen says "Saved as first." Press `q` to quit. The next time you start the program, press `o` and Enter to open it again.

Compositions are kept in `~/.local/share/tihai`, or under `$XDG_DATA_HOME` if that's set. To keep them elsewhere, name a folder, as in `tmp/main lessons`. A save asks before it replaces anything but the version that this window last opened or saved.

## Keys
The screen shows the key for each syllable, and `?` lists all the rest.

| Keys | What they do |
|-|-|
| `d` `t` `n` … `-` | Type dha, tin, na … or a rest |
| `[` `]` Home End, Backspace Delete | Move in the line, and erase |
| `L` | Move between the phrase and the lead-in |
| Ctrl-U, `p`, `z` | Clear the line, take a starter phrase, or bring back what was last cleared or replaced |
| ← → | Choose the start, by a pulse, or by a beat with Shift |
| ↑ ↓ | Browse the gaps, or a chakradar's pauses, each with the start that suits it |
| Tab, Shift-Tab | Take a longer or a shorter gap or pause from the same start |
| Enter | Take the nearest start that works |
| `C` | Switch the chakradar on or off |
| `,` `.` | Shorten or lengthen a chakradar's gap |
| `F` | Ask for a farmaishi |
| `c` | Type a cycle and press Enter: `t` for teental, `10`, or `2+3+(2)+3` with khali in parentheses |
| `1` to `9`, `/` | Set the pulses in a beat, or type a larger number |
| `+` `_` | Double or halve the pulses in a beat, at the same speed |
| Space, `<` `>` | Recite or stop, and go slower or faster |
| PgUp PgDn | Scroll a long tihai |
| `s` `o` `q` | Save, open and quit |

## Lead-ins and chakradars
Press `L` to move to the lead-in, a second line that's played once, straight before the first repetition. The start is then its first pulse.

Press `C` for a chakradar: three *rounds*, each the lead-in and the phrase three times, with two equal *pauses* between them. The pause takes over the gap's keys, and you set the gap yourself with `,` and `.`. From *ti te dha* with a gap of 1, it ends like this:

    ╥1 X★┬2───┬3───┬4───╥5 2─┬6───┬7───┬8───╥9 0─┬10──┬11──┬12──╥13 3┬14──┬15──┬16──
    2DHA │ ~  │ Ti │ te ║dha │ =  3 Ti │ te ║dha │ ~  │ Ti │ te ║dha │ ~  │ Ti │ te
    ╥1 X★┬2───┬3───┬4───╥5 2─┬6───┬7───┬8───╥9 0─┬10──┬11──┬12──╥13 3┬14──┬15──┬16──
    3DHA │ ·  │ ·  │ ·  ║ ·  │ ·  │ ·  │ ·  ║ ·  │ ·  │ ·  │ ·  ║ ·  │ ·  │ ·  │ ·

A gap is `~` and a pause is `=`. Each round has its number where it begins, and on each line that it runs on to. The stars say that this one is *farmaishi*: the first round's first phrase, the second's second and the third's third all end on sam. `F` finds the shortest pause that makes one, and keeps it so as you edit.

## A finer or a coarser grid
To fit quick syllables into a slower phrase, press `+`. It doubles the pulses in a beat and keeps the speed, so *dha ge - dha* becomes *dha - ge - - - dha -*, and a chosen gap or pause doubles too, as does a chakradar's gap. Then put your syllables in place of the new rests. `+` is refused if either line would have more than 2,000,000 pulses. Typing and opening have no such limit.

`_` halves them again, rounding a gap or a pause down. It needs an even number of pulses in a beat, and rests on the 2nd, 4th, 6th… pulses of both lines, since it never drops a syllable. The lead-in needs an even number of pulses too, so that its strokes stay as far before the phrase. If either key can't be carried out, nothing changes and the screen says why.

## Unsaved work
`q` and `o` ask before they let go of unsaved work, and you can then save it with `s` or discard it with `D`. Unsaved work is a change on the screen, a line of your own that `z` holds, or a composition whose file has since been deleted or replaced, or can't be read. Saving keeps just the screen, so press `z` first if you want its line.

Ctrl-C, a closed window, SIGINT, SIGTERM, SIGHUP and SIGQUIT leave no time to ask. An unsaved screen is then saved as "unsaved 1", or the next number that's free. If `z` has unsaved lines, one copy with all of them put back is saved after it. A few endings, such as `kill -9`, still lose work, and NOTES.md lists them under "Known gaps".

## What's proved
`stet prove` proves these for every lead-in, phrase, cycle, subdivision, gap, pause and tempo.

**Landing on sam**
- Every tihai that the program works out is your lead-in and then your phrase three times, with two equal silent gaps.
- Every chakradar is that round three times, whole, with two equal silent pauses.
- The last stroke of either is on sam.
- A phrase with a stroke in it always gets a tihai, and working it out can't crash.
- Every pulse has a place on a line of the grid.

**Your start, gap and pause**
- Your tihai has the gap that you chose, or the start that you chose with its shortest gap.
- A start is refused only if no gap of any length lands from it. You then get the tihai from the pulse before or the pulse after, whichever has the shorter gap.
- Taking the nearest start keeps the tihai that was drawn, and going to another gap from the same start doesn't move the start.
- In a chakradar, those three hold of the pause. Its gap stays when you choose a start, a pause or a farmaishi, or set the cycle or the subdivision.
- Switching a chakradar on keeps the gap that was drawn. A chosen start stays whether you switch on or off, and without one, switching off keeps the gap.

**Farmaishi**
- A chakradar counts as farmaishi exactly when its three strokes are on sam, and only those three are picked for a star.
- If you ask for one and the phrase has a stroke, you get one, and none from any start has a shorter pause.
- That choice outlasts a change of gap, cycle or subdivision.

**Your phrase and lead-in**
- Both lines stay exactly as they were when you browse starts and gaps, use the chakradar's keys, or set the cycle or the subdivision with `c`, `1` to `9` or `/`.
- The cursor never leaves its line.
- When your lead-in or a phrase of your own is replaced, it's kept for `z`. That touches neither the other line nor what's kept for it.
- A phrase that counts as a starter never pushes your own out of `z`, and every listed starter counts.

**Doubling and halving**
- Neither drops or changes a syllable. Whichever you chose stays chosen, and the cycle, the tempo and `z`'s lines are left alone.
- Doubling doubles a chosen start, gap or pause, a chakradar's gap and the cursor's place. Halving halves them, rounding the cursor up and the rest down.
- With a gap, a pause or a farmaishi chosen, doubling leaves every stroke at the same moment, and adds none.
- A composition that was just doubled can always be halved, and is then exactly as it was.
- Halving never changes the time from a stroke of the lead-in to the first repetition.
- Doubling is refused exactly when a beat would pass 65,535 pulses, a line 2,000,000, or a gap or pause that you set 4,294,967,295.
- Halving is refused exactly when a beat or the lead-in has an odd number of pulses, or a syllable would be dropped.
- A refusal leaves the composition and the cursor as they were.

**The playhead**
- It starts four beats before the tihai's first beat, waits on the last stroke, and is due to stop exactly a beat after sam.
- It moves evenly at your tempo, so every minute holds exactly that many beats. A change of tempo doesn't make it jump.

**Saving**
- The text that's saved for a composition reads back as the same composition.
- A save replaces a file only after you press `R`, or if the file holds the version that this window last opened or saved.
- Only saving or opening marks your composition as saved. If either fails, the composition on the screen stays as it was, and so does whether it counts as saved.

**Unsaved work**
- When you ask to quit or open with unsaved work, the program goes on only after `D`, or after a save that succeeded. Unless you pressed `D`, it checks again when you choose what to open.
- The screen counts as saved only if it matches what this window last opened or saved, and that file has just been read and still holds it. Before there's such a file, only the opening example and two empty lines are let go unasked.
- A line in `z` is unsaved exactly when it's your own, it's marked as put aside since the last save, and it isn't that line in a file that's still as you saved or opened it.
- If the screen closes because it's interrupted or has lost the terminal, the program tries to save an unsaved screen, and a copy with `z`'s unsaved lines put back. Neither replaces a file.

The proofs assume that there's enough memory. Outside the working out of a tihai they're about calls that return, and overflow and indexes are checked as the program runs. The playhead's count would overflow after about four years at the highest tempo. Every name and number that's typed or read from a file is checked as it comes in.

## What's only tested
`stet test --scripts` checks these on examples and on generated input. None of them is proved.

| What's tested | Where, in src/*.tests |
|-|-|
| Each key does the right thing, and the screen words the answer correctly. A farmaishi stays chosen as you type. | keys compares generated keys with a search on paper. browsing, editing, doubling and lessons play examples. |
| The grid shows each syllable, color, star and number on terminals from 40 by 14 to 200 by 60. Terminals of other sizes don't crash it. | grid, view |
| What you type in a dialog stays there until Enter, and is then read correctly. | dialogs, cycle |
| Ctrl-U and `p` keep a line for `z`, and `z` brings it back. | aside |
| The other phrases that count as starters are exactly those that `+` and `_` can make from one. | starters |
| The playhead follows the clock, and stops promptly. | reciting, main |
| Each name leads to its own file, and files from before there were lead-ins still open. | library |
| A save on a full disk can be tried again, a power cut leaves the old file or the new one, and of several windows that save over one file at once, just one succeeds. | saving, library |
| The mark on `z`'s lines is kept right from key to key. You're asked only when work would be lost, and told the right reason. | unsaved, leaving |
| Ctrl-C and the four signals close the screen, and a second one doesn't cut the saves short. | endings |
| Stopping saves the screen first, the copy is otherwise the same, and work that can't be saved is printed. | main |

test/run.stet also drives the built program, with the real clock, real files and a million syllables in each line.

## The code
| In src/, as .stet | What it has |
|-|-|
| phrase, starters, cycle | Syllables, starter phrases and cycles |
| tihai | The arithmetic of landing a tihai or a chakradar on sam, and its proofs |
| composition | What the student has chosen, which is what's saved |
| doubling, rhythm | Doubling and halving a composition, and one line of it |
| app, keys | The state of the interface, and what each key does to it |
| editing, aside | Editing the two lines, and what `z` holds for each |
| reciting, playhead | Starting and stopping the playhead, and where it is at a given time |
| library, saving | The folder of compositions, and the steps of saving |
| unsaved, leaving | What would be lost, and the steps of quitting and opening |
| view, dialogs, help, words, styles | The screen |
| layout, grid | The beat grid |
| main | The terminal, the command line, and saving work when the program is stopped |

Most tests are beside their code, under the same name. These files of tests stand alone:

| In src/, as .tests | What it has |
|-|-|
| browsing | Choosing starts, gaps and pauses at the keyboard |
| lessons | A teacher's worked examples, and the first tihai above |
| endings | Every way to interrupt the real main, on a simulated machine |
| student, reading | Helpers that press keys, and that read the grid off the screen |
| paper, ledger | Plain models of a tihai and of unsaved work, kept apart from the code that they check |
