# Land the Tihai

A tabla student's composer for the terminal. A tihai is a phrase played three times, with two equal gaps, so that its last stroke lands on sam, the first beat of the cycle. Type a phrase, and this finds the starts and gaps that bring it home, draws each repetition in its own color, and sweeps a silent playhead along for you to recite to. You can put a lead-in before it, and play the whole line three times as a chakradar.

    stet build
    tmp/main

Compositions are kept in `~/.local/share/tihai`, or under `$XDG_DATA_HOME` if that's set. To keep them elsewhere, name a folder, as in `tmp/main lessons`. The screen is best at 80 by 24 or larger.

## A first tihai
Press Ctrl-U to clear the phrase, `1` for one pulse to a beat, and `i` `e` `d` for *ti te dha*. Press ↑ until the gap is 1:

    ╥1 X─┬2───┬3───┬4───╥5 2─┬6───┬7───┬8───╥9 0─┬10──┬11──┬12──╥13 3┬14──┬15──┬16──
    ║ ·  │ ·  │ ·  │ ·  ║ ·  │ ·  │ Ti │ te ║dha │ ~  │ Ti │ te ║dha │ ~  │ Ti │ te
    ╥1 X─┬2───┬3───┬4───╥5 2─┬6───┬7───┬8───╥9 0─┬10──┬11──┬12──╥13 3┬14──┬15──┬16──
    ║DHA │ ·  │ ·  │ ·  ║ ·  │ ·  │ ·  │ ·  ║ ·  │ ·  │ ·  │ ·  ║ ·  │ ·  │ ·  │ ·

Press → to try beat 8. No gap can land from there, so you're shown beats 7 and 9, and Enter takes beat 9. Press Space to recite it.

## Lead-ins and chakradars
Press `L` to move to the lead-in, a second line that's played once, straight before the first repetition. The start is then its first pulse.

Press `C` for a chakradar: three *rounds*, each the lead-in and the phrase three times, with two equal *pauses* between them. The pause takes over the gap's keys, and you set the gap yourself with `,` and `.`. From *ti te dha* with a gap of 1, it ends like this:

    ╥1 X★┬2───┬3───┬4───╥5 2─┬6───┬7───┬8───╥9 0─┬10──┬11──┬12──╥13 3┬14──┬15──┬16──
    2DHA │ ~  │ Ti │ te ║dha │ =  3 Ti │ te ║dha │ ~  │ Ti │ te ║dha │ ~  │ Ti │ te
    ╥1 X★┬2───┬3───┬4───╥5 2─┬6───┬7───┬8───╥9 0─┬10──┬11──┬12──╥13 3┬14──┬15──┬16──
    3DHA │ ·  │ ·  │ ·  ║ ·  │ ·  │ ·  │ ·  ║ ·  │ ·  │ ·  │ ·  ║ ·  │ ·  │ ·  │ ·

A gap is `~` and a pause is `=`. Each round has its number where it begins, and on each line that it runs on to. The stars say that this one is *farmaishi*: the first round's first phrase, the second's second and the third's third all end on sam. `F` finds the shortest pause that makes one, and keeps it so as you edit.

## A finer or a coarser grid
To fit quick syllables into a slower phrase, press `+`. It doubles the pulses in a beat and keeps the speed, so *dha ge - dha* becomes *dha - ge - - - dha -*, and a chosen gap or pause doubles too. Then put your syllables in place of the new rests. `+` is refused if either line would have more than 2,000,000 pulses. Typing and opening have no such limit.

`_` halves them again, rounding a gap or a pause down. It needs an even number of pulses in a beat, and rests on the 2nd, 4th, 6th… pulses of both lines, since it never drops a syllable. The lead-in needs an even number of pulses too, so that its strokes stay as far before the phrase. If either key can't be carried out, nothing changes and the screen says why.

## Unsaved work
`q` and `o` ask before they let go of unsaved work. That's a change on the screen, a line of your own that only `z` has, or a composition whose file has since been deleted or replaced, or can't be read. Saving keeps just the screen, so press `z` first if you want its line.

Ctrl-C, a closed window, SIGINT, SIGTERM, SIGHUP and SIGQUIT leave no time to ask. An unsaved screen is then saved as "unsaved 1", or the next number that's free, and after it a copy with `z`'s unsaved lines put back.

## Keys
The screen shows the key for each syllable, and `?` lists all the rest. Each syllable lasts one pulse, and so does a rest.

| Keys | What they do |
|-|-|
| `d` `t` `n` … `-` | Type dha, tin, na … or a rest |
| `[` `]` Home End, Backspace Delete | Move in the line, and erase |
| `L` | Move between the phrase and the lead-in |
| Ctrl-U, `p`, `z` | Clear the line, take a starter phrase, or bring back what the line had |
| ← → | Choose the start, by a pulse, or by a beat with Shift |
| ↑ ↓ | Browse the gaps, or a chakradar's pauses, each with the start that suits it |
| Tab, Shift-Tab | Take a longer or a shorter gap or pause from the same start |
| Enter | Take the nearest start that works |
| `C` | Switch the chakradar on or off |
| `,` `.` | Shorten or lengthen a chakradar's gap |
| `F` | Ask for a farmaishi |
| `c` | Type a cycle and press Enter: `t` for teental, `10`, or `2+3+(2)+3` with khali in parentheses |
| `1` to `9`, `/` | Set the pulses in a beat, or type a larger number |
| `+` `_` | Double or halve the pulses in a beat, at the same speed |
| Space, `<` `>` | Recite or stop, and go slower or faster |
| PgUp PgDn | Scroll a long tihai |
| `s` `o` `q` | Save, open and quit |

## What's proved
These follow the rules in NOTES.md. Each covers every lead-in, phrase, cycle, subdivision, gap, pause and tempo, as long as there's enough memory. For all of them, it's only tested that each key is tied to the right action, and that the screen draws and words the answer correctly.

**Landing on sam.** Every tihai that the program works out is your lead-in and then your phrase three times, with two equal silent gaps. Every chakradar is that round three times, whole, with two equal silent pauses. The last stroke of either is on sam. A phrase with a stroke in it always gets a tihai, and working it out can't crash. Every pulse has a place on a line of the grid.

**Your start or gap.** Your tihai has the gap that you chose, or the start that you chose with its shortest gap. A start is refused only if no gap of any length lands from it. You then get the tihai from the pulse before or the pulse after, whichever has the shorter gap, and taking the nearest start keeps that same tihai. Going to another gap from the same start doesn't move the start.

In a chakradar, all of that holds of the pause. Switching a chakradar on or off keeps your start or gap as NOTES.md says. Its gap stays when you choose a start, a pause, a farmaishi, a cycle or a subdivision (other than by `+` or `_`).

**Farmaishi.** A chakradar counts as farmaishi exactly when its three strokes are on sam, and only those three are picked for a star. If you ask for one and the phrase has a stroke, you get one, and none from any start has a shorter pause. That choice outlasts a change of gap, cycle or subdivision. It's only tested that it outlasts typing.

**Your phrase and lead-in.** Both lines stay exactly as they were when you browse starts and gaps, use the chakradar's keys, or set the cycle or the subdivision (other than by `+` or `_`). The cursor never leaves its line. It's only tested that what you type in a dialog stays there until Enter, and is then read correctly.

**What's kept for `z`.** When your lead-in or a phrase of your own is replaced, it's kept for `z`. Each line keeps only its latest, and replacing one line touches neither the other nor what's kept for it. A phrase that counts as a starter never pushes out your own, and every listed starter counts. It's only tested that the others which count are exactly those that `+` and `_` can make from one. It's also only tested that Ctrl-U and `p` keep a line in this way, and that `z` brings it back.

**Doubling and halving.** With a gap, a pause or a farmaishi chosen, doubling leaves every stroke at the same moment, and adds none. Strokes can move if you chose a start, since its shortest gap or pause is found again, and when you halve, since that rounds. A composition that was just doubled can always be halved, and is then exactly as it was. Halving never changes the time from a stroke of the lead-in to the first repetition, and doubling never makes a line longer than 2,000,000 pulses.

Neither drops or changes a syllable, and whichever you chose stays chosen. The start, gap, pause and cursor move as NOTES.md says, and the cycle, the tempo and what's kept for `z` are left alone. Each is refused exactly when NOTES.md says, and then the composition and the cursor stay as they were.

**The playhead.** It starts four beats before the tihai's first beat, waits on the last stroke, and is due to stop exactly a beat after sam. It always runs at your tempo. It moves evenly, every minute holds exactly as many beats as the tempo says, and a change of tempo doesn't make it jump. It's only tested that it follows the real clock and stops promptly.

**Saving.** The text that's saved for a composition reads back as the same composition. A save replaces a file only after you press `R`, or if the file holds the version that this window last opened or saved. Only saving or opening marks your composition as saved. If either fails, the composition on the screen stays as it was, and so does whether it counts as saved. Which file a name leads to is only tested, and so are files from before there were lead-ins, two windows that save at once, a full disk and a power cut.

**Unsaved work.** When you ask to quit or open with unsaved work, even a lead-in alone, the program goes on only after you discard it with `D`, or after a save that succeeded. The screen counts as saved only if it matches what this window last opened or saved, and that file has just been read and still holds it. Unless you pressed `D`, that's checked again when you choose what to open. What `z` has for either line is unsaved work exactly when NOTES.md says, given whether it was put aside since the last save. It's only tested that this is kept track of from key to key, and that the question gives the right reason.

If the screen closes because it's interrupted or has lost the terminal, the program tries to save an unsaved screen, and a copy with `z`'s unsaved lines put back, replacing nothing. It's only tested that Ctrl-C, SIGINT, SIGTERM, SIGHUP and SIGQUIT close the screen, that a second one doesn't cut the saves short, that the screen is saved first, that the copy is otherwise the same, and that work which can't be saved is printed. A terminal that has stopped taking output keeps the screen from closing, and a signal then ends the program with the work unsaved.

## What's checked at run time
Every number that's typed or read from a file, and every name. Outside the working out of a tihai, overflow and indexes are too, and the proofs there are about calls that return. The playhead's count would overflow after about four years at the highest tempo.

## How the rest is tested
- src/keys.tests presses generated keys, and compares the verdict and the list of tihais with a search on paper (src/paper.tests).
- src/lessons.tests plays a teacher's worked examples of lead-ins and chakradars.
- src/doubling.tests plays worked examples of `+` and `_`, and each reason for refusing them.
- src/starters.tests doubles and halves every starter, and checks which phrases push your own out of `z`.
- src/saving.tests and src/main.tests press generated keys, delete or spoil the file, and then quit or stop. They compare what's asked and saved with a student's own record (src/ledger.tests).
- src/grid.tests reads each syllable, color, star, and beat and round number off terminals from 40 by 14 to 200 by 60, paging to the end (src/reading.tests). Other sizes are only tested not to crash.
- src/view.tests follows the playhead to the millisecond, and src/main.tests runs the real main on a fake terminal, clock and disk.
- src/endings.tests interrupts it twice, in every way, on a simulated machine with a slow disk.
- test/run.stet drives the built program, with a million syllables in each line too.

## The code
| In src/ | What it has |
|-|-|
| phrase, cycle | Syllables and starter phrases, and cycles |
| tihai | The arithmetic of landing a tihai or a chakradar on sam, and its proofs |
| composition | What the student has chosen, which is what's saved |
| playhead | Where the playhead is at a given time |
| library, saving | The folder of compositions, and the steps of saving and opening |
| app, keys | The state of the interface, and what each key does to it |
| view, dialogs, help, words, styles | The screen |
| layout, grid | The beat grid |
| main | The terminal and the command line |
