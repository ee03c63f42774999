# Land the Tihai

A tabla student's composer for the terminal. A tihai is a phrase played three times, with two equal gaps, so that its last stroke lands on sam, the first beat of the cycle. Type a phrase, and this finds the starts and gaps that bring it home, draws each repetition in its own color, and sweeps a silent playhead along for you to recite to.

    stet build
    tmp/main

Compositions are kept in `~/.local/share/tihai`, or under `$XDG_DATA_HOME` if that's set. To keep them elsewhere, name a folder, as in `tmp/main lessons`. The screen is best at 80 by 24 or larger.

## A first tihai
Press Ctrl-U to clear the phrase, `1` for one pulse to a beat, and `i` `e` `d` for *ti te dha*. Press ↑ until the gap is 1:

    ╥1 X─┬2───┬3───┬4───╥5 2─┬6───┬7───┬8───╥9 0─┬10──┬11──┬12──╥13 3┬14──┬15──┬16──
    ║ ·  │ ·  │ ·  │ ·  ║ ·  │ ·  │ Ti │ te ║dha │ ~  │ Ti │ te ║dha │ ~  │ Ti │ te
    ╥1 X─┬2───┬3───┬4───╥5 2─┬6───┬7───┬8───╥9 0─┬10──┬11──┬12──╥13 3┬14──┬15──┬16──
    ║DHA │ ·  │ ·  │ ·  ║ ·  │ ·  │ ·  │ ·  ║ ·  │ ·  │ ·  │ ·  ║ ·  │ ·  │ ·  │ ·

Press → to try beat 8. No gap can land from there, so you're shown beats 7 and 9, and Enter takes beat 9. Press Space to recite it.

## Keys
The screen shows the key for each syllable, and `?` lists all the rest. Each syllable lasts one pulse, and so does a rest.

| Keys | What they do |
|-|-|
| `d` `t` `n` … `-` | Type dha, tin, na … or a rest |
| `[` `]` Home End, Backspace Delete | Move in the phrase, and erase |
| Ctrl-U, `p`, `z` | Clear the phrase, take a starter phrase, or bring back the one that was replaced |
| ← → | Choose the start, by a pulse, or by a beat with Shift |
| ↑ ↓ | Browse the gaps, each with the start that suits it |
| Tab, Shift-Tab | Take a longer or a shorter gap from the same start |
| Enter | Take the nearest start that works |
| `c` | Choose teental, or type a cycle: `10`, or `2+3+(2)+3` with khali in parentheses |
| `1` to `9`, `/` | Set the pulses in a beat, or type a larger number |
| Space, `<` `>` | Recite or stop, and go slower or faster |
| PgUp PgDn | Scroll a long tihai |
| `s` `o` `q` | Save, open and quit |

## What's proved
- Every tihai that the program works out is your phrase three times, with two equal silent gaps, and its last stroke is on sam. That covers every phrase, cycle, subdivision and gap.
- A phrase with a stroke in it always gets a tihai. If you chose a gap, it has that gap. If you chose a start that works, it has that start.
- A start is refused only if no gap of any length lands from it. The tihais that you get instead start one pulse before it and one pulse after it.
- Setting a composition's cycle or subdivision leaves its phrase exactly as it was.
- By the playhead's arithmetic, every minute holds exactly as many beats as the tempo says, and a change of tempo doesn't move it.
- The text that's saved for a composition reads back as the same composition.

The proofs are about calls that return. Overflow and indexes are checked at run time, and so is every number that's typed or read from a file.

## What's only tested
Drawing the grid and its colors, the wording on the screen, what each key does, reading a typed cycle, and keeping the playhead to the real clock. So is all handling of files: asking before work is replaced or left, two windows that save at once, a full disk and a power cut.

## The code
| In src/ | What it has |
|-|-|
| phrase, cycle | Syllables and starter phrases, and cycles |
| tihai | The arithmetic of landing on sam, and its proofs |
| composition | What the student has chosen, which is what's saved |
| playhead | Where the playhead is at a given time |
| library, saving | The folder of compositions, and the steps of saving and opening |
| app, keys | The state of the interface, and what each key does to it |
| view, dialogs, help, words, styles | The screen |
| layout, grid | The beat grid |
| main | The terminal and the command line |
