# Notes

## Rules that must always hold
1. Every tihai I'm offered puts its last stroke exactly on sam, even if it crosses several cycles or has no gaps.
2. What I see and recite is a *round*: my lead-in once, and straight after it my phrase three times, whole, with two equal gaps.
3. Every chakradar I'm offered is the same round three times, whole, with two equal pauses, and its last stroke is on sam.
4. A chakradar is called farmaishi exactly when three strokes fall on sam: the last of the first round's first phrase, of the second round's second, and of the third round's third.
5. I'm told that my start can't work only when no gap lands from it, or in a chakradar no pause, and then I'm shown the nearest start that can.
6. Changing the cycle or the subdivision never drops or changes a syllable of my phrase or my lead-in.
7. `+` and `_` only add and remove rests. With a gap, a pause or a farmaishi chosen, `+` leaves every stroke at the same moment. Where `+` works, `_` straight after it gives back exactly the composition I had. `_` never changes the time from a stroke of my lead-in to the start of the first repetition.
8. However I try starters, double them and halve them, they never push my own phrase out of `z`.
9. The playhead keeps my tempo, and doesn't drift.
10. A composition reopens just as I saved it, and no work is lost or overwritten without my say. That holds when I quit, open or stop the program, whether the work is on the screen, only `z` has it, or its file no longer does. The known gaps are at the end.

## Other rules that a user would notice

### Starts, gaps and pauses
- The "last stroke" is the phrase's last syllable that sounds, so rests at the end of the phrase fall after sam. A phrase that's empty or all rests has no tihai, whatever the lead-in has.
- A start is the first pulse of the lead-in, or with none of the phrase, even if that's a rest. It's a place in the cycle, so moving it past either end brings it round to the other.
- A chosen start gets its shortest gap, or in a chakradar its shortest pause, however long that is. If it can't work, the pulses on both sides always can, and the one with the shorter gap or pause is drawn.
- In a new cycle, a chosen start stays as far before sam as it was, less any whole cycles. In a new subdivision it stays in its beat, on the last pulse that isn't later.
- A gap or a pause keeps its count of pulses in a subdivision that's set with `1` to `9` or `/`.
- To keep the arithmetic from overflowing, the beats in a cycle, the pulses in a beat and the tempo go up to 65,535, and a gap or a pause up to 4,294,967,295.

### Chakradars
- A chakradar's gap changes only by `+`, `_` and its own two keys. Those two move it a pulse at a time from zero, and do nothing outside a chakradar.
- Switching a chakradar on keeps the drawn tihai's gap (with no tihai, the chosen gap, or else zero). A chosen start stays, on or off. Otherwise switching on chooses a pause equal to the gap, and switching off chooses the gap.
- Asking for a farmaishi switches a chakradar on if need be. That choice stays as I change the gap, either line, the cycle or the subdivision, until I choose a start or a pause, or switch off.
- Whenever the drawn chakradar is farmaishi, however I reached it, the screen says so and the grid marks all three strokes. The list marks those that are, too.

### Editing and `z`
- Typing, clearing and `z` act on the line that has the cursor. Moving to the other line puts the cursor at its end. A starter replaces only the phrase, and takes the cursor there.
- `z` swaps the line with the one that it holds, even my own phrase with a starter.
- Any phrase that `+` and `_` alone can make from a starter counts as a starter, even if I typed it. Any other phrase is my own, and so is every lead-in.

### `+` and `_`
- `+` puts a rest after each pulse of both lines. `_` takes the 2nd, 4th, 6th… pulse out, so a phrase of odd length rounds up. The cursor stays in its line, and the count of pulses before it doubles, or halves rounding up.
- Whichever I chose stays chosen, and a start moves as in any new subdivision. The cycle, the tempo and `z`'s lines are left alone, so `z` brings a line back as it was written.
- A refusal is shown at the foot of the screen for three seconds, with the first reason that applies. For `+`, that's a limit passed by the pulses in a beat, a chosen gap or pause, a chakradar's gap, or a line. For `_`, it's an odd number of pulses in a beat, a syllable in the way, or a lead-in of odd length. A syllable is never moved out of the way, so "dha - - ge" is refused.

### The screen and the playhead
- The grid scrolls from the lead-in to the end of the last repetition, including any rests after sam.
- A terminal under 72 by 20 leaves out the title, the list of tihais and most of the keys, which `?` still lists, to keep the grid.
- The playhead plays the tihai that's drawn, which is the nearest if my start can't work. Any change but the tempo stops it.
- The tempo begins at 60 beats a minute and moves in fives.

### Files
- A composition's name can't be blank, begin with a dot, or have a slash or a control character.
- A file that's damaged, out of range or has a field that this version doesn't know isn't opened. One from before there were lead-ins opens with none, and no chakradar.

### Unsaved work
- The opening example, and two empty lines that were never saved, aren't unsaved work, but a lead-in alone is.
- What `z` holds, for either line, is unsaved work if it's my own, was put aside since I last saved or opened, and isn't that line as it was saved or opened. That's so even if the screen has the same line. The question then says that `z` has a line which saving won't keep.
- My file is read when I quit, open or stop the program, and again when I choose from the list, unless I've just pressed `D`. If it's missing, unreadable or holds anything else, neither the screen nor `z`'s line counts as saved in it. The question says why, but the title doesn't notice.
- Stopping reports each composition that it saves, and prints one that it can't. Another Ctrl-C or signal doesn't cut that short.

### Known gaps
Work isn't saved as it's typed, but when I ask, or as the program is stopped. So unsaved work is lost if:
- the power is cut, or the program is ended by `kill -9` or any signal but SIGINT, SIGTERM, SIGHUP and SIGQUIT.
- a signal stops the program while the terminal isn't taking output, as over a dead SSH link.
- the window is closed while the folder can't be written, since there's then nowhere to print it.
- I press ← at "Not saved" and its last byte comes late, as it may over a poor link. The key is sent as Esc, `[` and `D`, and that `D` is read as "discard them".
