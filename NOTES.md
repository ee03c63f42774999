# Notes

## Open questions about the spec
- If `z` has an unsaved line for both the lead-in and the phrase, does stopping save one copy or two? "A copy with each such line put back" is read as one, with both.
- Is `z`'s line unsaved work if the screen has the same line? The rule makes no exception, so it is. Stopping may then save the same composition twice.

## Rules that must always hold
1. Every tihai I'm offered puts its last stroke exactly on sam, even if it crosses several cycles or has no gaps.
2. What I see and recite is a *round*: my lead-in once, and straight after it my phrase three times, whole, with two equal gaps.
3. Every chakradar I'm offered is the same round three times, whole, with two equal pauses, and its last stroke is on sam.
4. A chakradar is called farmaishi exactly when three strokes fall on sam: the last of the first round's first phrase, of the second round's second, and of the third round's third.
5. I'm told that my start can't work only when no gap lands from it, or in a chakradar no pause, and then I'm shown the nearest start that can.
6. Changing the cycle or the subdivision never drops or changes a syllable of my phrase or my lead-in. `+` and `_` only add and remove rests.
7. The playhead keeps my tempo, and doesn't drift.
8. A composition reopens just as I saved it, and none is lost or overwritten without my say.
9. With a gap, a pause or a farmaishi chosen, `+` leaves every stroke at the same moment.
10. Where `+` works, `_` straight after it gives back exactly the composition I had.
11. However I try starters, double them and halve them, they never push my own phrase out of `z`.
12. Quitting, opening or stopping never lets unsaved work go without my say, whether it's on the screen, only `z` has it, or its file no longer does. The known gaps, such as `kill -9` and a stuck terminal, are below.
13. `_` never changes the time from a stroke of my lead-in to the start of the first repetition.

## Other rules that a user would notice
- Any gap or pause counts, so a start that needs a very long one still works.
- The pulses on both sides of a start that can't work always can. Both are named, and the one with the shorter gap, or in a chakradar the shorter pause, is drawn.
- Either line may have rests. The "last stroke" is the phrase's last syllable that sounds, so rests at the end of the phrase fall after sam.
- "A signal" means SIGINT, SIGTERM, SIGHUP or SIGQUIT. Any other that ends the program loses unsaved work.
- Work isn't saved as it's typed, but when I ask, or as the program is stopped. So unsaved work is lost at a `kill -9` or a power cut. It's also lost if a signal stops the program while the terminal isn't taking output, as over a dead SSH link.
- Whichever I chose last, the start or the gap, stays as I edit, and the other is worked out again. A chosen start gets its shortest gap. In a chakradar the pause does this job, with the same keys.
- A chakradar's gap changes only by its own two keys, a pulse at a time from zero. They do nothing outside a chakradar.
- Switching a chakradar on keeps the drawn tihai's gap (with no tihai, the chosen gap, or else zero). A chosen start stays. Otherwise the pause is chosen, equal to the gap.
- Switching it off keeps a chosen start. Otherwise the gap is chosen.
- Asking for a farmaishi switches a chakradar on if need be, and gives the shortest pause that makes one, with its start. That choice stays as I change the gap, either line, the cycle or the subdivision, until I choose a start or a pause, or switch off.
- Whenever the drawn chakradar is farmaishi, however I reached it, the screen says so and the grid marks all three strokes. The list marks those that are, too.
- A start is a place in the cycle, so moving it past either end brings it round to the other. It's the first pulse of the lead-in, or with none of the phrase, even if that's a rest.
- In a new cycle, a chosen start stays as far before sam as it was, less any whole cycles. In a new subdivision it stays in its beat, on the last pulse that isn't later.
- A gap or a pause is counted in pulses, and keeps its count in a subdivision that's set with `1` to `9` or `/`.
- `+` doubles the pulses in a beat, and puts a rest after each syllable or rest of both lines. A chosen gap or pause doubles, and so do a chakradar's gap and the count of pulses before the cursor. A chosen start stays at the same moment.
- `_` halves the pulses in a beat, and takes the 2nd, 4th, 6th… pulse out of each line, so a phrase of odd length rounds up. A chosen gap or pause and a chakradar's gap halve, rounding down, and the count of pulses before the cursor halves, rounding up. A chosen start moves as in any new subdivision.
- With either, whichever I chose stays chosen, and the cursor stays in its line. The cycle, the tempo and what `z` would bring back are left alone, so `z` brings a line back as it was written.
- `+` is refused if the pulses in a beat, a chosen gap or pause or a chakradar's gap would pass its limit, or else if either line would have more than 2,000,000 pulses. `_` is refused if the pulses in a beat are odd, or else if it would take out a syllable, or else if the lead-in has an odd number of pulses. Then nothing changes, and the foot of the screen says why for three seconds.
- `_` never moves a syllable to make room for it, so it's refused for "dha - - ge".
- Typing, clearing and `z` act on the line that has the cursor. Moving to the other line puts the cursor at its end. A starter replaces only the phrase, and takes the cursor there.
- `z` brings back what was last cleared or replaced in that line, except that a starter doesn't push out a phrase of my own. It still swaps my phrase with a starter that it holds.
- Any phrase that `+` and `_` alone can make from a starter counts as a starter, even if I typed it. Any other phrase is my own, and so is every lead-in.
- A phrase that's empty or all rests has no tihai, whatever the lead-in has.
- The grid scrolls from the lead-in to the end of the last repetition, including any rests after sam.
- The playhead counts in for four beats, plays the tihai that's drawn (the nearest, if my start can't work), and stops a beat after sam. Any change but the tempo stops it.
- The tempo begins at 60 beats a minute and moves in fives.
- A save asks before it replaces anything but the version that this window last opened or saved.
- Quitting and opening ask about unsaved changes. After Ctrl-C, a signal or a closed window, they're saved as "unsaved 1", or the next number that no file has, and printed if that fails. Another Ctrl-C or signal doesn't cut that short. The opening example, and two empty lines that were never saved, don't count as changes, but a lead-in alone does.
- What `z` holds, for either line, is unsaved work if it's my own, was put aside since I last saved or opened, and isn't that line as it was saved or opened. The question then says that `z` has a line which saving won't keep.
- When I quit or open, or the program is stopped, work counts as saved only if its file still holds it. If that's missing, unreadable or holds anything else, the screen counts as changed, and `z`'s line no longer counts as saved in it. The question says why, but the title doesn't notice.
- Opening looks at my file again when I choose from the list, unless I've just discarded my work with `D`.
- When the program is stopped, it saves the screen's composition if that's changed, and then one copy of it with all of `z`'s unsaved lines put back, under the next free "unsaved" name. Each is reported, or printed if it can't be saved.
- A composition's name can't be blank, begin with a dot, or have a slash or a control character.
- A file that's damaged, out of range or has a field that this version doesn't know isn't opened. One from before there were lead-ins opens with none, and no chakradar.
- To keep the arithmetic from overflowing, the beats in a cycle, the pulses in a beat and the tempo go up to 65,535, and a gap or a pause up to 4,294,967,295. Typing and opening put no limit on either line.
- A terminal under 72 by 20 leaves out the title, the list of tihais and most of the keys, which `?` still lists, to keep the grid.
