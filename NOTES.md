# Notes

## Open questions about the spec
- **When can't a start work?** Taken to mean that no gap at all lands from it. The spec sets no longest gap, so a start that needs a very long one still counts as working.
- **Which is "the nearest" start in a tie?** The pulses on both sides of a start that can't work always can. Both are named, and the one with the shorter gap is drawn.
- **May a phrase have rests?** Taken as yes. The "last stroke" is then the last syllable that sounds, so rests at the end of the phrase fall after sam.
- **Should work be saved as it's typed?** Taken as no. It's saved when I ask, or as the program is stopped. So unsaved work is lost at a `kill -9` or a power cut. It's also lost if a signal stops the program while the terminal isn't taking output, as over a dead SSH link, since the screen's library waits for the terminal before the rescue can begin. Keeping a draft after each change would cover all three.

## Rules that must always hold
1. Every tihai I'm offered puts its last stroke exactly on sam, even if it crosses several cycles or has no gaps.
2. What I see and recite is my phrase three times, whole, with two equal gaps.
3. I'm told that my start can't work only when no gap lands from it, and then I'm shown the nearest start that can.
4. Changing the cycle or the subdivision never drops or changes a syllable of my phrase.
5. The playhead keeps my tempo, and doesn't drift.
6. A composition reopens just as I saved it, and none is lost or overwritten without my say.

## Other rules that a user would notice
- Whichever I chose last, the start or the gap, stays as I edit, and the other is worked out again. A chosen start gets its shortest gap.
- A start is a place in the cycle, so moving it past either end brings it round to the other. A phrase that begins with a rest starts on that rest.
- In a new cycle, a chosen start stays as far before sam as it was, less any whole cycles. In a new subdivision it stays in its beat, on the last pulse that isn't later.
- A gap is counted in pulses, and keeps its count in a new subdivision.
- `z` brings back the phrase that was last cleared or replaced, but never a starter in place of one of my own. That phrase isn't saved, so it's gone once I quit or open another composition.
- A phrase that's empty or all rests has no tihai.
- The grid scrolls as far as the end of the third repetition, including any rests after sam.
- The playhead counts in for four beats, plays the tihai that's drawn (the nearest, if my start can't work), and stops a beat after sam. Any change but the tempo stops it.
- The tempo begins at 60 beats a minute and moves in fives.
- A save asks before it replaces anything but the version that this window last opened or saved.
- Quitting and opening ask about unsaved changes. After Ctrl-C, a signal or a closed window, they're saved as "unsaved 1", or the next number that no file has, and printed if that fails. Another Ctrl-C or signal doesn't cut that short. The opening example, and an empty phrase that was never saved, don't count as changes.
- A composition's name can't be blank, begin with a dot, or have a slash or a control character.
- A file that's damaged, out of range or has a field that this version doesn't know isn't opened.
- To keep the arithmetic from overflowing, the beats in a cycle, the pulses in a beat and the tempo go up to 65,535, and a gap up to 4,294,967,295. A phrase has no limit.
- A terminal under 72 by 20 leaves out the title, the list of tihais and the syllables' keys, to keep the grid.
