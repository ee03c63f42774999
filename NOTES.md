# Notes

## Open questions about the spec
- **When can't a start work?** Taken to mean that no gap at all lands from it. The spec sets no longest gap, so a start that needs a very long one still counts as working.
- **Which is "the nearest" start in a tie?** The pulses on both sides of a start that can't work always can. Both are named, and the one with the shorter gap is drawn.
- **May a phrase have rests?** Taken as yes. The "last stroke" is then the last syllable that sounds, so rests at the end of the phrase fall after sam.

## Rules that must always hold
1. Every tihai I'm offered puts its last stroke exactly on sam, even if it crosses several cycles or has no gaps.
2. What I see and recite is my phrase three times, whole, with two equal gaps.
3. I'm told that my start can't work only when no gap lands from it, and then I'm shown the nearest start that can.
4. Changing the cycle or the subdivision never drops or changes a syllable of my phrase.
5. The playhead keeps my tempo, and doesn't drift.
6. A composition reopens just as I saved it, and none is lost or overwritten without my say.
