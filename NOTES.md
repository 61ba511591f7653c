# Notes

## Open questions about the spec
- **Should very uneven steps count in the timing?** A cycle far from the median isn't a stride, so `compare` finds nothing wrong with a leg that skips every fifth step, and one that alternates 0.6 and 1.05 seconds has hardly any strides. The samples are all kept. Counting such cycles would also count scraps of shakes, or `compare` could say how much it left out.
- **Can a joint bend twice in a stride, as a stifle or a hock does?** If the smaller bend reaches both the bottom and the top third of the range, each stride is found as two, and the timing is of half strides. Telling them apart would take matching shapes, and real recordings to try it on.
- **Should a stride that fits badly count in the timing?** It does, so that timing doesn't depend on the tolerance. But a short shake that stays out of the bottom third of the range then counts as a long stride, as about one in 500 does on the made-up dog's right foreleg.
- **Are there short bouts between rests?** The recent range and the median cycle reach across rests. A bout of up to 12 seconds at a very different level or swing, or up to seven strides at a very different pace, may be given no strides. Judging each bout alone would find them, but would trust a bout that's only a shake.
- **Should the recent range have its own option?** It's measured in windows of `longest_stride`, so at 2 minutes or more, one wild sample a minute hides nearly every stride.
- **Should `open` have limits by default?** It has none, so that whatever `encode` wrote can be opened. A 32 KB file can then unpack to a gigabyte.
- **What is an angle?** The spec gives no unit or rate. A sample is a 16-bit whole number, taken to be hundredths of a degree, and the caller gives the rate. Each leg has one series.
- **Where does a stride begin?** Angles don't show when a paw lands. A stride begins where the angle rises through the middle of its recent range, so two legs can be compared only if their sensors count in the same direction.
- **May a stride have a level as well as a scale?** The spec lists only a scale. A level is stored with it, since otherwise a change of posture or a drifting sensor would need a correction on every sample.

## Rules that must always hold
1. Every sample comes back within the tolerance that I asked for, so an uneven step is never smoothed into a normal one.
2. Strides and directly coded stretches cover each leg's recording exactly once, with no gap and no overlap.
3. A stride uses the template only when that takes fewer bytes than coding it directly.
4. I get the same angle for a moment wherever I start playing.
5. I can compare the legs' timing without unpacking samples, and it doesn't depend on the tolerance or on how a stride was coded.
6. A damaged file is refused, and no file can crash my program if I give `open` limits that fit my memory.

## Other rules
- A stride lasts from one rise to the next. A rise goes from the bottom third of the angle's recent range to the top third, so a step too small for that becomes part of a longer cycle.
- A leg is at rest in a window of `longest_stride` if its angle varies by less than `smallest_swing` there. That isn't asked of each stride, so a smaller tremble counts as strides if drift makes up the difference.
- `shortest_stride` and `longest_stride` are rounded down to whole milliseconds, and then to whole samples.
- A cycle isn't a stride if it's under 3/5 or over 5/3 of the median of the cycles around it, or if it's next to one that's shorter than `shortest_stride`, as in a shake. Its samples are kept in a stretch.
- A rise doesn't count if the leg rests partway up, so the step on each side of that rest is kept in a stretch. A pause of under twice `longest_stride` may not be seen as a rest, and is then part of a cycle.
- The samples before the first rise and after the last are a stretch.
- A stretch is cut into spans of at most 512 samples. A cycle of over 65,536 samples is never a stride.
- Legs start at the same moment, and may have different lengths or be empty.
- A stride that's coded directly is still a stride, and counts in the timing. A tie in size goes to direct coding.
- A leg's template is stored only if it saves more than its own 258 bytes, so a short clip may have none.
- A reader ignores the padding bits at the end of a body, and accepts any order, layout and widths, even if the encoder wouldn't have chosen them.
