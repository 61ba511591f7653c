# Notes

## Open questions
- **Should a hold that stays within the leg's swing have a say in the recent range?** It can't be told from a pause, and a walk with pauses has to keep its strides, so it still does. That only matters if the leg pauses every few steps.
- **Should two slow steps between skips be strides, if they last longer than `longest_stride`?** The skip has no say in the range then, but the rule on the median cycle can still drop them, as it does for any skip on every third step. I left that rule alone, since it would take a guess.
- **May a few unusually large steps move a steady walk's strides?** Nothing tells such a step from a slight hold, so where several come close together, or one is at an end of the recording, they have no say either. In made-up walks that moved about one stride in 20,000.

## Rules that must always hold
1. Every sample of every joint comes back within the tolerance that I asked for, however wrong my strikes or my choice of lead, so an uneven step is never smoothed into a normal one. That goes for a saved part too, and for a part of a part.
2. Strides and directly coded stretches cover each joint's recording exactly once, with no gap and no overlap.
3. A joint's stride uses that joint's template only when that takes fewer bytes than coding it directly.
4. I get the same angle for a moment wherever I start playing.
5. I can compare the legs' timing, with its four counts, without unpacking samples, and it doesn't depend on the tolerance or on how a stride was coded.
6. A damaged file is refused, and unless I raise the limits, no file can crash my program or take more memory than README.md says.
7. Every moment that both legs recorded is in exactly one of a comparison's four counts, the one that the legs' strides say. Swapping the legs only swaps the two one-sided counts.
8. `encode` and `encode_joints` have no limit, and whatever they wrote, in any version, opens once I lift `open`'s limits. `encode` never fails.
9. All joints of a leg have the same strides and stretches, which are those that its source gives. No other joint's samples, and no tolerance, can move them.
10. A leg whose joints, lead or strikes make no sense is refused. Nothing is sorted or dropped for me.
11. A part has just the session's strides that lie wholly inside it, each with its duration, at the same moment in the recording.
12. Saving a part never crashes, whatever the start and length, and what it writes opens with the limits that the session needed.
13. A file keeps the samples and strides that it was written with, and so do its parts, even if encoding would now find others.

## Other rules
- A sample is a 16-bit whole number, taken to be hundredths of a degree, and the caller gives the rate.
- Legs, joints and samples are numbered from 0.
- The rules below on rises, ranges, rests and cycles are for a lead joint. None of them applies to paw strikes.
- A stride lasts from one rise to the next. A rise goes from the bottom third of the angle's recent range to the top third, so a step too small for that becomes part of a longer cycle.
- A stride begins where its rise passes the middle of that range, whichever direction the sensor counts in.
- The recent range is measured in windows of `longest_stride`, and has no option of its own.
- A hold, a sit or a wild sample has no say in the recent range, however far past the leg's swing it goes, if the leg takes ordinary steps for longer than `longest_stride` before the next one. A movement that comes back sooner counts, since it may be part of the stride.
- A movement that goes only a little further than the steps beside it is taken for a large step, and counts. A little is eight times as much as those steps usually differ, but at least 1/32 of their swing and at most 1/6, plus any drift among them.
- One wild sample that has no say makes no rise either. Several in a row, or one within the leg's swing, can, and so can the way into or out of a hold or a sit.
- Where no more than a third of the windows have a hold, a sit or a wild sample, they're just outvoted, which can move an uneven dog's strides by a sample or two.
- A lead joint that rises twice in a stride is found as two strides, or as none if those are too short. They're never joined by a guess.
- A short bout isn't judged alone. The recent range and the median cycle reach across rests.
- A leg is at rest in a window of `longest_stride` if its angle varies by less than `smallest_swing` there. That isn't asked of each stride, so a smaller tremble counts as strides if drift makes up the difference.
- `shortest_stride` and `longest_stride` are rounded down to whole milliseconds, and then to whole samples. If `longest_stride` comes to 0 samples, no two strikes make a stride.
- A cycle isn't a stride if it's under 3/5 or over 5/3 of the median of the cycles around it, or if it's next to one that's shorter than `shortest_stride`, as in a shake. Its samples are kept in a stretch, even if it's a real but very uneven step.
- A rise doesn't count if the leg rests partway up, so the step on each side of that rest is kept in a stretch. A pause of under twice `longest_stride` may not be seen as a rest, and is then part of a cycle.
- The samples before the first rise and after the last are a stretch.
- A stretch is cut into spans of at most 512 samples. A cycle of over 65,536 samples is never a stride.
- A strike that bounds no stride isn't kept, and doesn't cut a stretch.
- If a leg has several faults, the reason is the first of: no joints, unequal lengths, and then its lead or its first bad strike. A strike that's outside the leg is reported as that, even if it also goes backward.
- Legs start at the same moment, and may have different lengths or be empty.
- A stride that's coded directly is still a stride, and counts in the timing however badly it fits. A tie in size goes to direct coding.
- A stride that uses the template has a level beside its scale, so that a change of posture or a drifting sensor needs no corrections.
- Encoding stores a joint's template only if it saves more than its own 258 bytes, so a short clip may have none. A part keeps it just if one of the part's strides uses it, however little that saves.
- A reader ignores the padding bits at the end of a body, and accepts any order, layout and widths, even if the encoder wouldn't have chosen them.
- A file in which one leg's joints have different strides or stretches is refused as `:malformed`.
- `encode_joints` always writes version 2 of the format, which an older copy of this package refuses as `:unknown_version`.
- `save_part` always writes version 3, which an older copy refuses in the same way. A reader accepts that version's exact stretches in a file of any version.
- A part plays exactly the samples that its session plays, since to round them again could take them twice the tolerance from the recording.
- A span that lies wholly inside a part is kept as it is. What's left of the others is cut into stretches as usual, and coded without loss.
- Damage to a span that has none of a part's samples doesn't stop it from being saved.
- A `Session` that I put together myself can be saved, but fails as `:malformed` if a leg was opened with another tolerance than the one that I gave it.
