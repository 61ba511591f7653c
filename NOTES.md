# Notes

## Rules that must always hold
- **Tolerance.** Every sample of every joint comes back within the tolerance that I asked for, however wrong my strikes or my choice of lead, so an uneven step is never smoothed into a normal one. That goes for a saved part too, and for a part of a part.
- **Cover.** Strides and directly coded stretches cover each joint's recording exactly once, with no gap and no overlap.
- **Templates.** A joint's stride uses that joint's template only when that takes fewer bytes than coding it directly, so a tie goes to direct coding.
- **Playing.** I get the same angle for a moment wherever I start playing.
- **Timing.** All joints of a leg have the same strides and stretches, which are those that its lead or its strikes give. No other joint's samples, no tolerance and no way of coding a stride can change them, or a comparison of them.
- **Comparing.** I can compare two legs without unpacking samples. Every moment that both recorded is in exactly one of the four counts, the one that their strides say, and swapping the legs only swaps the two one-sided counts.
- **Encoding.** It has no limit, and `encode` never fails. `encode_joints` refuses a leg whose joints, lead or strikes make no sense, and sorts or drops nothing for me.
- **Stored files.** Whatever was written, in any version, opens once I lift `open`'s limits. It keeps the samples and strides that it was written with, and so do its parts, even if encoding would now find others.
- **Damage.** A damaged file is refused, and unless I raise the limits, no file can crash my program or take more memory than README.md says.
- **Parts.** A part has just the session's strides that lie wholly inside it, each with its duration, at the same moment in the recording. Saving one never crashes, whatever the start and length, and it opens with the limits that the session needed.

## Other rules
These are the ones that neither SPEC.md nor README.md gives.

### Finding a lead joint's strides
None of these applies to paw strikes.
- A cycle lasts from one rise to the next. A rise goes from the bottom third of the angle's recent range to the top third, so a step too small for that becomes part of a longer cycle. The samples before the first rise and after the last are a stretch.
- A cycle isn't a stride if it's under 3/5 or over 5/3 of the median of the cycles around it, or if it's next to one that's shorter than `shortest_stride`, as in a shake. Its samples are kept in a stretch, even if it's a real but very uneven step. This may drop two slow steps between skips, even if they last longer than `longest_stride`.
- The recent range is measured in windows of `longest_stride`, and has no option of its own. Both it and the median cycle reach across rests.
- A hold within the leg's swing has a say in the recent range, since it can't be told from a pause.
- A movement is taken for a large step, and not a hold, if it goes past the steps beside it by no more than eight times as much as they usually differ. That's kept within README.md's two fractions of their swing, and any drift among them is added. A very large step is taken for a hold, so a few that come close together, or one at an end of the recording, may move a steady walk's strides.
- Where no more than a third of the windows have a hold, a sit or a wild sample, they're just outvoted, which can move an uneven dog's strides by a sample or two.
- A single wild sample that has no say in the range makes no rise either.
- Rest is judged for each window and not for each stride, so a tremble of under `smallest_swing` counts as strides if drift makes up the difference.
- A rise doesn't count if the leg rests partway up, so the step on each side of that rest is kept in a stretch. A pause of under twice `longest_stride` may not be seen as a rest, and is then part of a cycle.

### Encoding
- Legs start at the same moment, and may have different lengths or be empty.
- `shortest_stride` and `longest_stride` are rounded down to whole milliseconds, and then to whole samples. If `longest_stride` comes to 0 samples, no two strikes make a stride.
- A stretch lasts at most 512 samples, so a longer time without strides is cut into several, as is what's left at a part's edge. A strike that bounds no stride isn't kept, and doesn't cut one.
- If a leg has several faults, the reason is the first of: no joints, unequal lengths, and then its lead or its first bad strike. A strike that's outside the leg is reported as that, even if it also goes backward.

### Files and parts
- A reader ignores the padding bits at the end of a body, and accepts any order, layout and widths, even if the encoder wouldn't have chosen them. It accepts a part's exact stretches in a file of any version.
- A file in which one leg's joints have different strides or stretches is refused as `:malformed`.
- `encode_joints` always writes version 2 of the format, and `save_part` version 3. A copy of this package that's older than the call refuses its files as `:unknown_version`.
- A part keeps a joint's template just if one of the part's strides uses it, however little that saves.
- A `Session` that I put together myself can be saved, but fails as `:malformed` if a leg was opened with another tolerance than the one that I gave it.
