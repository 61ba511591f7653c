# The file format
The spec functions in format/ say the same for the proofs, so change them with it.

A *number* is an unsigned LEB128 varint, of at most 10 bytes. A *signed number* is one in zigzag form, which counts 0, -1, 1, -2 and so on.

## The session
| Field | Form |
|-|-|
| The signature | `DOGS`, and then the version, which is the byte 1, 2 or 3 |
| Samples in a second | A number, from 1 to 2^32 - 1 |
| The tolerance | A number, up to 65,535 |
| The count of joints | A number |
| Each joint | See below |
| The legs | Not in version 1. See below |
| The CRC-32 of all the bytes before it | 4 bytes, lowest first |

`encode` writes version 1, in which each joint is a leg of its own, and leads it. `encode_joints` writes version 2. `save_part` writes version 3, which is laid out like version 2, and tells a reader that it has to know exact stretches.

## The legs
Each leg takes the next of the joints, in order, and together they take them all.

| Field | Form |
|-|-|
| The count of legs | A number |
| For each leg, its count of joints | A number, from 1 |
| And then what timed it | A number: 0 for paw strikes, or else 1 for its first joint, 2 for its second and so on |

All of a leg's joints must have spans of the same durations, with their stretches in the same places.

## A joint
A joint is a series of *spans*. Each starts where the one before it ends, so a gap or an overlap can't be written. All the timing is in the index, apart from the samples.

| Field | Form |
|-|-|
| Whether it has a template | A number, 0 or 1 |
| The template, if it has one | 258 bytes |
| The count of spans | A number |
| The index | Two numbers for each span |
| The bodies | One for each span, in order |

A span's first number is `4 × change + kind`. The change is its duration less that of the span before it (or 0), in zigzag form. A duration is from 1 to 65,536 samples. Its second number is the size of its body in bytes.

| Kind | The span is | Its body is |
|-|-|-|
| 0 | A stretch with no stride in it | Direct, or exact |
| 1 | A stride | Direct |
| 2 | A stride | A fit, and then the corrections. The joint must have a template |

A **direct** body has the first sample in 2 bytes, lowest first, and then the corrections. That sample is the prediction for the whole span.

An **exact** body is a direct one with the byte 255 between the first sample and the corrections, which never start with that byte. Its tolerance is 0, whatever the session's is. A reader accepts it in any version.

## Templates
A template is a *center* and 128 *points*, each in 2 signed bytes, lowest first. The points are evenly spaced around one stride, so point 128 is point 0 again.

A *fit* stretches the template over one stride. It's seven signed numbers:

| Field | Range | Meaning |
|-|-|-|
| 5 knots | -255 to 255 | How far ahead the template is, in 2048ths of a stride, at the start, at each quarter and at the end |
| The scale, less 256 | The scale is 0 to 1023 | In 256ths |
| The level | -65,535 to 65,535 | Added to the center |

This is the prediction for sample `i` of a stride. `/` rounds down, even below 0, and `%` is never negative.

    time    = i × (2^30 / duration)
    q       = time / 2^28
    phase   = time / 128 + knot[q] × 4096 + (knot[q + 1] - knot[q]) × (time / 2^16 % 4096)
    p       = phase / 2^16 % 128
    shape   = point[p] + ((point[p + 1] - point[p]) × (phase / 16 % 4096) + 2048) / 4096
    prediction = center + level + (shape × scale + 128) / 256, limited to -32,768 to 32,767

## Corrections
Every sample has a prediction and a correction. Its angle is `prediction + correction × (2 × tolerance + 1)`, limited to the range -32,768 to 32,767. A correction is at most 65,535 either way.

If all of a span's corrections are 0, they take no bytes. Otherwise they're written as bits, lowest first, and padded with zeros to a whole byte:

| Bits | Field |
|-|-|
| 2 | The order, from 0 to 2: how many times each correction was replaced by its difference from the one before. The one before the first is 0 |
| 5 | The Rice width of the codes, at most 19 |
| 1 | 1 if the layout is sparse, and 0 if it's dense |
| 4 | Only if it's sparse: the Rice width of the gaps |

The differences 0, -1, 1, -2, 2… have the *codes* 0, 1, 2, 3, 4…, which are under 2^19. A number `n` with Rice width `w` is `n >> w` zeros, a one, and then the low `w` bits of `n`.

- The dense layout has each sample's code.
- The sparse layout has, for each code that isn't 0, the gap before it and then the code less 1. A gap is a count of codes that are 0. It ends with the gap that reaches the end of the span, even if that's 0.

The encoder takes the lowest order that has the smallest sum of absolute differences, from the third sample on. It takes the sparse layout if under a third of the codes aren't 0. Each Rice width is the largest `w`, within its limit, for which `2^w` is at most the mean of the numbers that it's for, or else 0.
