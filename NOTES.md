# Notes

## Open questions about the spec
- **From where is "nearer" measured?** From the nearest point of the label's rectangle, and not from
  its center, since a reader sees the white space between a label and a line. So with nowhere better,
  a wide label may be 3 from an upright line of its own, and run along another line that's 9 away.
  Measuring from the center too would key it.
- **When is a label "in the proper half"?** The line is halved by its length. The label has to be
  nearer to its own half than to the other, and none of it may reach past the midpoint, going straight
  from the start to the end. So a wide label on a short slanting line is keyed, even if its corner
  could sit right at the start. Judging by its center would place more, and less clearly. Where a
  half itself goes past the midpoint and doubles back, or the line ends where it starts, only the
  nearness counts.
- **How much nearer is near enough?** The other half has to be at least `gap + 3` away, on every
  line. Two of those units allow for rounding the label's position, and one for rounding the
  midpoint. A level line could do with less, and would then place a few labels that are now keyed,
  such as one that's 3 from its line and 5.8 from the other half. The safer limit was kept.
- **When has a label "found no room"?** When nothing is free at exactly `gap` from its line. It's
  never moved farther out, or off an end of the line, to make it fit.
- **Is a middle label confined too?** No. It goes as near to the midpoint as it can, but anywhere
  along its line is better than a key. So it can land at the very end, and look like an end label.
- **What's the difference between "keyed" and "reported"?** A label with no room gets a key, and is
  listed under its number. If even the key has no room, the label is reported as unplaced.
- **Who gets the narrow keys?** The first nine labels that have room for one. A later label is
  reported if only a narrow key fits, even though swapping numbers would give every label a key.
- **How large can a diagram be?** The spec gives no size. README.md has the times, and the slow cases
  are slow because every spot is tried before a label is keyed. Giving up sooner would break rule 6.

## Rules that must always hold
1. My label is nearer to its own line than to any other. It's less than `gap + 2` from its own, and
   at least `gap + 2 + clearance` from the rest.
2. My label covers no box and no other label, and no line runs through it.
3. A label for the start or the end of my line is in that half of it, and at least `gap + 3` from
   the other half. None of it reaches past the midpoint, unless its half does. The halves meet at
   the whole point nearest to halfway, and a tie rounds up. Each segment is measured to a millionth
   of a unit.
4. Every label of mine is placed, keyed or reported, exactly once.
5. A key follows the same rules as a label, and its number leads to that label alone.
6. A label isn't keyed or reported while there's a free spot for it beside its line. A spot is
   anywhere that's `gap` from the line, other than off an end of it. It's free if it meets rules 1
   to 3 and the padding. One that faces the line with a side needs nothing to spare. One that faces
   it with a corner has to be rounded, and may be missed if it can't move by a unit across and down.

## Other rules that a user would notice
- A label prefers the place that it's meant for, and then not to stick out past a bend. In a tie it
  goes above a line, or to the right of an upright one.
- A label's spots are about half its length apart. It takes one that strays by up to twice its
  thickness to get well away from another line, but isn't nudged between spots to do so.
- Labels are never rotated, and one faces a slanting line with a corner. At a bend it may lie across
  the tip, or face the outside with a corner.
- A label isn't off the end of its line while some of it is beside a bend, or its middle is beside a
  level or upright segment, or the corner that faces a slanting segment is beside that.
- A spot around the outside of a bend may need a further 8,000th of the gap to spare.
- Labels come before keys. No label moves or loses its place to make room for a key.
- Keys are numbered from 1 with no gaps. Those with the same number of digits follow the labels' order.
- A line whose points are all the same has no sides, so its labels are reported. It still keeps other
  lines' labels away.
- Where two lines run together, neither gets a label or a key along that stretch.
- A label or a box may have no width or height.
