# Notes

## Rules that must always hold
1. My label is nearer to its own line than to any other. It's less than `gap + 2` from its own, and
   at least `gap + 2 + clearance` from the rest. On a trunk, the trunk is its own line, and the
   rest are the branches and every line outside the set.
2. My label covers no box and no other label, and no line runs through it.
3. A label for the start or the end of my line is in that half of it, and at least `gap + 3` from
   the other half. None of it reaches past the midpoint, unless its half does or the line ends where
   it starts. The halves meet at the whole point nearest to halfway, and a tie rounds up. Each
   segment is measured to a millionth of a unit. On a trunk this holds for each of the set's lines,
   even one whose twin stays beside its branch, and the trunk itself isn't halved.
4. Every label of mine is placed, keyed, shared or reported, exactly once. A shared label leads to
   an earlier twin that's drawn on their trunk.
5. A key follows the same rules as a label, and its number leads to one label alone. Any others that
   it stands for are shared with that one.
6. Whatever is drawn beside a trunk is true of every line that runs there, since each has a twin in
   that set.
7. My label is only ever moved to a *spot*, which is `gap` from its line, apart from rounding, and
   isn't off an end of it. At a spot, some of the label is beside a bend, or its middle is beside a
   level or upright segment, or it faces a slanting segment or the outside of a bend with a corner.
   A twin's spots are those on its trunk and those that it has alone.
8. My label isn't keyed or reported while it has a *free* spot, which is one that meets rules 1 to 3
   and the padding. A spot that faces the line with a side needs nothing to spare. One that faces it
   with a corner has to be rounded, and may be missed if it can't move by a unit across and down.
   Around the outside of a bend, it may need a further 8,000th of the gap.
9. The narrow keys go to the first labels that have room for them. So my label isn't reported while
   it has a free spot for the next unused key, and it isn't reported or given a wider key while it
   has one for a later label's key. That goes for any number of digits, and on a trunk too. A later
   label may be reported even if swapping numbers would key them all.
10. My label stays in its former place, at its present size, if that meets rules 1 to 3 and the
    padding among the labels that stayed before it. They stay first, in the diagram's order, and are
    never moved or keyed to make room for another. A twin may stay beside its own branch, or on its
    trunk if nothing of its set has stayed there yet.
11. If I lay out an unchanged diagram again, giving each placed label its former place, none of them
    moves.
12. Unless it stays in its former place, my label isn't left far from where it's meant to be while a
    much nearer spot is free. Nor is a key. README.md says how far they may stray.

## Other rules that a user would notice

### Lines and spots
- A bend is a point where a line turns or doubles back. A trunk's fork is an end of it, and not a
  bend.
- Cutting a straight stretch into segments changes nothing, except that the halves of a slanting line
  may be rounded differently.
- "Nearer" is measured from the nearest point of a label, and not from its center. So a wide label
  may be 3 from an upright line of its own, and run along another line that's 9 away.
- Where two lines run together, neither gets a label or a key along that stretch, unless it's
  the trunk of a set that has them both.
- A line whose points are all the same has no sides, so its labels are reported unless they stay.
  It still keeps other lines' labels away.
- Labels are never rotated. A label or a box may have no width or height.
- A diagram may be any size. Every spot is tried before a label is keyed, however long that takes.

### Which spot a label takes
- A middle label may land at the very end of its line, if nothing nearer to the midpoint is free.
- Distances from the place that a label is meant for are straight across the page, and not along its
  line. So a label may be beside another stretch of a line that loops back near that place.
- In a tie a label goes above a line, or to the right of an upright one.
- A label weighs spots that are about half its length apart. It may take one that strays to get well
  away from another line, but isn't nudged between them to do so.

### Keys
- Labels come before keys. No label moves or loses its place to make room for a key.
- Keys are numbered from 1 with no gaps. Those with the same number of digits follow the labels' order,
  in which a key on a trunk counts as the first twin that it stands for.

### Trunks
- If a line has several labels with the same role, mark, width and height, the later ones are
  ordinary labels. One with another mark or size can be in a set of its own, so a trunk can carry both
  a name and a multiplicity.
- A line that ends with the trunk has no branch. So where all of a set's lines are the same, only
  their other half keeps the label from their far end.
- A set competes for room as one label. So it can lose its only spot to a label that has no other,
  however many twins are then keyed or reported.
- Twins that are tried alone may push other labels aside. If that frees their trunk, they go there.

### Former places
- A former place needn't be a spot. A label may stay anywhere from `gap` to just under `gap + 2` from
  its line, even past the end of one that has been shortened.
- In the order of staying, a place on a trunk counts as the twin whose former place it is, even if an
  earlier twin is then the one that's placed.
