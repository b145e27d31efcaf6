# Notes

## Open questions about the spec
- **Should a start or end label that's alone on a straight level or upright line stick out past its
  end, to be nearer to it?** The ticket says that it "lands where it does today", and also that no
  label is far from its place while a much nearer spot is free. Those clash where a box or a crossing
  is just inside the end. I kept today's place there, so the label may go up to three quarters of
  its length farther off. With a second label on the line, it sticks out like any other.

## Rules that must always hold
1. My label is nearer to its own line than to any other. It's less than `gap + 2` from its own, and
   at least `gap + 2 + clearance` from the rest. On a trunk, the trunk is its own line, and the
   rest are the branches and every line outside the set.
2. My label covers no box and no other label, and no line runs through it.
3. A label for the start or the end of my line is in that half of it, and at least `gap + 3` from
   the other half. None of it reaches past the midpoint, unless its half does. The halves meet at
   the whole point nearest to halfway, and a tie rounds up. Each segment is measured to a millionth
   of a unit. On a trunk this holds for each of the set's lines, and the trunk itself isn't halved.
4. Every label of mine is placed, keyed, shared or reported, exactly once. A shared label leads to
   an earlier twin that's drawn on their trunk.
5. A key follows the same rules as a label, and its number leads to one label alone. Any others that
   it stands for are shared with that one.
6. A label isn't keyed or reported while there's a free spot for it beside its line. A spot is
   anywhere that's `gap` from the line, other than off an end of it. It's free if it meets rules 1
   to 3 and the padding. One that faces the line with a side needs nothing to spare. One that faces
   it with a corner has to be rounded, and may be missed if it can't move by a unit across and down.
   A twin's spots are those on its trunk and those that it has alone. No label is reported while the
   next key has a free spot.
7. Whatever is drawn beside a trunk is true of every line that runs there, since each has a twin in
   that set.
8. My label stays in its former place, at its present size, if that meets rules 1 to 3 and the
   padding among the labels that stayed before it. They stay first, in the diagram's order. A twin
   may stay beside its own branch, or on its trunk if nothing of its set has stayed there yet.
9. A label that stays is never moved or keyed to make room for another.
10. If I lay out an unchanged diagram again, giving each placed label its former place, none of them
    moves.
11. No label is moved off an end of its line to make it fit, however many points lie along a straight
    stretch. A point where a line goes exactly straight on isn't a bend.
12. Unless it stays in its former place, my label isn't left far from where it's meant to be while a
    much nearer spot is free. Nor is a key. README.md says how far they may stray.
13. My label isn't reported, or given a wider key, while it has a free spot for a key as narrow as a
    later label's. That goes for any number of digits, and on a trunk too.

## Other rules that a user would notice
- A label whose former place now breaks a rule is laid out as if it had none, and isn't drawn toward
  it.
- A label may stay where no search would put it. That's anywhere from `gap` to just under `gap + 2`
  away, even off the end of a line that has been shortened.
- If twins have different former places on one trunk, the first that can stay does, and the others
  are shared. It takes its turn as the twin whose former place it is, even if an earlier twin is then
  the one that's placed.
- "Nearer" is measured from the nearest point of a label, and not from its center. So a wide label
  may be 3 from an upright line of its own, and run along another line that's 9 away.
- A wide label on a short slanting line is keyed if it would reach past the midpoint, going straight
  from the start to the end. Where a half doubles back past the midpoint, or the line ends where it
  starts, only the distance from the other half counts.
- That distance is `gap + 3` on every line, even a level one, which needs no rounding.
- A label is never moved farther out than `gap`, or off an end of its line, to make it fit, though
  it may stay there.
- A middle label goes as near to the midpoint as it can, but may land at the very end of its line.
- A label with no room gets a key, and is reported only if the key has no room either.
- The narrow keys go to the first nine labels that have room for one. A later label is reported if
  only a narrow key fits, even if swapping numbers would key them all.
- A diagram may be any size. Every spot is tried before a label is keyed, however long that takes.
- Distances from the place that a label is meant for are straight across the page, and not along its
  line. So a label may be beside another stretch of a line that loops back near that place.
- In a tie a label goes above a line, or to the right of an upright one.
- A label's spots are about half its length apart. It may take one that strays to get well away from
  another line, but isn't nudged between spots to do so.
- Labels are never rotated, and one faces a slanting line with a corner. At a bend it may lie across
  the tip, or face the outside with a corner.
- A label isn't off the end of its line while some of it is beside a bend, or its middle is beside a
  level or upright segment, or the corner that faces a slanting segment is beside that.
- A point where a line doubles back along itself is a bend.
- Cutting a straight stretch into segments changes nothing, except that the halves of a slanting line
  may be rounded differently.
- A spot around the outside of a bend may need a further 8,000th of the gap to spare.
- Labels come before keys. No label moves or loses its place to make room for a key.
- Keys are numbered from 1 with no gaps. Those with the same number of digits follow the labels' order.
  A key on a trunk takes its turn as the first twin that it stands for.
- A line whose points are all the same has no sides, so its labels are reported unless they stay.
  It still keeps other lines' labels away.
- Where two lines run together, neither gets a label or a key along that stretch, unless it's
  the trunk of a set that has them both.
- Labels on one line are "like" if they have the same role, mark, width and height. The later ones
  are ordinary labels. One with another mark or size can be in a set of its own, so a trunk can carry
  both a name and a multiplicity.
- A line that ends with the trunk has no branch. So where all of a set's lines are the same, only
  their other half keeps the label from their far end.
- A set competes for room as one label. So it can lose its only spot to a label that has no other,
  however many twins are then keyed or reported.
- A trunk's fork is an end of it, and not a bend.
- Twins that are tried alone may push other labels aside. If that frees their trunk, they go there.
- A twin that stays beside its branch is still in its set. What's on the trunk has to be in the
  proper half of its line too.
- A label or a box may have no width or height.
