# Reviews

The four bugs below have been fixed, and the owner has settled the questions. README.md and NOTES.md
say what holds today.

## 2027-01-09, at af96735

I called `place` from another package, and checked its answers with separate code.

- 125,000 random diagrams with curves, trunks, empty labels and odd options, each edited twice and
  laid out again from its former places. None panicked, and no label moved on an unchanged diagram.
  In the tenth that I measured, nothing overlapped, was ambiguous or was in the wrong half.
- 60,000 diagrams at the limits of the coordinates, sizes and options. None panicked or moved.
- 3,000 class diagrams with upright, slanting and curved links, and 180,000 small ones. I took one
  label or key out at a time, to see whether it had a better place among the rest.
- Times for stars, fans, buses, arcs, piles, wide trunks and a line of 200,000 points, some of them
  scaled up by 1,000. README.md's two examples print what it says.

### Bugs
Both use the default options. A box is given as x, y, width and height.

**1. An early label is reported, though its narrow key has room and later labels get those keys.**
- Input: line k is (0,200k), (200,200k), for k from 0 to 9. Label k is a start label of line k, and
  label 10 is a middle label of line 0. All are 120 by 13. The boxes are (-500,1,1500,50),
  (-500,-50,558,50), (74,-50,900,50) and (-50,100,50,2000). So line 0 has room for one narrow key.
- Right answer: label 0 has key 1 at (60,-15), labels 1 to 9 have keys 2 to 10, and only label 10 is
  reported. NOTES.md says "The narrow keys go to the first nine labels that have room for one", and
  only lets a *later* label be reported. It's also what `place` gives if label 10 is left out.
- What it did: labels 1 to 9 have keys 1 to 9, and labels 0 and 10 are both reported. Nothing is
  drawn at (60,-15), so label 0's text is missing from the diagram and the legend for no gain.
- Of 857 class diagrams with nine keys or more, 5 reported a label in this way. In 3, a label got a
  wide key while later ones had narrow keys.

**2. A middle label goes to the very start of its line, though the spot at the midpoint is free.**
- Input: the lines are (90,0), (260,0); then (60,30), (180,30); then (100,-60), (100,140). There are
  no boxes. Line 1 has three middle labels: 90 by 10, 20 by 10 and 90 by 20.
- Right answer: with the others where they are, label 1 is at (110,33), centered on the midpoint.
  NOTES.md says "A middle label goes as near to the midpoint as it can", and lets this one stray by
  20 to get well away from another line. `place` does put it there if the other two are given their
  places as former places.
- What it did: labels 0 and 2 are at (109,17) and (135,33), and label 1 is at (60,17). That's 50 from
  the midpoint and on the far side of the crossing, where it reads as a start label.
- It's rare: 6 of 675,000 labels in the small diagrams were over 30 farther from where they're meant
  to be than a free spot was.

### For the owner to decide
These follow the documents, but could hurt a user.

- **A former place that's a unit off is forgotten.** A middle label of 40 by 10 stays at (20,-13) on
  (0,0), (400,0). Make it 11 high, or move the line up by 1, and it jumps to (180,-14), though
  (20,-14) is free. Left of an upright line, making its text 1 wider or 2 narrower does the same.
  Should it go to the nearest free spot?
- **A label that stays can come to look like another kind.** An end label of 28 by 10 is at (172,-13)
  on (0,0), (200,0). Lengthen the line to 330, and it stays, 7 past the midpoint and 130 from its
  end. A middle label of 40 by 10 stays at (204,-5) on the shorter line, wholly off its end.
- **One odd link makes a wide trunk slow, and loses all its labels.** 8,000 twins on one trunk take
  0.02 s. Give one another mark, and all 8,000 are reported, after 53 s. That's as slow as with no
  marks. 1,000 take under a second, and I stopped 20,000 after two minutes.

I also tried wide start labels on 40,000 short lines with two bends, since the rule about reaching
past the midpoint is waived for a half that doubles back. Wherever the end was clear of the start's
box, the label came nearer to the start than to the end.

## 2027-01-09, at 407f135

A second review of the same code, so the bugs above are still open. I called `place` from another
package, and looked where the first review didn't.

- 40,500 labels alone on a line, on slants, bends and curves cut into 8 to 200 segments, and 51,000
  more on links between two boxes. I measured each against the place that it's meant for.
- 20,000 class diagrams, changed in ways that shouldn't matter. The order of the boxes or the lines
  made no difference. Repeating points, reversing the lines or moving the diagram far off changed
  what was keyed or reported in about 1% or fewer, for better and for worse.
- 4,000 sessions of 12 edits, with places passed on as `remember` does. Of 251,000 former places,
  none was lost when a link was deleted or the labels were reordered.
- 5,000 diagrams side by side, with 1,537 keys. The numbers were in order and had no gaps, and no
  label or key moved when it was laid out again.
- Times for columns of parallel links, sequence diagrams, nested links, long diagonals, bundles of
  curves and many labels on one winding line. Both `Problem`s print properly from another package.

### Bugs
Both use the default options. A box is given as x, y, width and height.

**1. A wide end label goes to a bend far from its end, though nothing is in its way.**
- Input: the only line is (0,0), (290,95), (290,190), and there are no boxes. The only label is its
  end label, 100 by 13.
- Right answer: about (293,177), beside the end. NOTES.md says "A label prefers the place that it's
  meant for". `place` puts it at (293,178) if it's 90 wide, or if the first point is (0,95). It puts
  it at (293,177) if the line is reversed and it's a start label.
- What it did: it's at (291,79), above the bend and 98 from the end, where it can be read as a middle
  label. With a box at (240,190,100,60), the start label of the reversed line goes there too.
- It's common, and unlike the first review's second bug it needs no other label or line. I tried
  end labels alone on links between two boxes, where the spot at the end was free. This many landed
  over 30 from the end:

  | Link | 28 wide | 60 wide | 100 wide |
  |-|-|-|-|
  | Slanting, and then upright | 0 of 2,000 | 421 of 1,983 | 817 of 1,852 |
  | Two right angles, rounded with a radius of 8 | 0 of 2,000 | 205 of 2,000 | 260 of 1,892 |
  | The same, with sharp corners | 0 of 2,000 | 0 of 2,000 | 0 of 1,904 |

  Start labels do it on finely flattened curves. One of 80 by 13 was 58 along a nearly upright one.

**2. A long column of parallel links takes minutes if its labels are listed from the top down.**
- Input: line k is (0,28k), (200,28k), for k from 0 to 39,999, as in the sequence diagram of a long
  trace. Label k is its middle label, 120 by 13. There's one box, (0,-62,200,60), like a heading
  just above the first line. So each label goes below its line, and all are placed.
- Right answer: about a second. It takes 0.7 s with the labels listed from the bottom up, which gives
  the same places, and 0.6 s without the box. README.md gives 7 s for 40,000 links with three times
  as many labels, and this is none of the kinds of crowding that it lists.
- What it did: it took 148 s. 5,000 links take 2 s, 10,000 take 10 s and 20,000 take 36 s, so a
  diagram of an everyday size isn't affected.

### For the owner to decide
- **A point where a line goes straight on lets a label slide off the line's end.** There's a box at
  (10,-50,200,100), and a start label of 40 by 10. On (0,0), (200,0) it's keyed. On (0,0), (5,0),
  (200,0), which looks the same, it's placed at (-32,-13), with 32 of its 40 off the end. NOTES.md
  says that a label is never moved off an end, and that such a point isn't a bend on a trunk. It
  doesn't say whether it's one on other lines, and the tests' model takes it as one. Should it be?
- **One twin that forks early loses the labels of the rest.** There's a box at (0,0,100,40). Lines
  (50,40), (50,140), (0,140), (0,160) and (50,40), (50,140), (100,140), (100,160) share a start label
  of 28 by 13 at (53,42). Add the line (50,40), (50,48), (200,48) with a third twin, and the first two
  are reported, without even a key, though they still run on together for 92 with nothing beside
  them. NOTES.md says that nothing is drawn past the fork. Should they share a label there?
