# Reviews

## 2027-01-09, at af96735

I called `place` from another package, and checked its answers with separate code.

- 125,000 random diagrams with curves, trunks, empty labels and odd options, each edited twice and
  laid out again from its former places. None panicked, and no label moved on an unchanged diagram.
  In the tenth that I measured, nothing overlapped, was ambiguous or was in the wrong half.
- 60,000 diagrams at the limits of the coordinates, sizes and options. None panicked or moved.
- 3,000 class diagrams with upright, slanting and curved links, and 180,000 small ones. I took one
  label or key out at a time, to see whether it had a better place among the rest.
- Times for stars, fans, buses, arcs, piles, wide trunks and a line of 200,000 points, some of them
  scaled up by 1,000. README.md's two examples print what it says.

### Bugs
Both use the default options. A box is given as x, y, width and height.

**1. An early label is reported, though its narrow key has room and later labels get those keys.**
- Input: line k is (0,200k), (200,200k), for k from 0 to 9. Label k is a start label of line k, and
  label 10 is a middle label of line 0. All are 120 by 13. The boxes are (-500,1,1500,50),
  (-500,-50,558,50), (74,-50,900,50) and (-50,100,50,2000). So line 0 has room for one narrow key.
- Right answer: label 0 has key 1 at (60,-15), labels 1 to 9 have keys 2 to 10, and only label 10 is
  reported. NOTES.md says "The narrow keys go to the first nine labels that have room for one", and
  only lets a *later* label be reported. It's also what `place` gives if label 10 is left out.
- What it did: labels 1 to 9 have keys 1 to 9, and labels 0 and 10 are both reported. Nothing is
  drawn at (60,-15), so label 0's text is missing from the diagram and the legend for no gain.
- Of 857 class diagrams with nine keys or more, 5 reported a label in this way. In 3, a label got a
  wide key while later ones had narrow keys.

**2. A middle label goes to the very start of its line, though the spot at the midpoint is free.**
- Input: the lines are (90,0), (260,0); then (60,30), (180,30); then (100,-60), (100,140). There are
  no boxes. Line 1 has three middle labels: 90 by 10, 20 by 10 and 90 by 20.
- Right answer: with the others where they are, label 1 is at (110,33), centered on the midpoint.
  NOTES.md says "A middle label goes as near to the midpoint as it can", and lets this one stray by
  20 to get well away from another line. `place` does put it there if the other two are given their
  places as former places.
- What it did: labels 0 and 2 are at (109,17) and (135,33), and label 1 is at (60,17). That's 50 from
  the midpoint and on the far side of the crossing, where it reads as a start label.
- It's rare: 6 of 675,000 labels in the small diagrams were over 30 farther from where they're meant
  to be than a free spot was.

### For the owner to decide
These follow the documents, but could hurt a user.

- **A former place that's a unit off is forgotten.** A middle label of 40 by 10 stays at (20,-13) on
  (0,0), (400,0). Make it 11 high, or move the line up by 1, and it jumps to (180,-14), though
  (20,-14) is free. Left of an upright line, making its text 1 wider or 2 narrower does the same.
  Should it go to the nearest free spot?
- **A label that stays can come to look like another kind.** An end label of 28 by 10 is at (172,-13)
  on (0,0), (200,0). Lengthen the line to 330, and it stays, 7 past the midpoint and 130 from its
  end. A middle label of 40 by 10 stays at (204,-5) on the shorter line, wholly off its end.
- **One odd link makes a wide trunk slow, and loses all its labels.** 8,000 twins on one trunk take
  0.02 s. Give one another mark, and all 8,000 are reported, after 53 s. That's as slow as with no
  marks. 1,000 take under a second, and I stopped 20,000 after two minutes.

I also tried wide start labels on 40,000 short lines with two bends, since the rule about reaching
past the midpoint is waived for a half that doubles back. Wherever the end was clear of the start's
box, the label came nearer to the start than to the end.
