# link_labels

This Stet package places the labels of a diagram whose links have already been routed. A label that
sits between two arrows can reverse a diagram's meaning, so the package puts each one where it clearly
belongs to its own line, and covers no box and no other label.

You give it boxes, lines and measured labels, each meant for the start, the middle or the end of a
line. It gives back a place for each label, and you do the drawing. A label with no room gets a small
numbered key and an entry in a legend. If even the key has no room, the label is reported. Links that
share a trunk can share one label on it, and labels can stay where they were when a diagram is edited.

## Placing labels

Add the package to your project with `stet add PATH/TO/link_labels local/link_labels`. Then save this
program as src/main.stet, and run it with `stet run`. It labels two opposite arrows between two boxes.

```stet
import local/link_labels { Diagram, Label, Line, Point, Rect, place }

fn main() {
  names = ["sends", "acknowledges", "0..*"]
  layout = place(Diagram {
    boxes: [Rect { x: 0, y: 0, width: 80, height: 60 }, Rect { x: 280, y: 0, width: 80, height: 60 }],
    lines: [
      Line { points: [Point { x: 80, y: 22 }, Point { x: 280, y: 22 }] },
      Line { points: [Point { x: 280, y: 38 }, Point { x: 80, y: 38 }] },
    ],
    labels: [
      Label { line: 0, width: 40, height: 13 },
      Label { line: 1, width: 90, height: 13 },
      Label { line: 0, role: :end, width: 28, height: 13 },
    ],
  })

  for at, outcome in layout.outcomes {
    match outcome {
      :placed(rect) => Console.print("{names[at]} at {rect.x}, {rect.y}")
      :keyed(key) => Console.print("key {key.number} at {key.rect.x}, {key.rect.y} is {names[at]}")
      :shared(first) => Console.print("{names[at]} is drawn once, as label {first}")
      :unplaced => Console.print("no room for {names[at]}")
    }
  }
}
```

It prints the top left corner of each label:

```text
sends at 160, 6
acknowledges at 135, 41
0..* at 250, 6
```

For a larger example, demo/main.stet draws a class diagram with a legend and a shared trunk. In this
package's folder, build it with `stet build demo/main.stet -o tmp/demo`, and run
`tmp/demo > tmp/demo.svg`.

## What you give and get

- Coordinates are whole numbers, y grows downward, and a `Rect` is given by its top left corner.
  Round your measurements up. For finer placement, scale everything, including the options.
- A point's `Coordinate` is within ±100,000,000, and a `Length` is at most that, which keeps the
  geometry exact. Check numbers from outside with `Coordinate.of`, `Position.of` and `Length.of`.
- A line is two or more points, from its start to its end. Flatten a curve into short segments. A
  point where it goes exactly straight on isn't a bend.
- A box is anything that labels must stay off, such as a node, a large arrowhead or the margin of a
  page. For a container that has links inside it, pass its four borders as thin boxes.
- `layout.outcomes` has an entry for each label, in order. `layout.legend` lists the keyed labels by
  number, starting with key 1, and `layout.unplaced` lists those that have no room at all.
- Keys get wider with each digit, and the narrow ones go to the first labels that have room for them.
- `place` fails with a `Problem` if a line has fewer than two points, or a label names no line.

To change the spacing or the size of keys, pass `Options { … }` as a second argument. The three spaces
are each a `Length`, and the two sizes of a key are each a `KeyLength`, which is at most 1,000,000. An
option that's out of range panics.

| Option | Default | Meaning |
|-|-|-|
| `gap` | 3 | The space between a label and its own line, at least 1. Rounding adds less than 2 beside a slanting line or around a bend. |
| `clearance` | 4 | Every other line is at least `gap + 2 + clearance` away. |
| `padding` | 2 | The space between a label and a box or another label. |
| `key_size` | 12 | The height of a key, and its width with one digit. |
| `digit_width` | 6 | What each further digit adds to a key's width. |

A start or end label also stays at least `gap + 3` from the other half of its line. So beside a level
line, with the default gap, it stops 6 short of the midpoint. Where the line slants or bends, no part
of the label reaches past the midpoint, going straight from the start to the end. A label may only
reach past it if its half of the line does so too, or if the line ends where it starts.

## How near a label lands to its place

A start or end label is meant for its end of the line, and its distance is from that point to the
label's nearest point. A middle label's is from the midpoint to its center, not counting how far that
stands out from the line. A label or key that's placed afresh ends up in about the nearest spot that
the others leave free, but it may stray farther by the sum of the distances in this table. Its
*thickness* is the lesser of its width and height, and its *length* is the greater.

| Why it strays | At most | For 60 by 13 |
|-|-|-|
| To get well away from another line, which is twice as far as it has to be | Twice its thickness | 26 |
| So as not to stick out past a bend or an end | Its thickness | 13 |
| For rounding, and to be above its line or to the right of it | `2 * gap + 4` | 10 |

The table has one exception. A start or end label that's alone on a straight level or upright line
keeps flush with its end. It may stray by three quarters of its length, instead of its thickness, so
as not to stick out.

## One label for links that share a trunk

Give labels that read the same the same `mark`, which is any Int, as in
`Label { line: 0, role: :start, width: 28, height: 13, mark: 1 }`. By default a label has none.

Start labels are *twins* if they have the same mark, width and height, and their lines leave the same
point in exactly the same direction. End labels are twins in the same way, looking back from the last
point. Middle labels have no twins, and of several like labels on one line only the first counts.

A set of twins has one *trunk*, which lasts until any of its lines parts from the rest or ends.
Nothing is shared past that fork, even where some twins run on together. A label on the trunk keeps
away from the branches that follow, as it does from every line outside the set. So one link with no
twin blocks the stretch of trunk that it runs along, which is then as slow as with no marks.

For each set, `place` tries four things in order:

1. The set is drawn once on its trunk, in the proper half of each of its lines.
2. Each twin is placed alone.
3. The twins that still have no place get one key on the trunk.
4. Each is keyed or reported alone.

Where one label or key stands for several twins, the first is `:placed` or `:keyed`. The others are
`:shared(first)`, which gives its index. They have nothing to draw, and are in neither list.

## Keeping labels still while a diagram is edited

Give a label a `former_place`, which is the top left `Corner` that it had in the last layout, and it
stays there at its present size, even if it would prefer another spot. By default it has none. Save
the places in the labels after each layout, before an edit can change their indexes:

```stet
import local/link_labels { Corner, Diagram, Label, Layout, Line, Point, place }

// A shared label gets its twin's place, so that the text stays even if that twin is deleted.
fn remember(edit diagram: Diagram, layout: Layout) {
  for at, edit label in diagram.labels {
    drawn = if layout.outcomes[at] is :shared(first) { first } else { at }
    label.former_place = match layout.outcomes[drawn] {
      :placed(rect) => Corner { x: rect.x, y: rect.y }
      else => none
    }
  }
}

fn main() {
  var diagram = Diagram {
    lines: [0, -18].map(y => Line { points: [Point { x: 0, y }, Point { x: 200, y }] }),
    labels: [Label { line: 0, width: 40, height: 10 }],
  }

  layout = place(diagram)  // The second line keeps the label below the first, at 80, 3.
  remember(edit diagram, layout)

  diagram.lines.truncate(1)
  if place(diagram).outcomes[0] is :placed(rect) { Console.print("still at {rect.x}, {rect.y}") }
}
```

The label stays below its line, although there's now room above it:

```text
still at 80, 3
```

- Labels stay first, in the diagram's order, and are `:placed` as usual. The rest are then placed
  around them, keyed or reported. One that stays never makes room for another, so a fresh layout may
  fit more. Clear the former places to get one.
- A former place is ignored if the label would now break a rule there: if it's no longer beside its
  line or in its half, or is too near another line, a box or an earlier label that stays. The
  label is then laid out as if it had none, even if its former place is only a unit off.
- A label that stays may end up far from the place that it's meant for, so clear the former places
  of a line that has changed much.
- A twin may stay beside its own branch, or on its trunk. What stays on the trunk stands for all of
  the set that don't stay elsewhere, and the first of those is `:placed`. If nothing stays there,
  those twins are tried like any set, starting with the trunk, even if there's only one.
- Keys have no former places, and are placed and numbered afresh.

## How it works

Each label slides along both sides of its line and around its bends, and skips the spots that are
blocked or ambiguous. Spots that conflict are grouped, and a matching gives groups to as many labels
as it can, at the least cost. Labels that lose try again among the winners, and may push others
aside. Then each moves to a cheaper spot, until none has one. Keys are placed in the same way. The
search is a heuristic, so a cleverer layout might sometimes fit more labels. A line with exactly
enough room for 8 may get 6.

## How long it takes

A grid of 10,000 boxes, 40,000 links and 120,000 labels takes about 7 seconds (test/large.stet),
and about 1 second to lay out again from its former places. A column of 40,000 parallel links takes
under a second, in any order (test/columns.stet). Crowding costs much more than size does:

| Crowding | Time |
|-|-|
| Labels that want the same stretch of one line | Half a second for 500, and 3 seconds for 1,000 |
| Long links that nearly all cross, with three labels each | 2 seconds for 2,000, and a minute for 4,000 |
| Links that share one trunk, with three unmarked labels each | 3 seconds for 1,000, and a minute for 4,000 |

Twins that fit on their trunk are quick, and 100,000 on one trunk take half a second. Twins that lose
their trunk to other labels need a second round, so marks can make a very crowded diagram slower.

## What's proved, and what's only tested

### Checked on every call

`place` checks each label and key as it puts it down, and it's proved that the checks let nothing
through that breaks the rules in this list. A search that broke one would panic, and it's only tested
that none does.

- A label or key is nearer to its own line than to any other, by more than the clearance, and no line
  touches it. On a trunk, its own line is the trunk, and the others are the branches and the lines
  outside its set.
- A label or key is at least the padding away from every box, and from every other label and key.
- A start or end label, or its key, is nearer to its own half of the line than to the other half, and
  at least `gap + 3` from the other half. The halves meet at the whole point nearest to halfway.
- A start or end label, or its key, doesn't reach past the midpoint, unless its half does or the line
  ends where it starts. So on a line of one segment, all of a start label comes before all of an end
  label.
- A label has the size that you gave it, and a key has the size for its number.
- A shared label can't mislead. If another line comes within `gap + 2 + clearance` of what's drawn,
  that line has a label of the same mark, size and role at the same end point. What's drawn is then
  less than `gap + 2` from that line too, and in its proper half.

### Proved of the search

These proofs take the sets of twins and their trunks as `place` finds them. Some speak of a *side
spot*, which is a place where one of a label's sides is exactly `gap` from its line or trunk, with its
middle beside a level or upright segment or some of it beside a bend.

- Every label is placed, keyed, shared or reported, exactly once, and keys and the legend lead to
  each other.
- A shared label leads to an earlier one in its set, which is drawn on their trunk. A set's labels
  have the same mark, size and role, and its trunk is part of each of their lines.
- A label isn't keyed or reported while it has a free side spot. Keys don't count as being in its
  way, and sharing a key counts as being keyed.
- A label isn't reported while it has a free side spot for the next unused key, or for one the size
  of a later label's key. Other keys do count as being in a key's way, and a shared key is its first
  twin's.
- A label stays in a former place that the rules allow, unless an earlier label stays in its way. On
  a trunk, the text stays there for the set, unless an earlier twin stays on that trunk.
- If you lay out an unchanged diagram again, with its places as the former places, no label moves
  that was placed beside its own line rather than on a trunk.
- `place` fails with a `Problem` exactly when a line has fewer than two points or a label names no line.

### Only tested

Most of these are tested on random diagrams, against the plain model in tests/model/.

- `place` finds every twin, and ends each trunk exactly at its fork.
- A label isn't keyed or reported while it has a free spot where it would face its line with a
  corner, with a unit to spare for rounding. Such spots are beside a slanting segment or around the
  outside of a bend, and so along most of a flattened curve.
- A twin is only placed or keyed alone if it stays or its trunk has no room, and what's on a trunk
  leaves out no twin that needs it.
- No label on a trunk moves when an unchanged diagram is laid out again.
- A former place that can't be kept makes no difference to the layout.
- A label doesn't get a wider key while it has a free spot for a later label's narrower one.
- A label or key strays no farther than the table of straying allows, and isn't moved off an end of
  its line.
- The matching is the cheapest.
- `place` finishes, without a panic.

To run the proofs and the tests, use `stet prove --thorough` and `stet test --thorough --scripts`.
