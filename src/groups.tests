import ./samples { rect }

type Small = Int where 0 <= it <= 12

fn groups_at(lefts: [Int]) -> List<Size?> { group_conflicts(lefts.map(x => rect(x, 0, 10, 10)), 2) }

test "spots that all conflict share a group" {
  expect groups_at([0, 100, 11, 5, 112]) == [0, 1, 0, 0, 4]
}

test "a spot between two groups is left out" { expect groups_at([0, 20, 10]) == [0, 1, none] }

test "a spot that conflicts with only some of a group is left out" {
  expect groups_at([0, 10, 20, 22]) == [0, 0, none, 3]
}

test "a spot with no size and no padding still starts a group" {
  expect group_conflicts([rect(0, 0, 0, 0), rect(0, 0, 0, 0)], 0) == [0, 1]
}

test "two spots conflict exactly when they share a group" (
  corners: List<[Small; 4]>,
  padding: Small,
) {
  rects = corners.map(c => rect(c[0] * 3, c[1] * 3, c[2], c[3]))
  groups = group_conflicts(rects, padding / 4)
  expect groups.size == rects.size and (rects.is_empty() or groups[0] == 0)
  for i in 0..rects.size {
    for j in 0..i {
      if groups[i] is some(a) and groups[j] is some(b) {
        expect (a == b) == rects[i].crowds(rects[j], padding / 4)
      }
    }
  }
}
