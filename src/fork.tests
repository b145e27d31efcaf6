import ./samples { line }

test "a trunk stops where the first line parts from the rest" {
  fork = Fork.of([
    line([(0, 0), (0, 50), (90, 50)]),
    line([(0, 0), (0, 50), (70, 50), (70, 90)]),
    line([(0, 0), (0, 50), (30, 50), (30, 90)]),
  ])

  expect fork.trunk == line([(0, 0), (0, 50), (30, 50)])
  expect fork.branches == [
    line([(30, 50), (90, 50)]),
    line([(30, 50), (70, 50), (70, 90)]),
    line([(30, 50), (30, 90)]),
  ]
}

test "a trunk stops where a line ends, and that line has no branch" {
  (short, long) = (line([(0, 0), (40, 0)]), line([(0, 0), (90, 0)]))
  expect Fork.of([long, short]) == Fork { trunk: short, branches: [line([(40, 0), (90, 0)])] }
  expect Fork.of([long, long]) == Fork { trunk: long, branches: [] }
}

test "a trunk doesn't go on where the lines meet again, or one doubles back along it" {
  other = each(
    line([(0, 0), (40, 0), (50, 9), (60, 0), (90, 0)]),
    line([(0, 0), (40, 0), (20, 0), (90, 0)]),
  )

  expect Fork.of([line([(0, 0), (90, 0)]), other]).trunk == line([(0, 0), (40, 0)])
}

test "repeated points and cuts make no difference to a slanting trunk" {
  fork = Fork.of([
    line([(0, 0), (0, 0), (60, 60), (200, 60)]),
    line([(0, 0), (30, 30), (30, 30), (90, 90), (90, 200)]),
  ])

  expect fork.trunk == line([(0, 0), (60, 60)])
  expect fork.branches == [line([(60, 60), (200, 60)]), line([(60, 60), (90, 90), (90, 200)])]
}

test "lines part at the smallest angle that coordinates allow" {
  fork = Fork.of([
    line([(-5, 0), (0, 0), (100_000_000, 99_999_999)]),
    line([(-5, 0), (0, 0), (99_999_999, 99_999_998)]),
  ])

  expect fork.trunk == line([(-5, 0), (0, 0)])
}
