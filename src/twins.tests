import ./samples { line, twin }

const down = line([(0, 0), (0, 90)])

fn twins_among(lines: [Line], labels: [Label]) -> List<List<Size>> {
  sets_of(Diagram { lines, labels }).map(set => set.labels)
}

test "twins have the same mark, role, width and height" {
  other = each(
    twin(1, mark: 2),
    twin(1, width: 29),
    Label { ..twin(1), height: 14 },
    Label { ..twin(1), mark: none },
    twin(3, :end),
  )

  lines = [down, down, down, line([(0, 90), (0, 0)])]
  expect twins_among(lines, [twin(0), other, twin(2)]) == [[0, 2]]
}

test "any whole number is a mark" {
  mark = each(0, -1, Int.min_value(), Int.max_value())
  expect twins_among([down, down], [twin(0, mark: mark), twin(1, mark: mark)]) == [[0, 1]]
}

test "middle labels, labels with no mark and those on a line of no length have no twins" {
  expect twins_among([down, down], [twin(0, :middle), twin(1, :middle)]).is_empty()
  expect twins_among([down, down], [0, 1].map(at => Label { ..twin(at), mark: none })).is_empty()

  dot = line([(5, 5), (5, 5)])
  expect twins_among([dot, dot], [twin(0), twin(1)]).is_empty()
}

test "twins' lines leave the same point in exactly the same direction" {
  lines = [
    line([(0, 0), (-20, 30)]),
    line([(0, 0), (20, -30)]),
    line([(0, 0), (-20_000_000, 30_000_001)]),
    line([(-2, 3), (-20, 30)]),
    line([(0, 0), (0, 0), (-2, 3), (50, 50)]),
  ]

  expect twins_among(lines, List.filled_by(5, at => twin(at))) == [[0, 4]]
}

test "only the first of a line's like labels counts, but a line can be in several sets" {
  labels = [twin(0), twin(0), twin(0, mark: 2), twin(1, mark: 2), twin(1), twin(1)]
  expect twins_among([down, down], labels) == [[0, 4], [2, 3]]
  expect twins_among([down], labels[..2]).is_empty()
}

test "the trunk of end labels leads to the last point" {
  lines = [line([(-40, 50), (0, 50), (0, 90)]), down]
  sets = sets_of(Diagram { lines, labels: [twin(0, :end), twin(1, :end)] })
  expect sets.map(set => set.fork.trunk) == [line([(0, 50), (0, 90)])]
}
