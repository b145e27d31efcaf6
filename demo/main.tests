import link_labels { Corner }
import system { FakeLog, FakeStdout }

test "the caption between two close links is keyed, and every other one is drawn" {
  var stdout = FakeStdout.new()
  code = with Console = edit stdout, Log = FakeLog.new() { main() }
  picture = stdout.out.utf8_lossy()
  expect code == 0 and picture.contains(">1: cancels stock")
  expect not picture.contains(">2: ") and not picture.contains("Not shown")
}

test "the caption of three links that share a trunk is drawn once, and others that repeat aren't" {
  var stdout = FakeStdout.new()
  code = with Console = edit stdout, Log = FakeLog.new() { main() }
  picture = stdout.out.utf8_lossy()
  expect code == 0 and picture.count(">operator<") == 1 and picture.count(">0..1<") == 2
  expect picture.contains("<rect x='643' y='412' width='60' height='13'")
}

test "no caption moves when the demo is laid out again" {
  var diagram = Diagram {
    boxes: classes.map(each => each.rect),
    lines: links,
    labels: captions.map(measure),
  }

  layout = place(diagram)
  for at, outcome in layout.outcomes {
    if outcome is :placed(rect) {
      diagram.labels[at].former_place = Corner { x: rect.x, y: rect.y }
    }
  }

  expect place(diagram) == layout
}
