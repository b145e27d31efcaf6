// Labels a small class diagram, and prints it as an SVG picture.
import link_labels { Diagram, Label, Layout, Line, Point, Rect, Role, place }
import markup

data Class { name: Text, rect: Rect }
data Caption { link: Int, role: Role, text: Text }

const width = 720
const height = 640
const row_height = 16

const classes: List<Class> = [
  class("Customer", 30, 40),
  class("Order", 310, 40),
  class("Warehouse", 590, 40),
  class("Address", 30, 250),
  class("Item", 310, 250),
  class("Courier", 590, 350),
  class("Van", 310, 540),
  class("Bike", 450, 540),
  class("Drone", 590, 540),
]

const links: List<Line> = [
  link([(130, 62), (310, 62)]),
  link([(310, 78), (130, 78)]),
  link([(410, 50), (590, 50)]),
  link([(410, 76), (590, 76)]),
  link([(590, 98), (410, 98)]),
  link([(80, 100), (80, 250)]),
  link([(360, 100), (360, 250)]),
  link([(610, 100), (410, 270)]),
  link([(660, 100), (660, 350)]),
  link([(590, 380), (80, 380), (80, 310)]),
  link([(310, 265), (260, 265), (260, 295), (310, 295)]),
  // These three share a trunk, which gets one label for them all.
  link([(640, 410), (640, 470), (360, 470), (360, 540)]),
  link([(640, 410), (640, 470), (500, 470), (500, 540)]),
  link([(640, 410), (640, 540)]),
]

const captions: List<Caption> = [
  Caption { link: 0, role: :start, text: "1" },
  Caption { link: 0, role: :middle, text: "places" },
  Caption { link: 0, role: :end, text: "0..*" },
  Caption { link: 1, role: :middle, text: "is billed to" },
  Caption { link: 2, role: :middle, text: "reserves" },
  Caption { link: 3, role: :middle, text: "cancels stock\nafter 30 days" },
  Caption { link: 4, role: :middle, text: "confirms" },
  Caption { link: 5, role: :middle, text: "lives at" },
  Caption { link: 5, role: :end, text: "1..*" },
  Caption { link: 6, role: :start, text: "1" },
  Caption { link: 6, role: :middle, text: "contains" },
  Caption { link: 6, role: :end, text: "1..*" },
  Caption { link: 7, role: :middle, text: "stocks" },
  Caption { link: 7, role: :end, text: "*" },
  Caption { link: 8, role: :middle, text: "books" },
  Caption { link: 9, role: :middle, text: "delivers to" },
  Caption { link: 9, role: :end, text: "destination" },
  Caption { link: 10, role: :middle, text: "replaces" },
  Caption { link: 11, role: :start, text: "operator" },
  Caption { link: 11, role: :end, text: "0..1" },
  Caption { link: 12, role: :start, text: "operator" },
  Caption { link: 12, role: :end, text: "0..1" },
  Caption { link: 13, role: :start, text: "operator" },
  Caption { link: 13, role: :end, text: "*" },
]

fn class(name: Str, x: Int, y: Int) -> Class {
  Class { name, rect: Rect { x, y, width: 100, height: 60 } }
}

fn link(points: [(Int, Int)]) -> Line { Line { points: points.map(((x, y)) => Point { x, y }) } }

// A real program would ask its font. This one draws each character 7 pixels wide.
fn measure(caption: Caption) -> Label {
  rows = caption.text.lines()
  longest = rows.map(row => row.char_count()).max() else 0

  // Captions that read the same get the same mark.
  mark = captions.find_where(other => other.text == caption.text)
  Label {
    line: caption.link,
    role: caption.role,
    width: 7 * longest + 4,
    height: 13 * rows.size,
    mark,
  }
}

fn draw_text(text: Str, rect: Rect) -> List<Html> {
  rows = text.lines()
  List.filled_by(rows.size, at => {
    y = rect.y + (rect.height - 13 * rows.size) / 2 + 13 * at + 10
    "<text x='{rect.x + rect.width / 2}' y='{y}' text-anchor='middle'>{rows[at]}</text>"
  })
}

fn draw_box(text: Str, rect: Rect, color: Str) -> Html {
  """
    <rect x='{rect.x}' y='{rect.y}' width='{rect.width}' height='{rect.height}' rx='3' fill='{color}'/>
    {draw_text(text, rect)}
    """
}

fn draw_link(line: Line) -> Html {
  points = line.points.map(point => "{point.x},{point.y}").join(" ")
  "<polyline points='{points}' fill='none' stroke='#445' marker-end='url(#arrow)'/>"
}

fn draw(layout: Layout) -> Html {
  var shapes = classes.map(each => draw_box(each.name, each.rect, "#cfe0f5")) + links.map(draw_link)
  for at, outcome in layout.outcomes {
    match outcome {
      :placed(rect) => shapes.push(draw_box(captions[at].text, rect, "#f1f1ea"))
      :keyed(key) => shapes.push(draw_box("{key.number}", key.rect, "#ffd479"))
      :shared(_) => {}  // A twin's label or key stands for it.
      :unplaced => {}   // It's listed under the picture.
    }
  }

  var notes = List<Text>()
  for at, label in layout.legend { notes.push("{at + 1}: {captions[label].text}") }
  for label in layout.unplaced { notes.push("Not shown: {captions[label].text}") }
  for at, note in notes {
    shapes.push("<text x='30' y='{height + row_height * at}'>{note}</text>")
  }

  """
    <svg xmlns='http://www.w3.org/2000/svg' width='{width}' height='{height + row_height * notes.size}'
      font-family='monospace' font-size='11.5'>
    <marker id='arrow' markerWidth='8' markerHeight='6' refX='8' refY='3' orient='auto'>
      <path d='M0,0 L8,3 L0,6 z' fill='#445'/>
    </marker>
    <rect width='100%' height='100%' fill='white'/>
    {shapes}
    </svg>
    """
}

fn main() {
  diagram = Diagram {
    boxes: classes.map(each => each.rect),
    lines: links,
    labels: captions.map(measure),
  }

  Console.print(draw(place(diagram)).text())
}
