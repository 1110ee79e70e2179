// Reads a map's SVG back, to tell a test what someone who looks at it would see. It goes by how
// things look, and shares no code or measure with the program.

pub type Pixel = (F64, F64)

// A line of text, the pixels that it takes up, and how many shapes were drawn before it.
pub data Writing { text: Text, left: F64, right: F64, top: F64, bottom: F64, depth: Size }

pub type Kind =
  | region         // A polygon with a color.
  | tie            // A hatched one.
  | former_region  // A dashed one.
  | spur           // A thick line.
  | dot            // A filled circle.
  | ring           // An empty one.
  | mark           // A square.

pub data Shape {
  kind: Kind,
  points: List<Pixel>,  // Its corners or its ends, or else just its center.
  radius: F64 = 0.0,    // For a circle or a square, with its outline.
  color: Text,
  hover: Text = "",
}

// An upright line from a label to its mark.
pub data Leader { x: F64, top: F64, bottom: F64 }

// `at` is the center of the symbol.
pub data LegendItem { at: Pixel, caption: Writing }

pub data Sight {
  width: F64,
  height: F64,
  headings: List<Writing> = [],
  labels: List<Writing> = [],
  legend: List<LegendItem> = [],
  leaders: List<Leader> = [],
  shapes: List<Shape> = [],  // From the bottom to the top, without the legend's.
}

// Reading the SVG.

// The widths of ' ' to '~' in DejaVu Sans Bold, which is among the widest of the common fonts. They
// are in hundredths of the font's size.
const ascii_widths: List<Int> = [
  35, 46, 53, 84, 70, 101, 88, 31, 46, 46, 53, 84, 38, 42, 38, 37, 70, 70, 70, 70, 70, 70, 70, 70,
  70, 70, 40, 40, 84, 84, 84, 58, 100, 78, 77, 74, 83, 69, 69, 83, 84, 38, 38, 78, 64, 100, 84, 85,
  74, 85, 77, 72, 69, 82, 78, 111, 78, 73, 73, 46, 37, 46, 84, 50, 50, 68, 72, 60, 72, 68, 44, 72,
  72, 35, 35, 67, 35, 105, 72, 69, 72, 72, 50, 60, 48, 72, 66, 93, 65, 66, 59, 72, 37, 72, 84,
]

// Any other character is taken to be as wide as that font's Ж.
fn real_width(text: Str, size: F64) -> F64 {
  F64(text.char_list().sum(c => ascii_widths.get(Int(c) - 32) else 123)) * size / 100.0
}

// An opening or closing tag. It has single quotes, whichever kind the file had.
data Tag { text: Text }

fn Tag.name(self) -> Str { @text.cut(' ').0 }

fn Tag.attribute(self, name: Str) -> Str? { (try @text.cut_text(" {name}='").1).cut('\'').0 }

fn Tag.number(self, name: Str) -> F64? { @attribute(name)?.to_float() }

// As in SVG, a coordinate that's left out is 0.
fn Tag.pixel(self, x: Str, y: Str, origin: Pixel) -> Pixel {
  (origin.0 + (@number(x) else 0.0), origin.1 + (@number(y) else 0.0))
}

fn read_pixel(text: Str) -> Pixel {
  [some(x), some(y)] = text.split_in(ascii_set(", ")).map(number => number.to_float())
    else panic("a pixel is two numbers")
  (x, y)
}

fn unescaped(text: Str) -> Text {
  text.replace("&lt;", "<").replace("&gt;", ">").replace("&quot;", "\"").replace("&amp;", "&")
}

// A <g> tag that's still open, and how many shapes were drawn before it.
data Group { origin: Pixel, depth: Size, hover: Text = "" }

fn Tag.origin(self) -> Pixel? {
  @attribute("transform").map(shift => read_pixel(shift.trim_prefix("translate(").trim_suffix(")")))
}

fn Tag.writing(self, text: Str, origin: Pixel, depth: Size) -> Writing {
  (x, y) = @pixel("x", "y", origin)
  size = @number("font-size") else 14.0
  width = real_width(text, size)
  left = match @attribute("text-anchor") else "start" {
    "middle" => x - width / 2.0
    "end" => x - width
    else => x
  }

  Writing { text, left, right: left + width, top: y - 0.93 * size, bottom: y + 0.24 * size, depth }
}

fn Tag.polygon(self) -> Shape {
  color = @attribute("fill") else panic("a polygon has a fill")
  corners = @attribute("points") else panic("a polygon has corners")
  kind: Kind = if color == "url(#hatch)" {
    :tie
  } else if @attribute("stroke-dasharray") is not none {
    :former_region
  } else {
    :region
  }

  Shape { kind, points: corners.split(' ').map(read_pixel), color }
}

fn Tag.spur(self, group: Group) -> Shape {
  Shape {
    kind: :spur,
    points: [@pixel("x1", "y1", group.origin), @pixel("x2", "y2", group.origin)],
    color: @attribute("stroke") else panic("a line has a color"),
    hover: group.hover,
  }
}

fn Tag.half_outline(self) -> F64 { (@number("stroke-width") else 0.0) / 2.0 }

fn Tag.circle(self, group: Group) -> Shape {
  color = @attribute("fill") else panic("a circle has a fill")
  Shape {
    kind: if color == "none" { :ring } else { :dot },
    points: [@pixel("cx", "cy", group.origin)],
    radius: (@number("r") else panic("a circle has a radius")) + @half_outline(),
    color,
  }
}

fn Tag.mark(self, group: Group) -> Shape {
  half = (@number("width") else panic("a mark has a width")) / 2.0
  (left, top) = @pixel("x", "y", (0.0, 0.0))
  Shape {
    kind: :mark,
    points: [(group.origin.0 + (left + half), group.origin.1 + (top + half))],
    radius: half + @half_outline(),
    color: @attribute("fill") else panic("a mark has a fill"),
    hover: group.hover,
  }
}

fn Tag.leader(self) -> Leader? {
  [x, top, bottom] =
    (try @attribute("d")?.strip_prefix("M")).split_in(ascii_set(" V")).list() else return none
  Leader { x: try x.to_float(), top: try top.to_float(), bottom: try bottom.to_float() }
}

pub fn look_at(svg: Str) -> Sight {
  var sight = Sight { width: 0.0, height: 0.0 }, previous = ""
  var groups: List<Group> = [Group { origin: (0.0, 0.0), depth: 0 }]
  for piece in svg.split('<') {
    (inside, content) = piece.cut('>')
    tag = Tag { text: inside.replace("\"", "'") }
    group = groups[groups.size - 1]
    is_grouped = groups.size > 1
    match tag.name() {
      "svg" => {
        sight.width = tag.number("width") else panic("a picture has a width")
        sight.height = tag.number("height") else panic("a picture has a height")
      }
      "g" => groups.push(Group { origin: tag.origin() else group.origin, depth: sight.shapes.size })
      "/g" => groups.truncate(groups.size - 1)
      "title" => if previous == "g" {
        groups[groups.size - 1].hover = unescaped(content else "")
      } else {
        sight.shapes[sight.shapes.size - 1].hover = unescaped(content else "")
      }
      "polygon" => sight.shapes.push(tag.polygon())
      "circle" => sight.shapes.push(tag.circle(group))

      // The other rectangles are the background and the hatching's stripe.
      "rect" => if is_grouped { sight.shapes.push(tag.mark(group)) }

      // A spur is a group of lines, of which the last is on top.
      "line" => {
        sight.shapes.truncate(group.depth)
        sight.shapes.push(tag.spur(group))
      }
      "path" => sight.leaders.push(tag.leader() else panic("a path is a leader"))
      "text" => {
        writing = tag.writing(unescaped(content else ""), group.origin, sight.shapes.size)
        if is_grouped {
          // A group with text in it is an item of the legend, and its shapes are only a symbol.
          sight.shapes.truncate(group.depth)
          sight.legend.push(LegendItem { at: group.origin, caption: writing })
        } else if sight.shapes.is_empty() {
          sight.headings.push(writing)
        } else {
          sight.labels.push(writing)
        }
      }
      else => {}
    }

    previous = tag.name()
  }

  sight
}

// What can be seen.

pub fn are_within(pixels: F64, a: Pixel, b: Pixel) -> Bool {
  max((a.0 - b.0).abs(), (a.1 - b.1).abs()) < pixels
}

// The pixel is less than `across` from the text's sides, and less than `down` from its top or
// bottom.
pub fn Writing.is_near(self, pixel: Pixel, across: F64, down: F64) -> Bool {
  @left - across < pixel.0 < @right + across and @top - down < pixel.1 < @bottom + down
}

// Its points, written as in "40,90 136,90".
pub fn Shape.position(self) -> Text { @points.map(((x, y)) => "{x},{y}").join(" ") }

pub fn Sight.all(self, kind: Kind) -> List<Shape> { @shapes.filter(shape => shape.kind == kind) }

// The lowest shape of that kind in just that position.
pub fn Sight.find(self, kind: Kind, position: Str) -> Shape? {
  @shapes.first_where(shape => shape.kind == kind and shape.position() == position)
}

fn Sight.writings(self) -> List<Writing> { @headings + @labels + @legend.map(item => item.caption) }

// The text that runs off the picture.
pub fn Sight.cut_off(self) -> List<Writing> {
  @writings()
    .filter(it => it.left < 0.0 or it.right > @width or it.top < 0.0 or it.bottom > @height)
}

pub fn Sight.label_texts(self) -> List<Text> { @labels.map(label => label.text).sorted() }

pub fn Sight.captions(self) -> List<Text> { @legend.map(item => item.caption.text) }

// Only dots and marks hide what's below them.
fn Shape.covers(self, at: Pixel) -> Bool {
  (across, down) = ((at.0 - @points[0].0).abs(), (at.1 - @points[0].1).abs())
  match @kind {
    :mark => max(across, down) < @radius
    :dot => (across * across + down * down).sqrt() < @radius
    else => false
  }
}

// Whether a label is drawn over that shape, at a pixel.
fn Sight.is_overwritten(self, shape: Size, at: Pixel) -> Bool {
  @labels.any(it => it.depth > shape and it.left < at.0 < it.right and it.top < at.1 < it.bottom)
}

// The color of the dot that's on top at a pixel, unless it's hidden or too small to see.
pub fn Sight.dot_at(self, at: Pixel) -> Text? {
  top = try @shapes.find_last_where(shape => shape.covers(at))
  dot = @shapes[top]
  if dot.kind is :mark or dot.radius < 1.5 or @is_overwritten(top, at) { none } else { dot.color }
}

pub type Look = open | closed | unclear

// The mark on top at a pixel is dark if it's open and white if it's closed, and has to show around
// any dot that's drawn over it.
pub fn Sight.mark_at(self, at: Pixel) -> Look {
  top = @shapes.find_last_where(shape => shape.kind is :mark and shape.covers(at))
    else return :unclear
  mark = @shapes[top]
  is_blotted = @shapes[top + 1..].any(dot => dot.covers(at) and dot.radius > 0.6 * mark.radius)
  if is_blotted or @is_overwritten(top, at) { return :unclear }

  match mark.color {
    "#1d232a" => :open
    "white" => :closed
    else => :unclear
  }
}

// The pieces of text that are printed over one another.
pub fn Sight.overprinted(self) -> List<(Text, Text)> {
  all = @writings()
  var pairs = List<(Text, Text)>()
  for i, a in all {
    for b in all[..i] {
      if a.left < b.right and b.left < a.right and a.top < b.bottom and b.top < a.bottom {
        pairs.push((a.text, b.text))
      }
    }
  }

  pairs
}

// The lines that the mark on top at a pixel shows on hover.
pub fn Sight.hover_at(self, at: Pixel) -> List<Text> {
  top = @shapes.last_where(shape => shape.kind is :mark and shape.covers(at)) else return []
  top.hover.lines().map(line => copy line)
}
