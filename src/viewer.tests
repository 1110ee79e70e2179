// Reads a map's SVG back, to tell a test what someone who looks at it would see.

// A line of text, the pixels that it takes up, and how many shapes were drawn before it.
pub data Writing { text: Text, left: F64, right: F64, top: F64, bottom: F64, depth: Size }

// A square mark or a round dot. Its radius includes its outline. A mark's hover is its group's
// title.
pub data Shape { is_mark: Bool, x: F64, y: F64, radius: F64, fill: Text, hover: Text }

// An upright line from a label to its mark.
pub data Leader { x: F64, top: F64, bottom: F64 }

pub data Sight {
  width: F64,
  height: F64,
  headings: List<Writing> = [],
  labels: List<Writing> = [],
  legend: List<Writing> = [],
  leaders: List<Leader> = [],
  shapes: List<Shape> = [],  // From the bottom to the top, without the legend's.
}

// The widths of ' ' to '~' in DejaVu Sans Bold, which is among the widest of the common fonts. They
// are in hundredths of the font's size.
const ascii_widths: List<Int> = [
  35, 46, 53, 84, 70, 101, 88, 31, 46, 46, 53, 84, 38, 42, 38, 37, 70, 70, 70, 70, 70, 70, 70, 70,
  70, 70, 40, 40, 84, 84, 84, 58, 100, 78, 77, 74, 83, 69, 69, 83, 84, 38, 38, 78, 64, 100, 84, 85,
  74, 85, 77, 72, 69, 82, 78, 111, 78, 73, 73, 46, 37, 46, 84, 50, 50, 68, 72, 60, 72, 68, 44, 72,
  72, 35, 35, 67, 35, 105, 72, 69, 72, 72, 50, 60, 48, 72, 66, 93, 65, 66, 59, 72, 37, 72, 84,
]

// Any other character is taken to be as wide as that font's Ж.
fn real_width(text: Str, size: F64) -> F64 {
  F64(text.char_list().sum(c => ascii_widths.get(Int(c) - 32) else 123)) * size / 100.0
}

fn attribute(tag: Str, name: Str) -> Str? { (try tag.cut_text(" {name}='").1).cut('\'').0 }

fn number(tag: Str, name: Str) -> F64? { attribute(tag, name)?.to_float() }

fn unescaped(text: Str) -> Text {
  text.replace("&lt;", "<").replace("&gt;", ">").replace("&amp;", "&")
}

fn translation(tag: Str) -> (F64, F64)? {
  (x, y) = (try attribute(tag, "transform")).trim_prefix("translate(").trim_suffix(")").cut(' ')
  (try x.to_float(), try y?.to_float())
}

fn read_writing(tag: Str, text: Str, origin: (F64, F64), depth: Size) -> Writing {
  (x, y) = (origin.0 + (number(tag, "x") else 0.0), origin.1 + (number(tag, "y") else 0.0))
  size = number(tag, "font-size") else 14.0
  width = real_width(text, size)
  left = match attribute(tag, "text-anchor") else "start" {
    "middle" => x - width / 2.0
    "end" => x - width
    else => x
  }

  Writing { text, left, right: left + width, top: y - 0.93 * size, bottom: y + 0.24 * size, depth }
}

// It's none for the background, and for a ring.
fn read_shape(tag: Str, origin: (F64, F64), hover: Str) -> Shape? {
  fill = try attribute(tag, "fill")
  if fill == "none" { return none }
  is_mark = tag.starts_with("rect")
  radius = if is_mark { -(try number(tag, "x")) } else { try number(tag, "r") }
  Shape {
    is_mark,
    x: origin.0 + (number(tag, "cx") else 0.0),
    y: origin.1 + (number(tag, "cy") else 0.0),
    radius: radius + (number(tag, "stroke-width") else 0.0) / 2.0,
    fill,
    hover,
  }
}

fn read_leader(tag: Str) -> Leader? {
  [x, top, bottom] =
    (try attribute(tag, "d")?.strip_prefix("M")).split_in(ascii_set(" V")).list() else return none
  Leader { x: try x.to_float(), top: try top.to_float(), bottom: try bottom.to_float() }
}

pub fn look_at(svg: Str) -> Sight {
  var sight = Sight { width: 0.0, height: 0.0 }, is_legend = false, title = ""
  var origins: List<(F64, F64)> = [(0.0, 0.0)]
  for piece in svg.split('<') {
    // Only the legend's groups have single quotes.
    if piece.starts_with("g transform='") { is_legend = true }
    normalized = piece.replace("\"", "'")
    (tag, content) = normalized.cut('>')
    origin = origins[origins.size - 1]
    match tag.cut(' ').0 {
      "svg" => {
        sight.width = number(tag, "width") else panic("a picture has a width")
        sight.height = number(tag, "height") else panic("a picture has a height")
      }
      "g" => {
        origins.push(translation(tag) else origin)
        title = ""
      }
      "title" => title = unescaped(content else "")
      "/g" => origins.truncate(origins.size - 1)
      "rect" | "circle" => if not is_legend and read_shape(tag, origin, title) is some(shape) {
        sight.shapes.push(shape)
      }
      "path" => sight.leaders.push(read_leader(tag) else panic("a path is a leader"))
      "text" => {
        writing = read_writing(tag, unescaped(content else ""), origin, sight.shapes.size)
        if is_legend {
          sight.legend.push(writing)
        } else if sight.headings.size < 2 {
          sight.headings.push(writing)
        } else {
          sight.labels.push(writing)
        }
      }
      else => {}
    }
  }

  sight
}

pub fn Sight.writings(self) -> List<Writing> { @headings + @labels + @legend }

// The text that runs off the picture.
pub fn Sight.cut_off(self) -> List<Writing> {
  @writings()
    .filter(it => it.left < 0.0 or it.right > @width or it.top < 0.0 or it.bottom > @height)
}

pub fn Sight.label_texts(self) -> List<Text> { @labels.map(label => label.text).sorted() }

fn Shape.covers(self, at: (F64, F64)) -> Bool {
  (across, down) = ((at.0 - @x).abs(), (at.1 - @y).abs())
  @radius > if @is_mark { max(across, down) } else { (across * across + down * down).sqrt() }
}

// Whether a label is drawn over that shape, at a pixel.
fn Sight.is_overwritten(self, shape: Size, at: (F64, F64)) -> Bool {
  @labels.any(it => it.depth > shape and it.left < at.0 < it.right and it.top < at.1 < it.bottom)
}

// The color of the dot that's on top at a pixel, unless it's hidden or too small to see.
pub fn Sight.dot_at(self, at: (F64, F64)) -> Text? {
  top = try @shapes.find_last_where(shape => shape.covers(at))
  dot = @shapes[top]
  if dot.is_mark or dot.radius < 1.5 or @is_overwritten(top, at) { none } else { dot.fill }
}

pub type Look = open | closed | unclear

// The mark on top at a pixel is dark if it's open and white if it's closed, and has to show around
// any dot that's drawn over it.
pub fn Sight.mark_at(self, at: (F64, F64)) -> Look {
  top = @shapes.find_last_where(shape => shape.is_mark and shape.covers(at)) else return :unclear
  mark = @shapes[top]
  is_blotted = @shapes[top + 1..].any(dot => dot.covers(at) and dot.radius > 0.6 * mark.radius)
  if is_blotted or @is_overwritten(top, at) { return :unclear }

  match mark.fill {
    "#1d232a" => :open
    "white" => :closed
    else => :unclear
  }
}

// The pieces of text that are printed over one another.
pub fn Sight.overprinted(self) -> List<(Text, Text)> {
  all = @writings()
  var pairs = List<(Text, Text)>()
  for i, a in all {
    for b in all[..i] {
      if a.left < b.right and b.left < a.right and a.top < b.bottom and b.top < a.bottom {
        pairs.push((a.text, b.text))
      }
    }
  }

  pairs
}

// The lines that the mark on top at a pixel shows on hover.
pub fn Sight.hover_at(self, at: (F64, F64)) -> List<Text> {
  top = @shapes.last_where(shape => shape.is_mark and shape.covers(at)) else return []
  top.hover.lines().map(line => copy line)
}
