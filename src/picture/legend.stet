// The legend below the map. Sizes are in pixels.
import markup
import ../impact { Impact }
import ./dots { Fate, fate, worst_ring }
import ./ground { former_outline, hatching, ribbon }
import ./lettering
import ./marks { mark_symbol }
import ./page { View, font_size, map_size, margin, rounded }

const first_line_offset = 40.0  // From the bottom of the map to the middle of the first line.
const one_line_height = 2.0 * first_line_offset
const line_spacing = 28.0
const item_gap = 17.0

// These are from the center of an item's symbol.
const symbol_radius = 9.0
const caption_left = 16.0
const caption_baseline = 5.0

data Item { symbol: Html, caption: Text }

// From the left of the symbol to the end of the caption.
fn Item.width(self) -> F64 {
  symbol_radius + caption_left + F64(lettering.width(@caption, font_size))
}

pub type Legend { lines: List<List<Item>> }

// Affected people have an item only for each color that the map uses.
pub fn Legend.new(impact: Impact, has_former_regions: Bool) -> Legend {
  (low, high) = (-symbol_radius, symbol_radius)
  square = "{low},{low} {high},{low} {high},{high} {low},{high}"
  var items: List<Item> = [
    Item { symbol: mark_symbol(is_open: true), caption: "office" },
    Item { symbol: hatching(square, "area of ties"), caption: "area of ties" },
    Item {
      symbol: ribbon((-7.0, 0.0), (7.0, 0.0), "white", "line of ties"),
      caption: "line of ties",
    },
    Item { symbol: worst_ring(0.0, 0.0, radius: 8.0), caption: "worst served" },
  ]

  for shown in Fate.all {
    if shown is :stays or impact.effects.any(effect => fate(effect) == shown) {
      dot: Html = "<circle r='6' fill='{shown.color}' fill-opacity='0.7'/>"
      items.push(Item { symbol: dot, caption: shown.caption })
    }
  }

  if has_former_regions {
    items.push(Item { symbol: former_outline(square), caption: "former region" })
  }

  Legend { lines: wrap(items) }
}

// Breaks the items into lines that are no wider than the largest map.
fn wrap(items: [Item]) -> List<List<Item>> {
  var lines: List<List<Item>> = [[]], used = 0.0
  for item in items {
    if used + item.width() > map_size {
      lines.push([])
      used = 0.0
    }

    lines[lines.size - 1].push(item)
    used += item.width() + item_gap
  }

  lines
}

// This includes the margin below it.
pub fn Legend.bottom(self, view: View) -> F64 {
  view.bottom() + one_line_height + F64(@lines.size - 1) * line_spacing
}

// Each item is a group of its symbol and then its caption. Nothing else in the picture groups text,
// which is how the tests' viewer knows the legend.
pub fn Legend.draw(self, view: View) -> List<Html> {
  var groups = List<Html>()
  for i, line in @lines {
    y = rounded(view.bottom() + first_line_offset + F64(i) * line_spacing)
    var x = margin + symbol_radius
    for item in line {
      groups.push(
        "<g transform='translate({x} {y})'>{item.symbol}<text x='{caption_left}' y='{caption_baseline}'>{item.caption}</text></g>\n"
      )
      x += item.width() + item_gap
    }
  }

  groups
}
