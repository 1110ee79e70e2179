// The page: its size, its headings, and where the map is on it. Sizes are in pixels. Only here are
// positions rounded, to a hundredth of a pixel.
import markup
import ../grid { Area, Point }
import ../names { Phrase }
import ../shapes { Corner, Polygon }
import ./lettering

pub const map_size = 960.0  // This is the map's longer side.
pub const margin = 40.0
pub const width = whole(map_size + 2.0 * margin)
pub const map_top = 90.0  // The headings are above this.
pub const font_size = 14

const title_size = 22
const title_baseline = 34
const subtitle_baseline = 58

pub type Pixel = (F64, F64)

// Turns positions into pixels, with north at the top.
pub data View { area: Area, scale: F64 }

pub fn View.new(area: Area) -> View {
  View { area, scale: map_size / F64(max(area.east - area.west, area.north - area.south)) }
}

pub fn View.width(self) -> F64 { F64(@area.east - @area.west) * @scale }
pub fn View.height(self) -> F64 { F64(@area.north - @area.south) * @scale }
pub fn View.bottom(self) -> F64 { map_top + @height() }

pub fn View.pixel(self, corner: Corner) -> Pixel {
  x = F64(corner.x - 2 * @area.west) / 2.0 * @scale
  y = F64(2 * @area.north - corner.y) / 2.0 * @scale
  (rounded(margin + x), rounded(map_top + y))
}

pub fn View.point(self, at: Point) -> Pixel { @pixel(Corner.of(at)) }

pub fn View.points(self, polygon: Polygon) -> Text {
  polygon.corners.map(corner => @pixel(corner)).map(((x, y)) => "{x},{y}").join(" ")
}

pub fn rounded(pixels: F64) -> F64 { (pixels * 100.0).round() / 100.0 }

pub fn whole(pixels: F64) -> Int {
  pixels.round().to_int() else panic("a pixel is in the picture")
}

// The whole file. Later layers are drawn over earlier ones, and any may use the pattern #hatch.
pub fn svg(title: Phrase, subtitle: Phrase, layers: [Html], bottom: F64) -> Html {
  room = width - whole(margin)
  fitted_title = lettering.fit(title, title_size, room)
  fitted_subtitle = lettering.fit(subtitle, font_size, room)
  height = bottom.ceil()
  """
    <svg xmlns="http://www.w3.org/2000/svg" width="{width}" height="{height}"
      viewBox="0 0 {width} {height}" font-family="sans-serif" font-size="{font_size}">
    <pattern id="hatch" width="7" height="7" patternUnits="userSpaceOnUse">
    <rect width="7" height="1" fill="#39424c" fill-opacity="0.55"/>
    </pattern>
    <rect width="100%" height="100%" fill="white"/>
    <text font-size="{title_size}" font-weight="bold" x="{margin}" y="{title_baseline}">{fitted_title}</text>
    <text x="{margin}" y="{subtitle_baseline}">{fitted_subtitle}</text>
    {layers}</svg>

    """
}
