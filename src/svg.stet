// The few shapes that the pages are drawn with. A unit is about a quarter of a millimeter.
import markup

pub const ink = "#33261a"
pub const faint_ink = "#6f6150"
pub const pencil = "#b9ab94"
pub const honey = "#f5b82e"
pub const wax = "#fdf1cf"
pub const white = "#ffffff"

pub data Rect { x: Int, y: Int, width: Int, height: Int }

pub fn Rect.center_x(self) -> Int { @x + @width / 2 }
pub fn Rect.center_y(self) -> Int { @y + @height / 2 }
pub fn Rect.bottom(self) -> Int { @y + @height }

pub type Anchor = start | middle | end
pub type Weight = normal | bold
pub data Font { size: F64, weight: Weight = :normal, color: Text = ink }

// `y` is the middle of the line of text, and not its baseline.
pub fn text(x: Int, y: Int, words: Str, font: Font, anchor: Anchor = :start) -> Html {
  baseline = F64(y) + (font.size * 36 / 100).floor()
  """
    <text x="{x}" y="{baseline}" font-size="{font.size}" font-weight="{font.weight.name}" fill="{font.color}" text-anchor="{anchor.name}">{words}</text>

    """
}

pub fn box(rect: Rect, fill: Str, outline: Str = "none") -> Html {
  """
    <rect x="{rect.x}" y="{rect.y}" width="{rect.width}" height="{rect.height}" rx="5" fill="{fill}" stroke="{outline}"/>

    """
}

pub fn dashed_box(rect: Rect) -> Html {
  "<g stroke-dasharray=\"4 3\">\n{box(rect, white, faint_ink)}</g>\n"
}

pub fn polyline(points: [(Int, Int)], color: Str, width: Int) -> Html {
  coordinates = points.map(((x, y)) => "{x},{y}").join(" ")
  """
    <polyline points="{coordinates}" fill="none" stroke="{color}" stroke-width="{width}" stroke-linejoin="round"/>

    """
}

// `name` says what the parts are, for someone who opens the file in an editor.
pub fn group(name: Str, parts: [Html]) -> Html { "<g class=\"{name}\">\n{Html.join(parts)}</g>\n" }

pub fn moved(x: Int, y: Int, part: Html) -> Html {
  "<g transform=\"translate({x} {y})\">\n{part}</g>\n"
}
