// Draws each site on its own copy of the plan, as SVG.
import cores
import markup
import ./frame { Frame }
import ./geometry { Point }
import ./grid { Grid }
import ./labels { Sheet }
import ./lengths { digits, float }
import ./path_data { add_pixels }
import ./reach
import ./report
import ./request { Request }
import ./survey { Site, Survey }
import ./yard { BuildingLine, Feature, Yard }

// Every drawing begins with this, so that it can be told from anybody else's SVG.
pub const signature = `<svg data-drawn-by="cottage"`

// These are in pixels.
const panel_width = 480
const tallest_plan = 620
const margin = 30
const title_height = 30
const footer_height = 60
const key_height = 18
const panels_in_a_row = 3

// The legend's columns of inks begin at these pixels. The last has one key, with the scale bar
// below.
const key_columns = [margin, margin + 90, margin + 270]
const keys_in_a_column = 3
const scale_bar_left = key_columns[key_columns.size - 1]
const longest_scale_bar = 160.0

table Ink | color: Str | meaning: Str {
  cottage | "#c8553d"  | "cottage"
  path    | "#e9b44c"  | "footpath"
  entered | "#cfe8c0"  | "buildable"
  cut_off | "#d9d2e9"  | "buildable, but no path"
  house   | "#8d99a6"  | "house"
  tree    | "#3f7d3a"  | "tree and its clearance"
  street  | "#30343b"  | "street"
}

// How the things that only some yards have are drawn. The legend has a key for just those that this
// one does.
table Look      | color: Str | dashes: Str | meaning: Str {
  obstacle      | "#2f6fb3"  | "none"      | "feature, not walkable"
  walkable      | "#a8794f"  | "4 3"       | "walkable feature"
  building_line | "#b0307a"  | "10 4"      | "line to stay behind"
}

fn look_of(feature: Feature) -> Look {
  if feature.is_walkable { :walkable } else { :obstacle }
}

fn looks_in(yard: Yard) -> List<Look> {
  Look.all.filter(look => match look {
    :building_line => yard.building_line is not none
    else => yard.features.any(feature => look_of(feature) == look)
  })
}

// Maps the plan, where y runs up, onto a panel, where it runs down.
data View { top_left: Point, scale: F64, height: Int }

fn View.new(yard: Yard, cell: F64) -> View {
  (low, high) = extent(yard)
  (width, depth) = (max(high.x - low.x, cell), max(high.y - low.y, cell))
  scale = min(F64(panel_width - 2 * margin) / width, F64(tallest_plan) / depth)
  View {
    top_left: Point {
      x: low.x - (F64(panel_width) / scale - width) / 2.0,
      y: high.y + F64(margin) / scale,
    },
    scale,
    height: (depth * scale).to_int_clamped(0, tallest_plan) + 2 * margin,
  }
}

fn lot_bounds(yard: Yard) -> (Point, Point) { geometry.bounds(yard.lot().map(side => side.from)) }

// The box around the lot and some of each feature, but for any that would leave the lot too small.
fn extent(yard: Yard) -> (Point, Point) {
  (low, high) = lot_bounds(yard)
  reach = max(high.x - low.x, high.y - low.y)
  near = yard.features.map(feature => labels.anchor(feature, low, high)).filter(point => {
    low.x - reach <= point.x <= high.x + reach and low.y - reach <= point.y <= high.y + reach
  })

  geometry.bounds(near + [low, high])
}

// Where a point of the plan is on the panel, in pixels.
inline fn View.to_panel(self, point: Point) -> Point {
  Point { x: (point.x - @top_left.x) * @scale, y: (@top_left.y - point.y) * @scale }
}

fn View.pixels(self, length: F64) -> Text { (length * @scale).to_fixed(2) }
fn View.x(self, point: Point) -> Text { @to_panel(point).x.to_fixed(2) }
fn View.y(self, point: Point) -> Text { @to_panel(point).y.to_fixed(2) }

// The path data for a line through these points.
fn View.line(self, points: [Point]) -> Text {
  "M" + points.map(point => "{@x(point)} {@y(point)}").join("L")
}

// Passes the drawing to `add` in pieces, since the ground's cells come to a megabyte on an acre.
pub fn svg<E>(request: Request, surveys: [Survey], add: fn([u8]) fails E) {
  view = View(request.yard, float(request.cell))
  row_height = title_height + view.height
  width = min(surveys.size, panels_in_a_row) * panel_width
  bottom = surveys.size.ceil_div(panels_in_a_row) * row_height
  looks = looks_in(request.yard)
  height = bottom + footer_height + if looks.is_empty() { 0 } else { key_height }
  add(opening(width, height))

  for row, panels in surveys.chunks(panels_in_a_row).list() {
    for column, panel in cores.map(panels, survey => Panel(request, survey, view)) {
      (left, top) = (column * panel_width, row * row_height)
      heading = report.heading(request, row * panels_in_a_row + column, panels[column])
      add(xml("""
        <text x="{left + panel_width / 2}" y="{top + title_height}" text-anchor="middle" font-size="14">{heading}</text>
        <svg x="{left}" y="{top + title_height}" width="{panel_width}" height="{view.height}">

        """))

      add_ground(panel.buildable, :cut_off, add)
      add_ground(if panel.entered is some(green) { green } else { panel.buildable }, :entered, add)
      add(panel.rest)
    }
  }

  add(xml("{legend(bottom, looks)}{scale_bar(request, view, bottom)}\n</svg>\n"))
}

// This isn't Html, which would escape the signature. All else that's put into it is a number.
fn opening(width: Int, height: Int) -> Text {
  """
    {signature} xmlns="http://www.w3.org/2000/svg" width="{width}" height="{height}" viewBox="0 0 {width} {height}" font-family="sans-serif" font-size="12">
    <rect width="{width}" height="{height}" fill="white"/>

    """
}

// `buildable` and `entered` are path data. The ground that's entered is the patches of served
// ground that a path gets into, and it's none if that's all that's buildable. `rest` is the markup
// that ends the panel.
data Panel { buildable: List<u8>, entered: List<u8>?, rest: Text }

fn Panel.new(request: Request, survey: Survey, view: View) -> Panel {
  entered = reach.entered_patches(survey.served, survey.reached)
  Panel {
    buildable: strips_of(survey.buildable, survey.frame, view),
    entered: if entered == survey.buildable {
      none
    } else {
      strips_of(entered, survey.frame, view)
    },
    rest: xml("{plan(request, survey, view)}\n</svg>\n"),
  }
}

fn xml(part: Html) -> Text { part.xml() }

// Path data is only letters and numbers, so it needs no escaping.
fn add_ground<E>(strips: [u8], ink: Ink, add: fn([u8]) fails E) {
  add(`<path d="`)
  add(strips)
  add("\" fill=\"{ink.color}\"/>\n")
}

// Everything that stands on the ground.
fn plan(request: Request, survey: Survey, view: View) -> List<Html> {
  yard = request.yard
  var shapes = List<Html>()
  for tree in yard.trees {
    (x, y) = (view.x(tree.at), view.y(tree.at))
    shapes.push("""
      <circle cx="{x}" cy="{y}" r="{view.pixels(tree.radius + tree.clearance)}" fill="{Ink.tree.color}" fill-opacity="0.4"/>
      <circle cx="{x}" cy="{y}" r="{view.pixels(tree.radius)}" fill="{Ink.tree.color}"/>

      """)
  }

  if not yard.house.is_empty() {
    shapes.push(filled(view.line(yard.house.map(wall => wall.from)), :house))
  }

  // These go under the path, so that it shows where it crosses them.
  for feature in yard.features { shapes.push(feature_shape(feature, view)) }
  if yard.building_line is some(line) { shapes.push(with_look(across(line, view), :building_line)) }

  if survey.site is some(site) {
    width = view.pixels(float(request.path_width))
    shapes.push(stroked(view.line(site.path_points()), :path, width))
    shapes.append(cottage(site, survey.frame, view))
  }

  for side in yard.boundary {
    shapes.push(stroked(view.line([side.from, side.to]), :street, "1"))
  }

  for side in yard.street {
    shapes.push(stroked(view.line([side.from, side.to]), :street, "6"))
  }

  shapes + names(yard, view)
}

fn feature_shape(feature: Feature, view: View) -> Html {
  data = view.line([feature.sides[0].from] + feature.sides.map(side => side.to))
  with_look(data, look_of(feature), is_filled: feature.is_outline)
}

// The path data for as much of the line as could be on the panel.
fn across(line: BuildingLine, view: View) -> Text {
  (depth, reach) = (line.depth(view.top_left), F64(panel_width + view.height) / view.scale)
  view.line([-reach, reach].map(along => Point {
    x: view.top_left.x - depth * line.inward.x + along * line.inward.y,
    y: view.top_left.y - depth * line.inward.y - along * line.inward.x,
  }))
}

fn names(yard: Yard, view: View) -> List<Html> {
  (low, high) = lot_bounds(yard)
  var sheet = Sheet(panel_width, view.height), texts = List<Html>()
  for feature in yard.features {
    Point { x, y } = view.to_panel(labels.anchor(feature, low, high))
    is_shown = 0.0 <= x <= F64(panel_width) and 0.0 <= y <= F64(view.height)
    name = labels.shortened(feature.name)
    text = if is_shown { name } else { "{name} (off the plan)" }

    // A line's name goes just above it.
    place = sheet.place(text, x, if feature.is_outline { y } else { y - F64(labels.font_size) })
    tooltip: Html = if name == feature.name { "" } else { "<title>{feature.name}</title>" }
    texts.push("""
      <text x="{place.x}" y="{place.y}" font-family="monospace" font-size="{labels.font_size}">{text}{tooltip}</text>

      """)
  }

  texts
}

fn cottage(site: Site, frame: Frame, view: View) -> List<Html> {
  corners = frame.corners(site.rect)
  middle = geometry.Segment { from: corners[0], to: corners[2] }.point_at(0.5)
  [
    filled(view.line(corners), :cottage),
    """
      <text x="{view.x(middle)}" y="{view.y(middle)}" dy="4" text-anchor="middle" fill="white">{digits(site.width)} × {digits(site.depth)}</text>

      """,
  ]
}

// The path data for some ground, with a strip for each run of its cells.
fn strips_of(grid: Grid, frame: Frame, view: View) -> List<u8> {
  var strips = List<u8>()
  strips.reserve((4 * grid.runs.size + 1) * "M123.45 123.45".size)
  for y in 0..grid.rows() {
    for run in grid.row(y) {
      corners = [(run.from, y), (run.to, y), (run.to, y + 1), (run.from, y + 1)]
      for i in 0..4 {
        corner = Point { x: F64(corners[i].0), y: F64(corners[i].1) }
        pixel = view.to_panel(frame.to_plan(corner))
        add_pixels(edit strips, if i == 0 { 'M' } else { 'L' }, pixel.x)
        add_pixels(edit strips, ' ', pixel.y)
      }
    }
  }

  strips
}

fn filled(data: Str, ink: Ink) -> Html { "<path d=\"{data}\" fill=\"{ink.color}\"/>\n" }

fn stroked(data: Str, ink: Ink, width: Str) -> Html {
  """
    <path d="{data}" fill="none" stroke="{ink.color}" stroke-width="{width}" stroke-linecap="round" stroke-linejoin="round"/>

    """
}

// The fill lets whatever it overlaps show through.
fn with_look(data: Str, look: Look, is_filled: Bool = false) -> Html {
  """
    <path d="{data}" fill="{if is_filled { look.color } else { "none" }}" fill-opacity="0.3" stroke="{look.color}" stroke-width="2" stroke-dasharray="{look.dashes}" stroke-linejoin="round"/>

    """
}

fn legend(top: Int, looks: [Look]) -> List<Html> {
  var keys = List<Html>()
  for index, ink in Ink.all {
    x = key_columns[index / keys_in_a_column]
    y = top + index % keys_in_a_column * key_height
    keys.push("""
      <rect x="{x}" y="{y}" width="12" height="12" fill="{ink.color}"/><text x="{x + 17}" y="{y + 10}">{ink.meaning}</text>

      """)
  }

  for index, look in looks {
    (x, y) = (margin + 155 * index, top + keys_in_a_column * key_height)
    is_line = look == :building_line
    sample = if is_line { "M{x - 6} {y + 6}h18" } else { "M{x} {y}h12v12h-12z" }
    keys.push(with_look(sample, look, is_filled: not is_line))
    keys.push("<text x=\"{x + 17}\" y=\"{y + 10}\">{look.meaning}</text>\n")
  }

  keys
}

// Shows the largest power of ten that fits beside the legend.
fn scale_bar(request: Request, view: View, top: Int) -> Html {
  size = F64(10).pow((longest_scale_bar / view.scale).log10().floor())
  """
    <rect x="{scale_bar_left}" y="{top + 24}" width="{view.pixels(size)}" height="3"/><text x="{scale_bar_left}" y="{top + 46}">{size} {request.unit.name}</text>
    """
}
