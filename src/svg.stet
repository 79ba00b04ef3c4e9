// Writes a cloth as SVG. It's animated by SMIL and has no script, so it also plays as an image.
// This is plain text because an Html template refuses data in an animation's `values`. Only
// numbers and the program's own words go in, so nothing needs escaping.
import ./cloth { Cloth }
import ./colorways { Colorway }
import ./day { Time }
import ./figure { Figure, Paint }
import ./geometry { Line, Point, point, tenths, units }
import ./layout { Layout }
import ./motion { Track }
import ./pasting { no_page_rules, no_transitions, own_trim }
import ./yardage { Stamp }

// Given a time, it writes a still. A colorway that's `named` takes the place of the cloth's own.
pub fn document(cloth: Cloth, layout: Layout, at: Time? = none, named: Colorway? = none) -> Text {
  colorway = named else cloth.colorway
  prefix = pasting.id_prefix(cloth, layout, at, colorway)
  var out = """
    <svg xmlns='http://www.w3.org/2000/svg' {frame(layout)}>
    <title>An Hour Behind the Dunes, no. {cloth.seed}</title>
    {trim(layout, prefix)}
    <g clip-path='url(#{prefix})' {own_trim}>
    {cotton(layout, colorway)}
    <g stroke-linecap='round' stroke-linejoin='round'{placement(cloth, layout)}>

    """

  for i, stamp in cloth.stamps {
    id = "{prefix}s{i}"
    add_definition(edit out, id, stamp, at, colorway)
    add_impressions(edit out, id, stamp, layout)
  }

  out + "</g>\n</g>\n</svg>\n"
}

pub proof fn own_colorway_changes_nothing(cloth: Cloth, layout: Layout, at: Time?) {
  claim document(cloth, layout, at, cloth.colorway) == document(cloth, layout, at)
}

// The piece's size in the user's unit, and then on the cloth.
fn frame(layout: Layout) -> Text {
  (size, extent) = (layout.size, layout.extent())
  "width='{size.width}{size.unit.suffix}' height='{size.height}{size.unit.suffix}' "
    + "viewBox='0 0 {extent.x} {extent.y}'"
}

// Stamps run past the edges, where a frame of another shape would show them, so they're trimmed.
fn trim(layout: Layout, id: Str) -> Text {
  extent = layout.extent()
  "<clipPath id='{id}'><rect width='{extent.x}' height='{extent.y}'/></clipPath>"
}

// The cotton runs past the trim too, or its own soft edge would leave a hairline between tiles.
fn cotton(layout: Layout, colorway: Colorway) -> Text {
  extent = layout.extent()
  "<rect x='{-extent.x}' y='{-extent.y}' width='{3 * extent.x}' height='{3 * extent.y}' "
    + "fill='#{colorway.color(:cotton)}'/>"
}

// Centers the block. The view box can't do that, since `own_trim` needs it to start at 0.
fn placement(cloth: Cloth, layout: Layout) -> Text {
  margin = layout.margin()
  if cloth.is_mirrored {
    " transform='matrix(-1 0 0 1 {layout.extent().x - margin.x} {margin.y})'"
  } else if margin != point(0, 0) {
    " transform='matrix(1 0 0 1 {margin.x} {margin.y})'"
  } else {
    ""
  }
}

// Writes a stamp's figure once, frozen if it's for a still. A <symbol> would clip it by default.
fn add_definition(edit out: Text, id: Str, stamp: Stamp, at: Time?, colorway: Colorway) {
  out.add("<defs><symbol id='{id}' overflow='visible' {no_page_rules}>")
  out.add(match at {
    some(time) => element(stamp.figure.frozen(time.into_loop()), colorway)
    none => element(stamp.figure, colorway)
  })

  out.add("</symbol></defs>\n")
}

// Prints a stamp wherever it shows on the piece.
fn add_impressions(edit out: Text, id: Str, stamp: Stamp, layout: Layout) {
  for (x, y) in stamp.offsets(layout.window()) {
    out.add("<use href='#{id}' x='{x * tenths}' y='{y * tenths}'/>\n")
  }
}

fn element(figure: Figure, colorway: Colorway) -> Text {
  match figure {
    :mark(lines, paint) => "<path {attributes(paint, colorway)} d='{lines.map(path).join("")}'/>"
    :group(parts) => parts.map(part => element(part, colorway)).join("\n")
    :placed(pose, inner) => {
      transform = "translate({pair(pose.at)}) rotate({decimal(pose.angle)})"
      "<g transform='{transform}'>{element(inner, colorway)}</g>"
    }
    :sliding(track, inner) => moving("translate", track, element(inner, colorway), pair)
    :turning(track, inner) => moving("rotate", track, element(inner, colorway), decimal)
    :bending(track, paint) => {
      shapes = track.values().map(path)
      animation = "<animate attributeName='d' {timing(track)} values='{shapes.join(";")}'/>"
      "<path {attributes(paint, colorway)} d='{shapes[0]}' {no_transitions}>{animation}</path>"
    }
  }
}

fn attributes(paint: Paint, colorway: Colorway) -> Text {
  match paint {
    :fill(dye) => "fill='#{colorway.color(dye)}'"
    :stroke(dye, width) => stroke(colorway.color(dye), width)
    :dots(dye, width, pitch) =>
      "{stroke(colorway.color(dye), width)} stroke-dasharray='0 {units(pitch)}'"
  }
}

fn stroke(color: Str, width: F64) -> Text {
  "fill='none' stroke='#{color}' stroke-width='{units(width)}'"
}

// The first value is also the plain transform, for viewers that don't animate.
fn moving<T: Copy>(kind: Str, track: Track<T>, content: Str, show: fn(T) -> Text) -> Text {
  values = track.values().map(value => show(value))
  animation = "type='{kind}' {timing(track)} values='{values.join(";")}'"
  "<g transform='{kind}({values[0]})' {no_transitions}>"
    + "<animateTransform attributeName='transform' {animation}/>\n{content}</g>"
}

fn timing<T>(track: Track<T>) -> Text {
  var out = "dur='{day.length_ms / 1000}s' repeatCount='indefinite'"
  if track.is_even() { return out }

  times = track.frames.map(frame => "{F64(frame.part()) / F64(motion.day_parts)}")
  splines = track.frames[1..].map(frame => frame.ease.spline)
  out + " calcMode='spline' keyTimes='{times.join(";")}' keySplines='{splines.join(";")}'"
}

fn path(points: Line) -> Text {
  var out = "", x = 0, y = 0
  for i, at in points {
    command = match i {
      0 => "M"
      1 => "l"
      else => " "
    }

    out.add("{command}{units(at.x) - x} {units(at.y) - y}")
    x = units(at.x)
    y = units(at.y)
  }

  out
}

fn pair(at: Point) -> Text { "{units(at.x)} {units(at.y)}" }

fn decimal(number: F64) -> Text { number.to_fixed(1) }
