// Writes a cloth as SVG. It's animated by SMIL and has no script, so it also plays as an image.
// This is plain text because an Html template refuses data in an animation's `values`. Only
// numbers and the program's own words go in, so nothing needs escaping.
import ./cloth { Cloth }
import ./colorways { Colorway }
import ./day { Time }
import ./figure { Figure, Paint }
import ./geometry { Line, Point, point, tenths, units }
import ./layout { Layout, usual_size }
import ./motion { Track }

// Given a time, it writes a still. A colorway that's `named` takes the place of the cloth's own.
pub fn document(cloth: Cloth, layout: Layout, at: Time? = none, named: Colorway? = none) -> Text {
  colorway = named else cloth.colorway
  (width, height) = (layout.extent().x, layout.extent().y)
  unit = layout.size.unit.suffix
  size = "width='{layout.size.width}{unit}' height='{layout.size.height}{unit}'"

  // Cloths that are pasted into one page share its ids, so each piece has its own prefix for them.
  var prefix = "dunes{cloth.seed}x{layout.repeats}"
  if layout.size != usual_size { prefix.add("-{layout.size}") }
  if at is some(time) { prefix.add("-at{time.since_midnight}") }
  if colorway != cloth.colorway { prefix.add("-{colorway.name}") }

  // Stamps run past the edges, where a frame of another shape would show them, so the piece is
  // clipped. The cotton runs past too, or its own soft edge would leave a hairline between tiles.
  ground = "x='{-width}' y='{-height}' width='{3 * width}' height='{3 * height}'"

  // Two copies on a page both get the first one's clipPath, which stops working if that copy is
  // hidden. So a style makes the same trim with no id. The clipPath is for viewers that ignore it.
  trim = "clip-path='url(#{prefix})' style='clip-path:inset(0) view-box'"
  var out = """
    <svg xmlns='http://www.w3.org/2000/svg' {size} viewBox='0 0 {width} {height}'>
    <title>An Hour Behind the Dunes, no. {cloth.seed}</title>
    <clipPath id='{prefix}'><rect width='{width}' height='{height}'/></clipPath>
    <g {trim}>
    <rect {ground} fill='#{colorway.color(:cotton)}'/>
    <g stroke-linecap='round' stroke-linejoin='round'{placement(cloth, layout)}>

    """

  // A page's selectors see no <svg> around what a <use> shows, so a reset that spares SVG goes by
  // the <symbol>. That mustn't clip its stamp, and its style keeps the page's rules off it.
  neutral = "overflow='visible' style='all:unset!important'"
  for i, stamp in cloth.stamps {
    id = "{prefix}s{i}"
    drawn = if at is some(time) { stamp.figure.frozen(time.into_loop()) } else { stamp.figure }
    out.add("<defs><symbol id='{id}' {neutral}>{element(drawn, colorway)}</symbol></defs>\n")
    for (x, y) in stamp.offsets(layout.window()) {
      out.add("<use href='#{id}' x='{x * tenths}' y='{y * tenths}'/>\n")
    }
  }

  out + "</g>\n</g>\n</svg>\n"
}

pub proof fn own_colorway_changes_nothing(cloth: Cloth, layout: Layout, at: Time?) {
  claim document(cloth, layout, at, cloth.colorway) == document(cloth, layout, at)
}

// Centers the block. The view box can't do that, since the trim's style needs it to start at 0.
fn placement(cloth: Cloth, layout: Layout) -> Text {
  margin = layout.margin()
  if cloth.is_mirrored {
    " transform='matrix(-1 0 0 1 {layout.extent().x - margin.x} {margin.y})'"
  } else if margin != point(0, 0) {
    " transform='matrix(1 0 0 1 {margin.x} {margin.y})'"
  } else {
    ""
  }
}

// A page's rule such as `* { transition-duration: 1ms }` would start a transition at each frame of
// an animation, which then lags and stutters. `initial` costs Chromium less per frame than `none`.
const no_transitions = "style='transition:initial!important'"

fn element(figure: Figure, colorway: Colorway) -> Text {
  match figure {
    :mark(lines, paint) => "<path {attributes(paint, colorway)} d='{lines.map(path).join("")}'/>"
    :group(parts) => parts.map(part => element(part, colorway)).join("\n")
    :placed(pose, inner) => {
      transform = "translate({pair(pose.at)}) rotate({decimal(pose.angle)})"
      "<g transform='{transform}'>{element(inner, colorway)}</g>"
    }
    :sliding(track, inner) => moving("translate", track, element(inner, colorway), pair)
    :turning(track, inner) => moving("rotate", track, element(inner, colorway), decimal)
    :bending(track, paint) => {
      shapes = track.values().map(path)
      animation = "<animate attributeName='d' {timing(track)} values='{shapes.join(";")}'/>"
      "<path {attributes(paint, colorway)} d='{shapes[0]}' {no_transitions}>{animation}</path>"
    }
  }
}

fn attributes(paint: Paint, colorway: Colorway) -> Text {
  match paint {
    :fill(dye) => "fill='#{colorway.color(dye)}'"
    :stroke(dye, width) => stroke(colorway.color(dye), width)
    :dots(dye, width, pitch) =>
      "{stroke(colorway.color(dye), width)} stroke-dasharray='0 {units(pitch)}'"
  }
}

fn stroke(color: Str, width: F64) -> Text {
  "fill='none' stroke='#{color}' stroke-width='{units(width)}'"
}

// The first value is also the plain transform, for viewers that don't animate.
fn moving<T: Copy>(kind: Str, track: Track<T>, content: Str, show: fn(T) -> Text) -> Text {
  values = track.values().map(value => show(value))
  animation = "type='{kind}' {timing(track)} values='{values.join(";")}'"
  "<g transform='{kind}({values[0]})' {no_transitions}>"
    + "<animateTransform attributeName='transform' {animation}/>\n{content}</g>"
}

fn timing<T>(track: Track<T>) -> Text {
  var out = "dur='{day.length_ms / 1000}s' repeatCount='indefinite'"
  if track.is_even() { return out }

  times = track.frames.map(frame => "{F64(frame.part()) / F64(motion.day_parts)}")
  splines = track.frames[1..].map(frame => frame.ease.spline)
  out + " calcMode='spline' keyTimes='{times.join(";")}' keySplines='{splines.join(";")}'"
}

fn path(points: Line) -> Text {
  var out = "", x = 0, y = 0
  for i, at in points {
    command = match i {
      0 => "M"
      1 => "l"
      else => " "
    }

    out.add("{command}{units(at.x) - x} {units(at.y) - y}")
    x = units(at.x)
    y = units(at.y)
  }

  out
}

fn pair(at: Point) -> Text { "{units(at.x)} {units(at.y)}" }

fn decimal(number: F64) -> Text { number.to_fixed(1) }
