// Reads a printed cloth back from its SVG, and works out where its shapes are at any moment. It
// goes by the text alone, and fails at any markup that it doesn't know, since that could change the
// picture.
import ./cloth { Cloth }
import ./geometry { Line, Point, point }
import ./layout { Dimensions, Layout, usual_size }
import ./svg
import ./yardage { Repeats }

type Tag { name: Str, attributes: Map<Str, Str>, children: List<Tag> = [] }

fn read_tags(text: Str) -> Tag {
  var open: List<Tag> = [Tag { name: "", attributes: Map() }]
  for fragment in text.split('<') {
    (inside, some(_)) = fragment.cut('>') else continue
    if not inside.starts_with("/") { open.push(read_tag(inside.trim_suffix("/"))) }
    if inside.starts_with("/") or inside.ends_with("/") {
      closed = open.pop() else panic("a tag closes twice")
      expect inside.ends_with("/") or inside == "/{closed.name}"
      open[open.size - 1].children.push(closed)
    }
  }

  expect open.size == 1 and open[0].children.size == 1
  open[0].children.remove(0)
}

fn read_tag(inside: Str) -> Tag {
  (name, rest) = inside.cut(' ')
  words = (rest else "").split('\'').list()
  var attributes = Map<Str, Str>()
  for i in 1..words.size by 2 { attributes[words[i - 1].trim().trim_suffix("=")] = words[i] }
  Tag { name, attributes }
}

fn Tag.text(self, key: Str) -> Str { @attributes.get(key) else panic("<{@name}> has no {key}") }

// Checks the tag's name, and that it has no attributes but these.
fn Tag.confirm(self, name: Str, known: Str) {
  expect @name == name
  for key, _ in @attributes { expect known.words().has(key) }
}

fn numbers(text: Str) -> List<F64> {
  text.words().map(word => word.to_float() else panic("{word} isn't a number"))
}

// Lengths are printed in tenths.
fn Tag.length(self, key: Str) -> F64 { numbers(@text(key))[0] / 10 }

fn read_lines(path: Str) -> List<Line> {
  path.split('M').list()[1..].map(part => {
    steps = numbers(part.replace("l", " "))
    var sum = point(0, 0)
    List.filled_by(steps.size / 2, i => {
      sum += point(steps[2 * i], steps[2 * i + 1])
      sum / 10
    })
  })
}

// Each value is a list of points. An angle is kept in the x of one.
type Animation { times: List<F64>, splines: List<List<F64>>, values: List<Line> }

fn read_animation(tag: Tag, read_value: fn(Str) -> Line) -> Animation {
  tag.confirm(tag.name, "attributeName type dur repeatCount calcMode keyTimes keySplines values")
  expect tag.text("dur") == "60s" and tag.text("repeatCount") == "indefinite"
  values = tag.text("values").split(';').map(value => read_value(value))
  expect values.all(value => value.size == values[0].size)
  if not tag.attributes.has("keyTimes") {
    expect not tag.attributes.has("calcMode")
    times = List.filled_by(values.size, i => F64(i) / F64(values.size - 1))
    return Animation { times, splines: [], values }
  }

  // A browser drops an animation that breaks any of these rules.
  times = numbers(tag.text("keyTimes").replace(";", " "))
  splines = tag.text("keySplines").split(';').map(numbers)
  expect tag.text("calcMode") == "spline"
  expect times.size == values.size and splines.size == values.size - 1
  expect times[0] == 0 and times[times.size - 1] == 1 and times.is_sorted()
  expect splines.all(spline => spline.size == 4 and spline.all(n => 0 <= n <= 1))
  Animation { times, splines, values }
}

fn bezier(pull: F64, push: F64, t: F64) -> F64 {
  3 * t * (1 - t) * (pull * (1 - t) + push * t) + t * t * t
}

fn eased(spline: [F64], share: F64) -> F64 {
  var low = 0.0, high = 1.0
  for _ in 0..24 {
    middle = (low + high) / 2
    if bezier(spline[0], spline[2], middle) < share { low = middle } else { high = middle }
  }

  bezier(spline[1], spline[3], low)
}

fn Animation.at(self, ms: F64) -> Line {
  now = ms / 60_000
  next = @times.find_where(time => time > now) else return @values[@values.size - 1]
  var share = (now - @times[next - 1]) / (@times[next] - @times[next - 1])
  if not @splines.is_empty() { share = eased(@splines[next - 1], share) }
  (from, to) = (@values[next - 1], @values[next])
  List.filled_by(from.size, i => from[i] + (to[i] - from[i]) * share)
}

pub data Color { red: Int, green: Int, blue: Int }

pub fn Color.new(digits: Str) -> Color {
  expect digits.size == 6
  all = Int(digits.parse_digits(16) else panic("{digits} isn't a color"))
  Color { red: all / 65_536, green: all / 256 % 256, blue: all % 256 }
}

// What a person would call a color. `glow` is a bright yellow, and `night` a very dark blue.
pub type Hue = cream | glow | ochre | green | rose | night | blue

pub fn Color.hue(self) -> Hue {
  if @blue > max(@red, @green) {
    return if @blue < 96 { :night } else { :blue }
  }

  if @green > @red { return :green }
  if @green > @blue >= 170 { return :cream }
  if @green - @blue < 60 { return :rose }
  if @red >= 240 and @green >= 208 { :glow } else { :ochre }
}

// A fill has no `width`, and only a row of dots has a `pitch`.
pub data Ink { color: Color, width: F64? = none, pitch: F64? = none }

fn read_ink(tag: Tag) -> Ink {
  if tag.text("fill") != "none" {
    tag.confirm("path", "fill d style")
    return Ink { color: Color(tag.text("fill")[1..]) }
  }

  tag.confirm("path", "fill stroke stroke-width stroke-dasharray d style")
  pitch = tag.attributes.get("stroke-dasharray").map(dashes => {
    [dash, gap] = numbers(dashes) else panic("{dashes} isn't a row of dots")
    expect dash == 0 and gap > 0
    gap / 10
  })

  Ink { color: Color(tag.text("stroke")[1..]), width: tag.length("stroke-width"), pitch }
}

type Transform = translate | rotate

fn Transform.read(self, text: Str) -> Line {
  match (self, numbers(text)) {
    (:translate, [x, y]) => [point(x, y) / 10]
    (:rotate, [angle]) => [point(angle, 0)]
    else => panic("can't {self} by {text}")
  }
}

fn Transform.apply(self, amount: Point, edit points: Line) {
  (sin, cos) = (amount.x.to_radians().sin(), amount.x.to_radians().cos())
  for edit at in points {
    at = match self {
      :translate => at + amount
      :rotate => point(at.x * cos - at.y * sin, at.x * sin + at.y * cos)
    }
  }
}

type Node =
  | path(List<Line>, Ink)
  | bent(Animation, Ink)
  | group(List<Node>)
  | fixed(Transform, Point, Node)
  | moving(Transform, Animation, Node)

fn read_node(tag: Tag) -> Node {
  // Whatever is animated has to refuse a page's transitions, and nothing else has a style.
  is_animated = tag.children.any(child => child.name.starts_with("animate"))
  expect (tag.attributes.get("style") else "")
    == if is_animated { "transition:initial!important" } else { "" }

  if tag.name == "path" {
    lines = read_lines(tag.text("d"))
    if tag.children.is_empty() { return :path(lines, read_ink(tag)) }
    [animate] = tag.children else panic("a path has two animations")
    expect animate.name == "animate" and animate.text("attributeName") == "d"
    animation = read_animation(animate, value => read_lines(value).flat_map(points => points))
    expect lines == [animation.values[0]]
    return :bent(animation, read_ink(tag))
  }

  tag.confirm("g", "transform style")
  steps = (tag.attributes.get("transform") else "").split(')')
    .filter(step => step != "")
    .map(step => {
      (name, some(amount)) = step.trim().cut('(') else panic("{step} isn't a transform")
      kind = Transform.from_name(name) else panic("can't {name}")
      (kind, kind.read(amount)[0])
    })

  first = tag.children[0]
  if first.name == "animateTransform" {
    [(kind, still)] = steps else panic("an animation would replace both transforms")
    expect first.text("attributeName") == "transform" and first.text("type") == kind.name
    animation = read_animation(first, value => kind.read(value))
    expect animation.values[0] == [still]
    return :moving(kind, animation, :group(tag.children[1..].map(read_node)))
  }

  var node = Node.group(tag.children.map(read_node))
  for _, (kind, amount) in reverse steps { node = :fixed(kind, amount, node) }
  node
}

pub data Shape { ink: Ink, points: Line }

fn Node.shapes(self, ms: F64) -> List<Shape> {
  match self {
    :path(lines, ink) => lines.map(points => Shape { ink, points })
    :bent(animation, ink) => [Shape { ink, points: animation.at(ms) }]
    :group(parts) => parts.flat_map(part => part.shapes(ms))
    :fixed(kind, amount, inner) => transformed(inner.shapes(ms), kind, amount)
    :moving(kind, animation, inner) => transformed(inner.shapes(ms), kind, animation.at(ms)[0])
  }
}

fn transformed(take shapes: List<Shape>, kind: Transform, amount: Point) -> List<Shape> {
  for edit shape in shapes { kind.apply(amount, edit shape.points) }
  shapes
}

pub type Motion = slide | turn | bend

fn Node.motions(self) -> List<Motion> {
  match self {
    :path(_, _) => []
    :bent(_, _) => [:bend]
    :group(parts) => parts.flat_map(part => part.motions())
    :fixed(_, _, inner) => inner.motions()
    :moving(:translate, _, inner) => [Motion.slide] + inner.motions()
    :moving(:rotate, _, inner) => [Motion.turn] + inner.motions()
  }
}

// A figure, and each place where it's printed.
pub type Stamp { node: Node, pub readonly offsets: List<Point> }

// The day's last moment is 60,000.
pub fn Stamp.shapes(self, ms: Int) -> List<Shape> { @node.shapes(F64(ms)) }

// The clock's minutes fall between milliseconds.
pub fn Stamp.shapes_after(self, seconds: F64) -> List<Shape> { @node.shapes(1000 * seconds) }

// Lists the stamp's animations, each before those inside it.
pub fn Stamp.motions(self) -> List<Motion> { @node.motions() }

// A mirrored cloth is seen from behind, so that the wind always blows to the right. `origin` is
// where on the piece the stamps' offsets are measured from.
pub data Print { size: Point, origin: Point, ground: Color, is_mirrored: Bool, stamps: List<Stamp> }

pub fn layout_for(repeats: Repeats, size: Dimensions = usual_size) -> Layout {
  Layout.of(size, repeats) else panic("{size} is too long")
}

pub fn Print.new(seed: u64, repeats: Repeats = 1, size: Dimensions = usual_size) -> Print {
  Print.read(svg.document(Cloth(seed), layout_for(repeats, size)))
}

pub fn Print.read(text: Str) -> Print {
  root = read_tags(text)

  // test/printed.py checks the frame and the trim.
  [_title, _clip, trimmed] = root.children else panic("something is outside the trim")
  [ground, pattern] = trimmed.children else panic("something is outside the pattern")
  ground.confirm("rect", "x y width height fill")
  pattern.confirm("g", "stroke-linecap stroke-linejoin transform")
  [_, _, width, height] = numbers(root.text("viewBox")) else panic("a view box has four numbers")
  matrix = pattern.attributes.get("transform") else "matrix(1 0 0 1 0 0)"
  [a, b, c, d, x, y] =
    numbers(matrix.trim_prefix("matrix(").trim_suffix(")")) else panic("a matrix has six numbers")
  expect [a.abs(), b, c, d] == [1, 0, 0, 1]

  var stamps = List<Stamp>(), id = ""
  for tag in pattern.children {
    if tag.name == "defs" {
      [figure] = tag.children else panic("a stamp has one figure")
      figure.confirm("symbol", "id overflow style")
      expect figure.text("overflow") == "visible"
      expect figure.text("style") == "all:unset!important"
      id = "#{figure.text("id")}"
      stamps.push(Stamp { node: :group(figure.children.map(read_node)), offsets: [] })
    } else {
      tag.confirm("use", "href x y")
      expect tag.text("href") == id and tag.children.is_empty()
      stamps[stamps.size - 1].offsets.push(point(tag.length("x"), tag.length("y")))
    }
  }

  Print {
    size: point(width, height) / 10,
    origin: point(if a < 0 { width - x } else { x }, y) / 10,
    ground: Color(ground.text("fill")[1..]),
    is_mirrored: a < 0,
    stamps,
  }
}

// Checks a still against what a moving piece shows. Half a pixel, on a repeat 1200 wide, is 0.75.
pub fn Print.confirm_still_of(self, moving: Print, seconds: F64) {
  expect @size == moving.size and @origin == moving.origin and @ground == moving.ground
  expect @is_mirrored == moving.is_mirrored and @stamps.size == moving.stamps.size
  for i, stamp in @stamps {
    expect stamp.motions().is_empty() and stamp.offsets == moving.stamps[i].offsets
    (held, played) = (stamp.shapes(0), moving.stamps[i].shapes_after(seconds))
    expect held.size == played.size
    for j, shape in held {
      expect shape.ink == played[j].ink and shape.points.size == played[j].points.size
      expect every k, at in shape.points { (at - played[j].points[k]).length() < 0.75 }
    }
  }
}

// Returns the colors that a piece uses, sorted.
pub fn colors(text: Str) -> List<Text> {
  var found = Set<Text>()
  for attribute in ["fill='#", "stroke='#"] {
    for rest in text.split_text(attribute).list()[1..] { found.add(rest[..6]) }
  }

  found.keys().sorted()
}

pub fn ids(text: Str) -> List<Text> {
  text.split_text(" id='").list()[1..].map(rest => copy rest.cut('\'').0)
}

// Returns what each of a piece's ids begins with.
pub fn id_prefix(text: Str) -> Text { read_tags(text).children[1].text("id") }

pub fn without_prefix(text: Str) -> Text { text.replace(id_prefix(text), "") }

pub fn without_colors(text: Str) -> Text {
  var plain = without_prefix(text)
  for color in colors(text) { plain = plain.replace("#{color}", "#") }
  plain
}

test "an animation is read as a browser plays it" {
  tag = read_tags(
    """
      <g transform='translate(0 0)' style='transition:initial!important'>
      <animateTransform attributeName='transform' type='translate' dur='60s' repeatCount='indefinite'
       calcMode='spline' keyTimes='0;0.5;1' keySplines='0 0 1 1;.25 .1 .25 1' values='0 0;100 0;100 100'/>
      <g transform='translate(10 0) rotate(90.0)'><path fill='#ff8000' d='M0 0l20 0'/></g></g>
      """.replace("\n", "")
  )

  // The second spline is CSS's `ease`, which is 80.24% of the way there at half time.
  for (ms, tip) in [(0, point(1, 2)), (15_000, point(6, 2)), (45_000, point(11, 10.024))] {
    [shape] = read_node(tag).shapes(F64(ms)) else panic("there's one path")
    expect shape.ink == Ink { color: Color { red: 255, green: 128, blue: 0 } }
    expect (shape.points[1] - tip).length() < 0.001
  }
}
