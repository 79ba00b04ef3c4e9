// Lays out a seed's lost place, as a slot for each patch. Each kind of patch is used a multiple of
// three times, so that the three spans of dunes can share them out evenly as ornament.
import random { Rng }
import ./chance
import ./colorways { Dye }
import ./cuts { Cut }
import ./day
import ./geometry { Point, Pose, mix, point }
import ./road { Road }

pub data Kind { cut: Cut, dye: Dye }

// Where the oasis needs a patch of this kind.
pub data Slot { kind: Kind, pose: Pose }

// The stretch of the cloth that the oasis stands on.
const left = 185.0
const right = 865.0
pub const middle = (left + right) / 2

const course = 44.0  // a brick and its mortar

// A palm has `pairs` pairs of fronds, and leans left or right by the sign of `lean`.
type Feature = house | well | palm(pairs: Size, lean: F64)

const plans: List<List<Feature>> = [
  [:palm(3, -1.2), :palm(5, -0.2), :house, :palm(4, 0.6), :well, :palm(3, 1)],
  [:palm(4, -1), :house, :palm(6, 1), :well, :palm(5, 1)],
  [:house, :palm(5, 0.6), :well, :palm(6, -0.2), :palm(4, 1.4)],
  [:palm(5, -1), :house, :well, :palm(6, -1), :palm(4, 1.2)],
  [:palm(4, -1), :house, :palm(3, 0.6), :well, :palm(5, -1), :palm(3, 1.2)],
  [:palm(4, -1), :house, :palm(6, 0.5), :well, :palm(5, -0.2), :palm(3, 1.4)],
]

fn Feature.width(self) -> F64 {
  match self {
    :house => 6 * course
    :well => 130
    :palm(_, _) => 30
  }
}

// The patches in later slots lie over those in earlier ones.
pub fn lay_out(edit rng: Rng, road: Road) -> List<Slot> {
  plan = chance.pick(edit rng, plans)
  facing = chance.pick(edit rng, [1.0, -1.0])
  var gap = right - left
  for feature in plan { gap -= feature.width() }
  gap /= F64(plan.size)

  var built = List<Slot>(), grown = List<Slot>(), x = if facing > 0 { left } else { right }
  for feature in plan {
    half = facing * (feature.width() + gap) / 2
    base = footing(road, x + half, feature.width())
    match feature {
      :house => built += house(edit rng, base)
      :well => built += well(edit rng, base) + pool(edit rng, base + point(facing * 20, 30))
      :palm(pairs, lean) => grown += palm(edit rng, base, pairs, facing * lean)
    }

    x += 2 * half
  }

  built + grown
}

// Things stand on the lowest sand beneath them, so that no corner hangs in the air.
fn footing(road: Road, x: F64, width: F64) -> Point {
  shift = road.drift.sand_at(day.oasis_hour)
  crest = geometry.traced(12, t => road.ground(x - shift.x + (t - 0.5) * width) + shift)
  point(x, geometry.Bounds.around(crest).high.y + 5)
}

fn slot(cut: Cut, dye: Dye, at: Point, angle: F64 = 0.0) -> Slot {
  Slot { kind: Kind { cut, dye }, pose: Pose { at, angle } }
}

// Lays slots end to end along a line.
fn strung(cut: Cut, dye: Dye, from: Point, to: Point, count: Size) -> List<Slot> {
  List.filled_by(
    count,
    i => slot(cut, dye, mix(from, to, (F64(i) + 0.5) / F64(count)), heading(from, to)),
  )
}

fn heading(from: Point, to: Point) -> F64 { (to.x - from.x).atan2(from.y - to.y).to_degrees() }

fn palm(edit rng: Rng, base: Point, pairs: Size, lean: F64) -> List<Slot> {
  height = F64(2 * pairs) * chance.between(edit rng, 25, 28)
  reach = lean * chance.between(edit rng, 28, 50)
  trunk = geometry.traced(2 * pairs, t => base + point(reach * t * t, -height * t))
  var slots = List<Slot>()
  for i in 1..trunk.size { slots += strung(:cup, :ochre, trunk[i - 1], trunk[i], 1) }

  crown = trunk[trunk.size - 1]
  for i in 0..pairs {
    spread = 22 + 104 * F64(i) / F64(pairs - 1)
    tilt = reach / 5 + chance.between(edit rng, -4, 4)
    slots.push(slot(:left_frond, :green, crown, tilt - spread))
    slots.push(slot(:right_frond, :shoot, crown, tilt + spread))
  }

  for i in 0..pairs {
    bunched = point(0, 12).turned(360 * F64(i) / F64(pairs))
    slots.push(slot(:date, :rose, crown + point(0, 8) + bunched))
  }

  slots
}

// `towers` is how many bricks high each of the six columns is. The door and the domes are placed in
// columns from the first one's outer edge.
type Elevation { towers: [Int; 6], door: F64, domes: List<F64> }
type Building = shrine | gatehouse | terraces

fn Building.elevation(self, edit rng: Rng) -> Elevation {
  var drawn = match self {
    :shrine => {
      hall = rng.between(3, 4)
      Elevation { towers: [rng.between(2, 3), hall, hall, hall, 3, 6], door: 2.5, domes: [2.5] }
    }
    :gatehouse => {
      (a, b) = chance.pick(edit rng, [(4, 5), (6, 6), (3, 6)])
      Elevation { towers: [a, a, 3, 3, b, b], door: 3, domes: [1, 5] }
    }
    :terraces => {
      top = rng.between(5, 6)
      door = chance.pick(edit rng, [2.5, 3.5])
      Elevation { towers: [rng.between(2, 3), 4, top, top, top, 2], door, domes: [3.5] }
    }
  }

  // The three spans of dunes share the bricks evenly, so the last tower gets up to two more, to
  // make a multiple of three.
  drawn.towers[5] += (-drawn.towers.sum()).floor_mod(3)
  drawn
}

fn house(edit rng: Rng, base: Point) -> List<Slot> {
  elevation = chance.pick(edit rng, Building.all).elevation(edit rng)
  across = point(chance.pick(edit rng, [course, -course]), 0)
  up = point(0, -course)
  corner = base - across * 3
  roof = chance.pick(edit rng, [Dye.ochre, Dye.green])

  var slots = List<Slot>()
  (gore, gores) = if elevation.domes.size == 1 { (Cut.narrow_gore, 18) } else { (Cut.wide_gore, 9) }
  for dome in elevation.domes {
    column = dome.floor().to_int() else panic("a dome is over a column")
    center = corner + across * dome + up * (F64(elevation.towers[column]) + 0.1)
    for i in 0..gores {
      slots.push(slot(gore, roof, center, 180 * (F64(i) + 0.5) / F64(gores) - 90))
    }
  }

  for column, bricks in elevation.towers {
    foot = corner + across * (F64(column) + 0.5)
    top = foot + up * F64(bricks)
    slots += strung(:brick, :rose, foot, top, bricks)
    for i in -1..=1 {
      slots.push(slot(:spike, :blush, top + point(F64(i) * course / 3, -12)))
    }
  }

  slots + doorway(corner + across * elevation.door)
}

// Squares and disks overlap into an arch, and rays fan out over the sand as its light.
fn doorway(sill: Point) -> List<Slot> {
  var slots = List<Slot>()
  for i in 0..18 {
    side = F64(i) / 8.5 - 1
    slots.push(slot(:ray, :lamp, sill + point(21 * side, 3), 180 - 48 * side))
  }

  for rise in [32.0, 40.0, 48.0] {
    slots.push(slot(:great_square, :green, sill - point(0, rise)))
  }

  for rise in [72.0, 78.0, 84.0] { slots.push(slot(:great_disk, :green, sill - point(0, rise))) }

  for rise in [22.0, 40.0, 58.0] { slots.push(slot(:square, :lamp, sill - point(0, rise))) }
  for rise in [72.0, 78.0, 84.0] { slots.push(slot(:disk, :lamp, sill - point(0, rise))) }

  slots
}

type Hoist = lintel | gable | arch

// Returns the corners of the hoist's right half, each with the number of rods that lead up to it.
fn Hoist.corners(self) -> List<(Point, Size)> {
  match self {
    :lintel => [(point(46, -166), 6), (point(0, -166), 3)]
    :gable => [(point(46, -142), 5), (point(0, -172), 4)]
    :arch => [(point(46, -128), 5), (point(38, -150), 1), (point(22, -165), 1), (point(0, -170), 2)]
  }
}

fn well(edit rng: Rng, base: Point) -> List<Slot> {
  hoist = chance.pick(edit rng, Hoist.all)
  var slots = List<Slot>()
  for side in [-1.0, 1.0] {
    var from = base + point(side * 46, -64)
    for (corner, rods) in hoist.corners() {
      to = base + point(side * corner.x, corner.y)
      slots += strung(:rod, :ochre, from, to, rods)
      from = to
    }
  }

  for row, count in [4, 5, 4, 5] {
    for i in 0..count {
      slots.push(slot(:stone, :blush, base + point(23 * centered(i, count), -8 - 17.5 * F64(row))))
    }
  }

  pulley = base - point(0, 152)
  bucket = pulley + point(0, 56)
  for i in 0..9 {
    slots.push(slot(:bead, :ochre, pulley + point(0, 9).turned(40 * F64(i))))
  }

  slots += strung(:bead, :ochre, pulley + point(0, 12), bucket, 9)
  for i in -1..=1 {
    slots.push(slot(:stud, :green, bucket + point(4 * F64(i), 0), 12 * F64(i)))
  }

  slots
}

fn pool(edit rng: Rng, shore: Point) -> List<Slot> {
  var slots = List<Slot>()
  for row, count in [3, 4, 5, 4, 2] {
    slide = chance.between(edit rng, -12, 12)
    for i in 0..count {
      slots.push(
        slot(:ripple, :green, shore + point(slide + 60 * centered(i, count), 17 * F64(row)))
      )
    }
  }

  slots
}

// How many places the item is from the middle of its row.
fn centered(index: Int, count: Int) -> F64 { F64(index) - F64(count - 1) / 2 }
