// The line of camels. Four bearers are roped together, and a calf follows loose.
import random { Rng }
import ./camel { Camel, Load }
import ./colorways { Dye }
import ./day
import ./figure { Figure }
import ./gait { Walker }
import ./geometry { mix, point, traced }
import ./motion
import ./road { Road, grain }
import ./yardage { Stamp }

// Where on the cloth the calf is when the oasis's hour strikes.
const calf_x = 955.0
const bearers = 4

// Lists the camels from the last to the leader.
pub fn muster(edit rng: Rng, road: Road) -> List<Camel> {
  claim result.size == 5
  claim every i, each in result {
    (each.role is :calf) == (i == 0) and (each.walker.gait == :toddle) == (i == 0)
  }

  claim every i in 1..result.size { result[i - 1].walker.start < result[i].walker.start }

  on_sand = (calf_x - road.drift.sand_at(day.oasis_hour).x).to_int() else panic("it's on the cloth")
  var start = on_sand / grain - day.oasis_hour * gait.ticks / day.hours
  var camels: List<Camel> = [Camel { walker: Walker { gait: :toddle, start }, role: :calf }]

  var dyes: List<Dye> = [:ochre, :green, :rose], loads = Load.all.map(load => load)
  rng.shuffle(edit dyes)
  rng.shuffle(edit loads)
  for i in 0..bearers {
    start += if i == 0 { rng.between(25, 27) } else { rng.between(29, 32) }

    // There are four bearers and three of everything. The leader has the first bearer's dyes, so
    // `i / 3` gives it the second one's load, and no two are dressed alike.
    role = camel.Role.bearer(loads[(i + i / 3) % 3], dyes[i % 3], dyes[(i + 1) % 3])
    camels.push(Camel { walker: Walker { gait: :plod, start }, role })
  }

  camels
}

fn rope(led: Camel, leader: Camel, road: Road) -> Figure {
  curves = List.filled_by(gait.ticks + 1, tick => {
    from = led.pose(road, tick).apply(camel.halter)
    to = leader.pose(road, tick).apply(camel.crupper)
    traced(6, t => mix(from, to, t) + point(-14, 44) * (t * (1 - t)))
  })

  :bending(motion.evenly(curves), :stroke(:ochre, 2))
}

// Everything here rides on the road's own track, which is what keeps the feet on the sand.
pub fn stamps(camels: [Camel], road: Road) -> List<Stamp> {
  require camels.size >= 2

  // There's a stamp for each camel, and for each rope between two bearers.
  claim result.size == camels.size + (camels.size - 2)
  claim every stamp in result { stamp.pitch == :each_repeat }
  claim every stamp in result {
    stamp.figure is :sliding(track, _) and identical(track, road.drift.sand())
  }

  var figures = List<Figure>()
  for i in 2..camels.size { figures.push(rope(camels[i - 1], camels[i], road)) }
  for each in camels { figures.push(each.figure(road)) }
  figures.map(figure => Stamp { figure: :sliding(road.drift.sand(), figure), pitch: :each_repeat })
}
