import ./geometry { line }
import ./motion

fn dash(from: (F64, F64), to: (F64, F64)) -> Figure { :mark([line([from, to])], :stroke(:rose, 2)) }

test "a figure on a corner shows at all four corners" {
  stamp = Stamp { figure: dash((-5, -5), (5, 5)), pitch: :each_repeat }
  expect stamp.offsets(1) == [(0, 0), (1800, 0), (0, 1200), (1800, 1200)]
}

test "a figure that slides off one edge comes in at the other" {
  crossing = motion.evenly(line([(0, 0), (1800, 0)]))
  stamp = Stamp { figure: :sliding(crossing, dash((50, 50), (60, 60))), pitch: :each_repeat }
  expect stamp.offsets(1) == [(-1800, 0), (0, 0)]
}

test "a dune is stamped three times in each repeat" {
  expect Stamp { figure: dash((50, 50), (60, 60)), pitch: :each_span }.offsets(2).size == 12
}
