import ./geometry { line }
import ./motion

fn dash(from: (F64, F64), to: (F64, F64)) -> Figure { :mark([line([from, to])], :stroke(:rose, 2)) }

fn window_on_block(repeats: Repeats) -> Window {
  Window { left: 0, right: 1800 * repeats, top: 0, bottom: 1200 * repeats }
}

test "a figure on a corner shows at all four corners" {
  stamp = Stamp { figure: dash((-5, -5), (5, 5)), pitch: :each_repeat }
  expect stamp.offsets(window_on_block(1)) == [(0, 0), (1800, 0), (0, 1200), (1800, 1200)]
}

test "a figure that slides off one edge comes in at the other" {
  crossing = motion.evenly(line([(0, 0), (1800, 0)]))
  stamp = Stamp { figure: :sliding(crossing, dash((50, 50), (60, 60))), pitch: :each_repeat }
  expect stamp.offsets(window_on_block(1)) == [(-1800, 0), (0, 0)]
}

test "a dune is stamped three times in each repeat" {
  expect Stamp { figure: dash((50, 50), (60, 60)), pitch: :each_span }.offsets(
    window_on_block(2)
  ).size == 12
}

test "a figure is stamped in the cloth around the block" {
  stamp = Stamp { figure: dash((50, 1100), (60, 1110)), pitch: :each_repeat }
  expect stamp.offsets(Window { left: -167, right: 1967, top: 0, bottom: 1200 })
    == [(0, 0), (1800, 0)]
  expect stamp.offsets(Window { left: 0, right: 1800, top: -150, bottom: 1350 })
    == [(0, -1200), (0, 0)]
}
