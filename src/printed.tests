// Tests the rules in NOTES.md on the cloth that's printed. Each part is found by how it looks and
// moves, and times are written out, so that these tests don't follow a slip in the code.
import ./scene { Scene }
import ./viewer { Block, Print }

fn is_patch(block: Block) -> Bool { block.motions() == [:slide, :turn] }

// From eight in the morning, round the end of the loop, to three at night.
type AtHome = Int where 27_500 <= it <= 75_000

// Patches overlap in the ornament. Of 1,500 seeds, the most hidden one showed about a third.
test "at least a quarter of every patch can be seen by day" (seed: u64, moment: AtHome) {
  set_time_limit(120s)
  (print, ms) = (Print(seed), moment % 60_000)
  view = Scene(print, ms)
  expect print.blocks.count(is_patch) > 200
  for i, block in print.blocks {
    if is_patch(block) { expect view.share_seen(i, block.shapes(ms)[0]) >= 0.25 }
  }
}
