// What keeps a piece whole when it's pasted into a web page, where it shares its ids with other
// pieces and the page's stylesheet can reach it. README.md gives the limits.
import ./cloth { Cloth }
import ./colorways { Colorway }
import ./day { Time }
import ./layout { Layout, usual_size }

// Each of a piece's ids begins with this. It names all that sets the piece apart from others, or
// one would show another's stamps.
pub fn id_prefix(cloth: Cloth, layout: Layout, at: Time?, colorway: Colorway) -> Text {
  var prefix = "dunes{cloth.seed}x{layout.repeats}"
  if layout.size != usual_size { prefix.add("-{layout.size}") }
  if at is some(time) { prefix.add("-at{time.since_midnight}") }
  if colorway != cloth.colorway { prefix.add("-{colorway.name}") }
  prefix
}

// Two copies on a page both get the first one's clipPath, which stops working if that copy is
// hidden. So this makes the same trim with no id. The clipPath is for viewers that ignore it.
pub const own_trim = "style='clip-path:inset(0) view-box'"

// A page's selectors see no <svg> around what a <use> shows, so a reset that spares SVG goes by the
// <symbol> that each stamp is kept in. This keeps the page's rules off the <symbol> itself.
pub const no_page_rules = "style='all:unset!important'"

// A page's rule such as `* { transition-duration: 1ms }` would start a transition at each frame of
// an animation, which then lags and stutters. `initial` costs Chromium less per frame than `none`.
pub const no_transitions = "style='transition:initial!important'"
