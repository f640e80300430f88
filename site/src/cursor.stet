// The rower that the keyboard is on. The whole crew is one stop for the Tab key.
import widgets/list_keys
import ./rhythm { Rower, Stroke, seat_count }
import ./score

pub var at = Rower { side: :right, seat: 0 }

pub fn rest_on(rower: Rower) { @at = rower }

pub fn id_of(rower: Rower) -> HtmlName { "rower-{rower.side.name}-{rower.seat + 1}" }

pub fn press(key: KeyEvent) {
  if key.ctrl or key.meta or key.alt { return }

  typed = Stroke.all.first_where(stroke => stroke.letter.equals_no_case_ascii(key.key))
  if typed is some(stroke) { score.give(@at, stroke) }

  next = (if typed is none { neighbor(key.key) } else { along(:next) }) else return
  key.prevent_default()
  Window.focus(id_of(next))
}

// The arrows go by how the boat lies, and boat.css stands it upright on a narrow screen.
fn neighbor(key: Str) -> Rower? {
  is_upright = Window.matches_media("(max-width: 860px)")
  match (key, is_upright) {
    ("ArrowUp", false) | ("ArrowRight", true) => Rower { ..@at, side: :right }
    ("ArrowDown", false) | ("ArrowLeft", true) => Rower { ..@at, side: :left }
    else => along(try list_keys.move_for(key, if is_upright { :column } else { :row }))
  }
}

fn along(move: list_keys.Move) -> Rower? {
  Rower { ..@at, seat: try list_keys.item_after(move, @at.seat, seat_count, :wrap, _ => true) }
}
