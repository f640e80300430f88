// The keyboard's shortcuts, and the help that lists them.
import widgets/dialog
import widgets/shortcuts { Command }
import ./player
import ./remarks
import ./score
import ./timekeeper

type Id = play | restart | swap | to_bow | to_stern | undo | redo | help

live commands: List<Command<Id>> = [
  Command { id: Id.play, label: "Row or pause", keys: "space" },
  Command { id: Id.restart, label: "Back to the start line", keys: "r" },
  Command { id: Id.swap, label: "Swap sides", keys: "x" },
  Command { id: Id.to_bow, label: "Shift to the bow", keys: "[" },
  Command { id: Id.to_stern, label: "Shift to the stern", keys: "]" },
  Command { id: Id.undo, label: "Undo", keys: "mod+z" },
  Command { id: Id.redo, label: "Redo", keys: "mod+shift+z" },
  Command { id: Id.help, label: "This help", keys: "?" },
]

var listener = shortcuts.Listener()
var shows_help = false

pub fn show_help() { @shows_help = true }

// A drop-down counts as a text field, but Space is the only shortcut that a closed one needs.
fn is_for_a_field(key: KeyEvent) -> Bool {
  // Inside `:is`, a browser that doesn't know `:open` passes over it.
  key.in_text_field
    and (key.key == " " or Window.find("select:focus:not(:is(:open))", "").is_empty())
}

pub fn press(key: KeyEvent) {
  heard = KeyEvent { ..key, in_text_field: is_for_a_field(key) }
  match @listener.press(heard, @commands) else return {
    :play | :restart | :swap if key.repeat => {}
    :play => timekeeper.play_or_pause()
    :restart => player.restart()
    :swap => score.swap_sides()
    :to_bow => score.shift_to_bow()
    :to_stern => score.shift_to_stern()
    :undo => score.undo_step()
    :redo => score.redo_step()
    :help => show_help()
  }
}

pub view Help() {
  if not @shows_help { return }
  <dialog.Dialog aria-label="How to row" on.close={@shows_help = false}>
    <div class="stack">
      <header class="row">
        <h2>"How to row"</h2>
        <button class="end" on.click={@shows_help = false}>"Close"</button>
      </header>
      <p>
        "Each pair of rowers is one step of the loop. Click a rower to give them a stroke, drag to give it to several, or right-click to rest them."
      </p>
      <p>
        "Keep the pen's line off the banks, and cross the red line within six loops. Fewer steps is better, and the pace makes no difference to the course."
      </p>
      <p>
        "On the boat, the arrow keys move between rowers, and Enter clicks one. Type D, P, S or a full stop to write a dip, a pull, a shout or a rest."
      </p>
      <p>
        "On one speaker, such as a phone's, the two sides sound the same. Choose Left side high or Right side high to hear that side an octave up, and so tell which is rowing. It changes only the sound, and Swap sides takes it across with the strokes."
      </p>
      <p>
        "If another rhythm takes the place of yours, Undo brings yours back, even on a later visit."
      </p>
      <p>
        "Each channel keeps seven trials, and you can pin three of them so that they stay. Click a trial's pin, or press Enter on it."
      </p>
      <p>
        "In a race, the number beside each rower is their side's breath after that seat. {remarks.on_breath} It then costs nothing, and a winded shout helps nobody."
      </p>
      <p>
        "To win, get home in fewer steps than the rival, without editing on the way. Races have a log of their own, and a win puts a cup on the channel's tab."
      </p>
      <shortcuts.Sheet commands={@commands}/>
    </div>
  </dialog.Dialog>
}
