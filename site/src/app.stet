import widgets/dialog
import widgets/toasts
import widgets/tooltips
import ./boat { Boat }
import ./commands
import ./log
import ./logbook
import ./margin { Margin }
import ./player
import ./speakers { BrowserSpeakers, Speakers }
import ./timekeeper
import ./toolbar { Toolbar }
import ./transport { Modes, Transport }

with Speakers = BrowserSpeakers {}

// A restart is all that can break the beat, and no rower, tool or invention causes one.
claim never uses player.restart except [Transport, commands.press, log.load, player.choose]

// Only the sequencer's own beats move the hull.
claim never uses player.follow except [timekeeper.keep_time]

// Trials are only rubbed out once the person has agreed.
claim before logbook.rub_out(_, _) { dialog.confirm returned true }

view Page() {
  <main on.keydown={commands.press(event)}>
    <header>
      <hgroup>
        <h1>"Snake Boat Rhythm Trials"</h1>
        <p>
          "Click a rower to give them a stroke. What you hear is what steers. Best with headphones."
        </p>
      </hgroup>
      <Modes/>
      <Transport/>
    </header>
    if timekeeper.silence is some(silence) {
      <p class="alert warning" role="alert">{silence.warning}</p>
    }
    <Boat/>
    <Toolbar/>
    <Margin/>
    <commands.Help/>
    <toasts.ToastList/>
    <tooltips.Tooltips/>
    <dialog.ConfirmDialog/>
  </main>
}
