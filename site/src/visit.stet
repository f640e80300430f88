// Begins a visit where the last one left off, saves each change, and follows and copies links.
import browser
import format { Flat }
import router
import widgets/toasts
import ./keeping { MarkedSetup }
import ./player
import ./score
import ./setup { Setup }

live current = Setup {
  water: player.water,
  plan: score.plan,
  pace: player.pace,
  mode: player.mode,
  voices: score.voices,
}

live marked = MarkedSetup { setup: Flat(@current), origin: score.origin.id }

// A tab takes up the saved setup only as it opens, so that another tab's edits never change what
// it's playing.
task open_and_save {
  if keeping.open_visit() is some(last) {
    score.resume(last.plan, last.voices)
    adopt(last)
  }

  var before = @marked
  follow_links()
  loop {
    await until @marked != before
    keeping.save(@marked, before)
    before = @marked
  }
}

// The code is taken off the address once it's read, or a reload would undo any later edits.
action follow_links() {
  skip if running

  loop {
    await until not router.fragment().is_empty()
    match Setup.read(router.fragment()) {
      some(linked) => adopt(linked)
      none => toasts.show("That link's rhythm couldn't be read.", kind: :error)
    }

    router.replace("/")
    await until router.fragment().is_empty()
  }
}

fn adopt(chosen: Setup) {
  score.replace_rhythm(chosen.plan, heard_in: chosen.voices)
  player.set_pace(chosen.pace)
  player.choose(chosen.water, chosen.mode)
}

pub action copy_link() {
  skip if running

  link = "{window.location.origin}/#{@current.code()}"
  if await Clipboard.write(link) {
    toasts.show("Copied a link to this rhythm.", kind: :success)
  } else {
    toasts.show("This browser wouldn't copy the link.", kind: :error)
  }
}
