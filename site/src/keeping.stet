// Keeps the rhythm for the next visit, and passes it to other people in a link.
import browser
import router
import storage
import widgets/toasts
import ./player
import ./score
import ./setup { Setup }
import ./spares

live current = Setup {
  water: player.water,
  plan: score.plan,
  pace: player.pace,
  mode: player.mode,
  voices: score.voices,
  owner: score.origin.id,
}

live saved = storage.slot<Setup?>("setup", none)

// A tab reads this only as it opens, so that another tab's edits never change what it's playing.
task keep {
  if @saved.value is some(last) {
    // The tab that saved it may still be open, and now neither may simply write over it.
    if last.owner is not none {
      @saved.change(it => it = it.map(found => Setup { ..found, owner: none }))
    }

    score.resume(last.plan, last.voices)
    adopt(last)
  }

  var kept = @current
  follow_links()
  loop {
    await until @current != kept
    save(@current, kept)
    kept = @current
  }
}

// The saved rhythm only gives way to a new one. Unless it's this tab's alone, another tab may be
// showing it, so it has to be safe among the spares first.
fn save(latest: Setup, before: Setup) {
  if (latest.plan, latest.owner) == (before.plan, before.owner) {
    @saved.change(it => {
      last = it else latest
      it = Setup { ..latest, plan: copy last.plan, owner: last.owner }
    })

    return
  }

  @saved.read_again()
  if @saved.value is some(last)
      and last.owner != before.owner
      and not spares.keep(last.plan, last.owner) {
    return
  }

  @saved.change(it => it = latest)
}

// The code is taken off the address once it's read, or a reload would undo any later edits.
action follow_links() {
  skip if running

  loop {
    await until not router.fragment().is_empty()
    match Setup.read(router.fragment()) {
      some(linked) => adopt(linked)
      none => toasts.show("That link's rhythm couldn't be read.", kind: :error)
    }

    router.replace("/")
    await until router.fragment().is_empty()
  }
}

fn adopt(chosen: Setup) {
  score.switch_with_voices(chosen.plan, chosen.voices)
  player.set_pace(chosen.pace)
  player.choose(chosen.water, chosen.mode)
}

pub action copy_link() {
  skip if running

  link = "{window.location.origin}/#{@current.code()}"
  if await Clipboard.write(link) {
    toasts.show("Copied a link to this rhythm.", kind: :success)
  } else {
    toasts.show("This browser wouldn't copy the link.", kind: :error)
  }
}
