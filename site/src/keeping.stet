// Decides which rhythms outlast the visit, and stores them. The browser holds the setup that was
// changed last, in any tab, and the spares, which a later visit's Undo goes back through.
//
// A rhythm is KEPT, as a spare, when:
// - a whole other rhythm takes its place (`before_step`)
// - it came whole, and Undo leaves it (`before_undo`)
// - it's the saved one, and a tab that isn't its only user is about to save over it (`save`).
// An edit doesn't keep the rhythm that it was made from, and an invention or an empty boat is never
// kept.
//
// A stored rhythm is marked with its origin. It's SHARED, and loses that mark, when:
// - it's the saved one, and a visit opens with it (`open_visit`)
// - it's a spare, and is kept again with another mark or with none (`spares.add`).
//
// When an edit is undone, the spares that still have its mark are TAKEN BACK (`before_undo`).
import format { Flat }
import json { Json }
import storage
import ./inventions
import ./origin { Origin, OriginId }
import ./rhythm { Rhythm }
import ./setup { Setup }
import ./spares { Spare }

pub data MarkedSetup { setup: Flat<Setup>, origin: OriginId? = none }
pub MarkedSetup is Json { origin as "owner" }

fn MarkedSetup.plan(self) -> read Rhythm { @setup.value.plan }

live saved = storage.slot<MarkedSetup?>("setup", none)
live kept = storage.slot<List<Spare>>("spares", [])

// Returns the setup to go on from. The tab that saved it may still be open, so from now on neither
// may simply write over it.
pub fn open_visit() -> Setup? {
  last = try @saved.value
  if last.origin is not none {
    @saved.change(it => it = it.map(found => MarkedSetup { ..found, origin: none }))
  }

  last.setup.value
}

pub fn spares_behind(last: Rhythm) -> List<Rhythm> { spares.behind(@kept.value, last) }

// A new step or Redo is about to take the boat on from this rhythm.
pub fn before_step(plan: Rhythm, from: Origin, to: Origin) {
  if to != from and not to.is_edit { keep(plan, from.id) }
}

// Undo is about to take the boat back from this rhythm. An edit may have become a spare, if
// something took its place in the meantime.
pub fn before_undo(plan: Rhythm, from: Origin, to: Origin) {
  if to == from { return }
  if from.is_edit { take_back(from.id) } else { keep(plan, from.id) }
}

// This tab's setup has changed from `before` to `latest`.
pub fn save(latest: MarkedSetup, before: MarkedSetup) {
  // The saved rhythm may be another tab's, and only gives way to a new one.
  if (latest.plan(), latest.origin) == (before.plan(), before.origin) {
    @saved.change(it => {
      last = it else latest
      it = MarkedSetup { ..last, setup: Flat(Setup { ..latest.setup.value, plan: last.plan() }) }
    })

    return
  }

  // Unless it's this tab's alone, another may be showing it, so it has to be safe among the spares.
  @saved.read_again()
  if @saved.value is some(last)
      and last.origin != before.origin
      and not keep(last.plan(), last.origin) {
    return
  }

  @saved.change(it => it = latest)
}

// Returns false if it needed saving, and the browser wouldn't.
fn keep(plan: Rhythm, origin: OriginId?) -> ignorable Bool {
  if plan.is_silent() or inventions.all.any(invention => invention.rhythm == plan) { return true }
  @kept.change(it => spares.add(edit it, plan, origin))
  not @kept.has_failed
}

fn take_back(origin: OriginId) {
  if @kept.value.any(spare => spare.origin == origin) {
    @kept.change(it => spares.remove_marked(edit it, origin))
  }
}
