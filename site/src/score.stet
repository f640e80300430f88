// The rhythm that's being written, the voices that it's heard in, and every way to change them.
import extra/undo
import ./inventions
import ./rhythm { Meter, Rhythm, Rower, Seat, Spacing, Stroke, seat_count }
import ./spares { DraftId }
import ./voices { Voices }

pub var plan = inventions.first_light
pub var voices = Voices.alike

// How a rhythm came to the boat. One that isn't an edit came whole, as a link's does.
pub data Origin { id: DraftId, is_edit: Bool }

fn Origin.new(is_edit: Bool) -> Origin { Origin { id: spares.new_id(), is_edit } }

pub var origin = Origin(is_edit: false)

// What Undo brings back.
pub data Draft { plan: Rhythm, voices: Voices, origin: Origin }

pub var history = undo.History<Draft>.new()
live draft = Draft { plan: @plan, voices: @voices, origin: @origin }

// With no brush, a click takes a rower on to the next stroke.
pub var brush: Stroke? = none
pub var spacing: Spacing = seat_count

// A drag gives one stroke to each rower that it passes, and is undone all at once.
data Drag { at: Rower, stroke: Stroke, before: Rhythm }

var drag: Drag? = none

pub fn set_brush(chosen: Stroke?) { @brush = chosen }
pub fn set_spacing(chosen: Spacing) { @spacing = chosen }

// Takes up the rhythm from an earlier visit. Undo goes back from there through the spares.
pub fn resume(take last: Rhythm, heard_in: Voices) {
  for spare in spares.behind(last) {
    @history.record(Draft { plan: spare, voices: heard_in, origin: Origin(is_edit: false) })
  }

  @plan = last
  @voices = heard_in
}

// Puts a whole other rhythm on the boat, and keeps the one that was there.
pub fn switch_to(take next: Rhythm) { switch_with_voices(next, @voices) }

// A link brings its own voices, and one Undo takes back both.
pub fn switch_with_voices(take next: Rhythm, chosen: Voices) {
  change(next, chosen, is_edit: false)
}

fn write(take next: Rhythm) { change(next, @voices) }

// Makes a change as one step that can be undone.
fn change(take next: Rhythm, chosen: Voices, is_edit: Bool = true) {
  @drag = none
  if next == @plan and chosen == @voices { return }
  @history.record(@draft)
  go_on_to(Draft {
    origin: if next == @plan { @origin } else { Origin(is_edit) },
    plan: next,
    voices: chosen,
  })
}

fn go_on_to(take next: Draft) {
  if next.origin != @origin and not next.origin.is_edit { spares.keep(@plan, @origin.id) }
  take_up(next)
}

fn take_up(take next: Draft) {
  @voices = next.voices
  @origin = next.origin
  if next.plan != @plan { @plan = next.plan }
}

pub fn give(rower: Rower, stroke: Stroke) {
  var next = @plan
  next.give(rower, stroke, spacing: @spacing)
  write(next)
}

// A brush rests a rower who already has its stroke, so that a second click takes back the first.
pub fn click(rower: Rower) {
  present = @plan.stroke(rower)
  give(rower, if @brush == present { :rest } else { @brush else present.next() })
}

pub fn begin_drag(rower: Rower) {
  before = @plan
  click(rower)
  @drag = Drag { at: rower, stroke: @plan.stroke(rower), before }
}

// A quick pointer jumps over rowers, so this fills in the seats between. It keeps to the side that
// the drag began on, since a hand wanders.
pub fn drag_to(seat: Seat) {
  Drag { at, stroke, before } = @drag else return
  var next = @plan
  for passed in min(at.seat, seat)..=max(at.seat, seat) {
    next.give(Rower { ..at, seat: passed }, stroke, spacing: @spacing)
  }

  if @plan == before { write(next) } else { @plan = next }
  @drag = Drag { at: Rower { ..at, seat }, stroke, before }
}

task end_drags {
  loop {
    await Window.wait_for(["pointerup", "pointercancel", "blur"])
    @drag = none
  }
}

// The high voice crosses with its strokes, or the swap wouldn't mirror the sound.
pub fn swap_sides() { change(@plan.swapped(), @voices.swapped()) }

pub fn set_voices(chosen: Voices) { change(@plan, chosen) }
pub fn shift_to_bow() { write(@plan.shifted(seat_count - 1)) }
pub fn shift_to_stern() { write(@plan.shifted(1)) }
pub fn clear() { switch_to(@plan.cleared()) }
pub fn set_meter(meter: Meter) { write(Rhythm { ..@plan, meter }) }

pub fn undo_edit() {
  @drag = none
  var earlier = @draft
  @history.undo(edit earlier)

  // An edit may have become a spare, if something took its place in the meantime.
  if earlier.origin != @origin {
    if @origin.is_edit { spares.take_back(@origin.id) } else { spares.keep(@plan, @origin.id) }
  }

  take_up(earlier)
}

pub fn redo_edit() {
  @drag = none
  var later = @draft
  @history.redo(edit later)
  go_on_to(later)
}
