// The rhythm that's being written, the voices that it's heard in, and every way to change them.
// Each change is a step for Undo: either an edit, or a whole rhythm in place of this one.
import extra/undo
import ./inventions
import ./keeping
import ./origin { Origin }
import ./rhythm { Meter, Rhythm, Rower, Seat, Spacing, Stroke, seat_count }
import ./voices { Voices }

pub var plan = inventions.first_light
pub var voices = Voices.alike
pub var origin = Origin(is_edit: false)

// What Undo brings back.
pub data Snapshot { plan: Rhythm, voices: Voices, origin: Origin }

pub var history = undo.History<Snapshot>.new()
live snapshot = Snapshot { plan: @plan, voices: @voices, origin: @origin }

// With no brush, a click takes a rower on to the next stroke.
pub var brush: Stroke? = none
pub var spacing: Spacing = seat_count

// A drag gives one stroke to each rower that it passes, and is undone all at once.
data Drag { at: Rower, stroke: Stroke, before: Rhythm }

var drag: Drag? = none

pub fn set_brush(chosen: Stroke?) { @brush = chosen }
pub fn set_spacing(chosen: Spacing) { @spacing = chosen }

// Takes up the rhythm from an earlier visit. Undo goes back from there through the spares.
pub fn resume(take last: Rhythm, heard_in: Voices) {
  for spare in keeping.spares_behind(last) {
    @history.record(Snapshot { plan: spare, voices: heard_in, origin: Origin(is_edit: false) })
  }

  @plan = last
  @voices = heard_in
}

// Puts a whole other rhythm on the boat. A link brings its own voices, and one Undo takes back
// both.
pub fn replace_rhythm(take next: Rhythm, heard_in: Voices? = none) {
  add_step(next, heard_in else @voices, is_edit: false)
}

fn edit_rhythm(take next: Rhythm, heard_in: Voices? = none) {
  add_step(next, heard_in else @voices, is_edit: true)
}

fn add_step(take next: Rhythm, heard_in: Voices, is_edit: Bool) {
  @drag = none
  if next == @plan and heard_in == @voices { return }
  @history.record(@snapshot)
  next_origin = if next == @plan { @origin } else { Origin(is_edit) }
  keeping.before_step(@plan, from: @origin, to: next_origin)
  show(Snapshot { plan: next, voices: heard_in, origin: next_origin })
}

pub fn undo_step() {
  @drag = none
  var earlier = @snapshot
  @history.undo(edit earlier)
  keeping.before_undo(@plan, from: @origin, to: earlier.origin)
  show(earlier)
}

pub fn redo_step() {
  @drag = none
  var later = @snapshot
  @history.redo(edit later)
  keeping.before_step(@plan, from: @origin, to: later.origin)
  show(later)
}

fn show(take next: Snapshot) {
  @voices = next.voices
  @origin = next.origin
  if next.plan != @plan { @plan = next.plan }
}

pub fn give(rower: Rower, stroke: Stroke) {
  var next = @plan
  next.give(rower, stroke, spacing: @spacing)
  edit_rhythm(next)
}

// A brush rests a rower who already has its stroke, so that a second click takes back the first.
pub fn click(rower: Rower) {
  present = @plan.stroke(rower)
  give(rower, if @brush == present { :rest } else { @brush else present.next() })
}

pub fn begin_drag(rower: Rower) {
  before = @plan
  click(rower)
  @drag = Drag { at: rower, stroke: @plan.stroke(rower), before }
}

// A quick pointer jumps over rowers, so this fills in the seats between. It keeps to the side that
// the drag began on, since a hand wanders.
pub fn drag_to(seat: Seat) {
  Drag { at, stroke, before } = @drag else return
  var next = @plan
  for passed in min(at.seat, seat)..=max(at.seat, seat) {
    next.give(Rower { ..at, seat: passed }, stroke, spacing: @spacing)
  }

  // The first rower that a drag changes makes its step. The rest join that step, so that one Undo
  // takes back them all.
  if @plan == before { edit_rhythm(next) } else { @plan = next }
  @drag = Drag { at: Rower { ..at, seat }, stroke, before }
}

task end_drags {
  loop {
    await Window.wait_for(["pointerup", "pointercancel", "blur"])
    @drag = none
  }
}

// The high voice crosses with its strokes, or the swap wouldn't mirror the sound.
pub fn swap_sides() { edit_rhythm(@plan.swapped(), heard_in: @voices.swapped()) }

pub fn set_voices(chosen: Voices) { edit_rhythm(@plan, heard_in: chosen) }
pub fn shift_to_bow() { edit_rhythm(@plan.shifted(seat_count - 1)) }
pub fn shift_to_stern() { edit_rhythm(@plan.shifted(1)) }
pub fn clear() { replace_rhythm(@plan.cleared()) }
pub fn set_meter(meter: Meter) { edit_rhythm(Rhythm { ..@plan, meter }) }
