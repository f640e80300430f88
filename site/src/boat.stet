// The boat, which is the sequencer. Its bow is on the left, so the crew's right side is at the top.
import ./breath
import ./cursor
import ./player
import ./rhythm { Pair, Rower, Seat, Side, Stroke, seat_count }
import ./rower { Figure }
import ./score
import ./sequencer { thump_at }
import ./voices { is_high }
import ./wash { Wash }
import ./woodwork { Woodwork }

pub view Boat() {
  <section class="berth" aria-label="The boat">
    <div class="upright"><Vessel/></div>
  </section>
}

view Vessel() {
  // The bow leans into a turn, but only so far that no rower moves out from under the pointer.
  live yaw = F64(player.run.hull().spin) / 5000.0

  <div class="boat" style.rotate="{@yaw}deg" style.transition-duration="{player.glide_ms}ms">
    <Wash/>
    <Woodwork/>
    for side in [Side.right, Side.left] {
      <p class="caption {side.name}" class.high={is_high(score.voices, side)}>
        "{side.name} side," <br/> "{side.name} ear"
        if is_high(score.voices, side) { "," <br/> <strong>"high voice"</strong> }
      </p>
    }
    if player.mode == :race {
      for side in Side.all {
        <p class="caption breath {side.name}" aria-hidden="true">"breath"</p>
      }
    }
    <div class="crew">
      for seat in 0..seat_count { <Bench seat={seat}/> }
    </div>
  </div>
}

view Bench(seat: Seat) {
  live thump = thump_at(score.plan.meter, seat)
  live beat = player.ringing.first_where(beat => beat.seat == seat)
  live heard = @beat?.pair else Pair {}

  <div class="bench thump-{@thump.name}" class.pulse={player.ringing.last()?.seat == seat}>
    <RowerButton place={Rower { side: :right, seat }} heard={@heard.right}/>
    <RowerButton place={Rower { side: :left, seat }} heard={@heard.left}/>
    if @thump != :silent {
      <span class="block"></span>
      <span class="count" aria-hidden="true">{seat + 1}</span>
    }
  </div>
}

view RowerButton(place: Rower, heard: Stroke) {
  var is_mouse = false
  live stroke = score.plan.stroke(place)
  live effort = if player.mode == :race { breath.effort_of(score.plan, place) } else { none }
  live fitness = match @effort {
    none => ""
    some(effort) if effort.stroke == @stroke => ", breath {effort.breath}"
    some(effort) => ", winded, breath {effort.breath}"
  }

  // A mouse edits as it's pressed. A finger may be about to scroll, so it waits for the click.
  fn press(event: PointerEvent) {
    @is_mouse = not event.touch and not event.pen
    if @is_mouse and event.button == 0 and not event.ctrl { score.begin_drag(place) }
  }

  <button
    id={cursor.id_of(place)}
    class="plain rower {place.side.name}"
    aria-label="Seat {place.seat + 1}, {place.side.name}: {@stroke.label}{@fitness}"
    tabindex={if cursor.at == place { 0 } else { -1 }}
    on.focus={cursor.rest_on(place)}
    on.keydown={cursor.press(event)}
    on.pointerdown={press(event)}
    on.pointerenter={score.drag_to(place.seat)}
    on.click={if event.click_count == 0 or not @is_mouse { score.click(place) }}
    on.contextmenu.prevent={score.give(place, :rest)}
  >
    <Figure stroke={@stroke} effort={@effort} heard={heard} key={player.restarts_heard}/>
  </button>
}
