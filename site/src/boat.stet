// The boat, which is the sequencer. Its bow is on the left, so the crew's right side is at the top.
import ./rhythm { Rower, Seat, seat_count }
import ./rower { Figure }
import ./score
import ./sequencer { thump_at }
import ./woodwork { Woodwork }

pub view Boat() {
  <section class="berth" aria-label="The boat">
    <div class="boat">
      <Woodwork/>
      <p class="caption right">"right side," <br/> "right ear"</p>
      <p class="caption left">"left side," <br/> "left ear"</p>
      <div class="crew">
        for seat in 0..seat_count { <Bench seat={seat}/> }
      </div>
    </div>
  </section>
}

view Bench(seat: Seat) {
  live thump = thump_at(score.plan.meter, seat)

  <div class="bench thump-{@thump.name}">
    <RowerButton place={Rower { side: :right, seat }}/>
    <RowerButton place={Rower { side: :left, seat }}/>
    if @thump != :silent {
      <span class="block"></span>
      <span class="count" aria-hidden="true">{seat + 1}</span>
    }
  </div>
}

view RowerButton(place: Rower) {
  live stroke = score.plan.stroke(place)

  <button
    id="rower-{place.side.name}-{place.seat + 1}"
    class="plain rower {place.side.name}"
    aria-label="Seat {place.seat + 1}, {place.side.name}: {@stroke.label}"
    on.click={score.click(place)}
  >
    <Figure stroke={@stroke}/>
  </button>
}
