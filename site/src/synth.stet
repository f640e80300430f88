// All that runs on the audio thread, where a busy page can't hold it up.
import ./breath
import ./mixer { Kit, Struck, full_scale }
import ./pulse { Rate }
import ./rhythm { Seat, Side }
import ./sequencer { Beat, Event, Orders, Sequencer }
import ./timbres

part proofs/synth

pub type Synth { sequencer: Sequencer, kit: Kit, ringing: List<Struck> = [], now: Size = 0 }
  // The sequencer only moves as sound is made, so no beat can go by in silence.
  claim @sequencer.frame == @now

pub fn Synth.new(take orders: Orders, rate: Rate, seat: Seat = 0) -> Synth {
  claim result.sequencer.pulse.seat == seat and result.sequencer.events() == []

  Synth { sequencer: Sequencer(orders, rate, seat: seat), kit: Kit(rate) }
}

// The page's one way in. It leaves its orders, and gets the events that have reached the ear, and
// whether it can stop asking.
pub fn Synth.exchange(edit self, take orders: Orders, lag: Size) -> (List<Event>, Bool) {
  spec is_restart = old orders.restarts != old @sequencer.orders.restarts
  spec waiting = (old @sequencer).events()
  claim result.0 + @sequencer.events()
    == if is_restart { waiting + [Event.restarted] } else { waiting }
  claim result.1 == (@sequencer.events() == [] and not old orders.is_playing)
  claim @sequencer.orders == old orders

  // An edit neither moves the beat nor cuts a sound short.
  claim is_restart or @sequencer.pulse == old @sequencer.pulse
  claim identical(self, Synth { ..old self, sequencer: @sequencer })

  @sequencer.obey(orders)
  (@sequencer.report(lag), @sequencer.is_idle())
}

// Each frame of the block is a sample for the left ear, and then one for the right.
pub fn Synth.fill(edit self, edit block: [F32]) {
  claim @now == old @now + block.size / 2

  for frame in 0..block.size / 2 {
    @advance()
    block[2 * frame] = @sample(:left)
    block[2 * frame + 1] = @sample(:right)
  }
}

fn Synth.advance(edit self) {
  // A beat begins to ring just when it's queued for the page, and it's the same beat.
  spec waiting = (old @sequencer).events()
  spec orders = old @sequencer.orders
  claim if @sequencer.events() == waiting {
    @ringing == old @ringing
  } else {
    @ringing.last() is some(struck)
      and struck.frame == @now
      and struck.voices == orders.voices
      and @sequencer.events() == waiting + [Event.beat(struck.beat, orders.rhythm, orders.mode)]
  }

  @now += 1
  if @sequencer.tick() is some(beat) { @strike(beat) }
}

fn Synth.strike(edit self, beat: Beat) {
  oldest = Int(@now) - @sequencer.pulse.rate * timbres.milliseconds / 1000
  @ringing.retain(struck => struck.frame >= oldest)
  @ringing.push(Struck { beat, frame: @now, voices: @sequencer.orders.voices })
}

// The curve rounds off a pile of loud strokes, which would otherwise clip.
fn Synth.sample(self, ear: Side) -> F32 {
  level = F64(@kit.level(@ringing, ear, @now)) / full_scale
  F32(level / (1.0 + level * level).sqrt())
}
