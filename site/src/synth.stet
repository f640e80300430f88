// All that runs on the audio thread, where a busy page can't hold it up.
import ./mixer { Kit, Struck, full_scale }
import ./pulse { Rate }
import ./rhythm { Side }
import ./sequencer { Orders, Sequencer }
import ./timbres

pub type Synth { pub sequencer: Sequencer, kit: Kit, ringing: List<Struck> = [], now: Size = 0 }

pub fn Synth.new(take orders: Orders, rate: Rate) -> Synth {
  Synth { sequencer: Sequencer(orders, rate), kit: Kit(rate) }
}

// Each frame of the block is a sample for the left ear, and then one for the right.
pub fn Synth.fill(edit self, edit block: [F32]) {
  for frame in 0..block.size / 2 {
    if @sequencer.tick() is some(beat) { @strike(beat) }
    block[2 * frame] = @sample(:left)
    block[2 * frame + 1] = @sample(:right)
    @now += 1
  }
}

fn Synth.strike(edit self, beat: sequencer.Beat) {
  oldest = Int(@now) - @sequencer.pulse.rate * timbres.milliseconds / 1000
  @ringing.retain(struck => struck.frame >= oldest)
  @ringing.push(Struck { beat, frame: @now })
}

// The curve rounds off a pile of loud strokes, which would otherwise clip.
fn Synth.sample(self, ear: Side) -> F32 {
  level = F64(@kit.level(@ringing, ear, @now)) / full_scale
  F32(level / (1.0 + level * level).sqrt())
}
