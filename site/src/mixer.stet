// What each ear hears of the beats that are still ringing. Both ears go by the one formula, which
// asks only whether a stroke is on the near side or the far one.
import ./pulse { Rate }
import ./rhythm { Rhythm, Seat, Side, Stroke }
import ./sequencer { Beat, Thump, beat_at }
import ./timbres

// Samples are whole numbers, so that adding them up is exact.
pub const full_scale = 32_767.0

type Clip = List<i16>
type Scale = List<Clip> where it.size == timbres.scale.size

// Every sound, made once. A stroke has a clip for each note of the scale.
pub type Kit { dips: Scale, pulls: Scale, shouts: Scale, light: Clip, heavy: Clip }

pub fn Kit.new(rate: Rate) -> Kit {
  notes = timbres.scale.size
  Kit {
    dips: List.filled_by(notes, note => clip_of(timbres.dip(rate, note))),
    pulls: List.filled_by(notes, note => clip_of(timbres.pull(rate, note))),
    shouts: List.filled_by(notes, note => clip_of(timbres.shout(rate, note))),
    light: clip_of(timbres.thump(rate, 98.0, 0.3)),
    heavy: clip_of(timbres.thump(rate, 73.4, 0.48)),
  }
}

fn clip_of(samples: [F64]) -> Clip {
  samples.map(sample => i16((sample * full_scale).to_int_clamped(-32_767, 32_767)))
}

// A clip is silent once it has ended.
fn sample_of(clip: [i16], age: Int) -> i16 { clip.get(age) else 0 }

fn Kit.stroke(self, stroke: Stroke, seat: Seat, age: Int) -> i16 {
  note = seat % timbres.scale.size
  match stroke {
    :rest => 0
    :dip => sample_of(@dips[note], age)
    :pull => sample_of(@pulls[note], age)
    :shout => sample_of(@shouts[note], age)
  }
}

fn Kit.thump(self, thump: Thump, age: Int) -> i16 {
  match thump {
    :silent => 0
    :light => sample_of(@light, age)
    :heavy => sample_of(@heavy, age)
  }
}

// A beat that was struck on this frame.
pub data Struck { beat: Beat, frame: Size }

pub spec fn Struck.swapped(self) -> Struck {
  Struck { ..self, beat: Beat { ..@beat, pair: @beat.pair.swapped() } }
}

// The far side is quieter, and comes this many frames late, as it would round a head.
const far_delay = 24

fn Kit.hear(self, struck: Struck, ear: Side, now: Size) -> Int {
  (beat, age) = (struck.beat, Int(now) - struck.frame)
  near = @stroke(beat.pair.stroke(ear), beat.seat, age)
  far = @stroke(beat.pair.stroke(ear.other()), beat.seat, age - far_delay)
  Int(near) + far / 7 + @thump(beat.thump, age)
}

pub fn Kit.level(self, ringing: [Struck], ear: Side, now: Size) -> Int {
  ringing.sum(struck => @hear(struck, ear, now))
}

// Swapping the sides gives each ear exactly what the other had, sample for sample.
pub proof fn swapping_mirrors_the_sound(
  kit: Kit,
  plain: [Struck],
  twin: [Struck],
  ear: Side,
  now: Size,
) {
  require twin == plain.map(struck => struck.swapped())
  claim if kit.level(plain, ear, now) returns level {
    if kit.level(twin, ear.other(), now) returns twin_level { twin_level == level }
  }
}
