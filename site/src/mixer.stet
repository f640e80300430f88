// What each ear hears of the beats that are still ringing. Both ears go by the one formula, which
// asks only whether a stroke is on the near side or the far one.
import ./pulse { Rate }
import ./rhythm { Side }
import ./sequencer { Beat, Thump }
import ./timbres
import ./voices { Voices, is_high }
import ./waves { Wave }

// Samples are whole numbers, so that adding them up is exact.
pub const full_scale = 32_767.0

type Clip = List<i16>
type Note { usual: Clip, high: Clip }
type Scale = List<Note> where it.size == timbres.scale.size

// Every sound, made once. A stroke has a clip for each note of the scale, in each voice, since
// making a voice only when it's chosen would hold up the beat.
pub type Kit { dips: Scale, pulls: Scale, shouts: Scale, light: Clip, heavy: Clip }

pub fn Kit.new(rate: Rate) -> Kit {
  notes = timbres.scale.size
  Kit {
    dips: List.filled_by(notes, note => Note(timbres.dip(rate, note))),
    pulls: List.filled_by(notes, note => Note(timbres.pull(rate, note))),
    shouts: List.filled_by(notes, note => Note(timbres.shout(rate, note))),
    light: clip_of(timbres.thump(rate, 98.0, 0.3).usual),
    heavy: clip_of(timbres.thump(rate, 73.4, 0.48).usual),
  }
}

fn Note.new(wave: Wave) -> Note {
  Note { usual: clip_of(wave.usual), high: clip_of(wave.high) }
}

fn clip_of(samples: [F64]) -> Clip {
  samples.map(sample => i16((sample * full_scale).to_int_clamped(-32_767, 32_767)))
}

// A clip is silent once it has ended.
fn sample_of(clip: [i16], age: Int) -> i16 { clip.get(age) else 0 }

fn Note.sample(self, is_raised: Bool, age: Int) -> i16 {
  if is_raised { sample_of(@high, age) } else { sample_of(@usual, age) }
}

fn Kit.stroke(self, struck: Struck, side: Side, age: Int) -> i16 {
  (note, is_raised) = (struck.beat.seat % timbres.scale.size, is_high(struck.voices, side))
  match struck.beat.pair.stroke(side) {
    :rest => 0
    :dip => @dips[note].sample(is_raised, age)
    :pull => @pulls[note].sample(is_raised, age)
    :shout => @shouts[note].sample(is_raised, age)
  }
}

fn Kit.thump(self, thump: Thump, age: Int) -> i16 {
  match thump {
    :silent => 0
    :light => sample_of(@light, age)
    :heavy => sample_of(@heavy, age)
  }
}

// A beat that was struck on this frame. It keeps the voices that it began with.
pub data Struck { beat: Beat, frame: Size, voices: Voices = :alike }

pub spec fn Struck.swapped(self) -> Struck {
  Struck { ..self, beat: Beat { ..@beat, pair: @beat.pair.swapped() }, voices: @voices.swapped() }
}

// The far side is quieter, and comes this many frames late, as it would round a head.
const far_delay = 24

fn Kit.hear(self, struck: Struck, ear: Side, now: Size) -> Int {
  age = Int(now) - struck.frame
  near = @stroke(struck, ear, age)
  far = @stroke(struck, ear.other(), age - far_delay)
  Int(near) + far / 7 + @thump(struck.beat.thump, age)
}

pub fn Kit.level(self, ringing: [Struck], ear: Side, now: Size) -> Int {
  ringing.sum(struck => @hear(struck, ear, now))
}

// Swapping the sides gives each ear exactly what the other had, sample for sample.
pub proof fn swapping_mirrors_the_sound(
  kit: Kit,
  plain: [Struck],
  twin: [Struck],
  ear: Side,
  now: Size,
) {
  require twin == plain.map(struck => struck.swapped())
  claim if kit.level(plain, ear, now) returns level {
    if kit.level(twin, ear.other(), now) returns twin_level { twin_level == level }
  }
}

// A high voice touches nothing but its own side's strokes. So where that side rests, each ear gets
// just what it would with Voices alike.
pub proof fn only_the_high_side_changes(kit: Kit, struck: Struck, ear: Side, now: Size) {
  spec alike = Struck { ..struck, voices: :alike }

  require struck.voices != :left_high or struck.beat.pair.left == :rest
  require struck.voices != :right_high or struck.beat.pair.right == :rest

  claim if kit.hear(struck, ear, now) returns level {
    if kit.hear(alike, ear, now) returns usual { level == usual }
  }
}
