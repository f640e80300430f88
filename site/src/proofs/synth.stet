// Swapping the sides swaps the ears, sample for sample.
part of synth

// Whether two synths are alike, but for their sides.
spec fn Synth.mirrors(self, other: Synth) -> Bool {
  @kit == other.kit
    and @now == other.now
    and @sequencer.pulse == other.sequencer.pulse
    and are_swapped(@sequencer.orders, other.sequencer.orders)
    and @ringing == other.ringing.map(struck => struck.swapped())
}

spec fn are_swapped(twin: Orders, plain: Orders) -> Bool {
  twin == Orders { ..plain, rhythm: plain.rhythm.swapped(), voices: plain.voices.swapped() }
}

// Nothing calls these three. Together they prove that two synths with swapped orders mirror each
// other from the start, through any edits, and on every frame.
pub fn synths_begin_mirrored(
  orders: Orders,
  swapped: Orders,
  rate: Rate,
  seat: Seat,
) -> ProofOnly<Bool> {
  proved require are_swapped(swapped, orders)
  claim result

  (plain, twin) = (Synth(orders, rate, seat: seat), Synth(swapped, rate, seat: seat))
  proof_only(twin.mirrors(plain))
}

pub fn orders_keep_the_mirror(
  edit plain: Synth,
  edit twin: Synth,
  orders: Orders,
  swapped: Orders,
  lags: (Size, Size),
) {
  proved require twin.mirrors(plain) and are_swapped(swapped, orders)
  claim twin.mirrors(plain)

  _ = plain.exchange(orders, lags.0)
  _ = twin.exchange(swapped, lags.1)
}

pub fn frames_keep_the_mirror(edit plain: Synth, edit twin: Synth, ear: Side) -> ProofOnly<Bool> {
  proved require twin.mirrors(plain)
  claim twin.mirrors(plain)
  claim result

  proof the_same_beats_ring_on(
    plain.ringing,
    plain.now + 1 - plain.sequencer.pulse.rate * timbres.milliseconds / 1000,
  )
  orders = plain.sequencer.orders
  proof breath.swapping_mirrors_the_breath(orders.rhythm, orders.mode, plain.sequencer.pulse.seat)
  plain.advance()
  twin.advance()
  prove twin.mirrors(plain)
  proof mixer.swapping_mirrors_the_sound(plain.kit, plain.ringing, twin.ringing, ear, plain.now)
  (heard, opposite) = (plain.sample(ear), twin.sample(if ear == :left { :right } else { :left }))
  proof_only(identical(heard, opposite))
}

proof fn the_same_beats_ring_on(ringing: [Struck], oldest: Int) {
  claim ringing.map(struck => struck.swapped()).filter(struck => struck.frame >= oldest)
    == ringing.filter(struck => struck.frame >= oldest).map(struck => struck.swapped())

  if ringing.size > 0 { the_same_beats_ring_on(ringing[..ringing.size - 1], oldest) }
}
