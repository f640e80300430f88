// The voices are only a matter of sound. They make no difference to what the page is told, and that
// is all that moves the hull and decides a trial.
part of sequencer

// Whether two sequencers are alike, but for their voices.
spec fn Sequencer.keeps_step_with(self, other: Sequencer) -> Bool {
  differ_only_in_voices(@orders, other.orders)
    and @pulse == other.pulse
    and @frame == other.frame
    and @unreported == other.unreported
}

spec fn differ_only_in_voices(twin: Orders, plain: Orders) -> Bool {
  twin == Orders { ..plain, voices: twin.voices }
}

// Nothing calls these four. Together they prove that two sequencers report the same beats at the
// same times, however the voices of either are changed.
pub fn sequencers_begin_in_step(
  orders: Orders,
  revoiced: Orders,
  rate: Rate,
  seat: Seat,
) -> ProofOnly<Bool> {
  proved require differ_only_in_voices(revoiced, orders)
  claim result

  (plain, twin) = (Sequencer(orders, rate, seat: seat), Sequencer(revoiced, rate, seat: seat))
  proof_only(twin.keeps_step_with(plain))
}

pub fn orders_keep_them_in_step(
  edit plain: Sequencer,
  edit twin: Sequencer,
  orders: Orders,
  revoiced: Orders,
) {
  proved require twin.keeps_step_with(plain) and differ_only_in_voices(revoiced, orders)
  claim twin.keeps_step_with(plain)

  plain.obey(orders)
  twin.obey(revoiced)
}

pub fn frames_keep_them_in_step(edit plain: Sequencer, edit twin: Sequencer) -> Bool {
  proved require twin.keeps_step_with(plain)
  claim twin.keeps_step_with(plain) and result

  plain.tick() == twin.tick()
}

pub fn they_report_alike(edit plain: Sequencer, edit twin: Sequencer, lag: Size) -> Bool {
  proved require twin.keeps_step_with(plain)
  claim twin.keeps_step_with(plain) and result

  plain.report(lag) == twin.report(lag)
}
