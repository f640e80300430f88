// Turns the pulse into beats. Each beat is made once: the synth sounds it, and the page is told of
// that same beat, to show it and to move the hull.
import ./breath { Mode }
import ./pulse { Pace, Pulse, Rate }
import ./rhythm { Pair, Rhythm, Seat }
import ./voices { Voices }

part proofs/sequencer

// All that the page can ask for. To go back to the start line, it adds one to `restarts`.
pub data Orders {
  rhythm: Rhythm,
  mode: Mode = :practice,
  voices: Voices = :alike,
  pace: Pace,
  is_playing: Bool,
  restarts: Int = 0,
}

pub type Thump = silent | light | heavy

pub data Beat { seat: Seat, pair: Pair, thump: Thump }

// Every fourth thump begins a bar, and is heavier.
pub fn thump_at(meter: rhythm.Meter, seat: Seat) -> Thump {
  if seat % meter.steps != 0 { return :silent }
  if seat % (4 * meter.steps) == 0 { :heavy } else { :light }
}

// A winded stroke is already a dip here, so it's one to the ear, the eye and the hull alike.
pub fn beat_at(plan: Rhythm, mode: Mode, seat: Seat) -> Beat {
  claim result.seat == seat and result.pair == breath.pair_due(plan, mode, seat)
  claim mode == :race or result.pair == plan.pair(seat)

  Beat { seat, pair: breath.rowed_at(plan, mode, seat), thump: thump_at(plan.meter, seat) }
}

// A beat comes with the rhythm and the mode that it's from, since the page may have others by the
// time it's heard.
pub type Event = beat(Beat, Rhythm, Mode) | restarted

data Report { event: Event, frame: Int }

pub type Sequencer {
  pub readonly orders: Orders,
  pub readonly pulse: Pulse,
  pub readonly frame: Int = 0,
  unreported: List<Report> = [],
}
  // The queue is in order of time, so no event waits behind one that's still on its way to the ear.
  claim every later, report in @unreported {
    report.frame <= @frame
      and every earlier in 0..later { @unreported[earlier].frame <= report.frame }
  }

pub fn Sequencer.new(take orders: Orders, rate: Rate, seat: Seat = 0) -> Sequencer {
  claim result.orders == old orders and result.pulse == Pulse(rate, seat: seat)
  claim result.frame == 0 and result.unreported == []

  Sequencer { orders, pulse: Pulse(rate, seat: seat) }
}

// The events that the page has yet to be told of.
pub spec fn Sequencer.events(self) -> [Event] { @unreported.map(report => report.event) }

pub fn Sequencer.obey(edit self, take orders: Orders) {
  spec is_restart = old orders.restarts != old @orders.restarts
  claim @orders == old orders and @frame == old @frame

  // No edit, swap or change of pace touches the pulse. Only a restart does.
  claim @pulse == if is_restart { Pulse(old @pulse.rate) } else { old @pulse }

  // Whatever the orders, the beats that are waiting stay as they are, and a restart goes behind
  // them.
  claim if is_restart {
    @unreported == old @unreported + [Report { event: :restarted, frame: @frame }]
  } else {
    @unreported == old @unreported
  }

  if orders.restarts != @orders.restarts {
    @pulse = Pulse(@pulse.rate)
    @unreported.push(Report { event: :restarted, frame: @frame })
  }

  @orders = orders
}

// Lets one frame pass, and returns the beat that falls on it.
pub fn Sequencer.tick(edit self) -> Beat? {
  spec is_due = old @orders.is_playing and old @pulse.is_due()
  claim @orders == old @orders and @frame == old @frame + 1
  claim if is_due {
    result == beat_at(@orders.rhythm, @orders.mode, old @pulse.seat)
  } else {
    result is none
  }

  claim @pulse == if @orders.is_playing { (old @pulse).ticked(@orders.pace) } else { old @pulse }

  // Whatever is sounded will be reported, and nothing else will.
  claim match result {
    some(beat) => @unreported
      == old @unreported
        + [Report { event: :beat(beat, @orders.rhythm, @orders.mode), frame: @frame }]
    none => @unreported == old @unreported
  }

  @frame += 1
  if not @orders.is_playing { return none }

  before = @pulse
  @pulse = before.ticked(@orders.pace)
  if not before.is_due() { return none }

  beat = beat_at(@orders.rhythm, @orders.mode, before.seat)
  @unreported.push(Report { event: :beat(beat, @orders.rhythm, @orders.mode), frame: @frame })
  beat
}

// Hands over the events that have reached the ear, which is `lag` frames behind the sequencer.
pub fn Sequencer.report(edit self, lag: Size) -> List<Event> {
  // Each event is handed over once, and in order, however late the page asks.
  claim result + @events() == (old self).events()

  // None is handed over before it's heard, and none that has been heard is held back.
  claim every i, waiting in old @unreported { (i < result.size) == (@frame - waiting.frame >= lag) }

  // Asking changes nothing else, so it can't disturb the beat.
  claim @unreported == (old @unreported)[result.size..]
  claim @orders == old @orders and @pulse == old @pulse and @frame == old @frame

  heard = @unreported.find_where(report => report.frame + lag > @frame) else @unreported.size
  events = @unreported[..heard].map(report => report.event)
  @unreported.remove_range(0, heard)
  events
}

// Whether nothing more will happen until the orders change.
pub fn Sequencer.is_idle(self) -> Bool {
  // The page stops asking once this is true, so it mustn't be while a beat is waiting or coming.
  claim result == (@events() == [] and not @orders.is_playing)

  not @orders.is_playing and @unreported.is_empty()
}
