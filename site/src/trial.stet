// One run down a channel: what was rowed, where that took the hull, and how it came out.
import json { Json }
import ./channel { Channel }
import ./compass
import ./hull { Hull, is_course, steps_mirror }
import ./rhythm { Pair, Rhythm, Side, seat_count }

pub const max_loops = 6

// A trial is `open` until the boat crosses the line or touches a bank, at the step that's given.
pub type Verdict = open | home(step: Size) | aground(step: Size, bank: Side)
pub Verdict is Json

pub type Trial {
  pub readonly channel: Channel,
  pub readonly rowed: List<Pair> = [],
  pub readonly hulls: List<Hull> = [Hull {}],
  pub readonly verdict: Verdict = :open,
}
  // The hull is moved by the strokes that were rowed, and by nothing else.
  claim is_course(@rowed, @hulls)
  // The first thing that the boat meets decides the trial, so nobody gets home across the land.
  claim match @verdict {
    :open => is_afloat_before(@channel, @hulls, @hulls.size)
    :home(step) => is_first_met(@channel, @hulls, step, :over_the_line)
    :aground(step, bank) => is_first_met(@channel, @hulls, step, :on_bank(bank))
  }

spec fn is_afloat_before(water: Channel, hulls: [Hull], end: Int) -> Bool {
  every step in 1..min(end, hulls.size) {
    water.is_afloat_to(hulls[step - 1].at, hulls[step].at, compass.parts)
  }
}

spec fn is_first_met(water: Channel, hulls: [Hull], step: Int, spot: channel.Spot) -> Bool {
  1 <= step < hulls.size
    and water.meets_first(hulls[step - 1].at, hulls[step].at, spot)
    and is_afloat_before(water, hulls, step)
}

pub fn Trial.new(water: Channel) -> Trial { Trial { channel: water } }

pub fn Trial.hull(self) -> Hull { @hulls[@rowed.size] }

pub fn Trial.distance(self) -> Int { @rowed.sum(hull.push_of) - @hull().glide }

// The pen goes on after the verdict, even over the land, since every stroke moves the hull.
pub fn Trial.row(edit self, pair: Pair) {
  claim @rowed == old @rowed + [pair] and @channel == old @channel
  claim pair.is_rest() or @hull().at != (old self).hull().at

  last = @hull()
  next = last.rowed(pair)
  @rowed.push(pair)
  @hulls.push(next)
  if @verdict != :open { return }

  match @channel.first_met(last.at, next.at) {
    :afloat => {}
    :over_the_line => @verdict = :home(@rowed.size)
    :on_bank(bank) => @verdict = :aground(@rowed.size, bank)
  }
}

// The crew always rows to the end of a loop, so the next trial can begin without losing the beat.
pub fn Trial.is_over(self) -> Bool {
  // Nobody is stopped in the middle of a loop, or with some of their six loops still to row.
  claim if result {
    @rowed.size % 48 == 0 and (@verdict != :open or @rowed.size >= 6 * 48)
  }

  @rowed.size % seat_count == 0 and (@verdict != :open or @rowed.size >= max_loops * seat_count)
}

// How many steps count, which leaves out those after the verdict.
pub fn Trial.judged_steps(self) -> Size {
  match @verdict {
    :open => @rowed.size
    :home(step) | :aground(step, _) => step
  }
}

// Whether every step so far is this rhythm's. That's false once an edit made on the way is rowed.
pub fn Trial.keeps_to(self, plan: Rhythm) -> Bool {
  claim result == is_rowing(@rowed, plan)

  @rowed == plan.repeated(@rowed.size)
}

spec fn is_rowing(rowed: [Pair], plan: Rhythm) -> Bool {
  every step, pair in rowed { pair == plan.pair(step % seat_count) }
}

// The trial that this rhythm makes if it's rowed from the start line, and nobody edits it.
pub fn forecast(water: Channel, plan: Rhythm) -> Trial {
  claim is_rowing(result.rowed, plan) and result.channel == water and result.is_over()
  claim result.rowed.size <= 6 * 48

  var trial = Trial(water)
  while not trial.is_over() { trial.row(plan.pair(trial.rowed.size % seat_count)) }
  trial
}

// Swapping the sides mirrors every step of the course, exactly.
pub proof fn swapping_mirrors_the_course(plan: Rhythm, plain: Trial, twin: Trial, step: Size) {
  require is_rowing(plain.rowed, plan), is_rowing(twin.rowed, plan.swapped())
  require step <= plain.rowed.size, step <= twin.rowed.size
  claim twin.hulls[step].mirrors(plain.hulls[step])

  if step > 0 {
    last = step - 1
    swapping_mirrors_the_course(plan, plain, twin, last)
    steps_mirror(
      plain.hulls[last],
      plain.hulls[step],
      twin.hulls[last],
      twin.hulls[step],
      plain.rowed[last],
    )
  }
}

// If the two sides row alike, the boat never leaves the center line.
pub proof fn matching_sides_go_straight(plan: Rhythm, trial: Trial, step: Size) {
  require plan.left == plan.right, is_rowing(trial.rowed, plan), step <= trial.rowed.size
  claim trial.hulls[step].at.x == 0 and trial.hulls[step].heading == 0

  swapping_mirrors_the_course(plan, trial, trial, step)
}

proof fn same_strokes_make_the_same_course(first: Trial, again: Trial, steps: Size) {
  require steps <= first.rowed.size, steps <= again.rowed.size
  require every step in 0..steps { first.rowed[step] == again.rowed[step] }
  claim every step in 0..=steps { first.hulls[step] == again.hulls[step] }

  if steps > 0 { same_strokes_make_the_same_course(first, again, steps - 1) }
}

// Whoever rows the strokes that once got home gets home too, on the same step.
pub proof fn getting_home_repeats(first: Trial, again: Trial, steps: Size) {
  require first.verdict == :home(steps), steps <= 6 * 48
  require again.channel == first.channel, again.is_over()
  require every step in 0..min(steps, again.rowed.size) { first.rowed[step] == again.rowed[step] }
  claim again.verdict == :home(steps)

  same_strokes_make_the_same_course(first, again, min(steps, again.rowed.size))

  // The second boat can't be stopped on a step that the first came through afloat.
  step = min(steps, again.judged_steps())
  (from, to) = (first.hulls[step - 1].at, first.hulls[step].at)
  prove step == steps or first.channel.is_afloat_to(from, to, compass.parts)
  prove step == steps
  prove first.channel.meets_first(from, to, :over_the_line)
}
