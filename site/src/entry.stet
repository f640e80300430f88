// What the logbook keeps of a trial, and which trials it keeps.
import json { Json }
import ./breath { Mode }
import ./channel { Channel }
import ./compass { length }
import ./hull
import ./rhythm { Pair, Rhythm, seat_count }
import ./rival { Standing }
import ./trial { Trial, Verdict, max_loops }

// More pencil lines than this would hide each other.
pub const most_entries = 7
pub const most_pins = 3

// `rowed` has the steps that were heard, up to the verdict. In practice, `rhythm` is the last loop
// of them. In a race it's what was written at the end, winded strokes and all.
pub data Entry {
  key number: Int,
  rhythm: Rhythm,
  rowed: List<Pair>,
  verdict: Verdict,
  is_pinned: Bool = false,
  mode: Mode = :practice,
}

pub Entry is Json

// The seats that a short trial never reached are filled in from `plan`.
pub fn Entry.new(run: Trial, take plan: Rhythm, mode: Mode = :practice) -> Entry {
  // The log ranks a trial by the size of `rowed`, so that has to be the step of its verdict.
  claim result.verdict == run.verdict and result.mode == mode
  claim match run.verdict {
    :open => result.rowed == run.rowed
    :home(step) | :aground(step, _) => result.rowed == run.rowed[..step]
  }

  // Load brings back just the rhythm that was rowed, unless it was edited on the way.
  claim if mode == :race or run.keeps_to(old plan) { result.rhythm == old plan }

  rowed = run.rowed[..run.judged_steps()]
  if mode == :practice {
    for step, pair in rowed {
      plan.left[step % seat_count] = pair.left
      plan.right[step % seat_count] = pair.right
    }
  }

  Entry { number: 0, rhythm: plan, rowed, verdict: run.verdict, mode }
}

// The entry as it would be logged if its strokes were rowed today.
pub fn Entry.judged_again(self, water: Channel) -> Entry {
  claim result.number == @number and result.is_pinned == @is_pinned and result.mode == @mode
  claim @mode == :practice or result.rhythm == @rhythm

  var run = Trial(water)
  for pair in @rowed { run.row(pair) }
  Entry { ..Entry(run, @rhythm, mode: @mode), number: @number, is_pinned: @is_pinned }
}

pub fn Entry.is_home(self) -> Bool { @verdict is :home(_) }

// Being winded isn't an edit.
pub fn Entry.was_edited(self) -> Bool {
  claim result
    == not every step, pair in @rowed { pair == breath.pair_due(@rhythm, @mode, step % seat_count) }

  @rowed != breath.as_rowed(@rhythm, @mode).repeated(@rowed.size)
}

// Whether its time counts. An edited race's doesn't, since its rhythm wouldn't row it again.
pub fn Entry.is_ranked(self) -> Bool { @is_home() and (@mode == :practice or not @was_edited()) }

pub fn Entry.standing(self, water: Channel) -> Standing? {
  claim if @mode == :practice or @was_edited() {
    result is none
  } else {
    result == rival.standing_of(water, @verdict)
  }

  if @mode == :race and @is_ranked() { rival.standing_of(water, @verdict) } else { none }
}

// However a race was rowed or edited, if it's logged as a win, then the rhythm that it's logged
// with wins by as much `again` when it's rowed untouched.
pub proof fn a_win_can_be_repeated(run: Trial, written: Rhythm, margin: Int, again: Trial) {
  spec logged = Entry(run, written, mode: :race)

  require logged.standing(run.channel) == :won(margin)
  require again.channel == run.channel, again.is_over()
  require again.keeps_to(breath.as_rowed(logged.rhythm, :race))

  claim Entry(again, logged.rhythm, mode: :race).standing(run.channel) == :won(margin)

  trial.getting_home_repeats(run, again, logged.rowed.size)
}

pub fn Entry.outcome(self) -> Str {
  match @verdict {
    :home(_) => "home"
    :aground(_, _) => "aground"
    :open if @rowed.size < max_loops * seat_count => "called off"
    :open => "rowed out"
  }
}

// A false start isn't worth a line, and nor is a loop that's only going over an earlier one.
pub fn is_news(entries: [Entry], entry: Entry) -> Bool {
  // Apart from a false start, a trial is only left out if the log has all its strokes and its
  // result. So an edited race never keeps out the win that rows the same strokes.
  claim result
    or (entry.verdict == :open and entry.rowed.sum(hull.push_of) < 100_000)
    or any earlier in entries {
      (entry.verdict == :open or earlier.verdict == entry.verdict)
        and every step, pair in entry.rowed { earlier.rowed.get(step) == pair }
        and (entry.mode == :practice or earlier.was_edited() == entry.was_edited())
    }

  is_false_start = entry.verdict == :open and entry.rowed.sum(hull.push_of) < length
  not is_false_start and not entries.any(earlier => {
    (entry.verdict == :open or entry.verdict == earlier.verdict)
      and earlier.rowed.size >= entry.rowed.size
      and earlier.rowed[..entry.rowed.size] == entry.rowed
      and (entry.mode == :practice or entry.was_written_like(earlier))
  })
}

// Two races can row the same strokes, and yet have different winded ones for Load to bring back.
fn Entry.was_written_like(self, other: Entry) -> Bool {
  @was_edited() == other.was_edited()
    and @rhythm.repeated(@rowed.size) == other.rhythm.repeated(@rowed.size)
}

// The position of the ranked trial with the fewest steps. A tie goes to the earlier one.
pub fn best_of(entries: [Entry]) -> Size? {
  claim match result {
    none => every entry in entries { not entry.is_ranked() }
    some(best) => best < entries.size and entries[best].is_ranked() and every entry in entries {
      not entry.is_ranked() or entries[best].rowed.size <= entry.rowed.size
    }
  }

  claim if result is some(best) {
    every earlier in entries[..best] {
      not earlier.is_ranked() or entries[best].rowed.size < earlier.rowed.size
    }
  }

  // The best got home, and is never an edited race.
  claim if result is some(best) {
    entries[best].verdict is :home(_)
      and (entries[best].mode == :practice or not entries[best].was_edited())
  }

  fewest = try entries.filter(entry => entry.is_ranked()).map(entry => entry.rowed.size).min()
  entries.find_where(entry => entry.is_ranked() and entry.rowed.size == fewest)
}

pub fn pins_in(entries: [Entry]) -> Size { entries.count(entry => entry.is_pinned) }

spec fn is_spared(entries: [Entry], at: Size) -> Bool {
  entries[at].is_pinned or best_of(entries) == at
}

// The position of the oldest trial that's neither pinned nor the best.
fn next_to_go(entries: [Entry]) -> Size? {
  claim if result is some(at) { at < entries.size and not is_spared(entries, at) }
  claim every older in 0..(result else entries.size) { is_spared(entries, older) }
  claim result is not none or entries.size <= pins_in(entries) + 1

  best = best_of(entries)
  for at, entry in entries {
    if not entry.is_pinned and best != at { return at }
  }

  none
}

// Numbers the entry and adds it. A full log drops one to make room.
pub fn file(edit entries: List<Entry>, take entry: Entry) {
  claim entries.size > 0 and entries[entries.size - 1].rowed == old entry.rowed
  claim entries[entries.size - 1].verdict == old entry.verdict
  claim entries[entries.size - 1].rhythm == old entry.rhythm
  claim entries[entries.size - 1].mode == old entry.mode

  // Three pins always leave a trial that can go.
  claim if old entries.size < most_entries {
    entries.size == old entries.size + 1
  } else if pins_in(old entries) <= 3 {
    entries.size == old entries.size
  }

  // Only a full log loses a trial, and that's its oldest that's neither pinned nor the best.
  claim every at, earlier in old entries {
    entries.has(earlier) or (old entries.size >= 7 and next_to_go(old entries) == at)
  }

  // Nobody loses a pinned trial, or their record.
  claim every earlier in old entries { not earlier.is_pinned or entries.has(earlier) }
  claim if best_of(old entries) is some(best) { entries.has((old entries)[best]) }
  claim every earlier in old entries {
    if earlier.is_ranked() {
      any kept in entries { kept.is_ranked() and kept.rowed.size <= earlier.rowed.size }
    }
  }

  entry.number = (entries.last()?.number else 0) + 1
  if entries.size >= most_entries and next_to_go(entries) is some(at) { _ = entries.remove(at) }
  entries.push(entry)
}

// Pins or unpins the trial with this number, if it's still there. Returns false for a pin too many.
pub fn set_pin(edit entries: List<Entry>, number: Int, is_pinned: Bool) -> Bool {
  spec found = (old entries).find_where(entry => entry.number == number)
  claim result
    == not (found is some(at)
      and is_pinned
      and not (old entries)[at].is_pinned
      and pins_in(old entries) >= 3)
  claim pins_in(entries) <= max(pins_in(old entries), 3)

  // No trial is dropped, and nothing changes but that one's pin.
  claim entries.size == old entries.size
  claim every at, earlier in old entries {
    entries[at] == if result and found == at { Entry { ..earlier, is_pinned } } else { earlier }
  }

  at = entries.find_where(entry => entry.number == number) else return true
  if is_pinned and not entries[at].is_pinned and pins_in(entries) >= most_pins { return false }
  entries[at].is_pinned = is_pinned
  true
}

pub fn rub_out(edit entries: List<Entry>) {
  claim every earlier in old entries { entries.has(earlier) == earlier.is_pinned }
  claim entries.size == pins_in(old entries)

  entries.retain(entry => entry.is_pinned)
}
