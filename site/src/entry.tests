import ./trial { forecast }

fn rowing(pairs: [Pair]) -> Entry {
  var run = Trial(:reach)
  for pair in pairs { run.row(pair) }
  Entry(run, Rhythm(".", "."))
}

fn whole(plan: Rhythm) -> Entry { Entry(forecast(:reach, plan), plan) }

test "an entry stops at the verdict, and says how the trial came out" {
  expect whole(Rhythm("P", "P")).rowed.size == 32
  expect whole(Rhythm("P", "P")).outcome() == "home"
  expect whole(Rhythm("P", ".")).outcome() == "aground"
  expect whole(Rhythm("d...", "d...")).outcome() == "rowed out"
  expect rowing(Rhythm("P", "P").repeated(9)).outcome() == "called off"
}

test "an entry's rhythm is the one that was heard last" {
  entry = rowing(Rhythm("d...", "d...").repeated(48) + Rhythm("S...", "S...").repeated(48))
  expect entry.rhythm == Rhythm("S...", "S...") and entry.was_edited()
  expect not whole(Rhythm("P.", "P.")).was_edited()
}

test "repeats and false starts aren't news" {
  plan = Rhythm("P", "P")
  expect is_news([], rowing(plan.repeated(4))) and not is_news([], rowing(plan.repeated(3)))
  expect not is_news([whole(plan)], each(whole(plan), rowing(plan.repeated(9))))
  expect is_news([rowing(plan.repeated(9))], whole(plan))
}

test "getting home is news, even if the same strokes were once judged aground" {
  latest = whole(Rhythm("P", "P"))
  expect is_news([Entry { ..latest, verdict: :aground(32, :left) }], latest)
}

test "a full log drops its oldest trials, but not the best" {
  var entries = List<Entry>()
  for phrase in ["P.", "P", "P"] { file(edit entries, whole(Rhythm(phrase, phrase))) }
  for _ in 0..7 { file(edit entries, whole(Rhythm("P", "."))) }
  expect entries.map(entry => entry.number) == [2, 5, 6, 7, 8, 9, 10]
}

// A race on the reach, whose rhythm changes after so many steps.
fn race(first: Rhythm, steps: Size, last: Rhythm) -> Entry {
  var run = Trial(:reach)
  while not run.is_over() {
    plan = if run.rowed.size < steps { first } else { last }
    run.row(breath.rowed_at(plan, :race, run.rowed.size % seat_count))
  }

  Entry(run, last, mode: :race)
}

fn whole_race(plan: Rhythm) -> Entry { race(plan, 0, plan) }

test "a winded race isn't edited, and keeps its rhythm as written, even when it's judged again" {
  entry = whole_race(Rhythm("P", "P"))
  expect entry.rhythm == Rhythm("P", "P") and entry.standing(:reach) == :lost(12)
  expect not entry.was_edited() and entry.judged_again(:reach) == entry
}

test "a practice trial has no standing" {
  expect whole(Rhythm("P.", "P.")).standing(:reach) is none
}

test "an edited race neither wins nor is the best, though an edited practice trial can be" {
  dipped = "P.P.Pd" + "P.".repeat(21)
  edited = race(Rhythm("P.", "P."), 50, Rhythm(dipped, dipped))
  expect edited.verdict == :home(59) and edited.was_edited() and edited.standing(:reach) is none
  expect best_of([edited]) is none and best_of([edited, whole_race(Rhythm("P", "P"))]) == 1
  expect best_of([Entry { ..edited, mode: :practice }]) == 0
}

test "resting the bow once it has pulled gets its breath back, but that's an edit" {
  rested = "..." + "PP" + ".P".repeat(21) + "."
  edited = race(Rhythm("P", "P"), 3, Rhythm(rested, rested))
  expect edited.rowed[..5] == Rhythm("P", "P").repeated(5)
  expect edited.rowed.size < 65 and edited.was_edited() and edited.standing(:reach) is none
}

test "a race is news if the same strokes were only rowed by an edit, or were written differently" {
  (plan, late) = (Rhythm("P.", "P."), Rhythm("d." + "P.".repeat(23), "P."))
  (edited, win) = (race(plan, 55, late), whole_race(plan))
  expect edited.rowed == win.rowed and is_news([edited], win) and is_news([win], edited)
  expect not is_news([win], win) and not is_news([edited], edited)

  winded = whole_race(Rhythm("P", "P"))
  dipped = whole_race(breath.as_rowed(winded.rhythm, :race))
  expect dipped.rowed == winded.rowed and is_news([dipped], winded)
}

type Deed = log(is_home: Bool, steps: u8) | pin(row: u8) | unpin(row: u8) | rub_out

// A trial that didn't get home has no time.
data Note { number: Int, time: u8?, is_pinned: Bool = false }

fn note_in(edit notes: List<Note>, time: u8?) {
  number = (notes.map(note => note.number).max() else 0) + 1
  if notes.size == 7 {
    best = notes
      .filter(note => note.time is not none)
      .min_by(note => (note.time else 0, note.number))?.number
    oldest = notes.filter(note => not note.is_pinned and best != note.number)[0].number
    notes.retain(note => note.number != oldest)
  }

  notes.push(Note { number, time })
}

test "a log that starts full agrees with a plain list, through any pins" (deeds: List<Deed>) {
  var entries = List<Entry>(), notes = List<Note>()
  rhythm = Rhythm("P", "P")
  for deed in List.filled(7, Deed.log(false, 1)) + deeds {
    match deed {
      :log(is_home, steps) => {
        verdict = if is_home { Verdict.home(steps) } else { Verdict.open }
        file(edit entries, Entry { number: 0, rhythm, rowed: rhythm.repeated(steps), verdict })
        note_in(edit notes, if is_home { steps } else { none })
      }
      :pin(row) | :unpin(row) => if not notes.is_empty() {
        (at, wanted) = (row % notes.size, deed is :pin(_))
        notes[at].is_pinned = wanted
        is_allowed = notes.count(note => note.is_pinned) <= 3
        if not is_allowed { notes[at].is_pinned = false }
        expect set_pin(edit entries, notes[at].number, wanted) == is_allowed
      }
      :rub_out => {
        rub_out(edit entries)
        notes = notes.filter(note => note.is_pinned)
      }
    }

    expect entries.map(it => (it.number, it.is_pinned))
      == notes.map(it => (it.number, it.is_pinned))
  }
}
