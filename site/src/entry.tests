import ./trial { forecast }

fn rowing(pairs: [Pair]) -> Entry {
  var run = Trial(:reach)
  for pair in pairs { run.row(pair) }
  Entry(run, Rhythm(".", "."))
}

fn whole(plan: Rhythm) -> Entry { Entry(forecast(:reach, plan), plan) }

test "an entry stops at the verdict, and says how the trial came out" {
  expect whole(Rhythm("P", "P")).rowed.size == 32
  expect whole(Rhythm("P", "P")).outcome() == "home"
  expect whole(Rhythm("P", ".")).outcome() == "aground"
  expect whole(Rhythm("d...", "d...")).outcome() == "rowed out"
  expect rowing(Rhythm("P", "P").repeated(9)).outcome() == "called off"
}

test "an entry's rhythm is the one that was heard last" {
  entry = rowing(Rhythm("d...", "d...").repeated(48) + Rhythm("S...", "S...").repeated(48))
  expect entry.rhythm == Rhythm("S...", "S...") and entry.was_edited()
  expect not whole(Rhythm("P.", "P.")).was_edited()
}

test "repeats and false starts aren't news" {
  plan = Rhythm("P", "P")
  expect is_news([], rowing(plan.repeated(4))) and not is_news([], rowing(plan.repeated(3)))
  expect not is_news([whole(plan)], each(whole(plan), rowing(plan.repeated(9))))
  expect is_news([rowing(plan.repeated(9))], whole(plan))
}

test "getting home is news, even if the same strokes were once judged aground" {
  latest = whole(Rhythm("P", "P"))
  expect is_news([Entry { ..latest, verdict: :aground(32, :left) }], latest)
}

test "a full book drops its oldest trials, but not the best" {
  var entries = List<Entry>()
  for phrase in ["P.", "P", "P"] { file(edit entries, whole(Rhythm(phrase, phrase))) }
  for _ in 0..7 { file(edit entries, whole(Rhythm("P", "."))) }
  expect entries.map(entry => entry.number) == [2, 5, 6, 7, 8, 9, 10]
}
