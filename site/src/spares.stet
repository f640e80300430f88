// The list of rhythms that others have taken the place of, oldest first. keeping.stet says when one
// goes on it or comes off.
import format { Flat }
import json { Json }
import ./origin { OriginId }
import ./rhythm { Rhythm }

const most_spares = 100

// A spare is marked with an origin if it has only ever been kept for that one.
pub data Spare { plan: Flat<Rhythm>, origin: OriginId? = none }
pub Spare is Json { origin as "owner" }

// The spares that Undo goes back through from this rhythm.
pub fn behind(kept: [Spare], last: Rhythm) -> List<Rhythm> {
  others = kept.map(spare => spare.plan.value).filter(plan => plan != last)
  others[max(others.size - most_spares, 0)..]
}

// There's room for one more than the hundred, since the rhythm on the boat may be among them.
pub fn add(edit kept: List<Spare>, plan: Rhythm, origin: OriginId?) {
  claim kept.last()?.plan.value == plan

  // Only the oldest ever makes room, and only with a hundred behind it.
  claim every i, earlier in old kept {
    kept.any(spare => spare.plan == earlier.plan) or (i == 0 and old kept.size > 100)
  }

  // A spare that's already there never gets a new mark, and what's just been kept has no other
  // origin's.
  claim if kept.last() is some(last) { last.origin is none or last.origin == origin }
  claim every spare in kept {
    spare.origin is none or (old kept).has(spare) or (old kept).all(it => it.plan != spare.plan)
  }

  var latest = Spare { plan: Flat(plan), origin }
  if kept.find_where(spare => spare.plan == latest.plan) is some(at) {
    if kept.remove(at).origin != origin { latest.origin = none }
  } else if kept.size > most_spares {
    _ = kept.remove(0)
  }

  kept.push(latest)
}

pub fn remove_marked(edit kept: List<Spare>, origin: OriginId) {
  claim every spare in old kept { kept.has(spare) == (spare.origin != origin) }

  kept.retain(spare => spare.origin != origin)
}

test "the latest hundred and one are kept, each of them once" {
  plans = List.filled_by(102, i => {
    Rhythm(["d", "P", "S"][i / 48] + ".".repeat(47), ".").shifted(i % 48)
  })

  var kept = List<Spare>()
  for plan in plans + [plans[5]] { add(edit kept, plan, none) }
  expect kept.map(spare => spare.plan.value) == plans[1..5] + plans[6..] + [plans[5]]
}
