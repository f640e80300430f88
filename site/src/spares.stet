// Rhythms that others have taken the place of. They're kept in this browser, so that Undo can reach
// them on a later visit.
import format { Flat }
import json { Json }
import storage
import ./inventions
import ./rhythm { Rhythm }

const most_spares = 100

// Each time that a rhythm is put on a boat or edited, it gets an id that no other tab's has.
pub type DraftId = Int

pub fn new_id() -> DraftId { Random.below(1 << 48) }

// A spare has an owner if it has only ever been kept for that one draft, which may take it back.
data Spare { plan: Flat<Rhythm>, owner: DraftId? = none }
Spare is Json

live saved = storage.slot<List<Spare>>("spares", [])

// The spares that Undo goes back through from this rhythm. The oldest comes first.
pub fn behind(last: Rhythm) -> List<Rhythm> {
  others = @saved.value.map(spare => spare.plan.value).filter(plan => plan != last)
  others[max(others.size - most_spares, 0)..]
}

// Returns false if it needed saving, and the browser wouldn't.
pub fn keep(plan: Rhythm, owner: DraftId?) -> ignorable Bool {
  if plan.is_silent() or inventions.all.any(invention => invention.rhythm == plan) { return true }
  @saved.change(it => add(edit it, plan, owner))
  not @saved.has_failed
}

pub fn take_back(owner: DraftId) {
  if @saved.value.any(spare => spare.owner == owner) {
    @saved.change(it => remove_own(edit it, owner))
  }
}

// There's room for one more than the hundred, since the rhythm on the boat may be among them.
fn add(edit kept: List<Spare>, plan: Rhythm, owner: DraftId?) {
  claim kept.last()?.plan.value == plan

  // Only the oldest ever makes room, and only with a hundred behind it.
  claim every i, earlier in old kept {
    kept.any(spare => spare.plan == earlier.plan) or (i == 0 and old kept.size > 100)
  }

  // No draft comes to own a spare that was there before it, and what's just been kept is no
  // other's.
  claim if kept.last() is some(last) { last.owner is none or last.owner == owner }
  claim every spare in kept {
    spare.owner is none or (old kept).has(spare) or (old kept).all(it => it.plan != spare.plan)
  }

  var latest = Spare { plan: Flat(plan), owner }
  if kept.find_where(spare => spare.plan == latest.plan) is some(at) {
    if kept.remove(at).owner != owner { latest.owner = none }
  } else if kept.size > most_spares {
    _ = kept.remove(0)
  }

  kept.push(latest)
}

fn remove_own(edit kept: List<Spare>, owner: DraftId) {
  claim every spare in old kept { kept.has(spare) == (spare.owner != owner) }

  kept.retain(spare => spare.owner != owner)
}

test "the latest hundred and one are kept, each of them once" {
  plans = List.filled_by(102, i => {
    Rhythm(["d", "P", "S"][i / 48] + ".".repeat(47), ".").shifted(i % 48)
  })

  var kept = List<Spare>()
  for plan in plans + [plans[5]] { add(edit kept, plan, none) }
  expect kept.map(spare => spare.plan.value) == plans[1..5] + plans[6..] + [plans[5]]
}
