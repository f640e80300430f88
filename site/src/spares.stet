// Rhythms that others have taken the place of. They're kept in this browser, so that Undo can reach
// them on a later visit.
import storage
import ./inventions
import ./rhythm { Rhythm }

const most_spares = 100

// Each time that a rhythm is put on a boat or edited, it gets an id that no other tab's has.
pub type DraftId = Int

pub fn new_id() -> DraftId { Random.below(1 << 48) }

live saved = storage.slot<List<Rhythm>>("spares", [])

// The oldest comes first.
pub live all = @saved.value

// Returns false if it needed saving, and the browser wouldn't.
pub fn keep(plan: Rhythm) -> ignorable Bool {
  if plan.is_silent() or inventions.all.any(invention => invention.rhythm == plan) { return true }
  @saved.change(it => add(edit it, plan))
  not @saved.has_failed
}

fn add(edit kept: List<Rhythm>, plan: Rhythm) {
  claim kept.last() == plan

  // Only the oldest of a hundred ever makes room.
  claim every i, earlier in old kept { kept.has(earlier) or (i == 0 and old kept.size >= 100) }

  if kept.find(plan) is some(at) {
    _ = kept.remove(at)
  } else if kept.size >= most_spares {
    _ = kept.remove(0)
  }

  kept.push(plan)
}

test "the latest hundred are kept, each of them once" {
  plans = List.filled_by(101, i => {
    Rhythm(["d", "P", "S"][i / 48] + ".".repeat(47), ".").shifted(i % 48)
  })

  var kept = List<Rhythm>()
  for plan in plans + [plans[5]] { add(edit kept, plan) }
  expect kept == plans[1..5] + plans[6..] + [plans[5]]
}
