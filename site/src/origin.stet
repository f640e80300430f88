// What put a rhythm on the boat: one edit, or one arrival of a whole rhythm, such as a link's.
// A drag is one edit however far it goes, and a change of voices is neither, so both leave the
// origin as it is.

// No other origin has the same id, even in another tab.
pub type OriginId = Int

pub data Origin { id: OriginId, is_edit: Bool }

pub fn Origin.new(is_edit: Bool) -> Origin { Origin { id: Random.below(1 << 48), is_edit } }
