// A reading and some yards that several test files use.
import ./frames { NodeId, Reading, ReadingId, Seconds }

pub fn reading(taken_at: Seconds, origin: NodeId = 0) -> Reading {
  Reading { id: ReadingId { origin, taken_at }, tenths_celsius: -180 }
}

// These have no settings, so each test gives its own. Their links lose no frame. G is node 0, A is
// node 1, and so on. In the row, each node hears only those next to it.
pub const beside_gateway = "gateway G 0,0 tier 1\nreefers 1,0 A\n"
pub const row = "gateway G 0,0 tier 1\nreefers 1,0 A\nreefers 2,0 B\nreefers 3,0 C\n"
