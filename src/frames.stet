// What the nodes say to each other. A node is a container's radio or a gateway.

pub type NodeId = Size

// Seconds since the start of the run, or a span of them.
pub type Seconds = Size

pub type Role =
  | gateway    // passes readings out of the yard, so its backlog is always 0
  | staying    // a container's radio, until it gets notice
  | departing  // a radio that has had notice, and accepts nothing

// A blank is a unit of backlog that carries no reading. Blanks have no limit, and at the greatest
// penalty a long run can make more than an Int holds.
pub type BlankCount = i128 where it >= 0

// What a node tells its neighbors about itself.
pub data Advert { from: NodeId, role: Role, readings: u32, blanks: BlankCount = 0 }

pub fn Advert.backlog(self) -> i128 { @blanks + @readings }

// A node numbers its beacons, so that a listener can tell how many it has missed.
pub data Beacon { advert: Advert, number: Size }

// A radio measures at most once a second, so this names one reading.
pub data ReadingId { origin: NodeId, taken_at: Seconds }

pub data Reading { id: ReadingId, tenths_celsius: i16 }

// A radio gives a new ticket to each reading that it queues, and to its first reading if it accepts
// that one again. A reading can come back to a radio that it has left, so only the ticket can tell
// a retry from a new transfer.
pub type Ticket = Size

pub data Transfer { from: NodeId, to: NodeId, ticket: Ticket, reading: Reading }

// Carries one blank, which its sender has already given up. It isn't acknowledged.
pub data Blank { from: NodeId, to: NodeId }

// Tells the sender of a transfer that it may let go of its copy.
pub data Ack { advert: Advert, to: NodeId, ticket: Ticket }
