// What the nodes say to each other. A node is a container's radio or a gateway.

pub type NodeId = Size

// Seconds since the start of the run, or a span of them.
pub type Seconds = Size

pub type Role =
  | gateway  // passes readings out of the yard, so its backlog is always 0
  | relay    // a container's radio

// What a node tells its neighbors about itself.
pub data Advert { from: NodeId, role: Role, backlog: u32 }

// A node numbers its beacons, so that a listener can tell how many it has missed.
pub data Beacon { advert: Advert, number: Size }
