// Decides which frames arrive, going by the links, the interference and who is switched off.
import random
import ./frames { NodeId, Seconds }
import ./random_streams
import ./scenario { Interference }
import ./yard { Link }

// A NodeId is a position in these lists.
pub type Air {
  pub readonly links: List<List<Link>>,  // Kept from the yard, since few seconds have a move.
  pub readonly switched_off_until: List<Seconds>,
  interference: List<Interference> = [],
  rng: random.Rng,
}

pub fn Air.new(count: Size, seed: Int) -> Air {
  Air {
    links: List.filled(count, List<Link>()),
    switched_off_until: List.filled(count, 0),
    rng: random_streams.for_air(seed),
  }
}

pub fn Air.set_links(edit self, from: NodeId, take links: List<Link>) { @links[from] = links }

pub fn Air.link(self, from: NodeId, to: NodeId) -> Link? {
  @links[from].first_where(each => each.to == to)
}

// A shorter outage doesn't end one that's under way.
pub fn Air.switch_off(edit self, id: NodeId, until: Seconds) {
  @switched_off_until[id] = max(@switched_off_until[id], until)
}

pub fn Air.is_switched_off(self, id: NodeId, now: Seconds) -> Bool { now < @switched_off_until[id] }

pub fn Air.add_interference(edit self, interference: Interference) {
  @interference.push(interference)
}

pub fn Air.drop_ended_interference(edit self, now: Seconds) {
  @interference.retain(each => now < each.until)
}

// Draws the fate of one frame. Each interference has its own chance to lose it, and so has the
// link.
pub fn Air.gets_across(edit self, link: Link, now: Seconds, is_ack: Bool) -> Bool {
  if @is_switched_off(link.to, now) { return false }
  for each in @interference {
    if (is_ack or not each.is_only_acks) and @rng.below(100) < each.percent { return false }
  }

  @rng.below(100) < link.percent
}

// Puts the frames of one second in the order in which they land.
pub fn Air.shuffle<T>(edit self, edit frames: [T]) { @rng.shuffle(edit frames) }
