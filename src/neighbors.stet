// What a radio knows about the nodes that it can hear, and which should get its next reading.
// There are no routes here: only each neighbor's backlog, and how well the link to it has worked.
import ./frames { Advert, Beacon, NodeId, Seconds }
import ./tuning { Tuning }

// A node sends a beacon at least this often.
pub const beacon_period = 10

// A neighbor that has been silent for longer than this is forgotten.
const max_silence = 4 * beacon_period

// The estimated share of frames that get across a link, in percent.
pub type Quality = Int where 1 <= it <= 100

// One beacon says little about a link, so the estimate starts below the top.
const first_quality = 70

// What a backlog is made of.
pub type Unit = reading | blank

pub data Neighbor {
  advert: Advert,
  quality: Quality,
  last_beacon_number: Size,
  heard_at: Seconds,
  was_listening: Bool = true,  // The listener has been switched on ever since `last_beacon_number`.
}

// Each frame moves the estimate an eighth of the way to 100, or to 1 if it's lost, so it follows a
// crane's move within seconds. The step is rounded up, or the estimate would stall short of each
// end.
fn after_success(quality: Quality) -> Quality {
  claim result > quality or result == 100

  quality + (100 - quality).ceil_div(8)
}

fn after_loss(quality: Quality) -> Quality {
  claim result < quality or result == 1

  quality - (quality - 1).ceil_div(8)
}

// The backlog difference that an ordinary transfer has to exceed. It counts the retries that a
// reading is expected to need. Between radios it adds `hop_penalty`, so that a small difference
// doesn't send a reading straight back, which a gateway never does. Radios can still pass a reading
// back and forth if that's 0, or if they make blanks.
pub fn Neighbor.penalty(self, hop_penalty: u32) -> Int {
  // A reading is expected to take 100 / quality tries, of which all but the first are retries.
  claim result == 100 / @quality - 1 + if @advert.role is :gateway { 0 } else { hop_penalty }

  retries = (100 - @quality) / @quality
  if @advert.role is :gateway { retries } else { retries + hop_penalty }
}

// How far the backlog falls from a radio to this neighbor.
pub fn Neighbor.drop_from(self, backlog: i128) -> i128 { backlog - @advert.backlog() }

// Says whether the drop exceeds the penalty.
fn Neighbor.is_below(self, backlog: i128, hop_penalty: u32) -> Bool {
  // This quick test rules out most neighbors, with no division or wide arithmetic.
  if Int(@advert.readings) + hop_penalty >= backlog and @advert.role is not :gateway {
    return false
  }

  @drop_from(backlog) > @penalty(hop_penalty)
}

// Says whether this neighbor, going by its record, would take a unit. A blank needs no room.
fn Neighbor.takes(self, unit: Unit, capacity: u32) -> Bool {
  @advert.role is not :departing and (unit is :blank or @advert.readings < capacity)
}

fn Neighbor.is_forgotten(self, now: Seconds) -> Bool { now - @heard_at > max_silence }

fn Neighbor.quality_after(self, beacon: Beacon, now: Seconds) -> Quality {
  if @is_forgotten(now) { return first_quality }
  if not @was_listening { return after_success(@quality) }

  var quality = @quality
  for _ in @last_beacon_number + 1..beacon.number { quality = after_loss(quality) }
  after_success(quality)
}

pub spec fn is_downhill(neighbor: Neighbor, backlog: Int, hop_penalty: u32) -> Bool {
  neighbor.advert.role is not :departing
    and backlog - (neighbor.advert.readings + neighbor.advert.blanks)
      > neighbor.penalty(hop_penalty)
}

spec fn weighted_drop(neighbor: Neighbor, backlog: Int) -> Int {
  (backlog - (neighbor.advert.readings + neighbor.advert.blanks)) * neighbor.quality
}

pub spec fn has_room(neighbor: Neighbor, capacity: u32) -> Bool {
  neighbor.advert.role is not :departing and neighbor.advert.readings < capacity
}

pub spec fn qualifies(neighbor: Neighbor, unit: Unit, backlog: Int, tuning: Tuning) -> Bool {
  is_downhill(neighbor, backlog, tuning.hop_penalty)
    and (unit is :blank or has_room(neighbor, tuning.capacity))
}

// Says that the spec's rule lets a radio with this backlog send to `chosen`, and to none better.
pub spec fn is_steepest(
  chosen: Neighbor,
  known: [Neighbor],
  unit: Unit,
  backlog: Int,
  tuning: Tuning,
) -> Bool {
  qualifies(chosen, unit, backlog, tuning) and every other in known {
    if qualifies(other, unit, backlog, tuning) {
      weighted_drop(other, backlog) <= weighted_drop(chosen, backlog)
    }
  }
}

pub spec fn weighted_room(neighbor: Neighbor, capacity: u32) -> Int {
  (capacity - neighbor.advert.readings) * neighbor.quality
}

// Says that a departing radio may hand off to `chosen`, and to none better.
pub spec fn is_roomiest(chosen: Neighbor, known: [Neighbor], capacity: u32) -> Bool {
  has_room(chosen, capacity) and every other in known {
    if has_room(other, capacity) {
      weighted_room(other, capacity) <= weighted_room(chosen, capacity)
    }
  }
}

pub type Neighbors {
  pub readonly known: List<Neighbor> = [],
  all_heard_since: Seconds = 0,  // This saves looking for silent neighbors on most turns.
}
  claim every neighbor in @known { neighbor.heard_at >= @all_heard_since }
  // A neighbor has one record, so no earlier backlog can linger beside its latest.
  claim every later in 0..@known.size {
    every earlier in 0..later { @known[earlier].advert.from != @known[later].advert.from }
  }

pub spec fn Neighbors.knows(self, id: NodeId) -> Bool {
  any neighbor in @known { neighbor.advert.from == id }
}

pub spec fn Neighbors.has_on_record(self, advert: Advert) -> Bool {
  any neighbor in @known { neighbor.advert == advert }
}

// Says that a beacon is neither late nor a repeat.
pub spec fn Neighbors.is_news(self, beacon: Beacon) -> Bool {
  every neighbor in @known {
    if neighbor.advert.from == beacon.advert.from { beacon.number > neighbor.last_beacon_number }
  }
}

// Says that `advert` is now on record, and that all the other nodes' records are as they were.
pub spec fn is_recorded(before: Neighbors, after: Neighbors, advert: Advert) -> Bool {
  after.has_on_record(advert)
    and (every other in after.known { other.advert == advert or before.known.has(other) })
    and (every other in before.known { other.advert.from == advert.from or after.known.has(other) })
}

pub fn Neighbors.new() -> Neighbors {
  claim result.known.is_empty()

  Neighbors {}
}

pub fn Neighbors.hear(edit self, beacon: Beacon, now: Seconds) {
  claim if (old self).is_news(beacon) {
    is_recorded(old self, self, beacon.advert)
  } else {
    self == old self
  }

  claim not @is_news(beacon)

  edit neighbor = @known.first_where(each => each.advert.from == beacon.advert.from) else {
    @known.push(Neighbor {
      advert: beacon.advert,
      quality: first_quality,
      last_beacon_number: beacon.number,
      heard_at: now,
    })

    @all_heard_since = min(@all_heard_since, now)
    return
  }

  if beacon.number <= neighbor.last_beacon_number { return }  // It's late, or a repeat.

  neighbor = Neighbor {
    advert: beacon.advert,
    quality: neighbor.quality_after(beacon, now),
    last_beacon_number: beacon.number,
    heard_at: now,
  }

  @all_heard_since = min(@all_heard_since, now)
}

// An acknowledgment shows that the link works both ways, and brings a fresh backlog.
pub fn Neighbors.note_ack(edit self, advert: Advert, now: Seconds) {
  claim if (old self).knows(advert.from) {
    is_recorded(old self, self, advert)
  } else {
    self == old self
  }

  edit neighbor = @known.first_where(each => each.advert.from == advert.from) else return
  neighbor = Neighbor {
    ..neighbor,
    advert,
    quality: after_success(neighbor.quality),
    heard_at: now,
  }

  @all_heard_since = min(@all_heard_since, now)
}

// A sender can't tell a refusal from a lost frame, so both count against the link.
pub fn Neighbors.note_no_ack(edit self, id: NodeId) {
  claim @known.size == old @known.size and every at, before in old @known {
    @known[at]
      == if before.advert.from == id {
        Neighbor { ..before, quality: after_loss(before.quality) }
      } else {
        before
      }
  }

  edit neighbor = @known.first_where(each => each.advert.from == id) else return
  neighbor.quality = after_loss(neighbor.quality)
}

// The beacons that a radio misses while it's switched off say nothing about its links.
pub fn Neighbors.note_switched_off(edit self) {
  claim @known.size == old @known.size
    and every at, before in old @known { @known[at] == Neighbor { ..before, was_listening: false } }

  for edit neighbor in @known { neighbor.was_listening = false }
}

pub fn Neighbors.forget_silent(edit self, now: Seconds) {
  claim @known == (old @known).filter(neighbor => now - neighbor.heard_at <= 40)

  if now - @all_heard_since <= max_silence { return }
  @known.retain(neighbor => not neighbor.is_forgotten(now))
  @all_heard_since = @known.min_by(neighbor => neighbor.heard_at)?.heard_at else now
}

// Chooses where an ordinary transfer goes, if anywhere.
pub fn Neighbors.steepest(self, unit: Unit, backlog: i128, tuning: Tuning) -> Neighbor? {
  claim (result is none) == every other in @known { not qualifies(other, unit, backlog, tuning) }
  claim if result is some(chosen) {
    @known.has(chosen) and is_steepest(chosen, @known, unit, backlog, tuning)
  }

  // However the penalty is worked out, nothing goes to a backlog that's as long as this one.
  claim if result is some(chosen) { chosen.advert.readings + chosen.advert.blanks < backlog }

  @known
    .filter(
      each => each.is_below(backlog, tuning.hop_penalty) and each.takes(unit, tuning.capacity)
    )
    .max_by(each => each.drop_from(backlog) * each.quality)
}

// Returns the least backlog that would let a reading go somewhere, or none if nobody has room.
pub fn Neighbors.backlog_needed(self, tuning: Tuning) -> i128? {
  claim (result is none) == every other in @known { not has_room(other, tuning.capacity) }
  claim if result is some(needed) {
    (any other in @known { qualifies(other, :reading, needed, tuning) })
      and every other in @known { not qualifies(other, :reading, needed - 1, tuning) }
  }

  @known
    .filter(each => each.takes(:reading, tuning.capacity))
    .map(each => each.advert.backlog() + each.penalty(tuning.hop_penalty) + 1)
    .min()
}

// Chooses who gets a departing container's next reading. Blanks and penalties don't count, so any
// neighbor with room will do.
pub fn Neighbors.roomiest(self, capacity: u32) -> Neighbor? {
  claim (result is none) == every other in @known { not has_room(other, capacity) }
  claim if result is some(chosen) { @known.has(chosen) and is_roomiest(chosen, @known, capacity) }

  @known
    .filter(each => each.takes(:reading, capacity))
    .max_by(each => (Int(capacity) - each.advert.readings) * each.quality)
}
