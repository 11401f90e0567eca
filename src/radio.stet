// The rules that each container's radio follows. A radio sees only the frames that reach it and
// the time, and answers with the frames to send.
import ./frames {
  Ack, Advert, Beacon, Blank, BlankCount, NodeId, Reading, ReadingId, Seconds, Ticket, Transfer,
}
import ./neighbors {
  Neighbor, Neighbors, Unit, beacon_period, has_room, is_recorded, is_roomiest, is_steepest,
  qualifies,
}
import ./tuning { Tuning }

pub data Queued { ticket: Ticket, reading: Reading }

// What a radio does with its turn.
pub type Turn = send_reading(Transfer) | send_blank(Blank) | make_blanks(BlankCount) | wait

data SentBeacon {
  beacon: Beacon,
  at: Seconds,
  // An acknowledgment has since advertised something else, or the radio has restarted.
  is_superseded: Bool = false,
}

pub type Radio {
  pub readonly id: NodeId,
  pub readonly tuning: Tuning,

  pub readonly queue: Deque<Queued> = Deque(),  // The reading that has waited longest is first.
  held: Set<ReadingId> = Set(),  // What's in the queue, which may be too long to search.

  pub readonly next_ticket: Ticket = 0,
  // The last ticket that was accepted from each sender.
  pub readonly receipts: Map<NodeId, Ticket> = Map(),
  awaited: Transfer? = none,  // The last transfer, until it's acknowledged.

  pub readonly is_departing: Bool = false,

  pub readonly blanks: BlankCount = 0,
  stuck_turns: u32 = 0,  // Since it last sent a reading, made blanks, was moved or restarted.

  last_beacon: SentBeacon? = none,
  // What a neighbor that misses no frame may be going by: the advert in the last beacon, and the
  // one in each acknowledgment since.
  standing_adverts: ProofOnly<List<Advert>> = proof_only([]),

  pub readonly neighbors: Neighbors = Neighbors.new(),
}
  // A radio always signs with the same id, and goes by the same settings.
  claim every method { @id == old @id and @tuning == old @tuning }

  // The queue
  // It never outgrows its capacity.
  claim @queue.size <= @tuning.capacity
  // No reading is held twice.
  claim every later in 0..@queue.size {
    every earlier in 0..later { @queue[earlier].reading.id != @queue[later].reading.id }
  }
  // `held` has all that's in the queue and nothing else, so no new reading is taken for a copy.
  claim every queued in @queue { @held.has(queued.reading.id) }
  claim every id in @held { @holds(id) }
  // Only an acknowledgment can remove a reading, and only receiving it again can change its ticket.
  claim every method except [hear_ack, receive, renew_first_ticket] {
    every queued in old @queue { @queue.has(queued) }
  }

  // Tickets
  // No two readings in the queue share a ticket, so an acknowledgment can't remove the wrong one.
  claim every later in 0..@queue.size {
    every earlier in 0..later { @queue[earlier].ticket != @queue[later].ticket }
  }
  // A ticket is never given again, so it names one reading for good.
  claim every queued in @queue { queued.ticket < @next_ticket }
  claim every method {
    @next_ticket >= old @next_ticket and every queued in @queue {
      queued.ticket >= old @next_ticket or (old @queue).has(queued)
    }
  }
  // Only a restart loses the receipts, so a radio still knows a retry after a move.
  claim every method except [receive, restart] { identical(@receipts, old @receipts) }

  // Notice
  // Only notice makes a radio departing, and nothing takes it back, not even a restart.
  claim every method except [give_notice] { @is_departing == old @is_departing }
  // Once it has notice, a radio takes on nothing more.
  claim every method {
    if old @is_departing {
      @is_departing and every queued in @queue { (old @queue).has(queued) }
    }
  }

  // Blanks
  // A departing radio has none, so it spends no turn on one.
  claim if @is_departing { @blanks == 0 }
  // They come and go only on a turn, by a neighbor's blank, or with a move, a restart or notice.
  claim every method except [
    take_turn,
    wait_or_make_blanks,
    pass_blank,
    receive_blank,
    forget_surroundings,
    note_moved,
    restart,
    give_notice,
  ] { @blanks == old @blanks }
  // The count of stuck turns can't slip past `patience` with no blanks made.
  claim if @tuning.patience is some(patience) { @stuck_turns < patience }
  // Only a turn, a move or a restart changes that count. An outage doesn't.
  claim every method except [
    take_turn,
    send_reading,
    wait_or_make_blanks,
    forget_surroundings,
    note_moved,
    restart,
  ] { @stuck_turns == old @stuck_turns }

  // Beacons
  // Until the last beacon is superseded, the radio has advertised nothing else.
  claim if @last_beacon is some(last) and not last.is_superseded {
    every advert in @standing_adverts { advert == last.beacon.advert }
  }
  // That can't be met by forgetting what was advertised.
  claim every method except [beacon, receive] { @standing_adverts == old @standing_adverts }
  // A beacon stays owed until it's sent, and nothing else changes the number that it will have.
  claim every method except [beacon] {
    @next_beacon_number() == (old self).next_beacon_number()
      and if (old self).owes_beacon() { @owes_beacon() }
  }

  // Records of neighbors
  // Only a frame from a neighbor can put a backlog or a role on record.
  claim every method except [hear, hear_ack] {
    every neighbor in @neighbors.known { (old @neighbors).has_on_record(neighbor.advert) }
  }
  // Only a beacon can make a neighbor known.
  claim every method except [hear] {
    every neighbor in @neighbors.known { (old @neighbors).knows(neighbor.advert.from) }
  }

// What a radio that has just arrived has in common with one that has just restarted.
pub spec fn Radio.is_fresh(self) -> Bool {
  @neighbors.known.is_empty()
    and @blanks == 0
    and @stuck_turns == 0
    and @receipts.is_empty()
    and @awaited is none
    and @owes_beacon()
}

pub fn Radio.new(id: NodeId, tuning: Tuning) -> Radio {
  claim result.queue.is_empty() and result.is_fresh()

  Radio { id, tuning }
}

fn Radio.backlog(self) -> i128 { @blanks + @queue.size }

pub fn Radio.is_full(self) -> Bool { @queue.size >= @tuning.capacity }

pub spec fn Radio.holds(self, id: ReadingId) -> Bool {
  any queued in @queue { queued.reading.id == id }
}

pub spec fn Radio.is_described_by(self, advert: Advert) -> Bool {
  advert.from == @id
    and advert.readings == @queue.size
    and advert.blanks == @blanks
    and match advert.role {
      :staying => not @is_departing
      :departing => @is_departing
      :gateway => false
    }
}

fn Radio.advert(self) -> Advert {
  claim @is_described_by(result)

  Advert {
    from: @id,
    role: if @is_departing { :departing } else { :staying },
    readings: u32(@queue.size),
    blanks: @blanks,
  }
}

// The queue and its tickets

// Says that `after` is `before` with `reading` added at the back.
spec fn is_extended(before: Deque<Queued>, after: Deque<Queued>, reading: Reading) -> Bool {
  after.size == before.size + 1
    and after[before.size].reading == reading
    and every at in 0..before.size { after[at] == before[at] }
}

fn Radio.enqueue(edit self, reading: Reading) {
  proved require not @is_full() and not @is_departing and not @holds(reading.id)

  @queue.push_back(Queued { ticket: @next_ticket, reading })
  @held.add(reading.id)
  @next_ticket += 1
}

// Says that `after` is `before` with another ticket on its first reading.
spec fn is_renewed(before: Deque<Queued>, after: Deque<Queued>) -> Bool {
  after.size == before.size
    and after.size > 0
    and after[0].reading == before[0].reading
    and after[0].ticket != before[0].ticket
    and every at in 1..before.size { after[at] == before[at] }
}

// Stops any transfer that's under way from taking the first reading out of the queue.
fn Radio.renew_first_ticket(edit self) {
  proved require @queue.size > 0 and not @is_departing

  claim is_renewed(old @queue, @queue)

  @queue[0].ticket = @next_ticket
  @next_ticket += 1
}

// Queues a reading from the radio's own sensor. Returns false if the radio is full or departing.
pub fn Radio.store(edit self, reading: Reading) -> Bool {
  require not @held.has(reading.id)

  claim result == (old @queue.size < @tuning.capacity and not old @is_departing)
  claim if result { is_extended(old @queue, @queue, reading) } else { @queue == old @queue }

  if @is_full() or @is_departing { return false }
  @enqueue(reading)
  true
}

// Beacons

// Says that the radio has to send a beacon at its next chance, even if it has no news.
spec fn Radio.owes_beacon(self) -> Bool {
  if @last_beacon is some(last) { last.is_superseded } else { true }
}

spec fn Radio.next_beacon_number(self) -> Int {
  if @last_beacon is some(last) { last.beacon.number + 1 } else { 0 }
}

// Returns a beacon if there's news, after a restart, or if the neighbors might otherwise forget
// this radio.
pub fn Radio.beacon(edit self, now: Seconds) -> Beacon? {
  claim if result is some(sent) { @is_described_by(sent.advert) }
  claim @queue == old @queue

  // It keeps quiet only while the last beacon that it sent is still true, and under 10 seconds old.
  claim @last_beacon
    == if result is some(beacon) { SentBeacon { beacon, at: now } } else { old @last_beacon }
  claim @last_beacon is some(last) and @is_described_by(last.beacon.advert) and now - last.at < 10
  claim if (old self).owes_beacon() { result is not none }

  // No number is skipped or used again, so a listener counts only the beacons that it missed.
  claim if result is some(sent) { sent.number == (old self).next_beacon_number() }

  // It leaves no neighbor with a false backlog or role, whichever frame that came in.
  claim every advert in @standing_adverts { @is_described_by(advert) }
  claim @standing_adverts
    == if result is some(sent) { [sent.advert] } else { old @standing_adverts }

  var beacon = Beacon { advert: @advert(), number: 0 }
  if @last_beacon is some(last) {
    has_news = last.is_superseded or last.beacon.advert != beacon.advert
    if not has_news and now - last.at < beacon_period { return none }
    beacon.number = last.beacon.number + 1
  }

  @last_beacon = SentBeacon { beacon, at: now }
  @standing_adverts = proof_only([beacon.advert])
  beacon
}

pub fn Radio.hear(edit self, beacon: Beacon, now: Seconds) {
  claim @queue == old @queue
  claim if (old @neighbors).is_news(beacon) {
    is_recorded(old @neighbors, @neighbors, beacon.advert)
  } else {
    @neighbors == old @neighbors
  }

  @neighbors.hear(beacon, now)
}

// Taking a turn

// Counts last turn's transfer against its link if it went unanswered, and forgets silent neighbors.
fn Radio.update_records(edit self, now: Seconds) {
  claim @awaited is none
  claim every neighbor in old @neighbors.known {
    if now - neighbor.heard_at <= 40 { @neighbors.has_on_record(neighbor.advert) }
  }

  if @awaited.take() is some(unanswered) { @neighbors.note_no_ack(unanswered.to) }
  @neighbors.forget_silent(now)
}

fn Radio.next_hop(self) -> Neighbor? {
  if @is_departing { return @neighbors.roomiest(@tuning.capacity) }
  @neighbors.steepest(:reading, @backlog(), @tuning)
}

// The reading stays in the queue until it's acknowledged. A retry is a new decision, so it may go
// to another neighbor.
fn Radio.send_reading(edit self, to: NodeId) -> Turn {
  proved require @queue.size > 0

  oldest = @queue[0]
  transfer = Transfer { from: @id, to, ticket: oldest.ticket, reading: oldest.reading }
  @awaited = transfer
  @stuck_turns = 0
  :send_reading(transfer)
}

// Called on a turn when the radio has a reading that no neighbor qualifies for.
fn Radio.wait_or_make_blanks(edit self) -> Turn {
  proved require not @is_departing
    or every other in @neighbors.known { not has_room(other, @tuning.capacity) }

  patience = @tuning.patience else return :wait
  needed = @neighbors.backlog_needed(@tuning) else return :wait
  if @stuck_turns + 1 < patience {
    @stuck_turns += 1
    return :wait
  }

  made = BlankCount(needed - @backlog())
  @blanks += made
  @stuck_turns = 0
  :make_blanks(made)
}

// Called on a turn when the radio has no reading.
fn Radio.pass_blank(edit self) -> Turn {
  if @blanks == 0 { return :wait }
  chosen = @neighbors.steepest(:blank, @backlog(), @tuning) else return :wait
  @blanks -= 1
  :send_blank(Blank { from: @id, to: chosen.advert.from })
}

// Says that the rules let this radio send a unit to one of these neighbors.
spec fn Radio.can_send(self, unit: Unit, known: [Neighbor]) -> Bool {
  has_one = if unit is :reading { @queue.size > 0 } else { @queue.size == 0 and @blanks > 0 }
  has_one and any other in known {
    if @is_departing {
      has_room(other, @tuning.capacity)
    } else {
      qualifies(other, unit, @queue.size + @blanks, @tuning)
    }
  }
}

// Says that the rules let this radio send a unit to node `to`, and to none better.
spec fn Radio.is_best(self, to: NodeId, unit: Unit, known: [Neighbor]) -> Bool {
  any chosen in known {
    chosen.advert.from == to
      and if @is_departing {
        is_roomiest(chosen, known, @tuning.capacity)
      } else {
        is_steepest(chosen, known, unit, @queue.size + @blanks, @tuning)
      }
  }
}

spec fn Radio.is_stuck(self, known: [Neighbor]) -> Bool {
  @queue.size > 0
    and (any other in known { has_room(other, @tuning.capacity) })
    and not @can_send(:reading, known)
}

// A radio that's switched on has one turn each second.
pub fn Radio.take_turn(edit self, now: Seconds) -> Turn {
  claim @queue == old @queue

  // Each neighbor that was heard in the last 40 seconds is considered.
  claim every neighbor in old @neighbors.known {
    if now - neighbor.heard_at <= 40 { @neighbors.has_on_record(neighbor.advert) }
  }

  // It sends whenever it may, and to the best neighbor.
  claim (result is :send_reading(_)) == (old self).can_send(:reading, @neighbors.known)
  claim if result is :send_reading(sent) {
    @queue.first() == Queued { ticket: sent.ticket, reading: sent.reading }
      and (old self).is_best(sent.to, :reading, @neighbors.known)
  }

  claim (result is :send_blank(_)) == (old self).can_send(:blank, @neighbors.known)
  claim if result is :send_blank(sent) {
    (old self).is_best(sent.to, :blank, @neighbors.known) and @awaited is none
  }

  // It makes blanks exactly when its stuck turns reach its patience.
  claim (result is :make_blanks(_))
    == ((old self).is_stuck(@neighbors.known)
      and @tuning.patience is some(patience)
      and old @stuck_turns + 1 == patience)
  claim if @tuning.patience is not none {
    @stuck_turns == match result {
      :send_reading(_) | :make_blanks(_) => 0
      _ if (old self).is_stuck(@neighbors.known) => old @stuck_turns + 1
      else => old @stuck_turns
    }
  }

  // It makes enough to send a reading, and one fewer wouldn't do.
  claim if result is :make_blanks(_) {
    @can_send(:reading, @neighbors.known) and every other in @neighbors.known {
      not qualifies(other, :reading, @queue.size + @blanks - 1, @tuning)
    }
  }

  claim @blanks == match result {
    :make_blanks(count) => old @blanks + count
    :send_blank(_) => old @blanks - 1
    :send_reading(_) | :wait => old @blanks
  }

  // Whatever the radio does next goes by its records, so they come first.
  @update_records(now)
  if @queue.is_empty() { return @pass_blank() }
  chosen = @next_hop() else return @wait_or_make_blanks()
  @send_reading(chosen.advert.from)
}

// Receiving transfers and acknowledgments

pub fn Radio.receive_blank(edit self) {
  claim @blanks == if @is_departing { 0 } else { old @blanks + 1 }
  claim @queue == old @queue and @neighbors == old @neighbors

  if not @is_departing { @blanks += 1 }
}

// Says whether this radio has already accepted this very transfer.
pub fn Radio.is_retry(self, transfer: Transfer) -> Bool {
  claim result
    == any sender, ticket in @receipts { sender == transfer.from and ticket == transfer.ticket }

  @receipts.get(transfer.from) == transfer.ticket
}

// Takes a neighbor's reading and acknowledges it, or refuses it in silence.
pub fn Radio.receive(edit self, transfer: Transfer) -> Ack? {
  claim (result is none) == (old @queue.size == @tuning.capacity or old @is_departing)
  claim if result is none or (old self).is_retry(transfer) {
    @queue == old @queue
  } else if not (old self).holds(transfer.reading.id) {
    is_extended(old @queue, @queue, transfer.reading)
  } else if (old @queue)[0].reading.id == transfer.reading.id {
    is_renewed(old @queue, @queue)
  } else {
    @queue == old @queue
  }

  // The sender may let go of its copy, so no acknowledgment that's under way may remove this one.
  claim if result is not none and not (old self).is_retry(transfer) {
    any at, queued in @queue {
      queued.reading.id == transfer.reading.id
        and (queued.ticket >= old @next_ticket or (at > 0 and queued == (old @queue)[at]))
    }
  }

  claim if result is some(ack) {
    ack.to == transfer.from and ack.ticket == transfer.ticket and @is_described_by(ack.advert)
  }

  claim if result is some(ack) { @standing_adverts == old @standing_adverts + [ack.advert] }

  // An accepted transfer leaves a receipt for its own ticket, and for no other sender's.
  claim if result is not none { @receipts.get(transfer.from) == transfer.ticket }
  claim every other: NodeId {
    other == transfer.from or @receipts.get(other) == (old @receipts).get(other)
  }

  // A refused transfer mustn't leave a receipt, or its retry would be acknowledged and not stored.
  claim if result is none { identical(self, old self) }

  if @is_full() or @is_departing { return none }
  if not @is_retry(transfer) {
    if not @held.has(transfer.reading.id) {
      @enqueue(transfer.reading)
    } else if @queue[0].reading.id == transfer.reading.id {
      // The sender will let go of its copy, so this one has to stay, even if it's on its way to
      // that very sender. Only the first reading can be on its way anywhere.
      @renew_first_ticket()
    }

    @receipts[transfer.from] = transfer.ticket
  }

  advert = @advert()
  if edit @last_beacon is some(last) and last.beacon.advert != advert { last.is_superseded = true }
  @standing_adverts = proof_only(@standing_adverts + [advert])
  Ack { advert, to: transfer.from, ticket: transfer.ticket }
}

// Lets go of the reading that a neighbor has acknowledged. A late or repeated acknowledgment names
// a ticket that has gone, and removes nothing.
pub fn Radio.hear_ack(edit self, ack: Ack, now: Seconds) {
  claim if old @queue.size > 0 and (old @queue)[0].ticket == ack.ticket {
    @queue.size == old @queue.size - 1
      and every at in 0..@queue.size { @queue[at] == (old @queue)[at + 1] }
  } else {
    @queue == old @queue
  }

  claim if (old @neighbors).knows(ack.advert.from) {
    is_recorded(old @neighbors, @neighbors, ack.advert)
  } else {
    @neighbors == old @neighbors
  }

  @neighbors.note_ack(ack.advert, now)
  if @awaited?.ticket == ack.ticket { @awaited = none }
  if @queue.first() is some(first) and first.ticket == ack.ticket {
    @held.swap_remove(first.reading.id)
    @queue.pop_front()
    prove every at in 0..@queue.size { @queue[at] == (old @queue)[at + 1] }
  }
}

// Outages, moves, restarts and notice

pub fn Radio.note_switched_off(edit self) {
  claim @queue == old @queue

  @neighbors.note_switched_off()
}

// Drops all that the radio has learned of its links and of the slope. So it won't blame a new link
// for a transfer that went unanswered on an old one.
fn Radio.forget_surroundings(edit self) {
  @neighbors = Neighbors.new()
  @awaited = none
  @blanks = 0
  @stuck_turns = 0
}

// After a move, nothing that the radio learned of its surroundings still holds.
pub fn Radio.note_moved(edit self) {
  claim @neighbors.known.is_empty() and @queue == old @queue
  claim @blanks == 0 and @stuck_turns == 0

  @forget_surroundings()
}

// A restart loses all that a move does, and the receipts too. The radio keeps its notice, and goes
// on numbering its tickets and beacons. If those began again, a neighbor could take a new reading
// for a retry and drop it, and would ignore the new beacons as late ones.
pub fn Radio.restart(edit self) {
  claim @is_fresh() and @queue == old @queue

  @forget_surroundings()
  @receipts = Map()
  if edit @last_beacon is some(last) { last.is_superseded = true }
}

// From now on, the radio refuses readings and hands off the ones that it has.
pub fn Radio.give_notice(edit self) {
  claim @is_departing and @queue == old @queue and @blanks == 0

  @is_departing = true
  @blanks = 0
}
