// All the radios and gateways, and every place that a reading can be. The caller decides when each
// node acts, and which frames arrive. It may lose, repeat, delay or reorder any of them, but has to
// prove that it doesn't make up a transfer, an acknowledgment or an advert.
//
// No reading vanishes, because some copy of it hasn't been acknowledged, and so can't be let go of.
// A radio acknowledges a new transfer only once it holds the reading under a ticket that it has
// never sent, and a gateway once the reading is listed.
import ./frames {
  Ack, Advert, Beacon, Blank, NodeId, Reading, ReadingId, Seconds, Ticket, Transfer,
}
import ./gateway { Gateway }
import ./ledger { Delivery, Ledger }
import ./radio { Radio, Turn }
import ./tuning { Tuning }

// A plain box's device is absent, and so is that of anything that's yet to arrive.
pub type Device = radio(Radio) | gateway(Gateway) | absent | left

// Records that a container has left, for the report's "Departures".
pub data Departure { container: NodeId, at: Seconds, held_at_notice: Size, aboard: List<ReadingId> }

// Names one copy of a reading.
pub data CopyId { holder: NodeId, ticket: Ticket }

pub type Nodes {
  pub readonly devices: List<Device>,  // A NodeId is a position in this list.
  pub readonly ledger: Ledger = Ledger.new(),
  pub readonly stored: List<ReadingId> = [],  // Each reading that got into its own radio's queue.
  pub readonly departures: List<Departure> = [],
  held_at_notice: Map<NodeId, Size> = Map(),
  measured: ProofOnly<List<Reading>> = proof_only([]),  // `stored`, with the temperatures.
  // All that the nodes have ever said, whether or not it arrived.
  pub readonly advertised: ProofOnly<List<Advert>> = proof_only([]),
  pub readonly offered: ProofOnly<List<Transfer>> = proof_only([]),
  pub readonly acknowledged: ProofOnly<List<CopyId>> = proof_only([]),
}
  // No reading vanishes.
  claim every id in @stored {
    @ledger.has(id) or has_left(id, @departures) or is_kept(id, @devices, @acknowledged)
  }
  // No reading is made up, or changed on its way.
  claim every delivery in @ledger.deliveries { @measured.has(delivery.reading) }
  claim every transfer in @offered { @measured.has(transfer.reading) }
  claim every device in @devices {
    if device is :radio(radio) { radio.queue.all(queued => @measured.has(queued.reading)) }
  }
  claim @stored == @measured.map(reading => reading.id)
  // What a radio has on record for a neighbor was advertised by it, and was true of it then.
  claim every device in @devices {
    if device is :radio(radio) {
      radio.neighbors.known.all(each => @advertised.has(each.advert))
    }
  }
  claim every method {
    every advert in @advertised { (old @advertised).has(advert) or is_true(advert, @devices) }
  }
  // Each node signs its frames with its own id.
  claim every id, device in @devices {
    match device {
      :radio(radio) => radio.id == id
      :gateway(gateway) => gateway.id == id
      :absent | :left => true
    }
  }
  // A frame's ticket names one copy for good, however late the frame arrives.
  claim every transfer in @offered { is_faithful(transfer, @devices) }
  claim every acked in @acknowledged { is_issued(acked.holder, acked.ticket, @devices) }
  // A transfer that's taken for a retry has been acknowledged before.
  claim every device in @devices {
    if device is :radio(radio) {
      every holder, ticket in radio.receipts { @acknowledged.has(CopyId { holder, ticket }) }
    }
  }
  // The first claim can't be met by forgetting a reading, or by making up a delivery or a
  // departure.
  claim every method except [store] { @stored == old @stored and @measured == old @measured }
  claim every method except [deliver_transfer] { @ledger.deliveries == old @ledger.deliveries }
  claim every method except [leave] { @departures == old @departures }
  // Once a reading is listed, its row stays as it is.
  claim every method { (old @ledger.deliveries).is_prefix_of(@ledger.deliveries) }

pub spec fn has_left(id: ReadingId, departures: [Departure]) -> Bool {
  any departure in departures { departure.aboard.has(id) }
}

// Says that a radio has a copy of this reading that nobody has acknowledged.
spec fn is_kept(id: ReadingId, devices: [Device], acknowledged: [CopyId]) -> Bool {
  any device in devices {
    device is :radio(radio) and any queued in radio.queue {
      queued.reading.id == id
        and not acknowledged.has(CopyId { holder: radio.id, ticket: queued.ticket })
    }
  }
}

// Says that `holder` will never give this ticket to a new copy, and that it isn't the ticket of one
// that's still waiting for its turn.
spec fn is_issued(holder: NodeId, ticket: Ticket, devices: [Device]) -> Bool {
  holder < devices.size and match devices[holder] {
    :radio(radio) => ticket < radio.next_ticket
      and every at in 1..radio.queue.size { radio.queue[at].ticket != ticket }
    :left => true
    :gateway(_) | :absent => false
  }
}

// Says that a transfer carries the reading that its ticket names.
spec fn is_faithful(transfer: Transfer, devices: [Device]) -> Bool {
  is_issued(transfer.from, transfer.ticket, devices)
    and if devices[transfer.from] is :radio(sender) {
      every queued in sender.queue {
        queued.ticket != transfer.ticket or queued.reading == transfer.reading
      }
    }
}

spec fn is_true(advert: Advert, devices: [Device]) -> Bool {
  advert.from < devices.size and match devices[advert.from] {
    :radio(radio) => radio.is_described_by(advert)
    :gateway(_) => advert.role is :gateway and advert.readings == 0 and advert.blanks == 0
    :absent | :left => false
  }
}

pub fn Nodes.new(count: Size) -> Nodes { Nodes { devices: List.filled(count, Device.absent) } }

pub fn Nodes.add_radio(edit self, id: NodeId, tuning: Tuning) {
  require @devices.get(id) is some(:absent)

  @devices[id] = :radio(Radio.new(id, tuning))
}

pub fn Nodes.add_gateway(edit self, id: NodeId) {
  require @devices.get(id) is some(:absent)

  @devices[id] = :gateway(Gateway.new(id))
}

pub fn Nodes.is_present(self, id: NodeId) -> Bool { @devices[id] is :radio(_) | :gateway(_) }

spec fn Device.is_accepting(self) -> Bool {
  match self {
    :radio(radio) => radio.queue.size < radio.tuning.capacity and not radio.is_departing
    :gateway(_) => true
    :absent | :left => false
  }
}

spec fn Device.holds(self, id: ReadingId) -> Bool { self is :radio(radio) and radio.holds(id) }

fn Device.carried(self) -> List<ReadingId> {
  claim every id: ReadingId { result.has(id) == @holds(id) }

  if self is :radio(radio) { radio.queue.map(queued => queued.reading.id) } else { [] }
}

pub spec fn Nodes.is_queued(self, id: ReadingId) -> Bool {
  any device in @devices { device.holds(id) }
}

// Returns the readings in all the radios that are in the yard, including any copies.
pub fn Nodes.queued(self) -> List<ReadingId> {
  claim every id: ReadingId { result.has(id) == @is_queued(id) }

  @devices.flat_map(device => device.carried())
}

// Gives a new reading to its own container's radio. Returns false if it's refused.
pub fn Nodes.store(edit self, reading: Reading) -> Bool {
  claim result == (old @devices)[reading.id.origin].is_accepting()
  claim @stored == if result { old @stored + [reading.id] } else { old @stored }
  claim @measured == if result { old @measured + [reading] } else { old @measured }

  :radio(radio) = edit @devices[reading.id.origin] else panic("a sensor has a radio")
  if not radio.store(reading) { return false }
  @stored.push(reading.id)
  @measured = proof_only(@measured + [reading])
  true
}

pub fn Nodes.beacon(edit self, id: NodeId, now: Seconds) -> Beacon? {
  claim if result is some(sent) { @advertised.has(sent.advert) }

  beacon = match edit @devices[id] {
    :radio(radio) => try radio.beacon(now)
    :gateway(gateway) => gateway.beacon()
    :absent | :left => return none
  }

  @advertised = proof_only(@advertised + [beacon.advert])
  beacon
}

pub fn Nodes.deliver_beacon(edit self, beacon: Beacon, to: NodeId, now: Seconds) {
  proved require @advertised.has(beacon.advert)

  claim @advertised == old @advertised

  if edit @devices[to] is :radio(listener) { listener.hear(beacon, now) }
}

pub fn Nodes.take_turn(edit self, id: NodeId, now: Seconds) -> Turn {
  claim if result is :send_reading(transfer) { @offered.has(transfer) }
  claim every transfer in old @offered { @offered.has(transfer) }

  :radio(radio) = edit @devices[id] else return :wait
  turn = radio.take_turn(now)
  :send_reading(transfer) = turn else return turn
  prove every at in 1..radio.queue.size { radio.queue[at].ticket != transfer.ticket }
  prove every at, queued in radio.queue { at == 0 or queued.ticket != transfer.ticket }
  prove is_faithful(transfer, @devices)
  @offered = proof_only(@offered + [transfer])
  turn
}

pub fn Nodes.deliver_transfer(edit self, transfer: Transfer, now: Seconds) -> Ack? {
  proved require @offered.has(transfer)

  claim (result is not none) == (old @devices)[transfer.to].is_accepting()
  claim if @devices[transfer.to] is :gateway(_) { @ledger.has(transfer.reading.id) }
  claim if @devices[transfer.to] is :gateway(_) and not (old @ledger).has(transfer.reading.id) {
    @ledger.deliveries
      == old @ledger.deliveries
        + [Delivery { reading: transfer.reading, gateway: transfer.to, at: now }]
  } else {
    @ledger.deliveries == old @ledger.deliveries
  }

  claim if result is some(ack) {
    @acknowledged.has(CopyId { holder: ack.to, ticket: ack.ticket }) and @advertised.has(ack.advert)
  }

  claim @offered == old @offered

  ack = match edit @devices[transfer.to] {
    :radio(radio) => try radio.receive(transfer)
    :gateway(gateway) => gateway.receive(transfer, now, edit @ledger)
    :absent | :left => return none
  }

  @acknowledged = proof_only(@acknowledged + [CopyId { holder: ack.to, ticket: ack.ticket }])
  @advertised = proof_only(@advertised + [ack.advert])
  prove every id in @stored {
    if id != transfer.reading.id and is_kept(id, old @devices, old @acknowledged) {
      is_kept(id, @devices, @acknowledged)
    }
  }

  prove if (old @devices)[transfer.to] is :radio(before) and not before.is_retry(transfer) {
    @devices[transfer.to] is :radio(after) and any queued in after.queue {
      queued.reading.id == transfer.reading.id
        and not @acknowledged.has(CopyId { holder: after.id, ticket: queued.ticket })
    }
  }

  ack
}

pub fn Nodes.deliver_ack(edit self, ack: Ack, now: Seconds) {
  proved require @acknowledged.has(CopyId { holder: ack.to, ticket: ack.ticket })
  proved require @advertised.has(ack.advert)

  if edit @devices[ack.to] is :radio(sender) { sender.hear_ack(ack, now) }
}

// A gateway discards a blank.
pub fn Nodes.deliver_blank(edit self, blank: Blank) {
  claim every id, device in @devices {
    device.carried() == (old @devices)[id].carried()
      and device.is_accepting() == (old @devices)[id].is_accepting()
  }

  claim @offered == old @offered

  if edit @devices[blank.to] is :radio(radio) { radio.receive_blank() }
}

pub fn Nodes.note_switched_off(edit self, id: NodeId) {
  if edit @devices[id] is :radio(radio) { radio.note_switched_off() }
}

// Says that the container that was moved knows no neighbor, and that no other node was told.
pub spec fn is_after_move(before: [Device], after: [Device], moved: NodeId) -> Bool {
  every id, device in after {
    if id == moved {
      if device is :radio(radio) { radio.neighbors.known.is_empty() }
    } else {
      identical(device, before[id])
    }
  }
}

pub fn Nodes.note_moved(edit self, id: NodeId) {
  claim is_after_move(old @devices, @devices, id)

  if edit @devices[id] is :radio(radio) { radio.note_moved() }
}

// Says that the restarted radio is fresh but for its readings and its notice, and that no other
// node has changed.
pub spec fn is_after_restart(before: [Device], after: [Device], restarted: NodeId) -> Bool {
  every id, device in after {
    if id == restarted {
      device is :radio(radio)
        and before[id] is :radio(earlier)
        and radio.is_fresh()
        and radio.queue == earlier.queue
        and radio.is_departing == earlier.is_departing
    } else {
      identical(device, before[id])
    }
  }
}

pub fn Nodes.restart(edit self, id: NodeId) {
  claim is_after_restart(old @devices, @devices, id)

  :radio(radio) = edit @devices[id] else panic("only a radio in the yard is restarted")
  radio.restart()
}

pub fn Nodes.give_notice(edit self, id: NodeId) {
  claim if (old @devices)[id] is :radio(_) { @devices[id] is :radio(after) and after.is_departing }

  :radio(radio) = edit @devices[id] else return
  radio.give_notice()
  @held_at_notice[id] = radio.queue.size
}

pub fn Nodes.leave(edit self, id: NodeId, now: Seconds) {
  claim if (old @devices)[id] is :radio(_) {
    @departures.last() is some(last)
      and @departures == old @departures + [last]
      and (last.container, last.at, last.aboard) == (id, now, (old @devices)[id].carried())
      and @devices[id] is :left
  } else {
    @departures == old @departures
  }

  if @devices[id] is not :radio(_) { return }
  aboard = @devices[id].carried()
  held_at_notice = @held_at_notice.get(id) else panic("a container has notice before it leaves")
  @departures.push(Departure { container: id, at: now, held_at_notice, aboard })
  @devices[id] = :left
}
