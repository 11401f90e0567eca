// All the radios and gateways, and every place that a reading can be. The caller decides when each
// node acts, and which frames arrive.
import ./frames { Ack, Beacon, NodeId, Reading, ReadingId, Seconds, Transfer }
import ./gateway { Gateway }
import ./ledger { Ledger }
import ./radio { Radio, Tuning }

// A plain box's device is absent, and so is that of anything that's yet to arrive.
pub type Device = radio(Radio) | gateway(Gateway) | absent | departed

pub data Departure { container: NodeId, at: Seconds, held_at_notice: Size, aboard: List<ReadingId> }

pub type Nodes {
  pub readonly devices: List<Device>,  // A NodeId is a position in this list.
  pub readonly ledger: Ledger = Ledger.new(),
  pub readonly stored: List<ReadingId> = [],  // Each reading that got into its own radio's queue.
  pub readonly departures: List<Departure> = [],
  held_at_notice: Map<NodeId, Size> = Map(),
}

pub fn Nodes.new(count: Size) -> Nodes { Nodes { devices: List.filled(count, Device.absent) } }

pub fn Nodes.add_radio(edit self, id: NodeId, tuning: Tuning) {
  require @devices.get(id) is some(:absent)

  @devices[id] = :radio(Radio.new(id, tuning))
}

pub fn Nodes.add_gateway(edit self, id: NodeId) {
  require @devices.get(id) is some(:absent)

  @devices[id] = :gateway(Gateway.new(id))
}

pub fn Nodes.is_present(self, id: NodeId) -> Bool { @devices[id] is :radio(_) | :gateway(_) }

fn Device.carried(self) -> List<ReadingId> {
  if self is :radio(radio) { radio.queue.map(queued => queued.reading.id) } else { [] }
}

// Returns the readings in all the radios that are in the yard, including any copies.
pub fn Nodes.queued(self) -> List<ReadingId> { @devices.flat_map(device => device.carried()) }

// Gives a new reading to its own container's radio. Returns false if it's refused.
pub fn Nodes.store(edit self, reading: Reading) -> Bool {
  :radio(radio) = edit @devices[reading.id.origin] else panic("a sensor has a radio")
  if not radio.store(reading) { return false }
  @stored.push(reading.id)
  true
}

pub fn Nodes.beacon(edit self, id: NodeId, now: Seconds) -> Beacon? {
  match edit @devices[id] {
    :radio(radio) => radio.beacon(now)
    :gateway(gateway) => gateway.beacon()
    :absent | :departed => none
  }
}

pub fn Nodes.deliver_beacon(edit self, beacon: Beacon, to: NodeId, now: Seconds) {
  if edit @devices[to] is :radio(listener) { listener.hear(beacon, now) }
}

pub fn Nodes.offer(edit self, id: NodeId, now: Seconds) -> Transfer? {
  :radio(radio) = edit @devices[id] else return none
  radio.offer(now)
}

pub fn Nodes.deliver_transfer(edit self, transfer: Transfer, now: Seconds) -> Ack? {
  match edit @devices[transfer.to] {
    :radio(radio) => radio.receive(transfer)
    :gateway(gateway) => gateway.receive(transfer, now, edit @ledger)
    :absent | :departed => none
  }
}

pub fn Nodes.deliver_ack(edit self, ack: Ack, now: Seconds) {
  if edit @devices[ack.to] is :radio(sender) { sender.hear_ack(ack, now) }
}

pub fn Nodes.give_notice(edit self, id: NodeId) {
  :radio(radio) = edit @devices[id] else return
  radio.prepare_to_leave()
  @held_at_notice[id] = radio.queue.size
}

pub fn Nodes.depart(edit self, id: NodeId, now: Seconds) {
  if @devices[id] is not :radio(_) { return }
  aboard = @devices[id].carried()
  held_at_notice = @held_at_notice.get(id) else panic("a container has notice before it leaves")
  @departures.push(Departure { container: id, at: now, held_at_notice, aboard })
  @devices[id] = :departed
}
