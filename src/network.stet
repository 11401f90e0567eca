// The simulated network. It plays a scenario a second at a time, and carries frames between the
// nodes, which never see the yard or each other's state.
import random
import ./frames { Ack, NodeId, Reading, ReadingId, Seconds, Transfer }
import ./gateway { Gateway }
import ./ledger { Ledger }
import ./radio { Radio }
import ./scenario { Action, Interference, Scenario }
import ./yard { Link, Spot, Yard }

// A refrigerated container.
type Reefer { radio: Radio, sensor: random.Rng, next_reading_at: Seconds }

// A plain box has no device, and nor does anything that's yet to arrive or has left.
type Device = reefer(Reefer) | gateway(Gateway) | absent

// What an observer saw of one radio's queue.
pub data Congestion {
  peak: u32 = 0,
  seconds_full: Size = 0,  // seconds that ended with it full
  refusals: Size = 0,      // transfers that reached it while it was full
  skipped: Size = 0,       // its own readings that it had no room for
}

fn Congestion.note_backlog(edit self, backlog: u32) { @peak = max(@peak, backlog) }

pub data Departure { container: NodeId, at: Seconds, held_at_notice: Size, aboard: List<ReadingId> }

pub type Network {
  pub readonly scenario: Scenario,
  pub readonly now: Seconds = 0,
  pub readonly ledger: Ledger = Ledger.new(),
  pub readonly stored: List<ReadingId> = [],  // Each reading that got into its own radio's queue.
  pub readonly departures: List<Departure> = [],
  pub readonly congestion: List<Congestion>,
  pub readonly transfers_sent: Size = 0,
  pub readonly acks_lost: Size = 0,
  seed: Int,
  air: random.Rng,
  events_done: Size = 0,
  yard: Yard = Yard.new(),
  devices: List<Device>,
  links: List<List<Link>>,  // Kept from the yard, since few seconds have a move.
  down_until: List<Seconds>,
  interference: List<Interference> = [],
  held_at_notice: Map<NodeId, Size> = Map(),
}

pub fn Network.new(take scenario: Scenario, seed: Int) -> Network {
  count = scenario.members.size
  Network {
    scenario,
    seed,
    air: random.stream(seed, 0),
    congestion: List.filled(count, Congestion {}),
    devices: List.filled(count, Device.absent),
    links: List.filled(count, List<Link>()),
    down_until: List.filled(count, 0),
  }
}

// Returns the readings in all the radios that are in the yard, including any copies.
pub fn Network.queued(self) -> List<ReadingId> {
  @devices.flat_map(device => if device is :reefer(reefer) { reefer.carried() } else { [] })
}

fn Reefer.carried(self) -> List<ReadingId> { @radio.queue.map(queued => queued.reading.id) }

pub fn Network.run_until(edit self, time: Seconds) {
  while @now < time {
    @apply_events()
    @take_readings()
    @send_beacons()
    @send_transfers()
    @count_full_radios()
    @now += 1
  }
}

fn Network.apply_events(edit self) {
  var changed = Set<Spot>()
  while @scenario.events.get(@events_done) is some(event) and event.at <= @now {
    @apply(event.action, edit changed)
    @events_done += 1
  }

  @interference.retain(each => @now < each.until)

  var affected = Set<NodeId>()
  for spot in changed { affected.extend(@yard.within_range_of(spot)) }
  for id in affected { @links[id] = @find_links(id) }
}

fn Network.find_links(self, id: NodeId) -> List<Link> {
  if @devices[id] is :absent { return [] }
  @yard.links_from(id).filter(link => @devices[link.to] is not :absent)
}

fn Network.apply(edit self, action: Action, edit changed: Set<Spot>) {
  match action {
    :raise_mast(id, spot, tier) => {
      @yard.raise_mast(id, spot, tier)
      @devices[id] = :gateway(Gateway.new(id))
      changed.add(spot)
    }
    :arrive(id, spot) => {
      @yard.put(id, spot)
      if @scenario.members[id].kind is :reefer { @devices[id] = :reefer(@new_reefer(id)) }
      changed.add(spot)
    }
    :move(id, spot) => {
      changed.add(@yard.lift(id))
      @yard.put(id, spot)
      changed.add(spot)
    }
    :outage(id, until) => @down_until[id] = max(@down_until[id], until)
    :interfere(interference) => @interference.push(interference)
    :give_notice(id) => if edit @devices[id] is :reefer(reefer) {
      reefer.radio.prepare_to_leave()
      @held_at_notice[id] = reefer.radio.queue.size
    }
    :leave(id) => {
      changed.add(@yard.lift(id))
      @links[id] = []
      :reefer(reefer) = replace(edit @devices[id], :absent) else return
      held_at_notice = @held_at_notice.get(id) else panic("a container has notice before it leaves")
      @departures.push(Departure {
        container: id,
        at: @now,
        held_at_notice,
        aboard: reefer.carried(),
      })
    }
  }
}

// Each sensor has its own random numbers, so that what happens on the air doesn't alter them.
fn Network.new_reefer(self, id: NodeId) -> Reefer {
  var sensor = random.stream(@seed, id + 1)
  next_reading_at = @now + sensor.below(@scenario.interval)
  Reefer { radio: Radio.new(id, @scenario.tuning), sensor, next_reading_at }
}

fn Network.take_readings(edit self) {
  for id in 0..@devices.size {
    is_down = @is_down(id)
    :reefer(reefer) = edit @devices[id] else continue
    if reefer.next_reading_at != @now or reefer.radio.is_leaving { continue }
    reefer.next_reading_at += @scenario.interval
    if is_down { continue }
    reading = Reading {
      id: ReadingId { origin: id, taken_at: @now },
      tenths_celsius: i16(reefer.sensor.between(-190, -170)),
    }

    if reefer.radio.store(reading) {
      @stored.push(reading.id)
    } else {
      @congestion[id].skipped += 1
    }

    @congestion[id].note_backlog(reefer.radio.backlog())
  }
}

fn Network.is_down(self, id: NodeId) -> Bool { @now < @down_until[id] }

fn Network.gets_across(edit self, link: Link, is_ack: Bool) -> Bool {
  if @is_down(link.to) { return false }
  for each in @interference {
    if (is_ack or not each.is_only_acks) and @air.below(100) < each.percent { return false }
  }

  @air.below(100) < link.percent
}

fn Network.reaches(edit self, from: NodeId, to: NodeId, is_ack: Bool) -> Bool {
  link = @links[from].first_where(each => each.to == to) else return false
  @gets_across(link, is_ack)
}

fn Network.send_beacons(edit self) {
  for id in 0..@devices.size {
    if @is_down(id) { continue }
    beacon = match edit @devices[id] {
      :reefer(reefer) => reefer.radio.beacon(@now) else continue
      :gateway(gateway) => gateway.beacon()
      :absent => continue
    }

    for at in 0..@links[id].size {
      link = @links[id][at]
      if not @gets_across(link, is_ack: false) { continue }
      if edit @devices[link.to] is :reefer(listener) { listener.radio.hear(beacon, @now) }
    }
  }
}

// All the radios decide before any transfer lands, so several can go for one free place.
fn Network.send_transfers(edit self) {
  var transfers = List<Transfer>()
  for id in 0..@devices.size {
    if @is_down(id) { continue }
    :reefer(reefer) = edit @devices[id] else continue
    if reefer.radio.offer(@now) is some(transfer) { transfers.push(transfer) }
  }

  @transfers_sent += transfers.size
  @air.shuffle(edit transfers)
  for transfer in transfers {
    if not @reaches(transfer.from, transfer.to, is_ack: false) { continue }
    if @deliver(transfer) is some(ack) { @send_ack(ack) }
  }
}

fn Network.deliver(edit self, transfer: Transfer) -> Ack? {
  match edit @devices[transfer.to] {
    :gateway(gateway) => gateway.receive(transfer, @now, edit @ledger)
    :reefer(reefer) => {
      if reefer.radio.is_full() { @congestion[transfer.to].refusals += 1 }
      ack = reefer.radio.receive(transfer)
      @congestion[transfer.to].note_backlog(reefer.radio.backlog())
      ack
    }
    :absent => panic("a link ends at a device")
  }
}

fn Network.send_ack(edit self, ack: Ack) {
  if not @reaches(ack.advert.from, ack.to, is_ack: true) {
    @acks_lost += 1
    return
  }

  :reefer(sender) = edit @devices[ack.to] else panic("only a radio sends a transfer")
  sender.radio.hear_ack(ack, @now)
}

fn Network.count_full_radios(edit self) {
  for id, device in @devices {
    :reefer(reefer) = device else continue
    if reefer.radio.is_full() { @congestion[id].seconds_full += 1 }
  }
}
