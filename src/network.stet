// The simulated network. It plays a scenario a second at a time, and carries frames between the
// nodes, which never see the yard or each other's state.
import ./air { Air }
import ./counters { Counters }
import ./frames { Blank, NodeId, Seconds, Transfer }
import ./nodes { Nodes, is_after_move, is_after_restart }
import ./scenario { Action, Scenario }
import ./sensor { Sensor }
import ./yard { Link, Spot, Yard }

// A frame that a radio has sent on its turn.
type Parcel = reading(Transfer) | blank(Blank)

pub type Network {
  pub readonly scenario: Scenario,
  pub readonly now: Seconds = 0,
  pub readonly nodes: Nodes,
  pub readonly counters: Counters,
  seed: Int,
  air: Air,
  events_done: Size = 0,
  yard: Yard = Yard.new(),
  // The radios and gateways in the yard, in order of arrival. Each second visits only these, since
  // in a long run most containers have left or are yet to come.
  present: List<NodeId> = [],
  sensors: List<Sensor?>,  // A reefer measures from its arrival until it gets notice.
}

fn Network.new(take scenario: Scenario, seed: Int) -> Network {
  count = scenario.members.size
  Network {
    scenario,
    seed,
    air: Air.new(count, seed),
    counters: Counters.new(count),
    nodes: Nodes.new(count),
    sensors: List.filled(count, none),
  }
}

// Plays a whole scenario, and shows the network to `watch` as each second ends.
pub fn run(take scenario: Scenario, seed: Int, watch: fn(Network)) -> Network {
  var network = Network.new(scenario, seed)
  loop {
    // The run's end has its events too, since a container's notice can run out just then.
    network.apply_events()
    if network.now == network.scenario.length { return network }
    network.play_second()
    watch(network)
  }
}

fn Network.play_second(edit self) {
  @take_readings()
  @send_beacons()
  @send_transfers()
  @counters.count_full_radios(@present, @nodes)
  @now += 1
}

// Plays the events that are due by now.
fn Network.apply_events(edit self) {
  var changed = Set<Spot>()
  while @scenario.events.get(@events_done) is some(event) and event.at <= @now {
    @apply(event.action, edit changed)
    @events_done += 1
  }

  @air.drop_ended_interference(@now)
  if changed.is_empty() { return }

  var affected = Set<NodeId>()
  for spot in changed { affected.extend(@yard.within_range_of(spot)) }
  for id in affected { @air.set_links(id, @find_links(id)) }
}

fn Network.find_links(self, id: NodeId) -> List<Link> {
  if not @nodes.is_present(id) { return [] }
  @yard.links_from(id).filter(link => @nodes.is_present(link.to))
}

fn Network.apply(edit self, action: Action, edit changed: Set<Spot>) {
  // A move or a restart reaches its radio, and nothing else here touches the nodes.
  claim if action is :move(moved, _) { is_after_move(old @nodes.devices, @nodes.devices, moved) }
  claim if action is :restart(restarted) {
    is_after_restart(old @nodes.devices, @nodes.devices, restarted)
  }

  // A restart disturbs no sensor, and ends no outage.
  claim if action is :restart(_) {
    identical(@sensors, old @sensors) and @air.switched_off_until == old @air.switched_off_until
  }

  match action {
    :raise_mast(id, spot, tier) => {
      @yard.raise_mast(id, spot, tier)
      @nodes.add_gateway(id)
      @present.push(id)
      changed.add(spot)
    }
    :arrive(id, spot) => {
      @yard.put(id, spot)
      if @scenario.members[id].kind is :reefer {
        @nodes.add_radio(id, @scenario.tuning)
        @present.push(id)
        @sensors[id] = Sensor.new(id, @scenario.interval, @now, @seed)
      }

      changed.add(spot)
    }
    :move(id, spot) => {
      changed.add(@yard.lift(id))
      @yard.put(id, spot)
      @nodes.note_moved(id)
      changed.add(spot)
    }
    :outage(id, until) => {
      @air.switch_off(id, until)
      if @is_switched_off(id) { @nodes.note_switched_off(id) }
    }
    :restart(id) => @nodes.restart(id)
    :interfere(interference) => @air.add_interference(interference)
    :give_notice(id) => {
      @sensors[id] = none
      @nodes.give_notice(id)
    }
    :leave(id) => {
      changed.add(@yard.lift(id))
      @air.set_links(id, [])
      @nodes.leave(id, @now)
      @present.retain(each => each != id)
    }
  }
}

spec fn Network.is_due(self, id: NodeId) -> Bool {
  @sensors[id] is some(sensor) and sensor.next_reading_at == @now
}

// Counts the readings that were taken by what became of them, and not by `counters.taken`.
spec fn Network.stored_or_given_up(self) -> Int {
  @nodes.stored.size + @counters.congestion.sum(radio => radio.no_room)
}

fn Network.take_readings(edit self) {
  for id in copy @present { @take_reading_if_due(id) }
}

fn Network.take_reading_if_due(edit self, id: NodeId) {
  // A reading that's due is counted once, as missed if its radio is off, and otherwise as taken.
  spec was_due = (old self).is_due(id)
  spec was_switched_off = old @now < (old @air.switched_off_until)[id]
  spec newly_taken = if was_due and not was_switched_off { 1 } else { 0 }
  claim @counters.taken.sum() == (old @counters).taken.sum() + newly_taken
  claim @stored_or_given_up() == (old self).stored_or_given_up() + newly_taken
  claim @counters.missed_in_outages
    == old @counters.missed_in_outages + if was_due and was_switched_off { 1 } else { 0 }
  claim not @is_due(id)

  is_switched_off = @is_switched_off(id)
  edit sensor = @sensors[id] else return
  if sensor.next_reading_at != @now { return }
  if is_switched_off {
    sensor.miss()
    @counters.missed_in_outages += 1
    return
  }

  had_room = @nodes.store(sensor.measure())
  @counters.count_taken(id, had_room)
  @counters.note_peak(id, @nodes)
}

fn Network.is_switched_off(self, id: NodeId) -> Bool { @air.is_switched_off(id, @now) }

fn Network.reaches(edit self, from: NodeId, to: NodeId, is_ack: Bool) -> Bool {
  link = @air.link(from, to) else return false
  if not @nodes.is_present(to) { panic("a link ends at a device") }
  @air.gets_across(link, @now, is_ack)
}

fn Network.send_beacons(edit self) {
  for id in copy @present {
    if @is_switched_off(id) { continue }
    beacon = @nodes.beacon(id, @now) else continue
    for at in 0..@air.links[id].size {
      link = @air.links[id][at]
      if @air.gets_across(link, @now, is_ack: false) {
        @nodes.deliver_beacon(beacon, link.to, @now)
      }
    }
  }
}

// All the radios decide before any transfer lands, so several can go for one free place.
fn Network.send_transfers(edit self) {
  var parcels = List<Parcel>()
  for id in @present {
    if @is_switched_off(id) { continue }
    match @nodes.take_turn(id, @now) {
      :send_reading(transfer) => parcels.push(:reading(transfer))
      :send_blank(blank) => parcels.push(:blank(blank))
      :make_blanks(count) => @counters.blanks_made += count
      :wait => {}
    }
  }

  @air.shuffle(edit parcels)
  for parcel in parcels {
    match parcel {
      :reading(transfer) => @carry(transfer)
      :blank(blank) => @carry_blank(blank)
    }
  }
}

// Takes a transfer to its addressee and brings back the acknowledgment, unless either is lost.
fn Network.carry(edit self, transfer: Transfer) {
  proved require @nodes.offered.has(transfer)

  claim @nodes.offered == old @nodes.offered

  @counters.transfers_sent += 1
  if not @reaches(transfer.from, transfer.to, is_ack: false) { return }
  @counters.count_refusal_if_full(transfer.to, @nodes)
  ack = @nodes.deliver_transfer(transfer, @now) else return
  @counters.note_peak(transfer.to, @nodes)
  if @reaches(ack.advert.from, ack.to, is_ack: true) {
    @nodes.deliver_ack(ack, @now)
  } else {
    @counters.acks_lost += 1
  }
}

fn Network.carry_blank(edit self, blank: Blank) {
  @counters.blanks_sent += 1
  if @reaches(blank.from, blank.to, is_ack: false) { @nodes.deliver_blank(blank) }
}
