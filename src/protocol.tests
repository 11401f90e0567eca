// Runs the nodes' rules on a network far worse than the yard's. Any frame may be lost, repeated,
// or held back and delivered out of order, while every node has transfers under way.
import random
import ./frames { Ack, Beacon, Blank, NodeId, Reading, ReadingId, Seconds, Transfer }
import ./gateway { Gateway }
import ./ledger { Ledger }
import ./radio { Radio }
import ./tuning { Tuning }

const radio_count = 4
const gateway_count = 2

type Frame = beacon(NodeId, Beacon) | transfer(Transfer) | ack(Ack) | blank(Blank)

type World {
  radios: List<Radio>,
  gateways: List<Gateway>,
  ledger: Ledger = Ledger.new(),
  in_flight: List<Frame> = [],
  stored: List<Reading> = [],
  blanks_delivered: Size = 0,
}

fn World.new(tuning: Tuning) -> World {
  World {
    radios: List.filled_by(radio_count, id => Radio.new(id, tuning)),
    gateways: List.filled_by(gateway_count, at => Gateway.new(radio_count + at)),
  }
}

fn World.measure(edit self, origin: NodeId, now: Seconds) {
  reading = Reading { id: ReadingId { origin, taken_at: now }, tenths_celsius: i16(now % 100) }
  if @radios[origin].store(reading) { @stored.push(reading) }
}

// Every radio hears every other, but each gateway is heard by just one.
fn World.transmit(edit self, now: Seconds, with_gateways: Bool) {
  for edit radio in @radios {
    if radio.beacon(now) is some(beacon) {
      for to in 0..radio_count {
        if to != radio.id { @in_flight.push(:beacon(to, beacon)) }
      }
    }

    match radio.take_turn(now) {
      :send_reading(transfer) => @in_flight.push(:transfer(transfer))
      :send_blank(blank) => @in_flight.push(:blank(blank))
      :make_blanks(_) | :wait => {}
    }
  }

  if not with_gateways { return }
  for to in 0..gateway_count { @in_flight.push(:beacon(to, @gateways[to].beacon())) }
}

fn World.deliver(edit self, frame: Frame, now: Seconds) {
  match frame {
    :beacon(to, beacon) => @radios[to].hear(beacon, now)
    :ack(ack) => @radios[ack.to].hear_ack(ack, now)
    :blank(blank) => if blank.to < radio_count {
      @radios[blank.to].receive_blank()
      @blanks_delivered += 1
    }
    :transfer(transfer) if transfer.to >= radio_count => {
      ack = @gateways[transfer.to - radio_count].receive(transfer, now, edit @ledger)
      @in_flight.push(:ack(ack))
    }
    :transfer(transfer) => if @radios[transfer.to].receive(transfer) is some(ack) {
      @in_flight.push(:ack(ack))
    }
  }
}

// The chance of a new reading in each second. Only in a quiet world do queues empty, so that radios
// pass blanks on.
const busy = 0.6
const quiet = 0.05

fn World.run_badly(edit self, edit rng: random.Rng, seconds: Seconds, load: F64 = busy) {
  for now in 0..seconds {
    if rng.chance(load) { @measure(rng.below(radio_count), now) }
    if rng.chance(0.005) { @radios[rng.below(radio_count)].give_notice() }
    if rng.chance(0.02) { @radios[rng.below(radio_count)].note_moved() }
    if rng.chance(0.05) { @radios[rng.below(radio_count)].restart() }
    @transmit(now, with_gateways: now >= seconds / 2)  // Until then, readings go to and fro.
    for _ in 0..rng.below(@in_flight.size + 4) {
      if @in_flight.is_empty() { break }
      frame = @in_flight.swap_remove(rng.below(@in_flight.size))
      if rng.chance(0.2) { @in_flight.push(frame) }
      if rng.chance(0.7) { @deliver(frame, now) }
    }

    expect @surviving() == Set.of(@stored)
    for radio in @radios {
      expect Set.of(radio.queue.map(queued => queued.reading.id)).size == radio.queue.size
    }
  }
}

fn World.surviving(self) -> Set<Reading> {
  var readings = Set.of(@ledger.deliveries.map(delivery => delivery.reading))
  for radio in @radios { readings.extend(radio.queue.map(queued => queued.reading)) }
  readings
}

type Capacity = u32 where 1 <= it <= 6
type HopPenalty = u32 where it <= 2
type Patience = u32 where 1 <= it <= 5

test "no reading vanishes, changes, or is held or listed twice, whatever happens to the frames" (
  seed: Int,
  capacity: Capacity,
  hop_penalty: HopPenalty,
  patience: Patience,
) {
  tuning = each(Tuning { capacity, hop_penalty }, Tuning { capacity, hop_penalty, patience })
  var world = World.new(tuning), rng = random.new(seed)
  world.run_badly(edit rng, seconds: 100, load: each(busy, quiet))
  listed = world.ledger.deliveries.map(delivery => delivery.reading.id)
  expect Set.of(listed).size == listed.size
}

test "that network is bad enough to make copies, and readings still get through" {
  var world = World.new(Tuning { capacity: 6, hop_penalty: 0 }), rng = random.new(1)
  world.run_badly(edit rng, seconds: 300)
  expect world.ledger.copies_dropped > 0 and world.ledger.deliveries.size >= 20
}

test "with patience, blanks cross that network too" {
  var world = World.new(Tuning { capacity: 6, hop_penalty: 2, patience: 1 }), rng = random.new(1)
  world.run_badly(edit rng, seconds: 300, load: quiet)
  expect world.blanks_delivered > 0
}
