import random
import ./counters { Congestion }
import ./geometry { is_in_sight }
import ./nodes { Device }
import ./radio { Radio }
import ./random_yards { random_scenario }
import ./samples { beside_gateway, reading, row }
import ./scenario { parse }

fn played(text: Str, seed: Int = 1) -> Network {
  run(parse(text), seed, _ => {})
}

fn Network.radio(self, id: NodeId) -> Radio {
  :radio(radio) = @nodes.devices[id] else panic("it has a radio")
  radio
}

// Counts the readings from `name` that reached `gateway` in a span of minutes.
fn Network.arrivals(self, name: Str, gateway: Str, from: Int, to: Int) -> Int {
  @nodes.ledger.deliveries.count(
    each => @scenario.members[each.reading.id.origin].name == name
      and @scenario.members[each.gateway].name == gateway
      and from * 60 <= each.at < to * 60
  )
}

// Readings and their delivery

test "a container beside a gateway has each reading delivered at once" {
  network = played("run 10m\n{beside_gateway}")
  expect network.nodes.ledger.deliveries.map(each => each.delay()) == List.filled(10, 0)
  expect network.counters.congestion[1] == Congestion { peak: 1 }
  expect (network.counters.transfers_sent, network.counters.acks_lost) == (10, 0)
}

test "readings are passed along a row, and a slope of them stays behind" {
  network = played("run 30m\n{row}")
  expect network.nodes.stored.size == 90 and network.nodes.ledger.deliveries.size == 87
  expect [1, 2, 3].map(id => network.radio(id).queue.size) == [0, 1, 2]
}

test "temperatures range from -19 to -17 degrees" {
  network = played("run 20m\ninterval 1s\n{beside_gateway}")
  tenths = network.nodes.ledger.deliveries.map(each => each.reading.tenths_celsius)
  expect tenths.min() == -190 and tenths.max() == -170
}

test "a gateway that's raised later drains a queue at once, and the peak is remembered" {
  network = played("run 10m\nreefers 1,0 A\nat 5m gateway G 0,0 tier 1")
  expect network.nodes.ledger.deliveries[..5].map(each => each.at) == [300, 301, 302, 303, 304]
  expect network.nodes.queued().is_empty() and network.counters.congestion[0].peak == 5
}

test "each second is watched once, before the events that end it" {
  var seen = List<(Int, Int)>()
  network = run(parse("run 3s\nreefers 0,0 A B\ndepart A in 1s\ndepart B in 3s"), 1, so_far => {
    seen.push((so_far.now, so_far.nodes.departures.size))
  })

  expect seen == [(1, 0), (2, 1), (3, 1)]
  expect network.nodes.departures.map(each => each.at) == [1, 3]
}

// Congestion

test "a radio that nobody hears fills up, and keeps its oldest readings" {
  network = played("run 10s\ninterval 1s\ncapacity 3\nreefers 1,0 A")
  expect network.nodes.queued().map(id => id.taken_at) == [0, 1, 2]
  expect network.counters.congestion == [Congestion { peak: 3, seconds_full: 8, no_room: 7 }]
}

test "radios that crowd a relay are refused" {
  network = played("""
    run 1m
    interval 2s
    capacity 4
    gateway G 0,1 tier 1
    reefers 4,1 Relay
    reefers 5,0 A
    reefers 5,1 B
    reefers 5,2 C
    """)
  expect network.counters.congestion[1].refusals > 0 and network.counters.congestion[1].peak == 4
}

test "a departing radio's refusal isn't counted as congestion" {
  // A is off when B says that it's departing, and so sends to it at 7s as well as at 5s.
  network = played("""
    run 8s
    interval 1s
    reefers 0,0 A B
    outage B for 5s
    at 6s outage A for 1s
    at 6s depart B in 9s
    """)
  expect network.counters.transfers_sent == 4 and network.counters.congestion[1].refusals == 0
}

test "either of two senders can win the last free place" {
  text = """
    run 3s
    interval 1s
    capacity 2
    reefers 0,0 A B C
    outage B for 1s
    at 1s depart A in 1s
    at 1s depart C in 1s
    """
  left_aboard = List
    .filled_by(20, seed => played(text, seed).nodes.departures)
    .map(both => (both[0].aboard.size, both[1].aboard.size))
  expect Set.of(left_aboard).keys().sorted() == [(0, 1), (1, 0)]
}

test "radios that pass readings to and fro for hours still have room for them all" {
  network = played(
    """
      run 6h
      interval 1h
      penalty 0
      reefers 0,0 A B
      reefers 1,0 C D
      reefers 0,1 E F
      reefers 1,1 G H
      """,
    seed: each(1..=3),
  )
  expect network.counters.congestion.sum(radio => radio.no_room) == 0
  expect Set.of(network.nodes.queued()).size == 48
}

// Walls and links

test "readings stop at a new wall, and flow again once a relay can see around it" (seed: Int) {
  network = played(
    """
      run 30m
      gateway G 0,0 tier 1
      reefers 2,0 A
      reefers 9,9 Relay
      at 10m boxes 1,0 Wall
      at 20m move Relay to 1,1
      """,
    seed,
  )
  expect network.arrivals("A", "G", 0, 10) >= 9
  expect network.arrivals("A", "G", 10, 20) == 0
  expect network.arrivals("A", "G", 20, 30) >= 15
}

test "a diagonal wall leaks" {
  network = played("run 10m\ngateway G 0,0 tier 1\nboxes 0,1 W\nboxes 1,0 X\nreefers 1,1 A")
  expect network.arrivals("A", "G", 0, 10) == 10
}

test "a transfer to a remembered gateway stops at a wall from the second that it goes up" {
  yard = "run 20s\ninterval 1s\ngateway G 0,0 tier 1\nreefers 2,0 A\n"
  unwalled = played(yard).nodes.ledger.deliveries
  network = played("{yard}at 10s boxes 1,0 Wall")
  expect network.counters.transfers_sent == 20 and unwalled.any(each => each.at == 10)
  expect network.nodes.ledger.deliveries == unwalled.filter(each => each.at < 10)
}

test "the kept nodes and links are the yard's, after any moves and departures" (seed: Int) {
  var rng = random.new(seed), text = "run 13s\ngateway G 5,2 tier 2\n"
  for id in 0..12 {
    kind = if id % 3 == 0 { "boxes" } else { "reefers" }
    text += "{kind} {rng.below(12)},{rng.below(2)} C{id}\n"
  }

  for time in 1..12 {
    text += "at {time}s move C{rng.between(time, 11)} to {rng.below(12)},{rng.below(2)}\n"
    if rng.chance(0.3) { text += "at {time}s depart C{time} in 1s\n" }
  }

  _ = run(parse(text), seed, network => {
    expect network.present
      == List.filled_by(13, id => NodeId(id)).filter(id => network.nodes.is_present(id))
    expect network.air.links == List.filled_by(13, id => network.find_links(id))
  })
}

data Placed { id: NodeId, x: Int, y: Int }

// Given the containers in the order in which they were last set down, returns each one's cell.
fn cells_of(placed: [Placed]) -> Map<NodeId, [Int; 3]> {
  var cells = Map<NodeId, [Int; 3]>()
  for at, each in placed {
    below = placed[..at].count(other => (other.x, other.y) == (each.x, each.y))
    cells[each.id] = [each.x, each.y, below + 1]
  }

  cells
}

// Writes a yard in which containers move or leave every second, and says where they are in each.
// Node 0 is a gateway in the cell [0, 0, 2], and every fourth container is a plain box.
fn shifting_yard(seed: Int) -> (Text, List<List<Placed>>) {
  var rng = random.new(seed), text = "run 10s\ninterval 1s\ngateway G 0,0 tier 2\n"
  var placed = List<Placed>()
  for id in 1..=12 {
    (x, y) = (rng.below(5), rng.between(1, 5))
    text += "{if id % 4 == 0 { "boxes" } else { "reefers" }} {x},{y} C{id}\n"
    placed.push(Placed { id, x, y })
  }

  var history: List<List<Placed>> = [placed]
  for time in 1..10 {
    id = placed.remove(rng.below(placed.size)).id
    if rng.chance(0.2) {
      text += "at {time}s depart C{id} in 0s\n"
    } else {
      (x, y) = (rng.below(5), rng.between(1, 5))
      text += "at {time}s move C{id} to {x},{y}\n"
      placed.push(Placed { id, x, y })
    }

    history.push(placed)
  }

  (text, history)
}

test "as the stacks shift, nodes are linked and heard only where no steel is between" (seed: Int) {
  (text, history) = shifting_yard(seed)
  _ = run(parse(text), seed, network => {
    second = network.now - 1
    var cells = cells_of(history[second])
    boxes = cells.values()
    cells.retain((id, _) => id % 4 != 0)
    cells[0] = [0, 0, 2]
    for id, cell in cells {
      in_sight = cells.keys().filter(other => is_in_sight(cell, cells[other], boxes)).sorted()
      expect network.air.links[id].map(link => link.to).sorted() == in_sight
      :radio(radio) = network.nodes.devices[id] else continue
      expect radio.neighbors.known.all(
        each => each.heard_at < second or in_sight.has(each.advert.from)
      )
    }
  })
}

// Moves

test "a moved container finds the gateway at its new place" (seed: Int) {
  network = played(
    "run 20m\ngateway G 0,0 tier 1\ngateway H 9,0 tier 1\nreefers 1,0 A\nat 10m move A to 8,0",
    seed,
  )
  expect network.arrivals("A", "G", 0, 20) == 10 and network.arrivals("A", "H", 10, 20) == 10
}

test "a container that's moved behind a wall stops sending to the gateway" {
  yard = "run 20s\ninterval 1s\n{beside_gateway}"
  network = played("{yard}at 10s move A to 2,0\nat 10s boxes 1,0 Wall")
  expect (network.counters.transfers_sent, network.nodes.ledger.deliveries.size) == (10, 10)
}

// Writes a small yard in which a container moves every second, and says which. Some are switched
// off or departing at the time, and some are set down on the same stack.
fn restless_yard(seed: Int) -> (Text, List<NodeId>) {
  var rng = random.new(seed), text = "run 30s\ninterval 1s\ngateway G 0,0 tier 2\n"
  var moved = List<NodeId>()
  for id in 1..=6 { text += "reefers {rng.between(1, 3)},{rng.below(2)} C{id}\n" }
  for time in 0..30 {
    id = NodeId(rng.between(1, 6))
    if time is 10 | 20 { text += "at {time}s depart C{time / 10} in 1m\n" }
    if rng.chance(0.2) { text += "at {time}s outage C{id} for {rng.below(5)}s\n" }
    text += "at {time}s move C{id} to {rng.between(1, 3)},{rng.below(2)}\n"
    moved.push(id)
  }

  (text, moved)
}

test "a moved radio starts afresh with its neighbors, and no other forgets any" (seed: Int) {
  (text, moved) = restless_yard(seed)
  var before = List<Device>()
  _ = run(parse(text), seed, network => {
    second = network.now - 1
    for id, device in network.nodes.devices {
      :radio(radio) = device else continue
      known = radio.neighbors.known
      if id == moved[second] {
        // A first beacon gives 70, and an acknowledgment in the same second makes that 74.
        expect known.all(each => each.heard_at == second and each.quality is 70 | 74)
      } else if before.get(id) is some(:radio(earlier)) {
        ids = known.map(each => each.advert.from)
        expect earlier.neighbors.known.all(each => ids.has(each.advert.from))
      }
    }

    before = network.nodes.devices
  })
}

// Outages, noise and lost acknowledgments

test "readings wait out a gateway's outage or total noise, and then all arrive" (seed: Int) {
  fault = each("outage G", "noise 100%")
  network = played("run 20m\n{beside_gateway}at 5m {fault} for 10m\nat 6m {fault} for 1m", seed)
  expect network.arrivals("A", "G", 5, 15) == 0 and network.arrivals("A", "G", 15, 16) == 11
  expect network.nodes.ledger.deliveries.size == 20
}

test "a fault lasts for exactly its time" {
  fault = each("outage G", "noise 100%")
  network = played("run 20m\ninterval 1s\n{beside_gateway}at 5s {fault} for 2s")
  expect network.nodes.ledger.deliveries[4..6].map(each => each.at) == [4, 7]
}

test "a radio that's switched off measures and sends nothing, but keeps its queue" (seed: Int) {
  network = played("run 20m\n{beside_gateway}outage G for 6m\nat 5m outage A for 10m", seed)
  expect network.arrivals("A", "G", 0, 15) == 0 and network.arrivals("A", "G", 15, 16) == 6
  expect network.nodes.stored.size == 10
}

test "a radio that's switched off sends nothing, even to a gateway that it still remembers" {
  network =
    played("run 20m\ninterval 1s\n{beside_gateway}at 5s outage G for 2s\nat 7s outage A for 5s")
  expect network.nodes.ledger.deliveries[4..6].map(each => each.at) == [4, 12]
}

test "an outage of no time changes nothing" {
  yard = "run 20s\n{beside_gateway}at 5s noise 100% for 9s\n"
  (plain, with_outage) = (played(yard), played("{yard}at 9s outage A for 0s"))
  expect with_outage.radio(1).neighbors.known == plain.radio(1).neighbors.known
}

test "a link that loses nothing is never marked down, whenever its radios are off" (seed: Int) {
  // With this penalty only A sends, and only to G, so every transfer is acknowledged.
  var rng = random.new(seed)
  var text = "run 250s\ninterval 3s\npenalty 99\n{beside_gateway}reefers 2,0 B\n"
  for time in 0..200 by 25 {
    text += "at {time}s outage {if rng.chance(0.5) { "A" } else { "B" }} for {rng.below(50)}s\n"
  }

  _ = run(parse(text), seed, network => {
    for device in network.nodes.devices {
      :radio(radio) = device else continue
      expect radio.neighbors.known.all(each => each.quality >= 70)
    }
  })
}

test "noise of 0% loses nothing" {
  network = played("run 20m\ninterval 1s\n{beside_gateway}noise 0% for 20m")
  expect (network.counters.transfers_sent, network.nodes.ledger.deliveries.size) == (1200, 1200)
}

test "lost acknowledgments make copies, and each reading is still listed once" {
  network = played("run 20m\n{beside_gateway}lose-acks 70% for 15m")
  expect network.nodes.ledger.deliveries.map(each => each.reading.id) == network.nodes.stored
  expect network.counters.acks_lost > 10
    and network.nodes.ledger.copies_dropped == network.counters.acks_lost
}

test "two faults that each lose half of the acknowledgments together lose three quarters" {
  faults = "lose-acks 50% for 20m\nlose-acks 50% for 20m"
  counters = played("run 20m\ninterval 1s\n{beside_gateway}{faults}", seed: each(1..=3)).counters
  expect 70 <= counters.acks_lost * 100 / counters.transfers_sent < 80
}

// Departures

test "a departing container hands off one reading a second, and takes the rest with it" {
  (notice, left) = each((0, 10), (4, 6), (30, 0))
  network = played("""
    run 20m
    reefers 0,0 A
    at 10m reefers 1,0 B
    at 10m depart A in {notice}s
    """)
  [departure] = network.nodes.departures else panic("one container left")
  expect (departure.at, departure.held_at_notice, departure.aboard.size) == (600 + notice, 10, left)
  expect network.nodes.queued().count(id => id.origin == 0) == 10 - left
}

test "a container that's empty when it gets notice takes on nothing either" {
  network = played("run 20m\nreefers 0,0 A\nat 10m reefers 1,0 B\nat 10m depart B in 30s")
  expect network.counters.transfers_sent == 0 and network.nodes.departures[0].aboard.is_empty()
}

test "a handoff goes on when a full neighbor has made room in the same second" {
  // B holds two, fills up with A's first, and passes one to C. So it has room for A's second.
  text = "run 3m\ncapacity 3\nreefers 0,0 A B\nat 2m reefers 0,0 C\nat 2m depart A in 5s"
  [departure] = played(text, seed: each(1..=8)).nodes.departures else panic("one container left")
  expect departure.held_at_notice == 2 and departure.aboard.is_empty()
}

test "after a short outage, as after a long one, a handoff goes to the gateway beside it" {
  // Of A's ten readings, G gets one in the second before A's outage, and one falls in the outage.
  off_for = each(41, 39)
  network = played("""
    run 20m
    {beside_gateway}
    outage G for {599 - off_for}s
    at {600 - off_for}s outage A for {off_for}s
    at 10m reefers 2,0 B
    at 10m depart A in 20s
    at 620s depart B in 0s
    """)
  expect network.nodes.departures[0].held_at_notice == 8
  expect network.arrivals("A", "G", 10, 11) == 8
}

// Restarts

// Returns the seconds in which B hears A, which has no news, over a link that loses nothing.
fn beacon_times(events: Str) -> List<Int> {
  var times = List<Int>()
  _ = run(parse("run 20s\ninterval 999h\nreefers 0,0 A B\n{events}"), 1, network => {
    second = network.now - 1
    if network.radio(1).neighbors.known.any(each => each.heard_at == second) { times.push(second) }
  })

  times
}

test beacon_times {
  ""                                       => [0, 10]
  "restart A"                              => [0, 10]
  "at 3s restart A"                        => [0, 3, 13]
  "at 3s restart B"                        => [0, 10]
  "at 2s outage A for 4s\nat 3s restart A" => [0, 6, 16]
  "at 3s restart A\nat 3s outage A for 2s" => [0, 5, 15]
  "at 3s restart A\nat 3s move A to 1,0"   => [0, 3, 13]
  "at 3s restart A\nat 3s depart A in 0s"  => [0]
}

test "a departing container that restarts still hands off its readings, and takes none back" {
  network = played("""
    run 11m
    reefers 0,0 A
    at 10m reefers 1,0 B
    at 10m depart A in 30s
    at 602s restart A
    """)
  [departure] = network.nodes.departures else panic("one container left")
  expect departure.held_at_notice == 10 and departure.aboard.is_empty()
  expect network.counters.transfers_sent == 10
}

test "restarts change no reading's time or temperature, and mark no link down" (seed: Int) {
  // With this penalty only A sends, and only to G, whose beacon it hears every second.
  yard = "run 2m\ninterval 7s\npenalty 99\n{beside_gateway}reefers 2,0 B\n"
  var rng = random.new(seed), text = "{yard}"
  for time in 0..120 {
    if rng.chance(0.2) { text += "at {time}s restart A\n" }
  }

  var quality = 70
  network = run(parse(text), seed, so_far => {
    estimate = so_far.radio(2).neighbors.known[0].quality
    expect estimate >= quality
    quality = estimate
  })

  expect network.nodes.ledger.deliveries == played(yard, seed).nodes.ledger.deliveries
}

// Blanks

fn Network.blanks(self) -> List<i128> {
  @nodes.devices.map(device => if device is :radio(radio) { i128(radio.blanks) } else { 0 })
}

test "with patience the slope along a row is of blanks, and the same readings are taken" {
  network = played("run 30m\npatience 2s\n{row}")
  expect network.nodes.ledger.deliveries.size == 90 and network.blanks() == [0, 0, 1, 2]
  expect network.nodes.stored == played("run 30m\n{row}").nodes.stored
}

test "blanks get readings over even the greatest penalty" {
  network = played("run 30m\npatience 2s\npenalty 4294967295\n{row}")
  expect network.nodes.ledger.deliveries.size == 90 and network.blanks()[3] > u32.max_value()
}

test "without patience, no blank is ever made or sent" (seed: Int) {
  network = played(random_scenario(seed, has_patience: false), seed)
  expect network.counters.blanks_made == 0 and network.counters.blanks_sent == 0
}

test "a blank is lost to noise, an outage or steel, but not with the acknowledgments" {
  (fault, arrived) =
    each(("lose-acks 100% for 1s", 1), ("noise 100% for 1s", 0), ("outage B for 1s", 0))
  var network = Network.new(parse("patience 1s\n{row}{fault}"), 1)
  network.apply_events()
  for to in [0, 2, 3] { network.carry_blank(Blank { from: 1, to }) }

  // G discards its blank, and C's would have to pass through B.
  expect network.blanks() == [0, 0, arrived, 0] and network.counters.blanks_sent == 3
}

test "a blank can land before or after a reading, which shows in the acknowledgment" {
  advertised = List.filled_by(20, seed => {
    var network =
      Network.new(parse("interval 999h\npenalty 0\npatience 9s\nreefers 0,0 A B C"), seed)
    network.apply_events()
    expect network.nodes.store(reading(0))
    network.nodes.deliver_blank(Blank { from: 1, to: 2 })

    network.play_second()  // A sends its reading to B, and C its blank.
    Int(network.radio(0).neighbors.known[0].advert.blanks)
  })

  expect Set.of(advertised).keys().sorted() == [0, 1]
}

test "radios that are cut off keep making blanks and passing readings to and fro" {
  yard = "interval 10m\npatience 5s\nreefers 0,0 A B"
  (earlier, later) = (played("run 20m\n{yard}"), played("run 21m\n{yard}"))
  expect later.counters.blanks_made > earlier.counters.blanks_made
    and later.counters.transfers_sent > earlier.counters.transfers_sent
  expect Set.of(later.nodes.queued()) == Set.of(later.nodes.stored)
}
