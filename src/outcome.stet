// Runs a scenario to its end, and works out what became of every reading.
import ./frames { ReadingId, Seconds }
import ./network { Network, run }
import ./nodes { Departure, Nodes, has_left }
import ./scenario { Scenario }

// The timeline has at most this many rows.
const period_count = 12

// `queued` counts what the radios held at the end of the period, with any copies. That includes a
// container that leaves just then.
pub data Period { start: Seconds, delays: List<Int>, queued: Size }

pub data Outcome {
  network: Network,
  periods: List<Period>,
  still_queued: List<ReadingId>,
  // For each of the network's departures, the undelivered readings whose last copy it took.
  left_with: List<List<ReadingId>>,
}

spec fn is_waiting(id: ReadingId, nodes: Nodes) -> Bool {
  nodes.stored.has(id) and not nodes.ledger.has(id) and nodes.is_queued(id)
}

// Says that departure number `at` took the last copy of a reading that no gateway got.
spec fn is_lost_with(id: ReadingId, at: Int, nodes: Nodes) -> Bool {
  nodes.stored.has(id)
    and not nodes.ledger.has(id)
    and not nodes.is_queued(id)
    and is_last_to_carry(id, at, nodes.departures)
}

spec fn is_last_to_carry(id: ReadingId, at: Int, departures: [Departure]) -> Bool {
  0 <= at < departures.size
    and departures[at].aboard.has(id)
    and every later in at + 1..departures.size { not departures[later].aboard.has(id) }
}

spec fn Outcome.accounts_for(self, id: ReadingId) -> Bool {
  @network.nodes.ledger.has(id) or @still_queued.has(id) or any ids in @left_with { ids.has(id) }
}

spec fn Outcome.has_true_fates(self) -> Bool {
  @still_queued.all(id => is_waiting(id, @network.nodes))
    and every at, ids in @left_with { ids.all(id => is_lost_with(id, at, @network.nodes)) }
}

// With no clock or outside randomness, a scenario and a seed always give the same outcome.
pub fn play(take scenario: Scenario, seed: Int) -> Outcome uses nothing {
  claim every id in result.network.nodes.stored { result.accounts_for(id) }
  claim result.has_true_fates()

  length = Int(scenario.length)
  period_length = length.ceil_div(period_count)
  var periods = List<Period>(), start: Seconds = 0, listed = 0
  network = run(scenario, seed, so_far => {
    if so_far.now < min(start + period_length, length) { return }
    deliveries = so_far.nodes.ledger.deliveries
    delays = deliveries[listed..].map(delivery => delivery.delay())
    periods.push(Period { start, delays, queued: so_far.nodes.queued().size })
    start = so_far.now
    listed = deliveries.size
  })

  var outcome = Outcome { network, periods, still_queued: [], left_with: [] }
  outcome.trace_undelivered()
  outcome
}

// Returns the position of the last departure that each reading was aboard.
fn last_departures(departures: [Departure]) -> Map<ReadingId, Int> {
  claim every id: ReadingId { result.has(id) == has_left(id, departures) }
  claim every id, at in result { is_last_to_carry(id, at, departures) }

  var last = Map<ReadingId, Int>()
  for at, departure in departures {
    invariant every id, found in last { is_last_to_carry(id, found, departures[..at]) }

    spec before = last
    for done, id in departure.aboard {
      invariant every other: ReadingId {
        last.get(other) == if departure.aboard[..done].has(other) { at } else { before.get(other) }
      }

      last[id] = at
    }
  }

  last
}

// A reading that was aboard a departing container isn't lost if another copy stayed behind.
fn Outcome.trace_undelivered(edit self) {
  proved require @still_queued.is_empty()

  claim every id in @network.nodes.stored { @accounts_for(id) }
  claim @has_true_fates()

  queued = Set.of(@network.nodes.queued())
  last_departure = last_departures(@network.nodes.departures)
  @left_with = List.filled(@network.nodes.departures.size, List<ReadingId>())
  for done, id in @network.nodes.stored {
    invariant every earlier in @network.nodes.stored[..done] { @accounts_for(earlier) }
    invariant @has_true_fates()

    if @network.nodes.ledger.has(id) { continue }
    if queued.has(id) {
      @still_queued.push(id)
    } else {
      prove last_departure.has(id)  // So the next line can't panic.
      at = last_departure.get(id) else panic("no reading vanishes")
      @left_with[at].push(id)
    }
  }
}

// Returns the smallest value that's at least as large as `percent` of them.
pub fn percentile(values: [Int], percent: Int) -> Int? {
  require 1 <= percent <= 100

  claim (result is none) == values.is_empty()
  claim if result is some(found) {
    values.count(value => value < found) * 100 < values.size * percent
      and values.count(value => value <= found) * 100 >= values.size * percent
  }

  if values.is_empty() { return none }
  values.sorted()[(values.size * percent).ceil_div(100) - 1]
}
