// Runs a scenario to its end, and works out what became of every reading.
import ./frames { ReadingId, Seconds }
import ./network { Network }
import ./scenario { Scenario }

// The timeline has at most this many rows.
const period_count = 12

// `queued` counts what the radios held at the end of the period, with any copies.
pub data Period { start: Seconds, delays: List<Int>, queued: Size }

pub data Outcome {
  network: Network,
  periods: List<Period>,
  still_queued: List<ReadingId>,
  // For each of the network's departures, the undelivered readings whose last copy it took.
  left_with: List<List<ReadingId>>,
}

pub fn play(take scenario: Scenario, seed: Int) -> Outcome {
  length = Int(scenario.length)
  var network = Network.new(scenario, seed), periods = List<Period>()
  while network.now < length {
    start = network.now
    listed = network.nodes.ledger.deliveries.size
    network.run_until(min(start + length.ceil_div(period_count), length))
    delays = network.nodes.ledger.deliveries[listed..].map(delivery => delivery.delay())
    periods.push(Period { start, delays, queued: network.nodes.queued().size })
  }

  var outcome = Outcome { network, periods, still_queued: [], left_with: [] }
  outcome.trace_undelivered()
  outcome
}

// A reading that was aboard a departing container isn't lost if another copy stayed behind.
fn Outcome.trace_undelivered(edit self) {
  queued = Set.of(@network.nodes.queued())
  var last_departure = Map<ReadingId, Int>()
  for at, departure in @network.nodes.departures {
    for id in departure.aboard { last_departure[id] = at }
    @left_with.push([])
  }

  for id in @network.nodes.stored {
    if @network.nodes.ledger.has(id) { continue }
    if queued.has(id) {
      @still_queued.push(id)
    } else {
      at = last_departure.get(id) else panic("no reading vanishes")
      @left_with[at].push(id)
    }
  }
}

// Returns the smallest value that's at least as large as `percent` of them.
pub fn percentile(values: [Int], percent: Int) -> Int? {
  require 1 <= percent <= 100

  claim (result is none) == values.is_empty()
  claim if result is some(found) {
    values.count(value => value < found) * 100 < values.size * percent
      and values.count(value => value <= found) * 100 >= values.size * percent
  }

  if values.is_empty() { return none }
  values.sorted()[(values.size * percent).ceil_div(100) - 1]
}
