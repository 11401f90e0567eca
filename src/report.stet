// Puts an outcome into words.
import unicode { Align, format_table }
import ./counters { Congestion }
import ./coverage
import ./frames { NodeId }
import ./outcome { Outcome, percentile }

const congested_rows = 5

pub fn summary(outcome: Outcome) -> Text uses nothing {
  sections = [
    fates(outcome),
    delays(outcome),
    traffic(outcome),
    timeline(outcome),
    congestion(outcome),
    departures(outcome),
    left_undelivered(outcome),
  ]
  sections.join("\n")
}

// The gateways' combined output, as CSV. A name can't hold anything that would need quotes.
pub fn readings(outcome: Outcome) -> Text uses nothing {
  var csv = "container,taken_s,celsius,gateway,delivered_s\n"
  for delivery in outcome.network.nodes.ledger.deliveries {
    id = delivery.reading.id
    celsius = (F64(delivery.reading.tenths_celsius) / 10.0).to_fixed(1)
    gateway = name(outcome, delivery.gateway)
    csv.add("{name(outcome, id.origin)},{id.taken_at},{celsius},{gateway},{delivery.at}\n")
  }

  csv
}

// How well each reefer was heard, as CSV.
pub fn containers(outcome: Outcome) -> Text uses nothing {
  var csv = "container,taken,delivered,stalest_s\n"
  for row in coverage.by_reefer(outcome.network) {
    csv.add("{name(outcome, row.container)},{row.taken},{row.delivered},{row.stalest}\n")
  }

  csv
}

fn fates(outcome: Outcome) -> Text {
  counters = outcome.network.counters
  missed = counters.missed_in_outages
  var rows: List<List<Text>> = [
    ["taken", "{counters.taken.sum()}"],
    ["delivered", "{outcome.network.nodes.ledger.deliveries.size}"],
    ["still queued", "{outcome.still_queued.size}"],
    ["left undelivered", "{outcome.left_with.sum(ids => ids.size)}"],
    ["no room in own radio", "{counters.congestion.sum(radio => radio.no_room)}"],
  ]
  if missed > 0 { rows.push(["missed in outages", "{missed}"]) }

  figures("Readings", rows)
}

fn delays(outcome: Outcome) -> Text {
  all = outcome.network.nodes.ledger.deliveries.map(delivery => delivery.delay())
  waits = outcome.still_queued.map(id => outcome.network.now - id.taken_at)
  figures("Delays", [
    ["median", time_or_dash(percentile(all, 50))],
    ["95th percentile", time_or_dash(percentile(all, 95))],
    ["longest", time_or_dash(all.max())],
    ["oldest still queued", time_or_dash(waits.max())],
  ])
}

fn traffic(outcome: Outcome) -> Text {
  network = outcome.network
  counters = network.counters
  var rows: List<List<Text>> = [
    ["transfers sent", "{counters.transfers_sent}"],
    ["refused by full radios", "{counters.congestion.sum(radio => radio.refusals)}"],
    ["acknowledgments lost", "{counters.acks_lost}"],
    ["copies dropped at gateways", "{network.nodes.ledger.copies_dropped}"],
  ]
  if network.scenario.tuning.patience is not none {
    rows.push(["blanks made", "{counters.blanks_made}"])
    rows.push(["blanks sent", "{counters.blanks_sent}"])
  }

  figures("Traffic", rows)
}

fn timeline(outcome: Outcome) -> Text {
  headings: List<Text> = ["from", "delivered", "median delay", "queued at end"]
  var rows = List<List<Text>>()
  for period in outcome.periods {
    median = time_or_dash(percentile(period.delays, 50))
    rows.push([time(period.start), "{period.delays.size}", median, "{period.queued}"])
  }

  listing("Timeline", headings, [:right, :right, :right, :right], rows)
}

spec fn is_more_congested(a: Congestion, b: Congestion) -> Bool {
  a.seconds_full > b.seconds_full or (a.seconds_full == b.seconds_full and a.peak > b.peak)
}

// Lists the radios that ever held a reading, with the most congested first.
fn rank_by_congestion(radios: [Congestion]) -> List<NodeId> {
  claim every id in result { id < radios.size and radios[id].peak > 0 }
  claim every id in 0..radios.size {
    if radios[id].peak > 0 { result.has(id) }
  }

  claim every later in 0..result.size {
    every earlier in 0..later {
      not is_more_congested(radios[result[later]], radios[result[earlier]])
    }
  }

  List
    .filled_by(radios.size, id => NodeId(id))
    .filter(id => radios[id].peak > 0)
    .sorted_by(id => (-radios[id].seconds_full, -Int(radios[id].peak)))
}

fn congestion(outcome: Outcome) -> Text {
  radios = outcome.network.counters.congestion
  worst = rank_by_congestion(radios)
  headings: List<Text> = ["radio", "peak queue", "full for", "refused", "no room for own"]
  var rows = List<List<Text>>()
  for id in worst.first_items(congested_rows) {
    radio = radios[id]
    full_for = time(radio.seconds_full)
    rows.push([name(outcome, id), "{radio.peak}", full_for, "{radio.refusals}", "{radio.no_room}"])
  }

  listing("Most congested radios", headings, [:left, :right, :right, :right, :right], rows)
}

fn departures(outcome: Outcome) -> Text {
  headings: List<Text> = ["container", "left at", "held", "handed off", "undelivered"]
  var rows = List<List<Text>>()
  for at, departure in outcome.network.nodes.departures {
    rows.push([
      name(outcome, departure.container),
      time(departure.at),
      "{departure.held_at_notice}",
      "{departure.held_at_notice - departure.aboard.size}",
      "{outcome.left_with[at].size}",
    ])
  }

  listing("Departures", headings, [:left, :right, :right, :right, :right], rows)
}

fn left_undelivered(outcome: Outcome) -> Text {
  headings: List<Text> = ["aboard", "reading of", "taken at"]
  var rows = List<List<Text>>()
  for at, departure in outcome.network.nodes.departures {
    for id in outcome.left_with[at] {
      rows.push([name(outcome, departure.container), name(outcome, id.origin), time(id.taken_at)])
    }
  }

  listing("Readings that left undelivered", headings, [:left, :left, :right], rows)
}

// Writes a section in which each row is a label and its figure.
fn figures(title: Str, rows: [List<Text>]) -> Text { section(title, [:left, :right], rows) }

// Writes a section that has rows under headings, or "none" if there are no rows.
fn listing(
  title: Str,
  take headings: List<Text>,
  alignments: [Align],
  take rows: List<List<Text>>,
) -> Text {
  if rows.is_empty() { return "{title}\n  none\n" }
  rows.insert(0, headings)
  section(title, alignments, rows)
}

fn section(title: Str, alignments: [Align], rows: [List<Text>]) -> Text {
  "{title}\n" + format_table(rows, alignments).lines().map(line => "  {line}\n").join("")
}

fn name(outcome: Outcome, id: NodeId) -> Text { outcome.network.scenario.members[id].name }

fn time_or_dash(seconds: Int?) -> Text { time(seconds else return "-") }

fn time(seconds: Int) -> Text {
  parts = [(seconds / 3600, "h"), (seconds / 60 % 60, "m"), (seconds % 60, "s")]
  text = parts.filter(part => part.0 > 0).map(part => "{part.0}{part.1}").join("")
  if text.is_empty() { "0s" } else { text }
}

test time {
  0      => "0s"
  59     => "59s"
  60     => "1m"
  3601   => "1h1s"
  90_061 => "25h1m1s"
}
