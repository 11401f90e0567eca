// A yard here that isn't random has only perfect links, so its figures can be worked out by hand.
import random
import ./frames { ReadingId }
import ./outcome { play }
import ./random_yards { random_scenario }
import ./samples { beside_gateway }
import ./scenario { parse }

// Returns a section's rows, without its title or the spaces that line up its columns.
fn rows_of(text: Str) -> List<Text> { text.lines()[1..].map(line => line.words().list().join(" ")) }

// The gateway is off in each odd second, so reading n arrives at 2n, and the delays are 0 to 99.
fn growing_delays() -> Outcome {
  var text = "run 200s\ncapacity 200\ninterval 1s\n{beside_gateway}"
  for time in 1..200 by 2 { text += "at {time}s outage G for 1s\n" }
  play(parse(text), 1)
}

test "only a listing with no rows says none" {
  expect figures("Title", [["one", "1"]]) == "Title\n  one  1\n"
  expect listing("Title", ["name"], [:left], [["A"]]) == "Title\n  name\n  A\n"
  expect listing("Title", ["name"], [:left], []) == "Title\n  none\n"
}

test "of a hundred delays, the report gives the 50th, the 95th and the last" {
  expect rows_of(delays(growing_delays()))
    == ["median 49s", "95th percentile 1m34s", "longest 1m39s", "oldest still queued 1m40s"]
}

test "a row of the timeline has the median of its own period" {
  expect rows_of(timeline(growing_delays()))[1..3] == ["0s 9 4s 8", "17s 8 12s 17"]
}

test "the five most congested radios are those full for longest, and then those with higher peaks" {
  // Nobody hears these radios, so each gains a reading in every second after its outage.
  var text = "run 10s\ninterval 1s\ncapacity 8\n"
  for id, off_for in [8, 5, 2, 4, 0, 7] {
    text += "reefers {id * 9},0 R{id}\noutage R{id} for {off_for}s\n"
  }

  expect rows_of(congestion(play(parse(text), 1)))[1..]
    == ["R4 8 3s 0 2", "R2 8 1s 0 0", "R3 6 0s 0 0", "R1 5 0s 0 0", "R5 3 0s 0 0"]
}

test "a reading that was delivered but is still aboard is neither handed off nor undelivered" {
  // A holds ten. Three are acknowledged, and the fourth arrives twice without A learning of it.
  events = "outage G for 10s\nat 10s depart A in 5s\nat 13s lose-acks 100% for 5s"
  outcome = play(parse("run 20s\ninterval 1s\n{beside_gateway}{events}"), 1)
  expect rows_of(departures(outcome))
    == ["container left at held handed off undelivered", "A 15s 10 3 6"]
  expect rows_of(traffic(outcome)) == [
    "transfers sent 5",
    "refused by full radios 0",
    "acknowledgments lost 2",
    "copies dropped at gateways 1",
  ]
}

test "a reading that was handed off is listed with the container that took it away" {
  events = "at 3s reefers 1,0 B\nat 3s depart A in 1s\nat 4s depart B in 0s"
  outcome = play(parse("run 5s\ninterval 1s\nreefers 0,0 A\noutage A for 1s\n{events}"), 1)
  expect rows_of(departures(outcome))[1..] == ["A 4s 2 1 1", "B 4s 2 0 2"]
  expect rows_of(left_undelivered(outcome))[1..] == ["A A 2s", "B A 1s", "B B 3s"]
  expect rows_of(fates(outcome))[3] == "left undelivered 3"
}

test "when two handoffs go for one free place, one is refused" {
  events = "reefers 1,0 B\noutage B for 1s\nat 1s depart A in 1s\nat 1s depart C in 1s"
  outcome =
    play(parse("run 2s\ninterval 1s\ncapacity 2\nreefers 0,0 A\nreefers 2,0 C\n{events}"), 1)
  expect rows_of(traffic(outcome))[..3]
    == ["transfers sent 2", "refused by full radios 1", "acknowledgments lost 0"]
  expect rows_of(congestion(outcome))[1] == "B 2 1s 1 0"
}

test "the CSV has each delivery's container, times, temperature and gateway" (seed: Int) {
  yard = "gateway H 9,0 tier 1\nreefers 8,0 B\nreefers 7,0 C"
  outcome = play(parse("run 20s\ninterval 1s\n{beside_gateway}{yard}"), seed)
  names = ["G", "A", "H", "B", "C"]
  expected = outcome.network.nodes.ledger.deliveries.map(each => {
    (id, below_zero) = (each.reading.id, -each.reading.tenths_celsius)
    celsius = "-{below_zero / 10}.{below_zero % 10}"
    gateway = if names[id.origin] == "A" { "G" } else { "H" }
    "{names[id.origin]},{id.taken_at},{celsius},{gateway},{each.at}"
  })

  expect rows_of(readings(outcome)) == expected
  expect ["A,", "B,", "C,"].all(start => expected.any(row => row.starts_with(start)))
}

// Returns the readings that come due, which are all queued if no radio is ever off or full.
fn due_readings(yard: Str, seed: Int) -> List<ReadingId> {
  lines = yard.lines().filter(line => not line.contains("outage") and not line.contains("capacity"))
  play(parse("capacity 9999\n{lines.join("\n")}"), seed).network.nodes.stored
}

test "in any yard, each reading that comes due is counted once, as taken or as missed" (
  seed: Int,
  has_patience: Bool,
) {
  // A late reefer's outages may overlap each other, its notice and the run's end.
  var rng = random.new(seed), yard = random_scenario(seed, has_patience)
  yard += "at 165s reefers 1,0 Late\n"
  for at in 165..180 {
    if rng.chance(0.2) { yard += "at {at}s outage Late for {rng.below(9)}s\n" }
    if at == 172 and rng.chance(0.5) { yard += "at {at}s depart Late in 9s\n" }
  }

  outcome = play(parse(yard), seed)
  due = due_readings(yard, seed)
  missed = due.count(
    id => outcome.network.scenario.events.any(
      event => event.action is :outage(off, until)
        and off == id.origin
        and event.at <= id.taken_at < until
    )
  )

  rows = rows_of(fates(outcome))
  expect rows[0] == "taken {due.size - missed}"
  expect rows[5..].join("\n") == if missed > 0 { "missed in outages {missed}" } else { "" }
}
