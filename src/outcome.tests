import random
import ./frames { NodeId }
import ./random_yards { random_scenario }
import ./samples { beside_gateway }
import ./scenario { parse }

test percentile {
  [], 50           => none
  [7], 1           => 7
  [4, 1, 3, 2], 50 => 2
  [4, 1, 3, 2], 51 => 3
  [9, 1, 1], 100   => 9
}

test "the periods cover the run, even when it doesn't divide evenly" {
  outcome = play(parse("run 25s\ninterval 1s\n{beside_gateway}reefers 9,9 B"), 1)
  expect outcome.periods.map(period => period.start) == [0, 3, 6, 9, 12, 15, 18, 21, 24]
  expect outcome.periods.map(period => period.delays.size) == [3, 3, 3, 3, 3, 3, 3, 3, 1]
  expect outcome.periods.map(period => period.queued) == [3, 6, 9, 12, 15, 16, 16, 16, 16]
}

test "the timeline counts a copy, and the readings that are still queued don't" {
  text = "run 4s\ninterval 1s\nreefers 0,0 A\nlose-acks 100% for 4s\nat 3s reefers 1,0 B"
  outcome = play(parse(text), 1)
  expect outcome.periods[3].queued == 6 and outcome.still_queued.size == 5
}

test "a reading that leaves isn't lost if a gateway already has it" {
  outcome = play(parse("run 5m\n{beside_gateway}lose-acks 100% for 5m\nat 3m depart A in 9s"), 1)
  stored = outcome.network.nodes.stored
  expect outcome.network.nodes.departures[0].aboard == stored and stored.size == 3
  expect outcome.left_with == [stored[1..]] and outcome.still_queued.is_empty()
}

// B gets a copy of A's first reading, but A never learns of it.
const unacknowledged_handoff = """
  run 5m
  reefers 0,0 A
  lose-acks 100% for 5m
  at 3m reefers 1,0 B
  at 3m depart A in 9s
  """

test "a reading that leaves isn't lost while a copy is queued in the yard" {
  outcome = play(parse(unacknowledged_handoff), 1)
  from_a = outcome.network.nodes.stored.filter(id => id.origin == 0)
  expect outcome.still_queued.filter(id => id.origin == 0) == from_a[..1]
  expect outcome.left_with == [from_a[1..]]
}

test "a reading whose copies leave on two containers is put down to the later one" {
  outcome = play(parse("{unacknowledged_handoff}\nat 4m depart B in 0s"), 1)
  from_a = outcome.network.nodes.stored.filter(id => id.origin == 0)
  expect outcome.left_with.map(ids => ids.filter(id => id.origin == 0))
    == [from_a[1..], from_a[..1]]
}

test "in any yard, each reading ends up in exactly one place" (seed: Int, has_patience: Bool) {
  outcome = play(parse(random_scenario(seed, has_patience)), seed)
  delivered = outcome.network.nodes.ledger.deliveries.map(delivery => delivery.reading.id)
  accounted = delivered + outcome.still_queued + outcome.left_with.flat_map(ids => ids)
  expect accounted.size == outcome.network.nodes.stored.size
  expect Set.of(accounted) == Set.of(outcome.network.nodes.stored)
  expect Set.of(accounted).size == accounted.size
}

test "in any yard, the reefers that have left are those whose notice runs out by the run's end" (
  seed: Int,
  has_patience: Bool,
) {
  // The run ends at 180s, and the late reefers are due to leave within two seconds of that.
  var rng = random.new(seed), text = random_scenario(seed, has_patience)
  for at in 170..=178 {
    text += "at {at}s reefers {rng.between(1, 5)},{rng.below(3)} L{at}\n"
    text += "at {at}s depart L{at} in {rng.between(178, 182) - at}s\n"
  }

  outcome = play(parse(text), seed)
  nodes = outcome.network.nodes
  var due = List<(NodeId, Seconds)>()
  for event in outcome.network.scenario.events {
    :leave(id) = event.action else continue
    expect nodes.is_present(id) == (event.at > 180)
    if event.at <= 180 { due.push((id, event.at)) }
  }

  expect nodes.departures.map(each => (each.container, each.at)) == due
}
