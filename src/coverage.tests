import ./outcome { play }
import ./random_yards { random_scenario }
import ./samples { reading }
import ./scenario { parse }

// The container is watched from 10s to 30s. Each pair is when a reading was taken and delivered.
fn stalest_of(times: [(Seconds, Seconds)]) -> Int {
  deliveries = times.map(((taken_at, at)) => Delivery {
    reading: reading(taken_at, origin: 1),
    gateway: 0,
    at,
  })

  stalest(deliveries, arrived_at: 10, until: 30)
}

test stalest_of {
  []                   => 20
  [(22, 22)]           => 12  // A delivery counts only from the next second.
  [(12, 14)]           => 18  // News dates from the taking, not the delivery.
  [(18, 19), (11, 20)] => 12  // An older reading that comes later isn't news.
  [(11, 21), (20, 21)] => 11
  [(29, 29)]           => 19
  [(29, 30)]           => 20
  [(15, 15), (29, 50)] => 15
}

test "in any yard, each reefer's figures match a count made second by second" (
  seed: Int,
  has_patience: Bool,
) {
  network =
    play(parse(random_scenario(seed, has_patience) + "at 170s reefers 1,0 Late"), seed).network
  var expected = List<Coverage>()
  for arrival in network.scenario.events {
    :arrive(id, _) = arrival.action else continue
    if network.scenario.members[id].kind is :box { continue }
    own = network.nodes.ledger.deliveries.filter(each => each.reading.id.origin == id)
    var ages = List<Int>()
    for second in arrival.at..=180 {
      newest = own.filter(each => each.at < second).map(each => each.reading.id.taken_at).max()
      ages.push(second - (newest else arrival.at))
      if network.scenario.events.any(
        each => each.at == second and each.action == :give_notice(id)
      ) {
        break
      }
    }

    expected.push(Coverage {
      container: id,
      taken: network.nodes.stored.count(each => each.origin == id)
        + network.counters.congestion[id].no_room,
      delivered: own.size,
      stalest: ages.max() else panic("the second of arrival counts"),
    })
  }

  expect by_reefer(network) == expected
}
