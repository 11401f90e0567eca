// Works out how well each reefer was heard during a run.
import ./frames { NodeId, Seconds }
import ./ledger { Delivery }
import ./network { Network }

// `taken` and `delivered` count the container's own readings. `stalest` is in seconds.
pub data Coverage { container: NodeId, taken: Size, delivered: Size, stalest: Int }

data History {
  arrived_at: Seconds = 0,
  until: Seconds,  // its notice, or else the end of the run
  deliveries: List<Delivery> = [],
}

// Lists every reefer, in the scenario's order.
pub fn by_reefer(network: Network) -> List<Coverage> {
  var reefers = List<Coverage>()
  for id, history in histories(network) {
    if network.scenario.members[id].kind is not :reefer { continue }
    reefers.push(Coverage {
      container: id,
      taken: network.counters.taken[id],
      delivered: history.deliveries.size,
      stalest: stalest(history.deliveries, history.arrived_at, history.until),
    })
  }

  reefers
}

// A NodeId is a position in the result.
fn histories(network: Network) -> List<History> {
  var all = List.filled(network.scenario.members.size, History { until: network.now })
  for event in network.scenario.events {
    if event.action is :arrive(id, _) { all[id].arrived_at = event.at }
    if event.action is :give_notice(id) { all[id].until = event.at }
  }

  for delivery in network.nodes.ledger.deliveries {
    all[delivery.reading.id.origin].deliveries.push(delivery)
  }

  all
}

// Says that at this second, one container's news is at least `age` seconds old.
spec fn is_as_old(age: Int, second: Int, deliveries: [Delivery], arrived_at: Seconds) -> Bool {
  second - arrived_at >= age and every delivery in deliveries {
    if delivery.at < second { second - delivery.reading.id.taken_at >= age }
  }
}

// Returns the greatest age of one container's news, from its arrival up to and including `until`.
// News only gets fresher after a delivery, so it's oldest in the second of one, or at the end.
fn stalest(deliveries: [Delivery], arrived_at: Seconds, until: Seconds) -> Int {
  require arrived_at <= until and deliveries.map(delivery => delivery.at).is_sorted()
  require deliveries.all(delivery => delivery.at >= arrived_at)

  claim any second in arrived_at..=until { is_as_old(result, second, deliveries, arrived_at) }
  claim every second in arrived_at..=until {
    not is_as_old(result + 1, second, deliveries, arrived_at)
  }

  var dates_from = arrived_at, greatest = 0
  for done, delivery in deliveries {
    invariant dates_from == arrived_at
      or deliveries[..done].any(each => each.reading.id.taken_at == dates_from)
    invariant deliveries[..done].all(each => each.reading.id.taken_at <= dates_from)
    invariant any second in arrived_at..=until {
      is_as_old(greatest, second, deliveries, arrived_at)
    }

    invariant if done > 0 {
      every second in arrived_at..=deliveries[done - 1].at {
        not is_as_old(greatest + 1, second, deliveries, arrived_at)
      }
    }

    if delivery.at >= until { break }
    prove is_as_old(delivery.at - dates_from, delivery.at, deliveries, arrived_at)
    greatest = max(greatest, delivery.at - dates_from)
    dates_from = max(dates_from, delivery.reading.id.taken_at)
  }

  max(greatest, until - dates_from)
}
