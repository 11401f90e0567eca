import ./samples { reading }

fn transfer(origin: NodeId, taken_at: Seconds) -> Transfer {
  Transfer { from: 3, to: 8, ticket: 5, reading: reading(taken_at, origin) }
}

test "a copy is acknowledged, but only the first arrival at any gateway is listed" {
  var ledger = Ledger.new()
  _ = Gateway.new(8).receive(transfer(1, 10), 14, edit ledger)
  ack = Gateway.new(9).receive(transfer(1, 10), 20, edit ledger)
  expect ack == Ack { advert: Advert { from: 9, role: :gateway, readings: 0 }, to: 3, ticket: 5 }
  expect ledger.deliveries.map(each => (each.gateway, each.delay())) == [(8, 4)]
  expect ledger.deliveries[0].reading == transfer(1, 10).reading
  expect ledger.copies_dropped == 1
}

test "readings that differ in their container or their time are all listed" {
  var ledger = Ledger.new()
  for (origin, taken_at) in [(1, 10), (2, 10), (1, 11)] {
    _ = Gateway.new(8).receive(transfer(origin, taken_at), 20, edit ledger)
  }

  expect ledger.deliveries.size == 3 and ledger.copies_dropped == 0
}

test "beacons are numbered in order" {
  var gateway = Gateway.new(8)
  expect List.filled_by(3, _ => gateway.beacon().number) == [0, 1, 2]
}
