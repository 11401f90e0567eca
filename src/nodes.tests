import ./samples { reading }

const first = reading(0)

// Returns two radios that will pass a reading to and fro. The first one holds it.
fn two_radios() -> Nodes {
  var nodes = Nodes.new(2)
  for id in 0..2 { nodes.add_radio(id, Tuning { capacity: 4, hop_penalty: 0 }) }
  expect nodes.store(first)
  nodes
}

fn Nodes.must_send(edit self, from: NodeId, to: NodeId) -> Transfer {
  @deliver_beacon(@beacon(to, 0) else panic("a beacon is due"), from, 0)
  :send_reading(transfer) = @take_turn(from, 0) else panic("a transfer is due")
  transfer
}

fn Nodes.complete(edit self, transfer: Transfer) {
  @deliver_ack(@deliver_transfer(transfer, 0) else panic("there's room"), 0)
}

test "a reading that has come back survives a repeat of the transfer that took it away" {
  var nodes = two_radios()
  outward = nodes.must_send(0, 1)
  nodes.complete(outward)
  nodes.complete(nodes.must_send(1, 0))
  nodes.complete(outward)
  expect nodes.devices.map(device => device.carried()) == [[first.id], []]
}

test "a reading survives when two radios that hold it pass it to each other at once" {
  var nodes = two_radios()
  outward = nodes.must_send(0, 1)
  outward_ack = nodes.deliver_transfer(outward, 0) else panic("there's room")

  // A second reading makes the way back downhill.
  second = reading(0, origin: 1)
  expect nodes.store(second)
  back_ack = nodes.deliver_transfer(nodes.must_send(1, 0), 0) else panic("there's room")

  nodes.deliver_ack(outward_ack, 0)
  nodes.deliver_ack(back_ack, 0)
  expect nodes.devices.map(device => device.carried()) == [[first.id], [second.id]]
}

test "a transfer to a container that has just left isn't acknowledged" {
  var nodes = two_radios()
  transfer = nodes.must_send(0, 1)
  nodes.give_notice(1)
  nodes.leave(1, 0)
  expect nodes.deliver_transfer(transfer, 0) is none
  expect nodes.queued() == [first.id]
}

test "a transfer from a container that has just left still arrives" {
  var nodes = two_radios()
  transfer = nodes.must_send(0, 1)
  nodes.give_notice(0)
  nodes.leave(0, 0)
  nodes.complete(transfer)
  expect nodes.departures[0].aboard == [first.id] and nodes.queued() == [first.id]
}
