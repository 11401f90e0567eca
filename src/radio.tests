import ./frames { Role }
import ./samples { reading }
import ./tuning { Positive }

// Returns a radio with room for four readings, which holds those taken at these times.
fn radio_with(
  id: NodeId,
  times: [Seconds],
  patience: Positive? = none,
  hop_penalty: u32 = 1,
) -> Radio {
  var radio = Radio.new(id, Tuning { capacity: 4, hop_penalty, patience })
  for time in times { expect radio.store(reading(time)) }
  radio
}

fn Radio.times(self) -> List<Seconds> { @queue.map(queued => queued.reading.id.taken_at) }

fn Radio.listen_to(edit self, edit other: Radio, now: Seconds = 0) {
  @hear(other.beacon(now) else panic("a beacon is due"), now)
}

fn Radio.must_send(edit self) -> Transfer {
  :send_reading(transfer) = @take_turn(0) else panic("a transfer is due")
  transfer
}

fn Radio.must_accept(edit self, transfer: Transfer) -> Ack {
  @receive(transfer) else panic("there's room")
}

// Hears the next beacon of node 1, which is the radio's only neighbor.
fn Radio.hear_of(edit self, readings: u32, blanks: BlankCount = 0, role: Role = :staying) {
  number = @neighbors.known.first().map(known => known.last_beacon_number + 1) else 0
  @hear(Beacon { advert: Advert { from: 1, role, readings, blanks }, number }, 0)
}

fn Radio.turns(edit self, count: Size) -> List<Turn> { List.filled_by(count, _ => @take_turn(0)) }

// Returns a radio with one reading and nine blanks.
fn radio_with_blanks() -> Radio {
  var radio = radio_with(0, [1], patience: 3)
  radio.hear_of(readings: 0, blanks: 8)
  expect radio.turns(3)[2] == :make_blanks(9)
  radio
}

// Sending and receiving

test "readings move, oldest first, until the queues are level" {
  var sender = radio_with(0, [1, 2, 3, 4]), receiver = radio_with(1, [])
  sender.listen_to(edit receiver)
  for _ in 0..2 { sender.hear_ack(receiver.must_accept(sender.must_send()), 0) }

  expect sender.take_turn(0) is :wait
  expect sender.times() == [3, 4] and receiver.times() == [1, 2]
}

test "a radio that has filled up since its beacon refuses in silence, and accepts later" {
  var sender = radio_with(0, [1, 2, 3, 4]), receiver = radio_with(1, [])
  sender.listen_to(edit receiver)
  for time in 5..9 { expect receiver.store(reading(time)) }
  expect not receiver.store(reading(9))
  expect receiver.receive(sender.must_send()) is none
  expect sender.times() == [1, 2, 3, 4] and receiver.times() == [5, 6, 7, 8]

  receiver.hear_ack(Ack { advert: sender.advert(), to: 1, ticket: 0 }, 0)
  _ = receiver.must_accept(sender.must_send())
  expect receiver.times() == [6, 7, 8, 1]
}

test "a full or departing radio refuses even a reading that it holds" {
  var full = radio_with(1, [1, 2, 3, 4]), departing = radio_with(1, [1, 2])
  departing.give_notice()
  transfer = Transfer { from: 0, to: 1, ticket: 7, reading: reading(each(1, 2)) }
  expect full.receive(transfer) is none and departing.receive(transfer) is none
}

// Retries and copies

test "a retry after a lost acknowledgment makes no second copy in that neighbor" {
  var sender = radio_with(0, [1, 2, 3]), receiver = radio_with(1, [])
  sender.listen_to(edit receiver)
  late_ack = receiver.must_accept(sender.must_send())
  sender.hear_ack(receiver.must_accept(sender.must_send()), 0)
  sender.hear_ack(late_ack, 0)
  expect sender.times() == [2, 3] and receiver.times() == [1]
}

test "two senders' tickets aren't confused, though they have the same number" {
  var receiver = radio_with(0, [])
  for from in [1, 2, 1, 2] {
    _ = receiver.must_accept(Transfer { from, to: 0, ticket: 7, reading: reading(from) })
  }

  expect receiver.times() == [1, 2]
}

test "a reading that comes by a second time is stored again" {
  var receiver = radio_with(1, [])
  ack = receiver.must_accept(Transfer { from: 0, to: 1, ticket: 7, reading: reading(1) })
  receiver.hear_ack(Ack { ..ack, to: 1, ticket: 0 }, 0)
  expect receiver.times().is_empty()
  _ = receiver.must_accept(Transfer { from: 0, to: 1, ticket: 8, reading: reading(1) })
  expect receiver.times() == [1]
}

test "a reading that's already queued is acknowledged, and keeps its place" {
  var receiver = radio_with(1, [1, 2, 3])
  transfer = Transfer { from: 0, to: 1, ticket: 7, reading: reading(each(1, 2, 3)) }
  expect receiver.must_accept(transfer).advert.readings == 3
  expect receiver.times() == [1, 2, 3] and receiver.is_retry(transfer)
}

test "a reading that's accepted again on its way out stays, and the link isn't blamed" {
  var sender = radio_with(0, [1, 2, 3]), receiver = radio_with(1, [])
  sender.listen_to(edit receiver)
  outward = sender.must_send()
  _ = sender.must_accept(Transfer { from: 2, to: 0, ticket: 7, reading: reading(1) })
  sender.hear_ack(receiver.must_accept(outward), 0)
  expect sender.times() == [1, 2, 3]

  sender.hear_ack(receiver.must_accept(sender.must_send()), 0)
  expect sender.times() == [2, 3] and receiver.times() == [1]
  expect sender.neighbors.known.map(each => each.quality) == [78]
}

// Records of neighbors

test "a radio turns to another neighbor when one stops answering" {
  var sender = radio_with(0, [1, 2, 3, 4]), silent = radio_with(1, []), other = radio_with(2, [5])
  sender.listen_to(edit silent)
  sender.listen_to(edit other)
  expect List.filled_by(4, _ => sender.must_send().to) == [1, 1, 1, 2]
}

test "an acknowledgment raises the link's quality" {
  var sender = radio_with(0, [1, 2]), receiver = radio_with(1, [])
  sender.listen_to(edit receiver)
  sender.hear_ack(receiver.must_accept(sender.must_send()), 0)
  expect sender.take_turn(1) is :wait
  expect sender.neighbors.known.map(each => each.quality) == [74]
}

test "a radio stops sending to a neighbor that has gone silent, unless it has acknowledged since" {
  var sender = radio_with(0, [1, 2, 3, 4]), receiver = radio_with(1, [])
  sender.listen_to(edit receiver)
  sender.hear_ack(receiver.must_accept(sender.must_send()), 30)
  expect sender.take_turn(70) is :send_reading(_)
  expect sender.take_turn(71) is :wait and sender.neighbors.known.is_empty()
}

// Beacons

test "a beacon goes out when the backlog changes, and otherwise every ten seconds" {
  var radio = radio_with(0, []), sent = List<(Int, Int)>()
  for now in 0..25 {
    if now == 13 { expect radio.store(reading(now)) }
    if radio.beacon(now) is some(beacon) { sent.push((now, beacon.number)) }
  }

  expect sent == [(0, 0), (10, 1), (13, 2), (23, 3)]
}

test "a full radio takes a blank, which calls for a beacon, and a departing radio discards one" {
  var radio = radio_with(0, [1, 2, 3, 4], patience: 3)
  expect radio.beacon(0) is not none
  radio.receive_blank()
  expect radio.beacon(1)?.advert == Advert { from: 0, role: :staying, readings: 4, blanks: 1 }
  radio.give_notice()
  radio.receive_blank()
  expect radio.blanks == 0
}

test "a reading in place of a blank calls for a beacon, though the backlog is the same" {
  var radio = radio_with(0, [], patience: 3)
  radio.hear_of(readings: 0, role: :gateway)
  radio.receive_blank()
  expect radio.beacon(0) is not none
  expect radio.take_turn(0) is :send_blank(_) and radio.store(reading(1))
  expect radio.beacon(1) is not none
}

// Notice

test "a departing radio hands everything to a neighbor with a longer queue" {
  var departing = radio_with(0, [1]), staying = radio_with(1, [2, 3, 4])
  departing.listen_to(edit staying)
  expect departing.take_turn(0) is :wait
  departing.give_notice()
  departing.hear_ack(staying.must_accept(departing.must_send()), 0)
  expect departing.times().is_empty() and staying.times() == [2, 3, 4, 1]
}

test "a departing radio offers nothing to a full neighbor, or to one that's departing too" {
  var departing = radio_with(0, [1]), full = radio_with(1, [2, 3, 4, 5]), other = radio_with(2, [])
  departing.give_notice()
  other.give_notice()
  departing.listen_to(edit full)
  departing.listen_to(edit other)
  expect departing.take_turn(0) is :wait
}

test "a departing radio refuses readings, and its next beacon stops them coming" {
  var sender = radio_with(0, [1, 2, 3, 4]), departing = radio_with(1, [])
  sender.listen_to(edit departing)
  departing.give_notice()
  expect departing.receive(sender.must_send()) is none
  sender.listen_to(edit departing, now: 1)
  expect sender.take_turn(1) is :wait
}

test "a departing radio refuses even its own sensor's reading" {
  var departing = radio_with(0, [1])
  departing.give_notice()
  expect not departing.store(reading(2)) and departing.times() == [1]
}

// Moves and restarts

test "a moved radio sends nothing until it hears a beacon, and then trusts the link as a new one" {
  var sender = radio_with(0, [1, 2, 3, 4]), receiver = radio_with(1, [])
  sender.listen_to(edit receiver)
  late_ack = receiver.must_accept(sender.must_send())
  sender.note_moved()
  sender.hear_ack(late_ack, 0)
  expect sender.take_turn(0) is :wait and sender.times() == [2, 3, 4]

  sender.listen_to(edit receiver, now: 1)
  expect sender.take_turn(1) is :send_reading(_)  // This one is never answered.
  sender.note_moved()
  sender.listen_to(edit receiver, now: 11)
  expect sender.take_turn(11) is :send_reading(_)
  expect sender.neighbors.known.map(each => each.quality) == [70]
}

test "a moved radio still knows a retry, and its neighbors still take its beacons as new" {
  var sender = radio_with(0, [1, 2, 3, 4]), receiver = radio_with(1, [])
  sender.listen_to(edit receiver)
  transfer = sender.must_send()
  ack = receiver.must_accept(transfer)
  receiver.hear_ack(Ack { ..ack, to: 1, ticket: 0 }, 0)
  receiver.note_moved()
  _ = receiver.must_accept(transfer)
  expect receiver.times().is_empty()

  sender.listen_to(edit receiver, now: 1)
  expect sender.neighbors.known.map(each => each.heard_at) == [1]
}

test "a restarted radio sends nothing until it hears a beacon, and awaits no acknowledgment" {
  var sender = radio_with(0, [1, 2, 3, 4]), receiver = radio_with(1, [])
  sender.listen_to(edit receiver)
  expect sender.take_turn(0) is :send_reading(_)  // This one is never answered.
  sender.restart()
  if each(true, false) { expect sender.take_turn(1) is :wait }

  sender.listen_to(edit receiver, now: 10)
  expect sender.take_turn(10) is :send_reading(_) and sender.times() == [1, 2, 3, 4]
  expect sender.neighbors.known.map(each => each.quality) == [70]
}

test "a restarted radio takes a retry as new, but doesn't hold its reading twice" {
  var receiver = radio_with(1, [])
  transfer = Transfer { from: 0, to: 1, ticket: 7, reading: reading(1) }
  ack = receiver.must_accept(transfer)
  has_passed_it_on = each(true, false)
  if has_passed_it_on { receiver.hear_ack(Ack { ..ack, to: 1, ticket: 0 }, 0) }
  receiver.restart()
  _ = receiver.must_accept(transfer)
  expect receiver.times() == [1]
}

test "a neighbor doesn't take a restarted radio's next reading for a retry" {
  var sender = radio_with(0, [1, 2, 3, 4]), receiver = radio_with(1, [])
  sender.listen_to(edit receiver)
  sender.hear_ack(receiver.must_accept(sender.must_send()), 0)
  sender.restart()
  sender.listen_to(edit receiver)
  sender.hear_ack(receiver.must_accept(sender.must_send()), 0)
  expect sender.times() == [3, 4] and receiver.times() == [1, 2]
}

test "a neighbor still knows a retry from a radio that has restarted" {
  var sender = radio_with(0, [1, 2, 3, 4]), receiver = radio_with(1, [])
  sender.listen_to(edit receiver)
  _ = receiver.must_accept(sender.must_send())
  sender.restart()
  sender.listen_to(edit receiver)
  expect receiver.is_retry(sender.must_send())
}

test "restarts call for one beacon, which a neighbor takes as the next, with none missed" {
  var listener = radio_with(0, []), restarted = radio_with(1, [])
  for now in [0, 10] { listener.listen_to(edit restarted, now) }
  for _ in 0..each(1, 3) { restarted.restart() }
  listener.listen_to(edit restarted, now: 11)
  expect listener.neighbors.known.map(each => (each.heard_at, each.quality)) == [(11, 78)]
  expect restarted.beacon(12) is none
}

// Making blanks

test "a radio that runs out of patience makes just enough blanks, and sends on its next turn" {
  var radio = radio_with(0, [1], patience: 3)
  radio.hear_of(readings: 2, blanks: 5)
  expect radio.turns(3) == [:wait, :wait, :make_blanks(8)]
  expect radio.take_turn(0) is :send_reading(_) and radio.blanks == 8
}

test "blanks are made for the neighbor with room that needs fewest, counting its penalty" {
  var radio = radio_with(0, [1], patience: 3)
  for (from, role, readings, blanks) in [
    (1, Role.staying, 4, 0),
    (2, :departing, 0, 0),
    (3, :staying, 0, 6),
    (4, :staying, 0, 7),
  ] {
    advert = Advert { from, role, readings: u32(readings), blanks }
    radio.hear(Beacon { advert, number: 0 }, 0)
    if from == 3 { radio.hear(Beacon { advert, number: 30 }, 0) }  // This link loses a lot.
  }

  expect radio.turns(3)[2] == :make_blanks(8) and radio.must_send().to == 4
}

test "a radio makes blanks to get over a weak link to a gateway" {
  var radio = radio_with(0, [1], patience: 3)
  radio.hear_of(readings: 0, role: :gateway)
  expect radio.turns(3).all(turn => turn is :send_reading(_))  // None of these is answered.
  expect radio.turns(3) == [:wait, :wait, :make_blanks(1)]
}

test "a turn with no room in sight isn't stuck, and neither it nor an outage restarts the count" {
  (readings, role) = each((u32(4), Role.staying), (u32(0), Role.departing))
  var radio = radio_with(0, [1], patience: 3)
  expect radio.turns(5).all(turn => turn is :wait)
  radio.hear_of(readings: 0)
  expect radio.take_turn(0) is :wait
  radio.hear_of(readings, role: role)
  expect radio.turns(5).all(turn => turn is :wait)
  radio.note_switched_off()
  radio.hear_of(readings: 0)
  expect radio.turns(2) == [:wait, :make_blanks(1)]
}

type CountReset = sending | making | moving | restarting

test "the count of stuck turns starts again on sending a reading, making blanks, a move or a restart" {
  var radio = radio_with(0, [1, 2], patience: 3)
  radio.hear_of(readings: 3)
  expect radio.turns(2) == [:wait, :wait]
  match each(CountReset.all) {
    :sending => {
      radio.hear_of(readings: 0)
      expect radio.take_turn(0) is :send_reading(_)
    }
    :making => expect radio.take_turn(0) is :make_blanks(_)
    :moving => radio.note_moved()
    :restarting => radio.restart()
  }

  radio.hear_of(readings: 0, blanks: 50)
  expect radio.turns(3) is [:wait, :wait, :make_blanks(_)]
}

test "blanks can outnumber an Int" {
  var radio = radio_with(0, [1], patience: 3, hop_penalty: u32.max_value())
  radio.hear_of(readings: 0, blanks: Int.max_value())
  expect radio.turns(4)[3] is :send_reading(_)
  expect radio.blanks == i128(Int.max_value()) + u32.max_value()
}

// Holding and passing blanks

test "blanks take no room, and are advertised beside the readings" {
  var radio = radio_with_blanks()
  expect radio.beacon(0)?.advert == Advert { from: 0, role: :staying, readings: 1, blanks: 9 }
  expect radio.store(reading(2)) and radio.store(reading(3))
  ack = radio.must_accept(Transfer { from: 1, to: 0, ticket: 0, reading: reading(4) })
  expect ack.advert == Advert { from: 0, role: :staying, readings: 4, blanks: 9 }
}

test "a radio keeps its blanks while it's off, and drops them when it's moved or gets notice" {
  var radio = radio_with_blanks()
  radio.note_switched_off()
  expect radio.blanks == 9
  if each(true, false) { radio.note_moved() } else { radio.give_notice() }
  expect radio.blanks == 0 and radio.times() == [1]
}

test "a restarted radio advertises its readings and no blanks" {
  var radio = radio_with_blanks()
  radio.restart()
  expect radio.beacon(0)?.advert == Advert { from: 0, role: :staying, readings: 1, blanks: 0 }
}

test "a radio with no reading gives up a blank each turn, and its records stay as they were" {
  var radio = radio_with(0, [], patience: 3)
  radio.hear_of(readings: 4)
  records = radio.neighbors.known
  for _ in 0..7 { radio.receive_blank() }
  sent = Turn.send_blank(Blank { from: 0, to: 1 })
  expect radio.turns(6) == [sent, sent, :wait, :wait, :wait, :wait]
  expect radio.blanks == 5 and radio.neighbors.known == records
}

test "a radio that holds a reading passes on no blank, even if the reading can't go" {
  var radio = radio_with_blanks()
  radio.hear_of(readings: 4)
  expect radio.turns(5).all(turn => turn is :wait)
}
