import ./frames { BlankCount, Role }

fn neighbor(from: NodeId, readings: u32, quality: Quality, role: Role = :staying) -> Neighbor {
  Neighbor { advert: Advert { from, role, readings }, quality, last_beacon_number: 0, heard_at: 0 }
}

fn Neighbor.with_blanks(self, blanks: BlankCount) -> Neighbor {
  Neighbor { ..self, advert: Advert { ..@advert, blanks } }
}

fn beacon(number: Size, readings: u32 = 0) -> Beacon {
  Beacon { advert: Advert { from: 1, role: :staying, readings }, number }
}

fn steepest_of(take known: List<Neighbor>, backlog: u32, unit: Unit = :reading) -> NodeId? {
  tuning = Tuning { capacity: 10, hop_penalty: 1 }
  Neighbors { known }.steepest(unit, backlog, tuning).map(chosen => chosen.advert.from)
}

fn penalty_of(role: Role, quality: Quality, hop_penalty: u32) -> Int {
  neighbor(1, 0, quality, role).penalty(hop_penalty)
}

test penalty_of {
  :staying, 100, 1 => 1
  :staying, 51, 1  => 1
  :staying, 50, 1  => 2
  :staying, 25, 3  => 6
  :staying, 1, 0   => 99
  :gateway, 100, 3 => 0
  :gateway, 25, 3  => 3
}

test "a difference that only equals the penalty moves nothing" {
  expect steepest_of([neighbor(1, 4, 100)], backlog: 5) is none
  expect steepest_of([neighbor(1, 4, 100)], backlog: 6) == 1
}

test "a good link beats a slightly shorter queue, but not a much shorter one" {
  expect steepest_of([neighbor(1, 4, 60), neighbor(2, 5, 100)], backlog: 10) == 2
  expect steepest_of([neighbor(1, 1, 60), neighbor(2, 5, 100)], backlog: 10) == 1
}

test "a tie goes to the neighbor that was heard first" {
  expect steepest_of([neighbor(2, 0, 80), neighbor(1, 0, 80)], backlog: 5) == 2
}

test "a gateway takes a radio's last reading" {
  expect steepest_of([neighbor(1, 0, 100, :gateway)], backlog: 1) == 1
  expect steepest_of([neighbor(1, 0, 100, :gateway)], backlog: 0) is none
}

test "a neighbor's blanks count in its backlog, for the penalty and for the weight" {
  unit = each(Unit.all)
  expect steepest_of([neighbor(1, 1, 100).with_blanks(3)], backlog: 5, unit: unit) is none
  expect steepest_of([neighbor(1, 1, 100).with_blanks(3)], backlog: 6, unit: unit) == 1
  expect steepest_of([neighbor(1, 0, 100).with_blanks(3), neighbor(2, 2, 100)], 9, unit) == 2
}

test "a full neighbor gets a blank but no reading, and a departing one gets neither" {
  known: List<Neighbor> = [
    neighbor(1, 0, 100, :departing),
    neighbor(2, 10, 100),
    neighbor(3, 9, 60),
  ]
  expect steepest_of(known, backlog: 30, unit: :blank) == 2
  expect steepest_of(known, backlog: 30, unit: :reading) == 3
}

fn roomiest_of(take known: List<Neighbor>) -> NodeId? {
  Neighbors { known }.roomiest(capacity: 10).map(chosen => chosen.advert.from)
}

test "a handoff goes to the most free room, weighted by link quality" {
  expect roomiest_of([neighbor(1, 9, 100), neighbor(2, 2, 100), neighbor(3, 5, 100)]) == 2
  expect roomiest_of([neighbor(1, 4, 60), neighbor(2, 5, 100)]) == 2
  expect roomiest_of([neighbor(1, 5, 100), neighbor(2, 1, 60)]) == 2
}

test "a handoff takes no account of blanks" {
  expect roomiest_of([neighbor(1, 3, 100), neighbor(2, 2, 100).with_blanks(50)]) == 2
}

test "in a handoff a gateway ties with an empty radio, and the one heard first wins" {
  (radio, gateway) = (neighbor(1, 0, 80), neighbor(2, 0, 80, :gateway))
  expect roomiest_of([radio, gateway]) == 1
  expect roomiest_of([gateway, radio]) == 2
}

test "a handoff tries the last free place on the worst link" {
  expect roomiest_of([neighbor(1, 10, 100), neighbor(2, 0, 100, :departing), neighbor(3, 9, 1)])
    == 3
}

// It reads a little high here, because each run ends with a beacon that arrived.
test "the estimate follows the share of beacons that arrive" {
  (step, expected) = each((1, 100), (2, 57), (4, 30))
  var neighbors = Neighbors.new()
  for count in 0..100 { neighbors.hear(beacon(count * step), count) }
  expect neighbors.known.map(each => each.quality) == [expected]
}

test "a late or repeated beacon changes nothing" {
  var neighbors = Neighbors.new()
  neighbors.hear(beacon(5, readings: 3), 0)
  neighbors.hear(beacon(each(4, 5), readings: 9), 1)
  expect neighbors.known == [Neighbor { ..neighbor(1, 3, 70), last_beacon_number: 5 }]
}

test "a neighbor is forgotten after more than 40 silent seconds" {
  var neighbors = Neighbors.new()
  neighbors.hear(beacon(0), 50)
  neighbors.hear(beacon(1), 100)
  neighbors.forget_silent(140)
  expect neighbors.known.size == 1
  neighbors.forget_silent(141)
  expect neighbors.known.is_empty()
}

test "missed beacons count again from the first one after an outage, not from an acknowledgment" {
  var neighbors = Neighbors.new()
  neighbors.hear(beacon(0), 0)
  neighbors.note_switched_off()
  neighbors.note_ack(beacon(0).advert, 29)
  neighbors.hear(beacon(30), 30)
  expect neighbors.known.map(each => each.quality) == [78]
  neighbors.hear(beacon(32), 32)
  expect neighbors.known.map(each => each.quality) == [72]
}

test "a link starts afresh after a long silence, whether or not the listener was switched off" {
  var neighbors = Neighbors.new()
  neighbors.hear(beacon(0), 0)
  if each(false, true) { neighbors.note_switched_off() }
  neighbors.hear(beacon(600), 600)
  expect neighbors.known.map(each => each.quality) == [70]
}
