import random
import ./geometry { is_in_sight }

fn Yard.percent(self, from: NodeId, to: NodeId) -> Int? {
  @links_from(from).first_where(link => link.to == to).map(link => link.percent)
}

// Numbers the containers in the order given.
fn yard_of(spots: [(u32, u32)]) -> Yard {
  var yard = Yard.new()
  for id, (x, y) in spots { yard.put(id, Spot { x, y }) }
  yard
}

fn percent_in_the_open(x: u32, y: u32) -> Int? { yard_of([(0, 0), (x, y)]).percent(0, 1) }

test percent_in_the_open {
  0, 0 => 100
  1, 0 => 100
  1, 1 => 97
  0, 3 => 76
  4, 0 => 55
  4, 1 => none
}

test "a container in the way blocks a link until a crane lifts it" {
  var yard = yard_of([(0, 0), (2, 0), (1, 0)])
  expect yard.percent(0, 1) is none
  expect yard.lift(2) == Spot { x: 1, y: 0 }
  expect yard.percent(0, 1) == 91
  expect yard.links_from(2).is_empty()
}

test "the top of a stack can see over a wall, until the container under it is taken" {
  var yard = yard_of([(0, 0), (0, 0), (1, 0)])
  yard.raise_mast(9, Spot { x: 3, y: 0 }, tier: 2)
  expect yard.percent(1, 9) == 76 and yard.percent(9, 1) == 76
  _ = yard.lift(0)
  expect yard.percent(1, 9) is none
}

test "the far corner of the grid is like any other place" {
  edge = u32.max_value()
  yard = yard_of([(edge, edge), (edge - 1, edge)])
  expect yard.percent(0, 1) == 100
  expect yard.within_range_of(Spot { x: edge, y: edge }).sorted() == [0, 1]
}

test "two containers have a link just when they're in range with no steel between" (seed: Int) {
  var rng = random.new(seed), yard = Yard.new(), boxes = List<[Int; 3]>()
  for id in 0..rng.between(2, 30) {
    (x, y) = (rng.below(6), rng.below(4))
    yard.put(id, Spot { x: u32(x), y: u32(y) })
    boxes.push([x, y, boxes.count(box => box[0] == x and box[1] == y)])
  }

  for from, a in boxes {
    var expected = List<NodeId>()
    for to, b in boxes {
      if is_in_sight(a, b, boxes) { expected.push(to) }
    }

    expect yard.links_from(from).map(link => link.to).sorted() == expected
  }
}
