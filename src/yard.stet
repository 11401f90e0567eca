// Where the containers and gateways are, and who can hear whom. The yard is a grid of cubic cells,
// and each container fills one, with its antenna taken to be at the center.
import ./frames { NodeId }

// A place on the ground, which holds a stack of containers or a gateway's mast.
pub data Spot { x: u32, y: u32 }

// A cell, or the step from one to another. The ground tier has z = 1.
data Cell { x: Int, y: Int, z: Int }

data Mast { gateway: NodeId, tier: u32 }

// `percent` of the frames that are sent on a link arrive, unless there's noise.
pub data Link { to: NodeId, percent: Int }

// How many cells a frame can travel in the open.
const range = 4

data Sightline { step: Cell, crossed: List<Cell>, percent: Int }

const sightlines: List<Sightline> = all_sightlines()

// A signal fades with the square of the distance. No frame is lost across one cell, and each
// further unit of that square loses 3% of them, which leaves 55% at the full range.
fn percent_arriving(distance_squared: Int) -> Int { 100 - 3 * (distance_squared - 1) }

fn all_sightlines() -> List<Sightline> {
  var lines = List<Sightline>()
  for x in -range..=range {
    for y in -range..=range {
      for z in -range..=range {
        squared = x * x + y * y + z * z
        if not (1 <= squared <= range * range) { continue }
        step = Cell { x, y, z }
        lines.push(Sightline {
          step,
          crossed: cells_crossed(step),
          percent: percent_arriving(squared),
        })
      }
    }
  }

  lines
}

// Returns the cells that a straight line from the origin to `end` passes through, without those at
// its ends. Touching an edge or a corner doesn't count, since there are gaps between containers.
fn cells_crossed(end: Cell) -> List<Cell> {
  // The line only changes cell where one of these equal pieces ends, so their middles tell all.
  pieces = 2 * max(end.x.abs(), 1) * max(end.y.abs(), 1) * max(end.z.abs(), 1)
  var cells = List<Cell>()
  for piece in 0..pieces {
    cell = Cell {
      x: nearest_to_middle(end.x, piece, pieces),
      y: nearest_to_middle(end.y, piece, pieces),
      z: nearest_to_middle(end.z, piece, pieces),
    }

    if cell != end and cell != Cell { x: 0, y: 0, z: 0 } { cells.push_unique(cell) }
  }

  cells
}

// Cuts `length` into equal pieces, and rounds the middle of one of them to a whole number.
fn nearest_to_middle(length: Int, piece: Int, pieces: Int) -> Int {
  (length * (2 * piece + 1) + pieces).floor_div(2 * pieces)
}

fn Cell.plus(self, step: Cell) -> Cell { Cell { x: @x + step.x, y: @y + step.y, z: @z + step.z } }

fn Cell.spot(self) -> Spot? { Spot { x: try u32.of(@x), y: try u32.of(@y) } }

pub type Yard {
  stacks: Map<Spot, List<NodeId>> = Map(),  // Each is listed from the ground up.
  masts: Map<Spot, Mast> = Map(),
  spots: Map<NodeId, Spot> = Map(),
}

pub fn Yard.new() -> Yard { Yard {} }

pub fn Yard.raise_mast(edit self, gateway: NodeId, spot: Spot, tier: u32) {
  @masts[spot] = Mast { gateway, tier }
  @spots[gateway] = spot
}

// Sets a container on top of the stack at `spot`.
pub fn Yard.put(edit self, container: NodeId, spot: Spot) {
  @stacks.get_or_insert(spot, []).push(container)
  @spots[container] = spot
}

// Takes a container out of the yard, and returns where it was. Those above it come down a tier.
pub fn Yard.lift(edit self, container: NodeId) -> Spot {
  spot = @spots.swap_remove(container) else panic("the container is in the yard")
  edit stack = @stacks.get(spot) else panic("the container is in a stack")
  stack.retain(each => each != container)
  spot
}

fn Yard.cell_of(self, id: NodeId) -> Cell? {
  spot = try @spots.get(id)
  if @stacks.get(spot) is some(stack) and stack.find(id) is some(at) {
    return Cell { x: spot.x, y: spot.y, z: at + 1 }
  }

  mast = @masts.get(spot) else panic("whatever isn't in a stack is on a mast")
  Cell { x: spot.x, y: spot.y, z: mast.tier }
}

fn Yard.container_in(self, cell: Cell) -> NodeId? {
  stack = try @stacks.get(try cell.spot())
  try stack.get(cell.z - 1)
}

fn Yard.occupant(self, cell: Cell) -> NodeId? {
  if @masts.get(try cell.spot()) is some(mast) and mast.tier == cell.z { return mast.gateway }
  @container_in(cell)
}

// Returns a link to each container or gateway that's in range, with no container in the way.
pub fn Yard.links_from(self, id: NodeId) -> List<Link> {
  start = @cell_of(id) else return []
  sightlines.filter_map(line => {
    to = try @occupant(start.plus(line.step))
    if line.crossed.any(step => @container_in(start.plus(step)) is not none) { return none }
    Link { to, percent: line.percent }
  })
}

// Returns everything in the yard whose links can be altered by a change to the stack at `spot`.
pub fn Yard.within_range_of(self, spot: Spot) -> List<NodeId> {
  var found = List<NodeId>()
  for x in -range..=range {
    for y in -range..=range {
      near = Cell { x: x + spot.x, y: y + spot.y, z: 1 }.spot() else continue
      if @stacks.get(near) is some(stack) { found.extend(stack) }
      if @masts.get(near) is some(mast) { found.push(mast.gateway) }
    }
  }

  found
}
