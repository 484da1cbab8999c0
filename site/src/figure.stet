// A figure on the table, and the box that its pieces come from.
import ./frontier { Frontier, Parent, covers, follows }
import ./lattice { Point, Pose }
import ./piece { Piece }

pub data Laid { pose: Pose, parent: Parent }

// `supply` is how many pieces have ever been put in the box, and `births` is how many were laid in
// each generation.
pub type Figure {
  pub readonly piece: Piece,
  pub readonly frontier: Frontier = Frontier {},
  pub readonly laid: List<Laid> = [],
  pub readonly walls: Set<Point> = Set(),
  pub readonly births: List<Size> = [],
  pub readonly supply: Size,
  pub readonly box: Size,
}
  // No piece is lost or made from nothing, and each is counted in one generation.
  claim @box + @laid.size == @supply
  claim @births.sum() == @laid.size
  claim every count in @births { count > 0 }
  // The frontier knows of everything that's on the table, and of nothing else.
  claim every point: Point {
    @frontier.touched.has(point) == (@walls.has(point) or is_covered(@piece, @laid, point))
  }
  // Nothing takes root on a wall.
  claim every pose, _ in @frontier.sprouts { not @walls.has(pose.at) }

pub spec fn is_covered(piece: Piece, laid: [Laid], point: Point) -> Bool {
  any one in laid { covers(piece, one.pose, point) }
}

pub fn Figure.new(piece: Piece, supply: Size) -> Figure { Figure { piece, supply, box: supply } }

pub fn Figure.generation(self) -> Size { @births.size }

pub fn Figure.newest(self) -> [Laid] { @laid[@laid.size - (@births.last() else 0)..] }

// How many pieces the next generation takes.
pub fn Figure.needed(self) -> Size { @frontier.sprouts.size }

pub fn Figure.can_grow(self) -> Bool { 0 < @needed() <= @box }

// Lays the whole of the next generation, or else returns false and lays none of it.
pub fn Figure.grow(edit self) -> Bool {
  spec sprouts = old @frontier.sprouts
  claim result == (0 < sprouts.size <= old @box)
  claim if not result { identical(self, old self) }
  claim if result {
    @laid == old @laid + copies_at(sprouts) and @births == old @births + [sprouts.size]
  }

  claim if result { follows(@piece, old @frontier, @frontier) }
  claim @supply == old @supply and @piece == old @piece and identical(@walls, old @walls)

  if not @can_grow() { return false }
  (first, copies) = (@laid.size, copies_at(@frontier.sprouts))
  @box -= copies.size
  @births.push(copies.size)
  @laid.extend(copies)
  @frontier.advance(@piece, first)
  true
}

fn copies_at(sprouts: Map<Pose, Parent>) -> List<Laid> {
  claim result.size == sprouts.size
  claim every one in result { sprouts.has(one.pose) }
  claim every pose, parent in sprouts { result.has(Laid { pose, parent }) }

  sprouts.map((pose, parent) => Laid { pose, parent })
}

// A seed needs a clear point, and is laid with the next generation, as any other copy is.
pub fn Figure.plant(edit self, seed: Pose) -> ignorable Bool {
  claim result == not old @frontier.touched.has(seed.at)
  claim if not result { identical(self, old self) }
  claim every pose: Pose {
    @frontier.sprouts.has(pose) == ((old @frontier).sprouts.has(pose) or (result and pose == seed))
  }

  claim @laid == old @laid and @box == old @box

  if @frontier.touched.has(seed.at) { return false }
  @frontier.sprouts[seed] = none
  true
}

// A wall touches every end that's under it, now or later.
pub fn Figure.build_wall(edit self, points: Set<Point>) {
  claim every point: Point {
    @walls.has(point) == ((old @walls).has(point) or points.has(point))
  }

  claim every pose: Pose {
    @frontier.sprouts.has(pose) == ((old @frontier).sprouts.has(pose) and not points.has(pose.at))
  }

  claim @laid == old @laid and @box == old @box

  @walls.add_all(points)
  @frontier.touched.add_all(points)
  @frontier.sprouts.retain((pose, _) => not points.has(pose.at))
}

pub fn Figure.refill(edit self, count: Size) {
  claim identical(self, Figure { ..old self, supply: @supply, box: @box })
  claim @box == old @box + count

  @supply += count
  @box += count
}

// The generation that laid the first piece of which this is true.
pub fn Figure.first_generation_with(self, is_wanted: fn(Laid) -> Bool) -> Size? {
  var later = try @laid.find_where(is_wanted)
  for position, count in @births {
    later -= count
    if later < 0 { return position + 1 }
  }

  panic("every piece is counted in a generation")
}
