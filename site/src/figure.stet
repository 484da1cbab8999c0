// A figure on the table, and the box that its pieces come from.
import ./frontier { Frontier, Parent, covers, follows }
import ./lattice { Point, Pose }
import ./piece { Piece }

pub data Laid { pose: Pose, parent: Parent }

// `supply` is how many pieces have ever been put in the box, and `births` is how many were laid in
// each generation.
pub type Figure {
  pub readonly piece: Piece,
  pub readonly frontier: Frontier = Frontier {},
  pub readonly laid: List<Laid> = [],
  pub readonly walls: Set<Point> = Set(),
  pub readonly births: List<Size> = [],
  pub readonly supply: Size,
  pub readonly box: Size,
}
  // No piece is lost or made from nothing, and each is counted in one generation.
  claim @box + @laid.size == @supply
  claim @births.sum() == @laid.size
  claim every count in @births { count > 0 }
  // The frontier knows of everything that's on the table, and of nothing else.
  claim every point: Point {
    @frontier.touched.has(point) == (@walls.has(point) or is_covered(@piece, @laid, point))
  }
  // Nothing takes root on a wall.
  claim every pose, _ in @frontier.sprouts { not @walls.has(pose.at) }

pub spec fn is_covered(piece: Piece, laid: [Laid], point: Point) -> Bool {
  any one in laid { covers(piece, one.pose, point) }
}

pub fn Figure.new(piece: Piece, supply: Size) -> Figure {
  claim result.piece == piece and result.supply == supply
  claim result.laid.is_empty() and result.walls.is_empty() and result.frontier.sprouts.is_empty()

  Figure { piece, supply, box: supply }
}

pub fn Figure.generation(self) -> Size { @births.size }

pub fn Figure.newest(self) -> [Laid] { @laid[@laid.size - (@births.last() else 0)..] }

// How many pieces the next generation takes.
pub fn Figure.needed(self) -> Size { @frontier.sprouts.size }

pub fn Figure.can_grow(self) -> Bool { 0 < @needed() <= @box }

// Whether every piece has its root clear of the walls.
pub fn Figure.has_heeded_walls(self) -> Bool {
  @walls.is_empty() or @laid.all(laid => not @walls.has(laid.pose.at))
}

// ## The steps
// Each has a spec function that says all that it does, so that its callers can claim the same.

pub spec fn has_grown(before: Figure, after: Figure) -> Bool {
  sprouts = before.frontier.sprouts
  after.laid == before.laid + copies_at(sprouts)
    and after.births == before.births + [sprouts.size]
    and follows(before.piece, before.frontier, after.frontier)
    and after.supply == before.supply
    and after.piece == before.piece
    and identical(after.walls, before.walls)
}

// No seed is waiting.
pub spec fn sprouts_are_ends(figure: Figure) -> Bool {
  every pose, _ in figure.frontier.sprouts {
    figure.piece.lattice.allows(pose.turn) and is_covered(figure.piece, figure.laid, pose.at)
  }
}

pub proof fn growth_adds_copies(before: Figure, after: Figure) {
  require has_grown(before, after)
  claim after.laid == before.laid + after.newest()
  claim every pose: Pose {
    after.newest().any(one => one.pose == pose) == before.frontier.sprouts.has(pose)
  }

  claim every point: Point {
    is_covered(before.piece, after.laid, point)
      == (is_covered(before.piece, before.laid, point)
        or any pose, _ in before.frontier.sprouts { covers(before.piece, pose, point) })
  }

  claim sprouts_are_ends(after)
}

// Lays the whole of the next generation, or else returns false and lays none of it.
pub fn Figure.grow(edit self) -> Bool {
  claim result == (0 < (old @frontier).sprouts.size <= old @box)
  claim if result { has_grown(old self, self) } else { identical(self, old self) }

  if not @can_grow() { return false }
  (first, copies) = (@laid.size, copies_at(@frontier.sprouts))
  @box -= copies.size
  @births.push(copies.size)
  @laid.extend(copies)
  @frontier.advance(@piece, first)
  true
}

fn copies_at(sprouts: Map<Pose, Parent>) -> List<Laid> {
  claim result.size == sprouts.size
  claim every one in result { sprouts.has(one.pose) }
  claim every pose, parent in sprouts { result.has(Laid { pose, parent }) }

  sprouts.map((pose, parent) => Laid { pose, parent })
}

pub spec fn differs_only_in_sprouts(before: Figure, after: Figure) -> Bool {
  identical(after, Figure { ..before, frontier: after.frontier })
    and identical(after.frontier.touched, before.frontier.touched)
}

// There's one more sprout, which has no parent, and nothing else has changed.
pub spec fn has_planted(before: Figure, after: Figure, seed: Pose) -> Bool {
  differs_only_in_sprouts(before, after)
    and after.frontier.sprouts.get(seed) == some(none)
    and every pose: Pose {
      pose == seed or after.frontier.sprouts.get(pose) == before.frontier.sprouts.get(pose)
    }
}

// A seed needs a clear point, and is laid with the next generation, as any other copy is.
pub fn Figure.plant(edit self, seed: Pose) -> ignorable Bool {
  claim result == not old @frontier.touched.has(seed.at)
  claim if result { has_planted(old self, self, seed) } else { identical(self, old self) }

  if @frontier.touched.has(seed.at) { return false }
  @frontier.sprouts[seed] = none
  true
}

// The points are wall now, the sprouts that were on them have gone, and nothing else has changed.
pub spec fn has_walled(before: Figure, after: Figure, points: Set<Point>) -> Bool {
  identical(after, Figure { ..before, frontier: after.frontier, walls: after.walls })
    and (every point: Point {
      after.walls.has(point) == (before.walls.has(point) or points.has(point))
    })
    and every pose: Pose {
      after.frontier.sprouts.get(pose)
        == if points.has(pose.at) { none } else { before.frontier.sprouts.get(pose) }
    }
}

// A wall touches every end that's under it, now or later.
pub fn Figure.build_wall(edit self, points: Set<Point>) {
  claim has_walled(old self, self, points)

  @walls.add_all(points)
  @frontier.touched.add_all(points)
  @frontier.sprouts.retain((pose, _) => not points.has(pose.at))
}

pub spec fn has_refilled(before: Figure, after: Figure, count: Size) -> Bool {
  identical(after, Figure { ..before, supply: after.supply, box: after.box })
    and after.box == before.box + count
}

pub fn Figure.refill(edit self, count: Size) {
  claim has_refilled(old self, self, count)

  @supply += count
  @box += count
}

// The generation that laid the first piece of which this is true.
pub fn Figure.first_generation_with(self, is_wanted: fn(Laid) -> Bool) -> Size? {
  claim (result is none) == not @laid.any(is_wanted)
  claim if result is some(generation) and @laid.find_where(is_wanted) is some(number) {
    1 <= generation <= @births.size
      and @births[..generation - 1].sum() <= number < @births[..generation].sum()
  }

  var later = try @laid.find_where(is_wanted)
  for position, count in @births {
    later -= count
    if later < 0 { return position + 1 }
  }

  panic("every piece is counted in a generation")
}
