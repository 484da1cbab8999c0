// The wall that's being drawn, by a drag or between two presses of Enter. The figure may grow
// meanwhile, and only heeds the wall once it has ended.
import shading { Vec2 }
import ./lattice { Point }
import ./world { World }

// Where the wall has got to.
var tip: Point? = none

pub live is_under_way = @tip is not none

// `from` is only used if this is the start of a wall.
pub fn extend(edit world: World, from: Vec2, to: Vec2) {
  point = world.point_near(to)
  if @tip == point { return }
  world.build_wall(@tip else world.point_near(from), point)
  @tip = point
}

// Ends the wall, if there is one, which may take the figure back.
pub fn end(edit world: World) {
  if @tip.take() is not none { world.heed_walls() }
}
