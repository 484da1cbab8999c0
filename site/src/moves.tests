// The moves that random tests make on a world. Each test narrows Move to the kinds that it tries,
// and does its own checking.
import ./experiment { Plan }
import ./lattice { Point }
import ./piece { Piece }
import ./plane
import ./samples { at }
import ./scenes { largest_supply, refill_size }
import ./world { World }

pub type Near = i32 where -14 <= it <= 14
pub type Few = Size where it <= 5

// `add_pieces` suits a small box, and `refill` is the page's button. A bent wall has two segments,
// and the figure may grow between them. A u8 picks one of the seeds or segments that there are.
pub type Move =
  | grow
  | add_pieces(u8)
  | refill
  | plant(Near, Near)
  | wall(Near, Near, Near, Near)
  | bent_wall(Near, Near, Near, Near, Bool)
  | post(Near, Near)
  | post_on_seed(u8)
  | posts_on_free_ends
  | erase(u8)
  | go_back(Few)
  | change_piece

// The same move, no farther out than this. A small figure only meets what's close to it.
pub fn Move.within(self, reach: i32) -> Move {
  span = reach + 1
  match self {
    :plant(x, y) => :plant(x % span, y % span)
    :post(x, y) => :post(x % span, y % span)
    :wall(x, y, to_x, to_y) => :wall(x % span, y % span, to_x % span, to_y % span)
    :bent_wall(x, y, to_x, to_y, grows) =>
      :bent_wall(x % span, y % span, to_x % span, to_y % span, grows)
    else => self
  }
}

// `other` is the piece to change to. Returns false if the world refused a seed.
pub fn make(edit world: World, move: Move, other: Piece) -> ignorable Bool {
  plan = copy world.experiment.plan
  match move {
    :grow => world.step()
    :add_pieces(count) => world.refill(count)
    :refill => if plan.supply < largest_supply { world.refill(refill_size) }
    :plant(x, y) => return world.plant(plane.position(plan.piece.lattice, at(x, y)))
    :wall(x, y, to_x, to_y) => {
      world.build_wall(at(x, y), at(to_x, to_y))
      world.heed_walls()
    }
    :bent_wall(x, y, to_x, to_y, grows) => {
      world.build_wall(at(x, y), at(x, to_y))
      if grows { world.step() }
      world.build_wall(at(x, to_y), at(to_x, to_y))
      world.heed_walls()
    }
    :post(x, y) => put_posts(edit world, [at(x, y)])
    :post_on_seed(k) => if not plan.seeds.is_empty() {
      put_posts(edit world, [plan.seeds[k % plan.seeds.size].pose.at])
    }
    :posts_on_free_ends => put_posts(edit world, free_ends(world))
    :erase(k) => if not plan.walls.is_empty() { world.erase_wall(k % plan.walls.size) }
    :go_back(count) => world.rewind(max(world.experiment.generation() - count, 0))
    :change_piece => world.replace(Plan { ..plan, piece: other }.with_even_start(), 0)
  }

  true
}

fn put_posts(edit world: World, posts: [Point]) {
  for post in posts { world.build_wall(post, post) }
  world.heed_walls()
}

pub fn free_ends(world: World) -> List<Point> {
  sprouts = world.experiment.figure.frontier.sprouts
  sprouts.filter((_, parent) => parent is not none).map((pose, _) => pose.at)
}
