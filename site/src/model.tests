// A slow model of the seeds, in README.md's words. It goes back by forgetting generations, where
// the world grows its plan again.
import ./experiment { Family, Plan, Seed }
import ./lattice { Point, Pose, origin }
import ./piece { Piece }
import ./plane
import ./samples { Doodle }
import ./wall
import ./world { World }

data Member { pose: Pose, family: Family }

// A post that's put just where the one before it was is part of the same wall.
data Post { at: Point, wall: Int }

data Model {
  piece: Piece,
  seeds: List<Seed>,
  posts: List<Post> = [],
  latest: Post? = none,
  generations: List<List<Member>> = [],
}

fn Model.walls(self) -> Set<Point> {
  var points = Set<Point>()
  for post in @posts { points.add_all(wall.points(@piece, post.at, post.at)) }
  points
}

// What the next generation lays. If that would be nothing, the earliest seeds are moved up to it.
fn Model.next(edit self) -> List<Member> {
  (now, walls, lattice) = (@generations.size, @walls(), @piece.lattice)
  var touches = Map<Point, Int>(), due = List<Member>()
  laid = @generations.flat_map(members => members)
  for one in laid {
    for own in @piece.points { touches.increment(lattice.place(one.pose, own)) }
  }

  for one in laid {
    for end in @piece.ends.map(own => lattice.place_end(one.pose, own)) {
      if touches[end.at] == 1 and not walls.has(end.at) { due.push(Member { ..one, pose: end }) }
    }
  }

  for seed in @seeds {
    if seed.after == now and not touches.has(seed.pose.at) and not walls.has(seed.pose.at) {
      due.push(Member { pose: seed.pose, family: seed.family })
    }
  }

  if not due.is_empty() { return due }
  earliest = @seeds.map(seed => seed.after).filter(after => after > now).min() else return due
  for edit seed in @seeds {
    if seed.after == earliest { seed.after = now }
  }

  @next()
}

fn build_posts(edit world: World, edit model: Model, posts: [Point]) {
  for post in posts {
    world.build_wall(post, post)
    number = (model.latest?.wall else 0) + (if model.latest?.at == post { 0 } else { 1 })
    model.posts.push(Post { at: post, wall: number })
    model.latest = model.posts.last()
    under = wall.points(model.piece, post, post)
    model.seeds.retain(seed => not under.has(seed.pose.at))
  }

  world.heed_walls()
  walls = model.walls()
  stopped = model.generations.find_where(members => members.any(one => walls.has(one.pose.at)))
  if stopped is some(count) { model.generations.truncate(count) }
}

// It keeps the generations that would have been laid just the same without the wall.
fn erase_post(edit world: World, edit model: Model, k: Size) {
  (erased, laid) = (model.posts[k].wall, replace(edit model.generations, []))
  model.posts.retain(post => post.wall != erased)
  for members in laid {
    if model.next() != members { break }
    model.generations.push(members)
  }

  world.erase_wall(k)
}

type Near = i32 where -9 <= it <= 9
type Close = i32 where -4 <= it <= 4

type Move =
  | grow
  | plant(Near, Near)
  | go_back(u8)
  | post(Near, Near)
  | post_on_seed(u8)
  | posts_on_free_ends
  | erase(u8)
  | change_piece

fn make(edit world: World, edit model: Model, move: Move, other: Piece) {
  match move {
    :grow => {
      world.step()
      due = model.next()
      if not due.is_empty() { model.generations.push(due) }
    }
    :plant(x, y) => {
      // Other tests say when a seed is refused, and how far back it takes the figure.
      if not world.plant(plane.position(other.lattice, Point { x, y })) { return }
      model.generations.truncate(world.experiment.generation())
      pose = Pose { at: Point { x, y }, turn: model.seeds.size % other.lattice.ways }
      family = (model.seeds.last()?.family else 0) + 1
      model.seeds.push(Seed { pose, after: model.generations.size, family })
    }
    :go_back(count) => {
      model.generations.truncate(max(model.generations.size - 1 - count % 5, 0))
      world.rewind(model.generations.size)
    }
    :post(x, y) => build_posts(edit world, edit model, [Point { x, y }])
    :post_on_seed(k) => if not model.seeds.is_empty() {
      build_posts(edit world, edit model, [model.seeds[k % model.seeds.size].pose.at])
    }
    :posts_on_free_ends => {
      sprouts = world.experiment.figure.frontier.sprouts
      build_posts(
        edit world,
        edit model,
        sprouts.filter((_, parent) => parent is not none).map((pose, _) => pose.at),
      )
    }
    :erase(k) => if not model.posts.is_empty() {
      erase_post(edit world, edit model, k % model.posts.size)
    }
    :change_piece => {
      world.replace(Plan { ..world.experiment.plan, piece: other }.with_even_start(), 0)
      (model.piece, model.generations) = (other, [])
      for edit seed in model.seeds { seed.after = 0 }
    }
  }
}

test "seeds are laid, kept, moved, taken and counted as the slow model says" (
  doodle: Doodle,
  other: Doodle,
  rivals: [(Near, Near); 3],
  moves: [Move; 8],
) {
  set_time_limit(3m)
  var model = Model { piece: doodle.piece(), seeds: [Seed { pose: Pose { at: origin, turn: 0 } }] }
  var world = World(Plan { piece: model.piece, seeds: model.seeds, supply: 100_000 })

  // It begins with some seeds still to come, and grows on at the end so that their time comes.
  var script: List<Move> = [:grow, :grow]
  for (x, y) in rivals { script.extend([:grow, :plant(x, y)]) }
  script.push(:go_back(3))
  script.extend(moves)
  script.extend([:grow, :grow, :grow])
  expect_as_modeled(edit world, edit model, script, other.piece_on(doodle.lattice))
}

// The posts are put where the figure is about to grow, so that they stop something.
test "erasing goes back, and grows on, as the slow model says" (
  doodle: Doodle,
  rival: (Near, Near),
  posts: [(Close, Close); 3],
  moves: [Move; 2],
  clicks: [u8; 3],
) {
  set_time_limit(3m)
  var model = Model { piece: doodle.piece(), seeds: [Seed { pose: Pose { at: origin, turn: 0 } }] }
  var world = World(Plan { piece: model.piece, seeds: model.seeds, supply: 100_000 })
  var script: List<Move> = [:grow, :plant(rival.0, rival.1)]
  for (x, y) in posts { script.extend([:post(x, y), :grow]) }
  script.extend(moves)
  for k in clicks { script.extend([:grow, :grow, :erase(k)]) }
  expect_as_modeled(edit world, edit model, script, doodle.piece())
}

fn expect_as_modeled(edit world: World, edit model: Model, script: [Move], other: Piece) {
  for move in script {
    make(edit world, edit model, move, other)
    figure = world.experiment.figure
    expect Set.of(figure.frontier.sprouts.keys()) == Set.of(model.next().map(one => one.pose))
    expect world.experiment.plan.seeds == model.seeds
    expect figure.births == model.generations.map(members => members.size)

    members = model.generations.flat_map(members => members)
    laid = List.filled_by(figure.laid.size, k => Member {
      pose: figure.laid[k].pose,
      family: world.lineage.families[k],
    })

    expect Set.of(laid) == Set.of(members)
    expect world.lineage.census(world.experiment.plan)
      == model.seeds.map(seed => (seed.family, members.count(one => one.family == seed.family)))
  }
}
