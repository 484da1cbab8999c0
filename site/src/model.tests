// A slow model of the seeds, in README.md's words. It goes back by forgetting generations, where
// the world grows its plan again.
import ./experiment { Family, Plan, Seed }
import ./lattice { Point, Pose, origin }
import ./moves { Move, Near, free_ends, make }
import ./piece { Piece }
import ./samples { Doodle }
import ./wall
import ./world { World }

data Member { pose: Pose, family: Family }

// A post that's put just where the one before it was is part of the same wall.
data Post { at: Point, wall: Int }

data Model {
  piece: Piece,
  seeds: List<Seed>,
  posts: List<Post> = [],
  latest: Post? = none,
  generations: List<List<Member>> = [],
}

fn Model.walls(self) -> Set<Point> {
  var points = Set<Point>()
  for post in @posts { points.add_all(wall.points(@piece, post.at, post.at)) }
  points
}

// What the next generation lays. If that would be nothing, the earliest seeds are moved up to it.
fn Model.next(edit self) -> List<Member> {
  (now, walls, lattice) = (@generations.size, @walls(), @piece.lattice)
  var touches = Map<Point, Int>(), due = List<Member>()
  laid = @generations.flat_map(members => members)
  for one in laid {
    for own in @piece.points { touches.increment(lattice.place(one.pose, own)) }
  }

  for one in laid {
    for end in @piece.ends.map(own => lattice.place_end(one.pose, own)) {
      if touches[end.at] == 1 and not walls.has(end.at) { due.push(Member { ..one, pose: end }) }
    }
  }

  for seed in @seeds {
    if seed.after == now and not touches.has(seed.pose.at) and not walls.has(seed.pose.at) {
      due.push(Member { pose: seed.pose, family: seed.family })
    }
  }

  if not due.is_empty() { return due }
  earliest = @seeds.map(seed => seed.after).filter(after => after > now).min() else return due
  for edit seed in @seeds {
    if seed.after == earliest { seed.after = now }
  }

  @next()
}

fn Model.put_posts(edit self, posts: [Point]) {
  for post in posts {
    number = (@latest?.wall else 0) + (if @latest?.at == post { 0 } else { 1 })
    @posts.push(Post { at: post, wall: number })
    @latest = @posts.last()
    under = wall.points(@piece, post, post)
    @seeds.retain(seed => not under.has(seed.pose.at))
  }

  walls = @walls()
  stopped = @generations.find_where(members => members.any(one => walls.has(one.pose.at)))
  if stopped is some(count) { @generations.truncate(count) }
}

// It keeps the generations that would have been laid just the same without the wall.
fn Model.erase_post(edit self, k: Size) {
  (erased, laid) = (@posts[k].wall, replace(edit @generations, []))
  @posts.retain(post => post.wall != erased)
  for members in laid {
    if @next() != members { break }
    @generations.push(members)
  }
}

type Modeled = Move
  where it is :grow
    | :plant(_, _)
    | :go_back(1..=5)
    | :post(_, _)
    | :post_on_seed(_)
    | :posts_on_free_ends
    | :erase(_)
    | :change_piece

// The world has made the move, from `before` to `after`.
fn Model.follow(edit self, move: Modeled, before: World, after: World, other: Piece) {
  match move {
    :grow => {
      due = @next()
      if not due.is_empty() { @generations.push(due) }
    }
    :plant(x, y) => {
      // Other tests say how far back a seed takes the figure.
      @generations.truncate(after.experiment.generation())
      pose = Pose { at: Point { x, y }, turn: @seeds.size % other.lattice.ways }
      family = (@seeds.last()?.family else 0) + 1
      @seeds.push(Seed { pose, after: @generations.size, family })
    }
    :go_back(count) => @generations.truncate(max(@generations.size - count, 0))
    :post(x, y) => @put_posts([Point { x, y }])
    :post_on_seed(k) => if not @seeds.is_empty() { @put_posts([@seeds[k % @seeds.size].pose.at]) }
    :posts_on_free_ends => @put_posts(free_ends(before))
    :erase(k) => if not @posts.is_empty() { @erase_post(k % @posts.size) }
    :change_piece => {
      (@piece, @generations) = (other, [])
      for edit seed in @seeds { seed.after = 0 }
    }
    else => panic("the model has no such move")
  }
}

type Close = i32 where -4 <= it <= 4

test "seeds are laid, kept, moved, taken and counted as the slow model says" (
  doodle: Doodle,
  other: Doodle,
  rivals: [(Near, Near); 3],
  moves: [Modeled; 8],
) {
  set_time_limit(3m)
  var model = Model { piece: doodle.piece(), seeds: [Seed { pose: Pose { at: origin, turn: 0 } }] }
  var world = World(Plan { piece: model.piece, seeds: model.seeds, supply: 100_000 })

  // It begins with some seeds still to come, and grows on at the end so that their time comes.
  var script: List<Modeled> = [:grow, :grow]
  for (x, y) in rivals { script.extend([:grow, :plant(x, y)]) }
  script.push(:go_back(4))
  script.extend(moves)
  script.extend([:grow, :grow, :grow])
  expect_as_modeled(edit world, edit model, script, other.piece_on(doodle.lattice))
}

// The posts are put where the figure is about to grow, so that they stop something.
test "erasing goes back, and grows on, as the slow model says" (
  doodle: Doodle,
  rival: (Near, Near),
  posts: [(Close, Close); 3],
  moves: [Modeled; 2],
  clicks: [u8; 3],
) {
  set_time_limit(3m)
  var model = Model { piece: doodle.piece(), seeds: [Seed { pose: Pose { at: origin, turn: 0 } }] }
  var world = World(Plan { piece: model.piece, seeds: model.seeds, supply: 100_000 })
  var script: List<Modeled> = [:grow, :plant(rival.0, rival.1)]
  for (x, y) in posts { script.extend([:post(x, y), :grow]) }
  script.extend(moves)
  for k in clicks { script.extend([:grow, :grow, :erase(k)]) }
  expect_as_modeled(edit world, edit model, script, doodle.piece())
}

fn expect_as_modeled(edit world: World, edit model: Model, script: [Modeled], other: Piece) {
  for move in script.map(one => one.within(9)) {
    before = copy world

    // Other tests say when a seed is refused.
    if make(edit world, move, other) { model.follow(move, before, world, other) }
    figure = world.experiment.figure
    expect Set.of(figure.frontier.sprouts.keys()) == Set.of(model.next().map(one => one.pose))
    expect world.experiment.plan.seeds == model.seeds
    expect figure.births == model.generations.map(members => members.size)

    members = model.generations.flat_map(members => members)
    laid = List.filled_by(figure.laid.size, k => Member {
      pose: figure.laid[k].pose,
      family: world.lineage.families[k],
    })

    expect Set.of(laid) == Set.of(members)
    expect world.lineage.census(world.experiment.plan)
      == model.seeds.map(seed => (seed.family, members.count(one => one.family == seed.family)))
  }
}
