// These hold what the page says of the symmetry against the sticks, where they lie on the table.
import ./experiment { Plan, Seed }
import ./lattice { Point, Pose, Turn }
import ./samples { Doodle }

fn middles_of_sticks(world: World) -> List<Vec2> {
  piece = world.experiment.plan.piece
  world.experiment.figure.laid.flat_map(laid => piece.sticks.map(stick => {
    middle =
      (plane.position(piece.lattice, stick.from) + plane.position(piece.lattice, stick.to)) / 2
    plane.position(piece.lattice, laid.pose.at)
      + middle.rotate(plane.rotation(piece.lattice, laid.pose.turn))
  }))
}

fn is_unchanged(places: [Vec2], move: fn(Vec2) -> Vec2) -> Bool {
  places.all(place => {
    image = move(place)
    places.any(other => (other - image).length_squared() < 0.001)
  })
}

// The number in front of this word, as in "4-fold".
fn number_before(words: Str, word: Str) -> Int? {
  for part in words.split_text(", ") {
    if part.cut_text(word) is (number, some(_)) { return number.to_int() }
  }

  none
}

type Near = i32 where -7 <= it <= 7

test "the folds that are named and the mirrors that are drawn are true of the sticks" (
  doodle: Doodle,
  first: (Near, Near, Turn),
  shift: (Near, Near),
  turn: Turn,
  is_mirror: Bool,
  rival: (Near, Near)?,
) {
  set_time_limit(2m)
  (piece, lattice) = (doodle.piece(), doodle.lattice)

  // The seeds are one and its images, about a center that needn't be a point of the lattice.
  spread = Symmetry {
    is_mirror,
    turn: turn % lattice.ways,
    shift: Point { x: shift.0, y: shift.1 },
  }

  var poses: List<Pose> = [
    Pose { at: Point { x: first.0, y: first.1 }, turn: first.2 % lattice.ways },
  ]
  for i in 0..if is_mirror { 1 } else { lattice.ways - 1 } {
    poses.push(spread.of_pose(lattice, poses[i]))
  }

  var seeds = poses.map(pose => Seed { pose })
  if rival is some((x, y)) {
    seeds.push(Seed { pose: Pose { at: Point { x, y }, turn: 0 }, after: 2 })
  }

  plan = Plan { piece, seeds, supply: 40 }
  var world = World(plan)
  world.replace(plan, 4)

  balance = world.experiment.balance
  center = plane.between_points(lattice, F32(balance.center.0), F32(balance.center.1))
  places = middles_of_sticks(world).map(place => place - center)
  folds = number_before(balance.describe(), "-fold") else 1
  expect is_unchanged(places, place => place.rotate(direction(2 * F32(pi) / F32(folds))))

  lines = balance.kept.filter_map(one => mirror_line(world, one, kept_mirror))
  expect lines.size == (number_before(balance.describe(), " mirror") else 0)
  expect lines.size == 0 or lines.size == folds
  for i, line in lines {
    expect is_unchanged(places, place => line.forward * (2 * place.dot(line.forward)) - place)
    expect lines[..i].all(other => abs(other.forward.cross(line.forward)) > 0.1)
  }

  // The proofs would let the page name nothing at all.
  if rival is none and not is_mirror and spread.turn != 0 { expect balance.kept.has(spread) }
}
