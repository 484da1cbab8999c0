import ./experiment { Experiment }
import ./lattice { Lattice, Turn }
import ./samples { toothpicks }

test "a generation that's one piece short isn't begun, and is laid whole once it fits" {
  var figure = Experiment(toothpicks(22)).figure
  while figure.grow() {}
  expect figure.births == [1, 2, 4, 4, 4] and figure.box == 7 and figure.needed() == 8

  figure.refill(1)
  expect figure.grow() and figure.box == 0 and figure.laid.size == 23
}

test "a wall on one end leaves the other to grow" {
  var figure = Experiment(toothpicks(100)).figure
  expect figure.grow()
  figure.build_wall(Set.of([Point { x: 0, y: 1 }]))
  expect figure.grow()
  expect figure.laid[1..] == [Laid { pose: Pose { at: Point { x: 0, y: -1 }, turn: 3 }, parent: 0 }]
}

test "a seed can't be planted on a piece" {
  var figure = Experiment(toothpicks(100)).figure
  expect figure.grow()
  expect not figure.plant(Pose { at: Point { x: 0, y: 1 }, turn: 0 })
}

// ## A slow model, which keeps no frontier and looks at every end of every piece each time

type Near = i32 where -6 <= it <= 6
type Move = grow | plant(Near, Near, Turn) | wall(Near, Near)

fn free_ends_of(piece: Piece, laid: [Pose], walls: [Point]) -> List<Pose> {
  points = laid.flat_map(pose => piece.points.map(own => piece.lattice.place(pose, own)))
  ends = laid.flat_map(pose => piece.ends.map(own => piece.lattice.place_end(pose, own)))
  ends.filter(end => not walls.has(end.at) and points.count(point => point == end.at) == 1)
}

test "any piece grows as the slow model says, among seeds and walls" (
  lattice: Lattice,
  walks: [[Turn; 2]; 3],
  moves: [Move; 8],
  supply: u8,
) {
  piece = Piece.of_walks(lattice, walks.map(walk => "{walk[0]}{walk[1]}").join(" "))
  var figure = Figure(piece, supply)
  var laid = List<Pose>()
  var walls = List<Point>()
  var seeds = List<Pose>()
  var script: List<Move> = [:plant(0, 0, 0), :grow, :grow]
  script.extend(moves)
  for move in script {
    match move {
      :plant(x, y, turn) => {
        seed = Pose { at: Point { x, y }, turn: turn % lattice.ways }
        if figure.plant(seed) and not seeds.has(seed) { seeds.push(seed) }
      }
      :wall(x, y) => {
        figure.build_wall(Set.of([Point { x, y }]))
        walls.push(Point { x, y })
        seeds.retain(seed => not walls.has(seed.at))
      }
      :grow => {
        due = free_ends_of(piece, laid, walls) + seeds
        fits = 0 < due.size <= Int(supply) - laid.size
        expect figure.grow() == fits
        if fits { (laid, seeds) = (laid + due, []) }
      }
    }

    expect figure.laid.size == laid.size
    expect Set.of(figure.laid.map(one => one.pose)) == Set.of(laid)
  }
}
