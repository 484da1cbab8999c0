import ./moves { Move }
import ./samples { lone_seed, toothpicks }

// A ring has no end that sprouts, and a single stick grows a straight line.
const ring = Piece.of_walks(:square, "0123")
const stick = Piece.of_walks(:square, "0")

test "an experiment says why it has stopped" {
  expect Experiment(toothpicks(23), 5).status() == :growing
  expect Experiment(toothpicks(22), 5).status() == :short_of_pieces
  expect Experiment(lone_seed(ring, 22), 1).status() == :no_free_ends
}

test "a figure that stops short is left as it was then, whatever was to come" {
  post = Segment { from: Point { x: 50, y: 0 }, to: Point { x: 50, y: 0 }, after: 9 }
  stopped = Experiment(Plan { ..toothpicks(22), walls: [post] }, 1 << 40)
  expect stopped.figure == Experiment(toothpicks(22), 5).figure
}

test "going back leaves a later seed to be laid in its own generation" {
  var experiment = Experiment(toothpicks(1000), 6)
  expect experiment.plant(Pose { at: Point { x: 20, y: 0 }, turn: 0 })
  expect Experiment(experiment.plan, 7).figure.births == [1, 2, 4, 4, 4, 8, 13]

  var earlier = Experiment(experiment.plan, 2)
  for _ in 2..7 { earlier.grow() }
  expect earlier.figure.births == [1, 2, 4, 4, 4, 8, 13]
}

// With rings, each generation has only seeds.
test "only the earliest seeds come early, and one that's crowded out holds up no other" {
  seeds = [(0, 0), (10, 9), (20, 5), (1, 3), (30, 5), (40, 30)].map(((x, after)) => Seed {
    pose: Pose { at: Point { x: i32(x), y: 0 }, turn: 0 },
    after,
  })

  var experiment = Experiment(Plan { ..lone_seed(ring, 100), seeds })
  while experiment.grow() {}
  expect experiment.figure.births == [1, 2, 1, 1]
  expect experiment.plan.seeds.map(seed => seed.after) == [0, 2, 1, 1, 1, 3]
  expect experiment.fate(experiment.plan.seeds[3]) == :crowded_out
}

type Tried = Move where it is :grow | :add_pieces(_) | :plant(_, _) | :wall(_, _, _, _)

// These are made on the bare experiment. Unlike a world, it takes a seed right beside a piece, and
// keeps lace that a wall is drawn across.
test "the plan grows the same figure again, whatever was done along the way" (moves: [Tried; 12]) {
  var experiment = Experiment(toothpicks(40), 1)
  for move in moves {
    match move.within(8) {
      :grow => experiment.grow()
      :add_pieces(count) => experiment.refill(count)
      :plant(x, y) => experiment.plant(Pose { at: Point { x, y }, turn: 1 })
      :wall(x, y, to_x, to_y) => {
        experiment.build_wall(Point { x, y }, Point { x: to_x, y: to_y })

        // The wall is finished, by going back to before any seed that it took, or else by
        // bringing seeds forward if it has left no end free.
        figure = copy experiment.figure
        taken_in = figure.first_generation_with(
          laid => laid.parent is none and figure.walls.has(laid.pose.at)
        )
        if taken_in is some(generation) {
          experiment = Experiment(experiment.plan, generation - 1)
        } else {
          experiment.hasten_seeds()
        }
      }
      else => panic("it isn't tried here")
    }
  }

  again = Experiment(experiment.plan, experiment.generation())
  expect again.skyline == experiment.skyline and again.figure.box == experiment.figure.box
  expect again.figure.frontier.touched == experiment.figure.frontier.touched
  expect Set.of(again.figure.frontier.sprouts.keys())
    == Set.of(experiment.figure.frontier.sprouts.keys())
}

// The time limit is what's being tested.
test "a thin figure goes back twenty times without a long wait" {
  set_time_limit(30s)
  for generation in reverse 3980..4000 {
    experiment = Experiment(lone_seed(stick), generation)
    expect experiment.figure.laid.size == 2 * generation - 1
  }
}
