// Plans and pieces for the tests to begin from, and ways to compare and read back what comes of
// them.
import ./experiment { Plan }
import ./lattice { Lattice, Point, Turn }
import ./piece { Piece }
import ./scenes
import ./world { World }

pub fn at(x: Int, y: Int) -> Point { Point { x: i32(x), y: i32(y) } }

// ## Plans

pub fn lone_seed(piece: Piece, supply: Size = 100_000) -> Plan {
  Plan { ..scenes.alone(piece), supply }
}

pub fn toothpicks(supply: Size = 100_000) -> Plan {
  lone_seed(Piece.of_walks(:square, "1 3"), supply)
}

// ## Pieces to generate

// Some walks from the root, with their mirror images or not. The bits of `caps` say which of the
// loose ends don't sprout.
pub data Doodle { lattice: Lattice, walks: [Walk; 3], is_mirrored: Bool, caps: u8? }

pub data Walk { first: Turn, second: Turn?, third: Turn? }

pub fn Doodle.piece(self) -> Piece { @piece_on(@lattice) }

pub fn Doodle.piece_on(self, lattice: Lattice) -> Piece {
  var words = List<Text>()
  for number, walk in @walks {
    // Generated numbers lean toward 0, so each walk sets off in its own direction.
    turns = [some(walk.first), walk.second, walk.third].filter_map(
      turn => turn.map(one => lattice.add_turns(one, number))
    )
    words.push(turns.map(turn => "{turn}").join(""))
    if @is_mirrored {
      words.push(turns.map(turn => "{lattice.negate(turn)}").join(""))
    }
  }

  var capped = List<Point>()
  for number, end in Piece.of_walks(lattice, words.join(" ")).ends {
    if (((@caps else 0) >> number) & 1) == 1 { capped.push(end.at) }
  }

  Piece.of_walks(lattice, words.join(" "), capped)
}

// ## Comparing and reading back

// All that the page shows or will grow from, in the order that it's drawn in.
pub fn expect_same_figure(one: World, other: World) {
  (figure, again) = (one.experiment.figure, other.experiment.figure)
  expect figure == again and figure.frontier.sprouts.keys() == again.frontier.sprouts.keys()
  expect one.lineage == other.lineage
  expect one.experiment.skyline == other.experiment.skyline
}

// The figure is the same, and so are its plan, its symmetries and what became of each seed.
pub fn expect_same_experiment(one: World, other: World) {
  expect_same_figure(one, other)
  expect one.experiment.plan == other.experiment.plan
  expect one.experiment.balance == other.experiment.balance
  expect one.experiment.plan.seeds.all(
    seed => one.experiment.fate(seed) == other.experiment.fate(seed)
  )
}

// The whole numbers in some text, in order and without their signs.
pub fn numbers_in(text: Str) -> List<Int> {
  spaced = text.bytes.map(byte => if byte.is_digit() { byte } else { ' ' })
  spaced.words().list().filter_map(word => word.utf8_lossy().to_int())
}
