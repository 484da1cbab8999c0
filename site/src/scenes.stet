// Figures to begin from.
import ./experiment { Family, Plan, Seed }
import ./lattice { Lattice, Point, Pose, Turn }
import ./piece { Piece }
import ./wall { Segment }

pub const full_box = 100_000
pub const refill_size = 50_000

// Beyond this many pieces, a frame takes too long on an ordinary computer.
pub const largest_supply = 300_000

pub table Scene | label: Str  | lattice: Lattice | walks: Str      | first_dye: Size | caption: Str {
  toothpick     | "Toothpick" | :square          | "1 3"           | 0               | "One stick. It fills a square, and stalls, at each power of two."
  snowflake     | "Snowflake" | :triangular      | "0 1 5"         | 1               | "Six bird's feet in a ring, which grow in perfect step."
  rivals        | "Rivals"    | :square          | "0 1 3"         | 0               | "Three seeds race for the same table."
  star          | "Star"      | :triangular      | "0 10 50"       | 5               | "Each surge is an exact multiple of an earlier one."
  hook          | "Hook"      | :square          | "11 03"         | 2               | "A lopsided piece, whose figure leans as it grows."
  garden        | "Garden"    | :triangular      | "01 05"         | 4               | "A fork finds the gaps in its walls, and loses its symmetry."
  quilt         | "Quilt"     | :square          | "10 30"         | 0               | "Four cups that only ever grow outward."
  rose          | "Rose"      | :triangular      | "10 150 50 510" | 3               | "Antlers that open in petals, in surges that triple earlier ones."
  doily         | "Doily"     | :square          | "2 211 233"     | 1               | "An anchor that grows backward, in a rhythm that seldom repeats."
}

pub fn Scene.next(self) -> Scene { Scene.all[(Int(self) + 1) % Scene.all.size] }

pub fn Scene.piece(self) -> Piece { Piece.of_walks(@lattice, @walks) }

pub fn Scene.plan(self) -> Plan {
  seeds: List<Seed> = match self {
    :toothpick => [seed(0, 0, 0)]
    :snowflake => ring(@lattice, 1)
    :rivals => [seed(9, -14, 0), seed(4, 17, 1, family: 2), seed(-16, -3, 2, family: 3)]
    :star => ring(@lattice, 3)
    :hook => [seed(0, 0, 0)]
    :garden => [seed(-1, 0, 0)]
    :quilt => ring(@lattice, 2)
    :rose => ring(@lattice, 2)
    :doily => [seed(0, 0, 0)]
  }

  Plan {
    piece: @piece(),
    seeds,
    walls: if self == :garden { garden_walls() } else { [] },
    supply: full_box,
    first_dye: @first_dye,
  }
}

pub fn alone(piece: Piece) -> Plan { Plan { piece, seeds: [seed(0, 0, 0)], supply: full_box } }

pub fn seed(x: i32, y: i32, turn: Turn, family: Family = 1) -> Seed {
  Seed { pose: Pose { at: Point { x, y }, turn }, family }
}

// A seed in each direction, facing out.
pub fn ring(lattice: Lattice, radius: i32) -> List<Seed> {
  List.filled_by(lattice.ways, turn => Seed {
    pose: Pose { at: lattice.rotate(Point { x: radius, y: 0 }, turn), turn },
  })
}

// Some sides of three hexagons, one inside another.
fn garden_walls() -> List<Segment> {
  sides(30, [0, 2, 4]) + sides(70, [1, 2, 4, 5]) + sides(130, [0, 1, 3])
}

fn sides(radius: i32, turns: [Turn]) -> List<Segment> {
  (lattice, corner) = (Lattice.triangular, Point { x: radius, y: 0 })
  turns.map(turn => Segment {
    from: lattice.rotate(corner, turn),
    to: lattice.rotate(corner, lattice.add_turns(turn, 1)),
  })
}
