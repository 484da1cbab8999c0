// An experiment as it's written down, to be kept or shared. Growth has no chance in it, so the
// pieces themselves are left out.
import bytes { Bytes }
import ./dyes { dyes }
import ./experiment { Experiment, Plan, Seed }
import ./lattice { Lattice, Point }
import ./piece { Piece, Stick }
import ./scenes { full_box, largest_supply, refill_size }
import ./sketch
import ./wall { Segment }

// One can come from anywhere, so nothing is known of it until it's been grown.
pub data Recipe {
  lattice: Lattice,
  sticks: List<Stick>,
  capped: List<Point>,
  seeds: List<Seed>,
  walls: List<Segment>,
  supply: Size,
  first_dye: Size,
  generation: Size,
}

pub Recipe is Bytes

pub fn Recipe.of(experiment: Experiment) -> Recipe {
  Recipe.of_plan(experiment.plan, experiment.generation())
}

pub fn Recipe.of_plan(plan: Plan, generation: Size) -> Recipe {
  Recipe {
    lattice: plan.piece.lattice,
    sticks: plan.piece.sticks,
    capped: sketch.capped_ends(plan.piece),
    seeds: plan.seeds,
    walls: plan.walls,
    supply: plan.supply,
    first_dye: plan.first_dye,
    generation,
  }
}

// This trusts the recipe, so it's only for one that the page has just written, or has checked.
pub fn Recipe.plan(self) -> Plan {
  piece = Piece(@lattice, @sticks, @capped)
  Plan { piece, seeds: @seeds, walls: @walls, supply: @supply, first_dye: @first_dye }
}

// Returns none if the page couldn't have made this experiment.
pub fn Recipe.grow(self) -> Experiment? {
  // It's just what was written down, so no seed has moved and no generation is missing.
  claim if result is some(experiment) { Recipe.of(experiment) == self }

  // It has nothing that a person couldn't put on the table.
  claim if result is some(experiment) {
    experiment.plan.piece.sticks.size <= 12
      and 100_000 <= experiment.figure.supply <= 300_000
      and experiment.figure.has_heeded_walls()
  }

  if not (@fits_pad() and @has_possible_box() and @has_possible_seeds()) { return none }
  experiment = Experiment(@plan(), @generation)
  is_faithful = Recipe.of(experiment) == self and experiment.figure.has_heeded_walls()
  if is_faithful and @first_dye < dyes.size { experiment } else { none }
}

fn Recipe.fits_pad(self) -> Bool {
  @sticks.size <= sketch.most_sticks
    and Set.of(@sticks.map(stick => stick.in_order())).size == @sticks.size
    and @sticks.all(
      stick => sketch.is_on_pad(@lattice, stick.from)
        and sketch.is_on_pad(@lattice, stick.to)
        and @lattice.direction(stick.from, stick.to) is not none
    )
}

fn Recipe.has_possible_box(self) -> Bool {
  full_box <= @supply <= largest_supply
    and (@supply - full_box) % refill_size == 0
    and @generation <= @supply
}

// Each has a point of its own, and a family above the last one's, unless they're the first ring.
fn Recipe.has_possible_seeds(self) -> Bool {
  for i in 1..@seeds.size {
    is_in_ring = i < @lattice.ways and @seeds[i].family == 1 and @seeds[i - 1].family == 1
    if not is_in_ring and @seeds[i].family <= @seeds[i - 1].family { return false }
  }

  Set.of(@seeds.map(seed => seed.pose.at)).size == @seeds.size
    and @seeds.all(seed => @lattice.allows(seed.pose.turn) and seed.after <= @supply)
}
