// The text that a link has after its #, which holds a whole experiment.
import bytes
import ./experiment { Experiment }
import ./lattice { Point, origin }
import ./recipe { Recipe }
import ./seal

// A link can come from anyone, so these bound the work of opening one.
pub table Limit | most: Int | unit: Str {
  generations   | 20_000    | "generations"
  seeds         | 500       | "seeds"
  families      | 1_000_000 | "as a family's number"
  walls         | 5_000     | "straight stretches of wall"
  wall_length   | 50_000    | "sticks of wall"
  distance      | 1_000_000 | "sticks from the middle to a seed or a wall"
}

pub fn Limit.text(self) -> Text { "{@most.with_commas()} {@unit}" }

fn Limit.measure(self, recipe: Recipe) -> Int {
  match self {
    :generations => recipe.generation
    :seeds => recipe.seeds.size
    :families => recipe.seeds.map(seed => seed.family).max() else 0
    :walls => recipe.walls.size
    :wall_length => recipe.walls.sum(one => steps_between(one.from, one.to))
    :distance => {
      points =
        recipe.seeds.map(seed => seed.pose.at) + recipe.walls.flat_map(one => [one.from, one.to])
      points.map(point => steps_between(origin, point)).max() else 0
    }
  }
}

// Along the lattice's two axes, which is never shorter than a straight line.
fn steps_between(from: Point, to: Point) -> Int {
  (Int(to.x) - from.x).abs() + (Int(to.y) - from.y).abs()
}

pub fn broken_limit(recipe: Recipe) -> Limit? {
  Limit.all.first_where(limit => limit.measure(recipe) > limit.most)
}

pub type Refusal = damaged | beyond(Limit) | impossible

pub fn write(recipe: Recipe) -> Text { seal.seal(bytes.encode(recipe)) }

pub fn read(text: Str) -> Experiment fails Refusal {
  // It opens as the experiment that it was written from, and no other.
  claim if succeeds {
    every recipe: Recipe {
      if text == write(recipe) { Recipe.of(result) == recipe }
    }
  }

  claim if seal.unseal(text) is none { fails Refusal.damaged }
  claim if succeeds {
    result.generation() <= 20_000
      and result.plan.seeds.size <= 500
      and result.plan.walls.size <= 5_000
  }

  content = seal.unseal(text) else fail Refusal.damaged
  recipe = bytes.try_decode<Recipe>(content) else fail Refusal.impossible
  if broken_limit(recipe) is some(limit) { fail Refusal.beyond(limit) }
  recipe.grow() else fail Refusal.impossible
}
