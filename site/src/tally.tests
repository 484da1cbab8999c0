import ./experiment { Plan, Seed }
import ./lattice { Point, Pose }
import ./samples { Doodle, numbers_in }
import ./world { World }

test "a long history has a number for every generation, with no separators of thousands" {
  births = List.filled(5000, Size(1000))
  expect numbers_in(sequence(births)) == List.filled(5000, 1000)
  expect sequence(totals(births)).ends_with(", 4999000, 5000000")
}

expect table_text([2, 1], [3, 1, 3], [1, 3, 4])
  == "generation,births,total,family 1,family 3,family 4\n1,2,2,1,1,0\n2,1,3,0,1,0\n"

test "each row has what the table and the families gained in its generation" (
  doodle: Doodle,
  delays: [u8; 3],
) {
  seeds = List.filled_by(3, k => Seed {
    pose: Pose { at: Point { x: i32(k * 9), y: 0 }, turn: 0 },
    after: delays[k] % 6,
    family: 2 * k + 1,
  })

  var world = World(Plan { piece: doodle.piece(), seeds, supply: 500 }), rows = List<List<Int>>()
  while world.experiment.status() == :growing and rows.size < 12 {
    before = copy world
    world.step()
    total = world.experiment.figure.laid.size
    leading: List<Int> = [rows.size + 1, total - before.experiment.figure.laid.size, total]
    rows.push(
      leading + [1, 3, 5].map(family => population(world, family) - population(before, family))
    )
  }

  text = table_text(world.experiment.figure.births, world.lineage.families, [1, 3, 5])
  expect text.lines()[1..].map(line => numbers_in(line)) == rows
}

fn population(world: World, family: Family) -> Int { world.lineage.populations.get(family) else 0 }
