import ./experiment { Plan, Seed }
import ./piece { Piece, Stick }
import ./samples { at }
import ./scenes { Scene }
import ./wall { Segment }

fn plain() -> Recipe { Recipe.of(Experiment(Scene.toothpick.plan(), 4)) }

test "a link is refused wherever it's cut short or changed" {
  text = write(Recipe.of(Experiment(Scene.garden.plan(), 3)))
  expect read(text).generation() == 3
  for i in 0..text.size {
    expect read(text.first_bytes(i)) fails Refusal.damaged
    for other in ["A", "a", "0", ".", "%", "é", ""] {
      changed = "{text.first_bytes(i)}{other}{text.bytes[i + 1..].utf8_lossy()}"
      if changed != text { expect read(changed) fails Refusal.damaged }
    }
  }
}

test "a link that someone already has still opens" {
  text = "iDYEyzjFb4GnIcGV2Lrvi_AYHsDwpqMDNFanZmOnAQCCrUIxQ4KLrfiyAAAAAhSCrUIxQ4KLrfiyABhQAQMK"
    + "gq1CMUOCi634sgAYVAJgogJhCrgVgout-LIAAYKLrfiyAACCi634sgAggout-LIAAAAaoIYBYA.b2ac8c9f"
  expect read(text).figure.laid.size == 778
}

test "two walls that meet are still two in a link, once the one drawn between them is erased" {
  drawn: List<Segment> = [
    Segment { from: at(9, 9), to: at(9, 20) },
    Segment { from: at(-9, 9), to: at(-9, 20) },
    Segment { from: at(9, 20), to: at(20, 20) },
  ]
  opened = read(write(Recipe { ..plain(), walls: wall.without_wall(drawn, 1) }))
  expect wall.without_wall(opened.plan.walls, 0) == [drawn[2]]
}

// A recipe that has this much of what the limit is on.
fn with_amount(limit: Limit, amount: Int) -> Recipe {
  match limit {
    :generations => Recipe {
      ..plain(),
      sticks: Piece.of_walks(:square, "0").sticks,
      generation: amount,
    }
    :seeds => Recipe {
      ..plain(),
      seeds: List.filled_by(amount, k => scenes.seed(i32(k * 9), 0, 0, family: k + 1)),
    }
    :families => Recipe { ..plain(), seeds: [scenes.seed(0, 0, 0, family: amount)] }
    :walls => Recipe {
      ..plain(),
      walls: List.filled_by(amount, k => Segment { from: at(k, 9), to: at(k + 1, 9) }),
    }
    :wall_length => Recipe {
      ..plain(),
      walls: [Segment { from: at(9, 9), to: at(10, 8 + amount) }],
    }
    :distance => Recipe { ..plain(), seeds: [scenes.seed(i32(1 - amount), -1, 0)] }
  }
}

test "a link opens at each of README.md's limits, and not beyond" {
  set_time_limit(3m)
  (limit, most) = each(
    (Limit.generations, 20_000),
    (Limit.seeds, 500),
    (Limit.families, 1_000_000),
    (Limit.walls, 5_000),
    (Limit.wall_length, 50_000),
    (Limit.distance, 1_000_000),
  )
  expect Recipe.of(read(write(with_amount(limit, most)))) == with_amount(limit, most)
  expect read(write(with_amount(limit, most + 1))) fails Refusal.beyond(limit)
}

test "a forged link is refused, or opens as just what it says" (
  field: u8,
  forged: Recipe,
  stick: Stick,
  seed: Seed,
) {
  set_time_limit(3m)
  recipe = match field % 6 {
    0 => forged
    1 => Recipe { ..plain(), sticks: plain().sticks + [stick], capped: forged.capped }
    2 => Recipe { ..plain(), seeds: plain().seeds + [seed] }
    3 => Recipe { ..plain(), walls: forged.walls }
    4 => Recipe { ..plain(), generation: forged.generation }
    else => Recipe { ..plain(), lattice: forged.lattice, first_dye: forged.first_dye }
  }

  opened = read(write(recipe)) catch e {
    expect e != Refusal.damaged
    return
  }

  expect Recipe.of(opened) == recipe
}

test "bytes that have a true checksum and aren't a recipe are refused" (content: List<u8>) {
  expect read(seal.seal(content)) fails Refusal.impossible
}
