import ./experiment { Plan }

test "a gallery figure becomes one's own once its seeds, walls or box change, but not as it grows" {
  plan = Scene.garden.plan()
  expect not Snapshot { recipe: Recipe.of_plan(plan, 40), scene: :garden }.is_own()
  for changed in [
    Plan { ..plan, seeds: plan.seeds + [scenes.seed(0, 9, 0, family: 2)] },
    Plan { ..plan, walls: plan.walls[1..] },
    Plan { ..plan, supply: 150_000 },
  ] {
    expect Snapshot { recipe: Recipe.of_plan(changed, 40), scene: :garden }.is_own()
  }
}

// That's how an entry or a link opens.
test "a figure that didn't come from the gallery is one's own, even if the gallery has it too" {
  expect Snapshot { recipe: Recipe.of_plan(Scene.garden.plan(), 40), scene: none }.is_own()
}
