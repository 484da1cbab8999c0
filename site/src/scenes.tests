import ./experiment { Experiment }

test "every scene grows until its box runs short" {
  set_time_limit(2m)
  var experiment = Experiment(each(Scene.all).plan())
  while experiment.grow() {}
  expect experiment.status() == :short_of_pieces and experiment.figure.laid.size > 90_000
}

test "the rings of seeds keep all of their symmetry" {
  expect Experiment(Scene.snowflake.plan(), 40).balance.describe() == "6-fold, 6 mirrors"
  expect Experiment(Scene.quilt.plan(), 40).balance.describe() == "4-fold, 4 mirrors"
}

test "the garden starts symmetric, and its walls leave it none" {
  expect Experiment(Scene.garden.plan(), 10).balance.describe() == "3-fold, 3 mirrors"
  expect Experiment(Scene.garden.plan(), 110).balance.describe() == "None"
}

test "the star's surges are multiples of earlier ones" {
  expect Experiment(Scene.star.plan(), 64).skyline.repeats
    .any(repeat => repeat.factor > 1 and repeat.length > 30)
}
