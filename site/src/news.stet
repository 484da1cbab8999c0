// What has become of the seeds since the page last spoke of them. It's found by comparing the two
// lists, so no way of dropping a seed can go unnoticed.
import ./experiment { Seed }

pub data News { taken: Size }

// A seed is known by its pose.
pub fn News.between(before: [Seed], after: [Seed]) -> News {
  claim result.taken == before.count(seed => after.all(other => other.pose != seed.pose))

  News { taken: before.count(seed => not after.any(other => other.pose == seed.pose)) }
}

pub fn News.sentences(self) -> List<Text> {
  claim result.is_empty() == (@taken == 0)

  var said = List<Text>()
  if @taken > 0 { said.push("Your wall took {@taken.with_noun("seed", "seeds")}.") }
  said
}
