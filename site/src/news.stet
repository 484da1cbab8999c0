// What has become of the seeds since the page last spoke of them. It's found by comparing the two
// lists, so no way of dropping or moving a seed can go unnoticed.
import ./experiment { Seed }

pub data News { taken: Size, moved_to_start: Size, hastened: Size }

// A seed is known by its pose.
pub fn News.between(before: [Seed], after: [Seed]) -> News {
  claim (result.taken + result.moved_to_start + result.hastened)
    == before.count(seed => not after.has(seed))
  claim result.taken == before.count(seed => after.all(other => other.pose != seed.pose))

  changed = before.filter(seed => not after.has(seed))
  moved = changed.filter_map(seed => after.first_where(other => other.pose == seed.pose))
  News {
    taken: changed.size - moved.size,
    moved_to_start: moved.count(seed => seed.after == 0),
    hastened: moved.count(seed => seed.after > 0),
  }
}

pub fn News.sentences(self) -> List<Text> {
  claim result.size == [@taken, @moved_to_start, @hastened].count(count => count > 0)

  var said = List<Text>()
  if @taken > 0 {
    said.push("Your wall took {@taken.with_noun("seed", "seeds")}.")
  }

  if @moved_to_start > 0 {
    said.push("{@moved_to_start.with_noun("seed was", "seeds were")} moved to the start.")
  }

  if @hastened > 0 {
    said.push(
      "No end was free, so {@hastened.with_noun("seed was", "seeds were")} brought forward."
    )
  }

  said
}
