// How the table's births compare with an entry's, over the generations that both have.

pub type Verdict = agree(through: Size) | differ(generation: Size, here: Size, there: Size)

pub fn compare(on_table: [Size], kept: [Size]) -> Verdict {
  claim match result {
    :agree(through) =>
      through == min(on_table.size, kept.size) and on_table[..through] == kept[..through]
    :differ(generation, here, there) => 1 <= generation <= min(on_table.size, kept.size)
      and on_table[..generation - 1] == kept[..generation - 1]
      and here == on_table[generation - 1]
      and there == kept[generation - 1]
      and here != there
  }

  shared = min(on_table.size, kept.size)
  for i in 0..shared {
    if on_table[i] != kept[i] { return :differ(i + 1, on_table[i], kept[i]) }
  }

  :agree(shared)
}

// `name` is the entry's.
pub fn Verdict.sentence(self, name: Str) -> Text {
  match self {
    :agree(0) => "They have no generation in common."
    :agree(through) => "They agree through generation {through}."
    :differ(generation, here, there) => "They first differ in generation {generation}, with {here.with_commas()} on the table and {there.with_commas()} in “{name}”."
  }
}
