// The counts of a figure, written out for someone to take away.
import csv
import ./experiment { Family }

// For each generation, how many pieces were on the table once it had been laid.
pub fn totals(births: [Size]) -> List<Int> {
  claim result.size == births.size
  claim every i, total in result { total == births[..i + 1].sum() }

  var found = List<Int>(), total = 0
  for count in births {
    total += count
    found.push(total)
  }

  found
}

// As in "1, 2, 4, 4", which is how a sequence is looked up.
pub fn sequence(counts: [Int]) -> Text { counts.map(count => "{count}").join(", ") }

// A generation's row of the table. `descent` has each piece's family, in the order of laying.
fn row(
  births: [Size],
  generation: Size,
  total: Size,
  descent: [Family],
  families: [Family],
) -> List<Int> {
  proved require 1 <= generation <= births.size and births.sum() == descent.size
  proved require total == births[..generation].sum()
  claim result.size == 3 + families.size
  claim result[0] == generation and result[1] == births[generation - 1] and result[2] == total
  claim every column, family in families {
    result[3 + column] == descent[births[..generation - 1].sum()..total].count(one => one == family)
  }

  count = births[generation - 1]
  born = counted(descent[total - count..total])
  leading: List<Int> = [generation, count, total]
  leading + families.map(family => born.get(family) else 0)
}

fn counted(descent: [Family]) -> Map<Family, Int> {
  claim every family: Family {
    (result.get(family) else 0) == descent.count(one => one == family)
  }

  var counts = Map<Family, Int>()
  for family in descent { counts.increment(family) }
  counts
}

// A row for each generation, with a column for each family's births.
pub fn table_text(births: [Size], descent: [Family], families: [Family]) -> Text {
  require births.sum() == descent.size

  var out = csv.Writer.for_people(',', line_ending: :lf)
  leading: List<Text> = ["generation", "births", "total"]
  out.write_row(leading + families.map(family => "family {family}"))
  for position, total in totals(births) {
    out.write_row(row(births, position + 1, total, descent, families).map(number => "{number}"))
  }

  out.take_text()
}
