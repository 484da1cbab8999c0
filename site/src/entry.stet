// One entry of the notebook, and the text that it's stored as.
import bytes { Bytes }
import unicode
import ./experiment { Experiment }
import ./recipe { Recipe }
import ./seal

pub const longest_name = 60

pub type Name = Text where 1 <= it.char_count() <= longest_name

pub fn name_from(typed: Str) -> Name? { Name.of(unicode.trim(typed)) }

// The births are kept too, so that an entry can be listed and compared without growing it.
pub type Specimen { pub readonly recipe: Recipe, pub readonly births: List<Size> }
  claim @births.size == @recipe.generation

pub Specimen is Bytes

pub fn Specimen.of(experiment: Experiment) -> Specimen {
  claim result.recipe == Recipe.of(experiment) and result.births == experiment.figure.births
  claim result.pieces() == experiment.figure.laid.size

  Specimen { recipe: Recipe.of(experiment), births: experiment.figure.births }
}

pub fn Specimen.pieces(self) -> Int { @births.sum() }

// A newer entry has a higher `number`, which holds even if the clock is set back.
pub data Entry { name: Name, number: Int, specimen: Specimen }
pub Entry is Bytes

pub fn Entry.text(self) -> Text { seal.seal(bytes.encode(self)) }

pub fn read(text: Str) -> Entry? {
  claim every entry: Entry {
    if text == entry.text() { result == entry }
  }

  bytes.try_decode<Entry>(try seal.unseal(text))
}
