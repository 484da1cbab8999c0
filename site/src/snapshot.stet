// A figure at one moment. It's what Undo goes back to, and what a reload brings back.
import bytes { Bytes }
import ./recipe { Recipe }
import ./scenes { Scene }
import ./seal

// `scene` is the gallery figure that it is, or is a change of.
pub data Snapshot { recipe: Recipe, scene: Scene? }
pub Snapshot is Bytes

// A figure is one's own unless it's just what the gallery's button gives, in some generation.
pub fn Snapshot.is_own(self) -> Bool {
  scene = @scene else return true
  @recipe != Recipe.of_plan(scene.plan(), @recipe.generation)
}

pub fn Snapshot.text(self) -> Text { seal.seal(bytes.encode(self)) }

pub fn read(text: Str) -> Snapshot? { bytes.try_decode<Snapshot>(try seal.unseal(text)) }
