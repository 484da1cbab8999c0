// Pieces for the tests to generate, and a way to read back what the page writes.
import ./lattice { Lattice, Point, Turn }
import ./piece { Piece }

// Some walks from the root, with their mirror images or not. The bits of `caps` say which of the
// loose ends don't sprout.
pub data Doodle { lattice: Lattice, walks: [Walk; 3], is_mirrored: Bool, caps: u8? }

pub data Walk { first: Turn, second: Turn?, third: Turn? }

pub fn Doodle.piece(self) -> Piece { @piece_on(@lattice) }

pub fn Doodle.piece_on(self, lattice: Lattice) -> Piece {
  var words = List<Text>()
  for number, walk in @walks {
    // Generated numbers lean toward 0, so each walk sets off in its own direction.
    turns = [some(walk.first), walk.second, walk.third].filter_map(
      turn => turn.map(one => lattice.add_turns(one, number))
    )
    words.push(turns.map(turn => "{turn}").join(""))
    if @is_mirrored {
      words.push(turns.map(turn => "{lattice.negate(turn)}").join(""))
    }
  }

  var capped = List<Point>()
  for number, end in Piece.of_walks(lattice, words.join(" ")).ends {
    if (((@caps else 0) >> number) & 1) == 1 { capped.push(end.at) }
  }

  Piece.of_walks(lattice, words.join(" "), capped)
}

// The whole numbers in some text, in order and without their signs.
pub fn numbers_in(text: Str) -> List<Int> {
  spaced = text.bytes.map(byte => if byte.is_digit() { byte } else { ' ' })
  spaced.words().list().filter_map(word => word.utf8_lossy().to_int())
}
