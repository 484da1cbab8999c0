// What the picture needs to know of each piece's descent: whose family it's in, and how much has
// grown from it.
import shading { Vec2 }
import ./camera { Bounds }
import ./figure { Figure }
import ./plane

// Each seed founds a family. `families` has an entry for each piece, and `founders` for each seed.
pub type Lineage {
  pub readonly families: List<Size> = [],
  pub readonly founders: List<Vec2> = [],
  pub readonly populations: List<Size> = [],
  pub readonly bounds: Bounds? = none,
}

pub fn Lineage.new() -> Lineage { Lineage {} }

// Takes in the pieces that have been laid since the last call.
pub fn Lineage.catch_up(edit self, figure: Figure) {
  for laid in figure.laid[@families.size..] {
    at = plane.position(figure.piece.lattice, laid.pose.at)
    @bounds = (@bounds else Bounds.around(at)).including(at)
    family = if laid.parent is some(parent) { @families[parent] } else { @found_family(at) }
    @families.push(family)
    @populations[family] += 1
  }
}

fn Lineage.found_family(edit self, at: Vec2) -> Size {
  @founders.push(at)
  @populations.push(0)
  @founders.size - 1
}

// For each piece, how many pieces its branch has, counting itself. The count is negative if the
// branch has no free ends left, which lets the GPU be sent one number and not two.
pub fn branch_sizes(figure: Figure) -> List<F32> {
  var sizes = List.filled(figure.laid.size, F32(1)), is_alive = List.filled(figure.laid.size, false)
  for _, parent in figure.frontier.sprouts {
    if parent is some(number) { is_alive[number] = true }
  }

  // A piece always comes after its parent, so its branch is complete by the time that it's reached.
  for number, laid in reverse figure.laid {
    if laid.parent is some(parent) {
      sizes[parent] += sizes[number]
      if is_alive[number] { is_alive[parent] = true }
    }

    if not is_alive[number] { sizes[number] = -sizes[number] }
  }

  sizes
}
