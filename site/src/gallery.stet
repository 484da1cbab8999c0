// A button for each scene, with a small picture of its piece.
import ./piece { Piece }
import ./plane
import ./scenes { Scene }
import ./session
import ./tour

pub view Gallery() {
  <section aria-labelledby="gallery-title">
    <header>
      <h2 id="gallery-title">"Figures"</h2>
      <label>
        "Tour them all"
        <input type="checkbox" role="switch" checked={tour.is_on} on.change={tour.switch(checked)}/>
      </label>
    </header>
    <div class="gallery">
      for scene in Scene.all {
        <button
          class="plain"
          aria-pressed={session.scene == scene}
          on.click={session.choose(scene)}
        >
          <Glyph piece={scene.piece()}/>
          {scene.label}
        </button>
      }
    </div>
    <p class="caption muted">{session.scene?.caption else "A figure of your own."}</p>
  </section>
}

view Glyph(piece: Piece) {
  middle =
    piece.points.sum(point => plane.position(piece.lattice, point).y) / F32(piece.points.size)

  <svg viewBox="-2.3 {middle - 1.3} 4.6 2.6" aria-hidden="true">
    for i, stick in piece.sticks key i {
      from = plane.position(piece.lattice, stick.from)
      to = plane.position(piece.lattice, stick.to)
      <line x1={from.x} y1={from.y} x2={to.x} y2={to.y}/>
    }
  </svg>
}
