// The page's state, and each thing that a person can do to it.
import ./experiment { Plan, Seed }
import ./lattice { Pose, origin }
import ./piece { Piece }
import ./world { World }

pub var world = World(Plan {
  piece: Piece.of_walks(:square, "1 3"),
  seeds: [Seed { pose: Pose { at: origin, turn: 0 } }],
  supply: 100_000,
})

pub fn resize(width: F64, height: F64) { @world.camera.resize(width, height) }

task keep_time {
  var last_frame = await Window.next_frame()
  loop {
    now = await Window.next_frame()

    // A hidden tab gets no frames, so the gap is limited.
    @world.pass_time(F32(min(now - last_frame, 250.0) / 1000.0))
    last_frame = now
  }
}
