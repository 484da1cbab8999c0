// Shows the gallery's figures one after another, until someone takes over.
import ./playback
import ./session

pub var is_on = true

pub fn switch(is_wanted: Bool) { @is_on = is_wanted }

pub fn stop() { @is_on = false }

// A finished figure is left for a while to be admired.
task go_on {
  run while @is_on and playback.is_playing and session.status != :growing

  await sleep(8s)
  session.tour_to(session.scene?.next() else :toothpick)
}
