// The generations that someone has picked out on the skyline, which the figure then shows too.
import ./session
import ./skyline { Repeat, Stretch }
import ./tint { Band, Highlight }

pub var generation: Size? = none

// A repeat is known by where it starts, since it gets longer for as long as it holds.
var hovered: Size? = none
pub var pinned: Size? = none

live repeats = session.world.experiment.skyline.repeats

// Older repeats are still true, but there's only room for one that's pinned.
live older = max(@repeats.size - 12, 0)
pub live listed = @repeats[..@older].filter(one => @pinned == one.start) + @repeats[@older..]

// A button that goes from under the pointer never hears it leave, so `hovered` may be out of date.
live chosen = if @listed.any(one => @hovered == one.start) { @hovered } else { @pinned }
pub live repeat: Repeat? = @listed.first_where(one => @chosen == one.start)

pub live highlight = if @generation is some(one) {
  Highlight { echo: Band { first: F32(one), last: F32(one) } }
} else if @repeat is some(one) {
  Highlight { source: band(one.source_stretch()), echo: band(one.echo_stretch()) }
} else {
  Highlight {}
}

fn band(stretch: Stretch) -> Band { Band { first: F32(stretch.first), last: F32(stretch.last) } }

pub fn hover_generation(found: Size?) { @generation = found }

pub fn hover_repeat(start: Size?) { @hovered = start }

pub fn toggle_pin(start: Size) {
  @pinned = if @pinned == start { none } else { start }
}

task forget_with_each_figure {
  restart on session.world.edition

  (@generation, @hovered, @pinned) = (none, none, none)
}
