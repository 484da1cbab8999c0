// The generations that someone has picked out on the skyline, which the figure then shows too.
import ./session
import ./skyline { Repeat, Stretch }
import ./tint { Band, Highlight }

pub var generation: Size? = none

// A repeat is known by where it starts, since it gets longer for as long as it holds.
var hovered: Size? = none
pub var pinned: Size? = none

pub live repeats = session.world.experiment.skyline.repeats

pub live repeat: Repeat? = @repeats.first_where(
  one => some(one.start) == (if @hovered is none { @pinned } else { @hovered })
)

pub live highlight = if @generation is some(one) {
  Highlight { echo: Band { first: F32(one), last: F32(one) } }
} else if @repeat is some(one) {
  Highlight { source: band(one.source_stretch()), echo: band(one.echo_stretch()) }
} else {
  Highlight {}
}

fn band(stretch: Stretch) -> Band { Band { first: F32(stretch.first), last: F32(stretch.last) } }

pub fn hover_generation(found: Size?) { @generation = found }

pub fn hover_repeat(start: Size?) { @hovered = start }

pub fn toggle_pin(start: Size) {
  @pinned = if @pinned == start { none } else { start }
}

task forget_with_each_figure {
  restart on session.world.edition

  (@generation, @hovered, @pinned) = (none, none, none)
}
