// The chart of births under the figure, and the repeats that have been found in it.
import ./chart
import ./counts { Counts }
import ./session
import ./skyline { Repeat, Stretch }
import ./spotlight

live births = session.world.experiment.skyline.births
live span = chart.span(@births.size)

live featured = if spotlight.repeat is none { spotlight.listed.last() } else { spotlight.repeat }

// A repeat that's picked out in the figure has a button, which names it and lets it go.
tested claim if spotlight.repeat is some(one) { spotlight.listed.has(one) }

pub view Repeats() {
  <div class="repeats" role="group" aria-label="Repeats">
    if spotlight.listed.is_empty() { <span class="muted">"No stretch has repeated yet."</span> }
    for repeat in spotlight.listed.reversed() key repeat.start {
      <button
        class="plain"
        class.featured={@featured == repeat}
        aria-pressed={spotlight.pinned == repeat.start}
        on.pointerenter={spotlight.hover_repeat(repeat.start)}
        on.pointerleave={spotlight.hover_repeat(none)}
        on.click={spotlight.toggle_pin(repeat.start)}
      >
        <span class="echo">{repeat.echo_stretch().text()}</span>
        " {repeat.relation_text()} "
        <span class="source">{repeat.source_stretch().text()}</span>
      </button>
    }
  </div>
}

pub view Skyline() {
  live peak = max(@births.max() else 0, 8)

  fn generation_under(event: PointerEvent) -> Size? {
    chart.generation_at(event.x / max(event.width, 1.0), @births.size)
  }

  <div>
    <div class="heading">
      <Counts/>
      <p class="legend"><Legend/></p>
    </div>
    <svg
      class="bars"
      viewBox="0 -{@peak} {@span} {@peak}"
      preserveAspectRatio="none"
      role="slider"
      tabindex="0"
      aria-label="Births in each generation"
      aria-valuemin="1"
      aria-valuemax={@births.size}
      aria-valuenow={spotlight.generation else @births.size}
      on.keydown.left.prevent={move_cursor(-1)}
      on.keydown.right.prevent={move_cursor(1)}
      on.keydown.enter={if spotlight.generation is some(generation) { session.rewind(generation) }}
      on.blur={spotlight.hover_generation(none)}
      on.pointermove={spotlight.hover_generation(generation_under(event))}
      on.pointerleave={spotlight.hover_generation(none)}
      on.click={if generation_under(event) is some(generation) { session.rewind(generation) }}
    >
      <path class="all" d={chart.path(@births, Stretch { first: 1, last: @births.size })}/>
      if @featured is some(repeat) {
        <path class="source" d={chart.path(@births, repeat.source_stretch())}/>
        <path class="echo" d={chart.path(@births, repeat.echo_stretch())}/>
      }
      for generation in breaks() { <path class="break" d="M{generation - 1} 0v-{@peak}"/> }
      if spotlight.generation is some(generation) {
        <path class="cursor" d="M{F64(generation) - 0.6} 0v-{@peak}"/>
      }
    </svg>
    <Swags/>
  </div>
}

fn move_cursor(by: Int) {
  wanted = (spotlight.generation else @births.size) + by
  if 1 <= wanted <= @births.size { spotlight.hover_generation(wanted) }
}

// The generations in which some symmetry was lost.
fn breaks() -> Set<Size> {
  Set.of(session.world.experiment.balance.lost.map(loss => loss.generation))
}

view Legend() {
  if spotlight.generation is some(generation) and @births.get(generation - 1) is some(count) {
    <b>"Generation {generation} laid {count.with_noun("piece", "pieces")}."</b>
    " Click to go back to it."
  } else {
    <b>"Births per generation."</b>
    " Latest {(@births.last() else 0).with_commas()}, most {(@births.max() else 0).with_commas()}."
  }
}

view Swags() {
  <div class="swags" aria-hidden="true">
    <svg viewBox="0 0 {@span} 10" preserveAspectRatio="none">
      for repeat in spotlight.listed key repeat.start {
        <path class.featured={@featured == repeat} d={chart.swag(repeat)}/>
      }
    </svg>
    if @featured is some(repeat) {
      <span style.left="{middle_percent(repeat)}%">
        if repeat.factor == 1 { "the same again" } else { "× {repeat.factor}" }
      </span>
    }
  </div>
}

fn middle_percent(repeat: Repeat) -> F64 { F64(repeat.source + repeat.end()) * 50.0 / F64(@span) }
