// The chart of births under the figure, and the repeats that have been found in it.
import icons { Icon }
import ./chart
import ./comparison
import ./counts { Counts }
import ./notebook
import ./session
import ./skyline { Repeat, Stretch }
import ./spotlight

live births = session.world.experiment.skyline.births
live compared: List<Size> = notebook.compared?.specimen.births else []
live span = chart.span(max(@births.size, @compared.size))

live featured = if spotlight.repeat is none { spotlight.listed.last() } else { spotlight.repeat }

// A repeat that's picked out in the figure has a button, which names it and lets it go.
tested claim if spotlight.repeat is some(one) { spotlight.listed.has(one) }

pub view Repeats() {
  <div class="repeats" role="group" aria-label="Repeats">
    if spotlight.listed.is_empty() { <span class="muted">"No stretch has repeated yet."</span> }
    for repeat in spotlight.listed.reversed() key repeat.start {
      <button
        class="plain"
        class.featured={@featured == repeat}
        aria-pressed={spotlight.pinned == repeat.start}
        on.pointerenter={spotlight.hover_repeat(repeat.start)}
        on.pointerleave={spotlight.hover_repeat(none)}
        on.click={spotlight.toggle_pin(repeat.start)}
      >
        <span class="echo">{repeat.echo_stretch().text()}</span>
        " {repeat.relation_text()} "
        <span class="source">{repeat.source_stretch().text()}</span>
      </button>
    }
  </div>
}

pub view Skyline() {
  live peak = max(max(@births.max() else 0, @compared.max() else 0), 8)

  fn generation_under(event: PointerEvent) -> Size? {
    chart.generation_at(event.x / max(event.width, 1.0), @births.size, @compared.size)
  }

  <div id="skyline">
    <Comparison/>
    <div class="heading">
      <Counts/>
      <p class="legend"><Legend/></p>
    </div>
    <svg
      class="bars"
      viewBox="0 -{@peak} {@span} {@peak}"
      preserveAspectRatio="none"
      role="slider"
      tabindex="0"
      aria-label="Births in each generation"
      aria-valuemin="1"
      aria-valuemax={@births.size}
      aria-valuenow={spotlight.generation else @births.size}
      on.keydown.left.prevent={move_cursor(-1)}
      on.keydown.right.prevent={move_cursor(1)}
      on.keydown.enter={if spotlight.generation is some(generation) { session.rewind(generation) }}
      on.blur={spotlight.hover_generation(none)}
      on.pointermove={spotlight.hover_generation(generation_under(event))}
      on.pointerleave={spotlight.hover_generation(none)}
      on.click={if generation_under(event) is some(generation) { session.rewind(generation) }}
    >
      <path class="all" d={path_of(Stretch { first: 1, last: @births.size })}/>
      if @featured is some(repeat) {
        <path class="source" d={path_of(repeat.source_stretch())}/>
        <path class="echo" d={path_of(repeat.echo_stretch())}/>
      }
      if notebook.compared is not none {
        <path class="compared" d={chart.outline(@compared, @births.size)}/>
      }
      for generation in breaks() { <path class="break" d="M{generation - 1} 0v-{@peak}"/> }
      if spotlight.generation is some(generation) {
        <path class="cursor" d="M{F64(generation) - 0.6} 0v-{@peak}"/>
      }
    </svg>
    <Swags/>
  </div>
}

fn path_of(stretch: Stretch) -> Text { chart.path(@births, stretch, @compared.size) }

fn move_cursor(by: Int) {
  wanted = (spotlight.generation else @births.size) + by
  if 1 <= wanted <= @births.size { spotlight.hover_generation(wanted) }
}

// The generations in which some symmetry was lost.
fn breaks() -> Set<Size> {
  Set.of(session.world.experiment.balance.lost.map(loss => loss.generation))
}

view Legend() {
  if spotlight.generation is some(generation) and @births.get(generation - 1) is some(count) {
    <b>"Generation {generation} laid {count.with_noun("piece", "pieces")}."</b>
    if notebook.compared is some(kept) {
      <span class="theirs">
        if @compared.get(generation - 1) is some(theirs) {
          " It laid {theirs.with_commas()} in “{kept.name}”."
        } else {
          " It isn't in “{kept.name}”."
        }
      </span>
    }
    " Click to go back to it."
  } else {
    <b>"Births per generation."</b>
    " Latest {(@births.last() else 0).with_commas()}, most {(@births.max() else 0).with_commas()}."
  }
}

view Comparison() {
  if notebook.compared is some(kept) {
    <div class="comparison">
      <p>
        <b class="key">{kept.name}</b>
        " "
        <span class="verdict">{comparison.compare(@births, @compared).sentence(kept.name)}</span>
      </p>
      <button
        class="icon ghost small"
        aria-label="Stop comparing"
        data-tip="Stop comparing"
        on.click={notebook.compare(none)}
      >
        <Icon name={icons.x}/>
      </button>
    </div>
  }
}

view Swags() {
  <div class="swags" aria-hidden="true">
    <svg viewBox="0 0 {@span} 10" preserveAspectRatio="none">
      for repeat in spotlight.listed key repeat.start {
        <path class.featured={@featured == repeat} d={chart.swag(repeat)}/>
      }
    </svg>
    if @featured is some(repeat) {
      <span style.left="{middle_percent(repeat)}%">
        if repeat.factor == 1 { "the same again" } else { "× {repeat.factor}" }
      </span>
    }
  </div>
}

fn middle_percent(repeat: Repeat) -> F64 { F64(repeat.source + repeat.end()) * 50.0 / F64(@span) }
