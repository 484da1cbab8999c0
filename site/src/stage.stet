// The canvas, which the GPU draws the world on.
import browser
import gpu
import graphics
import ./hand
import ./lace { Lace }
import ./picture
import ./session
import ./spotlight

var screen: HTMLCanvasElement? = none
var has_gpu: Bool? = none

// A browser may take its GPU away, as after a long sleep, and then have none for a while.
task find_gpu {
  loop {
    @has_gpu = await gpu.start()
    if @has_gpu == true {
      await gpu.lost()
      @has_gpu = none
    }

    await sleep(2s)
  }
}

// All that's on the GPU belongs to this task, and is made again from the world if it's lost.
task paint {
  run while @has_gpu == true and @screen is some(canvas)

  var lace = Lace()
  loop {
    _ = await Window.next_frame()
    graphics.resize_to_display(canvas)
    session.resize(F64(canvas.client_width), F64(canvas.client_height))
    lace.catch_up(session.world)
    picture.draw(canvas, session.world, lace, session.look, spotlight.highlight)
  }
}

pub view Stage() {
  <canvas
    role="img"
    aria-label="A lacy figure of toothpicks, which grows from its free ends. The arrow keys move it, plus and minus zoom, and Enter uses the tool in the middle."
    tabindex="0"
    on.mount={@screen = element}
    on.pointerdown={hand.press(event)}
    on.pointermove={hand.move(event)}
    on.pointerup={hand.lift(event)}
    on.pointercancel={hand.cancel(event)}
    on.wheel={hand.scroll(event)}
    on.keydown={hand.press_key(event)}
    on.blur={hand.finish_keyed_wall()}
  ></canvas>
  <div class="sight"><span>"Arrows move, and {hand.key_hint}."</span></div>
  if @has_gpu == false {
    <p class="no-gpu" role="alert">
      "The figure can't be drawn, because this browser has no WebGPU."
    </p>
  }
}
