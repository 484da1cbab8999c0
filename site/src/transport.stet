// The buttons that start, stop and hurry the growth.
import icons { Icon }
import ./session

pub view Transport() {
  <div class="transport" role="group" aria-label="Growth">
    <button
      class="icon ghost"
      aria-label="Start over"
      data-tip="Start over"
      on.click={session.restart()}
    >
      <Icon name={icons.rotate_ccw}/>
    </button>
    <button
      class="icon primary"
      aria-label={if session.is_playing { "Pause" } else { "Play" }}
      on.click={session.toggle_playing()}
    >
      <Icon name={if session.is_playing { icons.pause } else { icons.play }}/>
    </button>
    <button
      class="icon ghost"
      aria-label="Lay one generation"
      data-tip="Lay one generation"
      disabled={session.status != :growing}
      on.click={session.step()}
    >
      <Icon name={icons.step_forward}/>
    </button>
    <input
      type="range"
      aria-label="Speed"
      data-tip="Speed"
      min="-3"
      max="3"
      value={session.speed}
      on.input={session.set_speed(value)}
    />
  </div>
}
