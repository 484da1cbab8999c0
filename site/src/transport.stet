// The buttons that start, stop and hurry the growth.
import icons { Icon }
import ./playback
import ./session

pub view Transport() {
  <div class="transport" role="group" aria-label="Growth">
    <button
      class="icon ghost"
      aria-label="Start over"
      data-tip="Start over"
      on.click={session.restart()}
    >
      <Icon name={icons.rotate_ccw}/>
    </button>
    <button
      class="icon primary"
      aria-label={if playback.is_playing { "Pause" } else { "Play" }}
      on.click={playback.toggle()}
    >
      <Icon name={if playback.is_playing { icons.pause } else { icons.play }}/>
    </button>
    <button
      class="icon ghost"
      aria-label="Lay one generation"
      data-tip="Lay one generation"
      disabled={session.status != :growing}
      on.click={session.step()}
    >
      <Icon name={icons.step_forward}/>
    </button>
    <input
      type="range"
      aria-label="Speed"
      data-tip="Speed"
      min="-3"
      max="3"
      value={playback.speed}
      on.input={playback.set_speed(value)}
    />
  </div>
}
