// Whether the figure grows by itself and how fast, and the clock that makes it.
import ./session

pub var is_playing = true

// Each notch doubles the pace.
pub var speed = 0

pub fn play() { @is_playing = true }

pub fn pause() { @is_playing = false }

pub fn toggle() { @is_playing = not @is_playing }

pub fn set_speed(notch: Int) { @speed = notch }

task keep_time {
  var last_frame = await Window.next_frame()
  loop {
    now = await Window.next_frame()

    // A hidden tab gets no frames, so the gap is limited.
    seconds = F32(min(now - last_frame, 250.0) / 1000.0)
    session.pass_time(seconds, if @is_playing { F32(2).pow(F32(@speed)) } else { 0 })
    last_frame = now
  }
}
