// The night between two days.
import ./hand
import ./session

const night_length = 1500.0  // In milliseconds.

// This is the rule: from the very press of the button, it's too late for any order.
pub live has_gone = send.running

// This is only for drawing the night. It starts two frames after `has_gone`, when the clock has
// first moved, so no order should go by it.
pub live is_dark = @elapsed > 0.0

// How much of the night has been shown, from 0 to 1. It's 0 in the daytime.
pub var elapsed = 0.0

// The day only ends once the night has been shown, so that the map can't give away the morning.
pub action send() {
  skip if running

  day = session.office.today
  if not Window.matches_media("(prefers-reduced-motion: reduce)") {
    dusk = await Window.next_frame()
    while @elapsed < 1.0 {
      @elapsed = min((await Window.next_frame() - dusk) / night_length, 1.0)
    }
  }

  @elapsed = 0.0
  if session.play([:end_day(day)]) { hand.pick_up_first_astray() }
}

// A night that's called off ends no day.
pub fn call_off() {
  send.stop()
  @elapsed = 0.0
}
