// The world that's on show, and its clock.
import widgets/toasts
import ./rules/economy { Economy }
import ./rules/network { Place }

pub table Speed | label: Str | days_a_second: F32 {
  slow          | "½×"       | 0.625
  normal        | "1×"       | 1.25
  fast          | "4×"       | 5
}

pub var economy = Economy.opening()
pub var speed = Speed.normal
pub var is_paused = false

// How much of the day has gone, from 0 to 1. The rules move a day at a time, and the picture glides
// between.
pub var phase: F32 = 0

pub fn pass_time(seconds: F32) {
  if @is_paused { return }
  @phase += seconds * @speed.days_a_second
  while @phase >= 1 {
    @economy.pass_day()
    @phase -= 1
  }
}

pub fn start_rush(shop: Place) {
  if not @economy.start_rush(shop) { toasts.show("{shop.title} is as busy as it can be.") }
}

pub fn rebuild_road(buyer: Place) { @economy.rebuild_road(buyer) }
pub fn cut_wire(buyer: Place) { @economy.cut_wire(buyer) }

pub fn string_wire(from: Place, to: Place) {
  if not @economy.string_wire(from, to) {
    toasts.show("{to.title} isn't upstream or downstream of {from.title}.")
  }
}

pub fn toggle_pause() { @is_paused = not @is_paused }
pub fn set_speed(chosen: Speed) { @speed = chosen }
pub fn set_surprises(is_on: Bool) { @economy.has_surprises = is_on }

pub fn start_over() {
  has_surprises = @economy.has_surprises
  @economy = Economy.opening()
  @economy.has_surprises = has_surprises
  @phase = 0
}
