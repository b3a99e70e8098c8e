// The world that's on show, and its clock.
import widgets/toasts
import ./lessons
import ./playback { Playback }
import ./rules/economy { Economy }
import ./rules/habits { Choice }
import ./rules/network { Place, Scope, supplier_of }

pub table Speed | label: Str | days_a_second: F32 {
  slow          | "½×"       | 0.625
  normal        | "1×"       | 1.25
  fast          | "4×"       | 5
}

// By this many days after a rush, the factory has had its famine and its flood.
const days_to_watch = 36

pub var economy = Economy.opening()
pub var speed = Speed.normal
pub var scope = Scope.both
pub var is_paused = false
pub var playback = Playback(@economy.chain)

pub fn pass_time(seconds: F32) {
  if @is_paused { return }
  var phase = @playback.phase + seconds * @speed.days_a_second
  while phase >= 1 {
    @playback.pass_day(edit @economy)
    phase -= 1
    if lessons.current == :watch and @economy.days_since_rush() >= days_to_watch {
      lessons.finish(:watch)
    }
  }

  @playback.glide_to(phase, @economy.chain)
}

pub fn start_rush(shop: Place) {
  if not @economy.start_rush(shop) {
    toasts.show("{shop.title} is as busy as it can be.")
    return
  }

  lessons.finish(:rush)
  if @economy.chain.at(shop).is_wired { lessons.finish(:wired_rush) }
}

pub fn start_holiday(place: Place) {
  if @economy.start_holiday(place) { return }
  toasts.show(match @economy.shut_until(place) {
    some(day) => "{place.title} is already shut. It opens on day {day.with_commas()}."
    none => "{place.title} isn't a shop, so it can't have a holiday."
  })
}

pub fn rebuild_road(buyer: Place) {
  @economy.rebuild_road(buyer)
  if buyer.tier != :factory { lessons.finish(:road) }
}

pub fn cut_wire(buyer: Place) { @economy.cut_wire(buyer) }

pub fn string_wire(from: Place, to: Place) {
  if not @economy.string_wire(from, to) {
    toasts.show("{to.title} isn't upstream or downstream of {from.title}.")
    return
  }

  if Place.all.any(place => place.tier == :shop and is_wired_to_factory(place)) {
    lessons.finish(:wire)
  }
}

fn is_wired_to_factory(place: Place) -> Bool {
  supplier = supplier_of(place) else return true
  @economy.chain.at(place).is_wired and is_wired_to_factory(supplier)
}

pub fn choose_habit(places: [Place], choice: Choice) {
  if places.all(place => @economy.chain.at(place).habits.has(choice)) { return }
  for place in places { @economy.choose_habit(place, choice) }
  lessons.finish(:habit)
}

pub fn toggle_pause() { @is_paused = not @is_paused }
pub fn set_speed(chosen: Speed) { @speed = chosen }
pub fn set_scope(chosen: Scope) { @scope = chosen }
pub fn set_surprises(is_on: Bool) { @economy.has_surprises = is_on }

pub fn start_over() {
  has_surprises = @economy.has_surprises
  @economy = Economy.opening()
  @economy.has_surprises = has_surprises
  @playback = Playback(@economy.chain)
  lessons.start_over()
}
