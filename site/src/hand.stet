// Turns what the pointer and the focus do into changes to the world and to the viewport.
import browser
import shading { Vec2, vec2 }
import extra/gestures
import ./map/target { Pull, Target, target_at }
import ./plates
import ./rules/network { Place }
import ./session
import ./viewport

const reach_pixels: F32 = 18

// Where the mouse is, unless it has left the window, or a finger or the keyboard has taken over
// since it last moved.
var mouse: Vec2? = none

// What the mouse is over, or what a finger last touched.
var pointed: Target? = none

// What the keyboard is on, for as long as a site's plate has the focus.
pub var chosen: Target? = none

// What the card and the keys are about.
pub live target = {
  chain = session.economy.chain
  if @pointed is some(subject) and subject.as_it_stands(chain) == subject {
    subject
  } else {
    @chosen.map(choice => choice.as_it_stands(chain))
  }
}

pub var pull: Pull? = none

var pointers = gestures.Pointers.new()
var pressed_site: Place? = none
var uses_finger = false

// A finger leaves its card up when it lifts. A mouse's card is always about what's beneath it.
pub live has_left_card = @uses_finger and @pointers.count() == 0

// The map, its roads and its plates can all move under a mouse that doesn't.
task follow_map {
  restart on viewport.lens, session.economy, plates.crowded_out

  await next_draw()
  look_under_mouse()
}

pub fn look_under_mouse() {
  pixel = @mouse else return
  on_top = document.element_from_point(F64(pixel.x), F64(pixel.y))
  @pointed = if on_top?.matches("canvas") == true { target_under(pixel) } else { none }
  if edit @pull is some(pull) { pull.to = viewport.lens.to_map(pixel) }
}

// This hears the whole page, since the books may close under a mouse that's resting on them.
pub fn track_mouse(event: PointerEvent) {
  if not event.touch { aim(event) }
}

fn pixel_of(event: PointerEvent) -> Vec2 { vec2(F32(event.client_x), F32(event.client_y)) }

fn aim(event: PointerEvent) {
  @uses_finger = event.touch
  if event.touch {
    @mouse = none
    @pointed = target_under(pixel_of(event))
  } else {
    @mouse = pixel_of(event)
    look_under_mouse()
  }
}

fn target_under(pixel: Vec2) -> Target? {
  if plates.place_under(pixel) is some(place) { return :site(place) }
  target_at(
    viewport.lens.atlas(),
    session.economy.chain,
    viewport.lens.to_map(pixel),
    reach: reach_pixels / viewport.lens.scale(),
  )
}

pub fn press(event: PointerEvent) {
  if event.button != 0 { return }
  @pointers.press(event)
  aim(event)

  // A second finger turns the gesture into a pinch.
  @pull = none
  @pressed_site = if @pointers.count() == 1 and @pointed is some(:site(place)) {
    place
  } else {
    none
  }
}

// A drag draws a wire if it began on a site, and otherwise moves the map.
pub fn move(event: PointerEvent) {
  if @pointers.move(event) is some(motion) {
    if @pressed_site is some(from) {
      @pull = Pull { from, to: viewport.lens.to_map(pixel_of(event)) }
    } else {
      viewport.follow(motion)
    }
  }

  if event.touch { aim(event) }
}

pub fn lift(event: PointerEvent) {
  if @pointers.lift(event) and @pointed is some(touched) { tap(touched) }
  if @pull is some(pull) and @pointed is some(:site(to)) and to != pull.from {
    session.string_wire(pull.from, to)
  }

  // On a phone, a site's card would hide the effect of a rush or a wire.
  if event.touch and (@pull is not none or @pressed_site?.tier == :shop) { @pointed = none }
  @pull = none
}

pub fn cancel(event: PointerEvent) {
  @pointers.cancel(event)
  @pull = none
}

pub fn leave(event: PointerEvent) {
  if not event.touch { forget_pointer() }
}

fn forget_pointer() {
  @mouse = none
  @pointed = none
}

pub fn turn_wheel(event: PointerEvent) {
  event.prevent_default()
  viewport.follow(gestures.wheel(event, always_zooms: true))
}

pub fn put_card_away() { @pointed = none }

// The keyboard takes over from a pointer that's lying still.
pub fn choose(subject: Target) {
  @chosen = subject
  forget_pointer()
  keep_choice_in_sight()
}

pub fn lose_focus() { @chosen = none }

// Goes from the chosen site to its road, then to its wire if it has one, and back.
pub fn choose_next() {
  subject = @chosen else return
  choose(match subject.as_it_stands(session.economy.chain) {
    :site(place) => :road(place)
    :road(buyer) if session.economy.chain.at(buyer).is_wired => :wire(buyer)
    :road(buyer) | :wire(buyer) => :site(buyer)
  })
}

// The arrows, +, - and 0 move the map wherever the focus is, unless the books keep a key.
pub fn steer(key: KeyEvent) {
  (width, height) = (F64(viewport.lens.window.x), F64(viewport.lens.window.y))
  motion = gestures.key(KeyEvent { ..key, target_is_self: true }, width, height) else return
  key.prevent_default()
  viewport.follow(motion)
  if motion.scale != 1.0 { keep_choice_in_sight() }
}

fn keep_choice_in_sight() {
  subject = @chosen else return
  viewport.center_on(subject.place())
}

pub fn tap(touched: Target) {
  match touched {
    :site(place) => if place.tier == :shop { session.start_rush(place) }
    :road(buyer) => session.rebuild_road(buyer)
    :wire(buyer) => {
      session.cut_wire(buyer)
      @pointed = none
    }
  }
}
