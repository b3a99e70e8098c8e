// Reads what the mouse and the fingers do as taps, drags and pinches, and acts on them.
import shading { Vec2, vec2 }
import extra/gestures
import ./hand
import ./map/target { Target }
import ./rules/network { Place }
import ./session
import ./viewport

var pointers = gestures.Pointers.new()
var pressed_site: Place? = none
var uses_finger = false

// A card stays up after a finger lifts, so it takes the tap that puts it away. A mouse goes through
// a card to the map.
pub live card_takes_taps = @uses_finger and @pointers.count() == 0

fn pixel_of(event: PointerEvent) -> Vec2 { vec2(F32(event.client_x), F32(event.client_y)) }

fn point(event: PointerEvent) {
  @uses_finger = event.touch
  if event.touch {
    hand.point_with_finger(pixel_of(event))
  } else {
    hand.point_with_mouse(pixel_of(event))
  }
}

// These two hear the whole page, since the books may close under a mouse that's resting on them.
// The other handlers hear just the map.
pub fn move_on_page(event: PointerEvent) {
  if not event.touch { point(event) }
}

pub fn leave_page(event: PointerEvent) {
  if not event.touch { hand.forget_pointer() }
}

pub fn press(event: PointerEvent) {
  if event.button != 0 { return }
  @pointers.press(event)
  point(event)

  // A second finger turns the gesture into a pinch.
  hand.drop_wire()
  @pressed_site = if @pointers.count() == 1 and hand.pointed is some(:site(place)) {
    place
  } else {
    none
  }
}

// A drag draws a wire if it began on a site, and otherwise moves the map.
pub fn move(event: PointerEvent) {
  if @pointers.move(event) is some(motion) {
    if @pressed_site is some(from) {
      hand.pull_wire(from, pixel_of(event))
    } else {
      viewport.follow(motion)
    }
  }

  // A mouse's move goes on to `move_on_page`.
  if event.touch { point(event) }
}

pub fn lift(event: PointerEvent) {
  if @pointers.lift(event) and hand.pointed is some(touched) { tap(touched) }
  if hand.pull is some(pull) and hand.pointed is some(:site(to)) and to != pull.from {
    session.string_wire(pull.from, to)
  }

  // On a phone, a site's card would hide the effect of a rush or a wire.
  if event.touch and (hand.pull is not none or @pressed_site?.tier == :shop) {
    hand.put_card_away()
  }

  hand.drop_wire()
}

pub fn cancel(event: PointerEvent) {
  @pointers.cancel(event)
  hand.drop_wire()
}

pub fn turn_wheel(event: PointerEvent) {
  event.prevent_default()
  viewport.follow(gestures.wheel(event, always_zooms: true))
}

pub fn tap(touched: Target) {
  match touched {
    :site(place) => if place.tier == :shop { session.start_rush(place) }
    :road(buyer) => session.rebuild_road(buyer)
    :wire(buyer) => {
      session.cut_wire(buyer)
      hand.put_card_away()
    }
  }
}
