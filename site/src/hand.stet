// What's in hand: the site, road or wire that the card and the keys are about, and any wire that's
// being pulled. pointer.stet says where the mouse and the fingers are, and the plates say which
// site has the focus.
import browser
import shading { Vec2 }
import ./map/target { Pull, Target, target_at }
import ./plates
import ./rules/network { Place }
import ./session
import ./viewport

const reach_pixels: F32 = 18

// Where the mouse is, unless it has left the window, or a finger or the keyboard has taken over
// since it last moved.
var mouse: Vec2? = none

// What the mouse is over, or what a finger last touched.
pub var pointed: Target? = none

// What the keyboard is on, for as long as a site's plate has the focus.
pub var chosen: Target? = none

// What the card and the keys are about.
pub live target = {
  chain = session.economy.chain
  if @pointed is some(subject) and subject.as_it_stands(chain) == subject {
    subject
  } else {
    @chosen.map(choice => choice.as_it_stands(chain))
  }
}

pub var pull: Pull? = none

// A mouse stays where it's put, so what it points at can change later.
pub fn point_with_mouse(pixel: Vec2) {
  @mouse = pixel
  look_again()
}

// A finger points just once, and what it touched stays in hand after it lifts.
pub fn point_with_finger(pixel: Vec2) {
  @mouse = none
  @pointed = target_under(pixel)
}

// The map, its roads and its plates can all move under a mouse that doesn't.
task follow_map {
  restart on viewport.lens, session.economy, plates.crowded_out

  await next_draw()
  look_again()
}

// Finds what's under the mouse now. That's nothing if a panel covers the map there.
pub fn look_again() {
  pixel = @mouse else return
  on_top = document.element_from_point(F64(pixel.x), F64(pixel.y))
  @pointed = if on_top?.matches("canvas") == true { target_under(pixel) } else { none }
  if @pull is some(pull) { pull_wire(pull.from, pixel) }
}

fn target_under(pixel: Vec2) -> Target? {
  if plates.place_under(pixel) is some(place) { return :site(place) }
  target_at(
    viewport.lens.atlas(),
    session.economy.chain,
    viewport.lens.to_map(pixel),
    reach: reach_pixels / viewport.lens.scale(),
  )
}

// Lets go of what's pointed at. A resting mouse finds its target anew at the next `look_again`.
pub fn put_card_away() { @pointed = none }

// After this, even a resting mouse points at nothing until it moves.
pub fn forget_pointer() {
  @mouse = none
  put_card_away()
}

pub fn pull_wire(from: Place, pixel: Vec2) {
  @pull = Pull { from, to: viewport.lens.to_map(pixel) }
}

pub fn drop_wire() { @pull = none }

// The keyboard takes over from a pointer that's lying still.
pub fn choose(subject: Target) {
  @chosen = subject
  forget_pointer()
  keep_choice_in_sight()
}

pub fn lose_focus() { @chosen = none }

// Goes from the chosen site to its road, then to its wire if it has one, and back.
pub fn choose_next() {
  subject = @chosen else return
  choose(match subject.as_it_stands(session.economy.chain) {
    :site(place) => :road(place)
    :road(buyer) if session.economy.chain.at(buyer).is_wired => :wire(buyer)
    :road(buyer) | :wire(buyer) => :site(buyer)
  })
}

pub fn keep_choice_in_sight() {
  subject = @chosen else return
  viewport.center_on(subject.place())
}
