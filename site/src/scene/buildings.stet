// The building at the hub of each site. Each fits in a circle of radius 20, in its own units.
import shading { Rgba, Vec2, smoothstep, vec2 }
import ../map/atlas { Atlas, hub_radius, plaza_radius }
import ../rules/network { Place }
import ./palette { habit, ink, lamp, paint, paper, plaza, rim, stock_color }
import ./sketch { Sketch, Stand, faded }

const plaster = paint(0xe3d5bb)
const brick = paint(0xb9644c)
const dark_brick = paint(0x8a463a)
const slate = paint(0x5f7c92)
const steel = paint(0xa9bcc6)
const doorway = paint(0x2a3540)
const awnings = [paint(0xe2574c), paint(0x3fa58b), paint(0xe0a030), paint(0x6f86d6)]

// A famine or a flood casts its color on the fields around.
pub fn add_aura(edit sketch: Sketch, atlas: Atlas, place: Place, level: F32) {
  strength = max(smoothstep(0.7, -0.2, level), smoothstep(1.4, 3.2, level))
  if strength == 0 { return }
  radius = plaza_radius(place.tier)
  sketch.disc(
    atlas.center(place),
    radius * 1.5,
    stock_color(level).with_alpha(strength * 0.4),
    blur: radius * 1.3,
  )
}

pub fn add_plaza(edit sketch: Sketch, atlas: Atlas, place: Place) {
  (center, radius) = (atlas.center(place), plaza_radius(place.tier))
  sketch.disc(center + vec2(2, 5), radius + 8, faded(ink, 0.8), blur: 22)
  sketch.disc(center, radius, plaza)
  sketch.circle(center, radius, 1.4, rim)
}

// The mark of a site whose habits have been changed. It's just outside the rim, which other things
// light up.
pub fn add_mark(edit sketch: Sketch, atlas: Atlas, place: Place) {
  sketch.circle(atlas.center(place), plaza_radius(place.tier) + 4, 5, habit)
}

pub fn add_building(edit sketch: Sketch, atlas: Atlas, place: Place, is_shut: Bool) {
  scale = hub_radius(place.tier) / 20
  stand = Stand { foot: atlas.center(place) + vec2(0, 10 * scale), scale }
  match place.tier {
    :shop if is_shut => add_shut_shop(edit sketch, stand)
    :shop => add_shop(edit sketch, stand, awnings[Int(place) % awnings.size])
    :depot => add_depot(edit sketch, stand)
    :warehouse => add_warehouse(edit sketch, stand)
    :factory => add_factory(edit sketch, stand)
  }
}

fn add_shop(edit sketch: Sketch, stand: Stand, awning: Rgba) {
  sketch.block(stand, (0, 0), (22, 20), plaster)
  sketch.block(stand, (0, 19), (24, 2.5), slate)
  sketch.block(stand, (-3.5, 3), (11, 7), doorway)
  sketch.block(stand, (-3.5, 3.8), (9.4, 6), lamp)
  sketch.block(stand, (6.5, 0), (5, 10), doorway)
  for stripe in 0..7 {
    color = if stripe % 2 == 0 { awning } else { paper }
    sketch.block(stand, (F32(stripe - 3) * 3.7, 9.5), (3.8, 7), color, rounding: 1.2)
  }
}

// Its awning is in, its lamp is out and its shutter is down.
fn add_shut_shop(edit sketch: Sketch, stand: Stand) {
  sketch.block(stand, (0, 0), (22, 20), plaster.mix(ink, 0.6))
  sketch.block(stand, (0, 19), (24, 2.5), slate)
  sketch.block(stand, (0, 0), (19, 16), doorway)
  for slat in 0..5 {
    sketch.block(stand, (0, 0.4 + F32(slat) * 3.1), (18, 2.4), slate)
  }
}

fn add_depot(edit sketch: Sketch, stand: Stand) {
  sketch.block(stand, (0, 0), (24, 14), plaster)
  sketch.block(stand, (0, 13.5), (30, 10), brick, taper: 1)
  sketch.block(stand, (0, 15.5), (3.4, 3.4), lamp, rounding: 1.7)
  for side in [-1, 1] { add_loading_bay(edit sketch, stand, F32(side) * 5.5) }
}

fn add_warehouse(edit sketch: Sketch, stand: Stand) {
  sketch.block(stand, (0, 0), (29, 16), steel)
  sketch.block(stand, (0, 15.8), (32, 5), slate, taper: 0.4)
  sketch.block(stand, (0, 20.6), (12, 2), steel)
  for bay in -1..=1 { add_loading_bay(edit sketch, stand, F32(bay) * 9) }
  for pane in -3..=3 {
    sketch.block(stand, (F32(pane) * 3.7, 12), (2.4, 2), doorway)
  }
}

fn add_loading_bay(edit sketch: Sketch, stand: Stand, x: F32) {
  sketch.block(stand, (x, 0), (7.6, 10), doorway)
  sketch.block(stand, (x, 0), (6.2, 5), lamp)
  for slat in 0..3 {
    sketch.block(stand, (x, 5.4 + F32(slat) * 1.4), (6.2, 1), slate)
  }
}

fn add_factory(edit sketch: Sketch, stand: Stand) {
  sketch.block(stand, (5, 10), (4, 16), dark_brick, taper: 0.25)
  sketch.block(stand, (5, 22.5), (3.4, 1.4), paper)
  for tooth in -1..=1 {
    sketch.block(stand, (F32(tooth) * 9.6, 12.8), (10.4, 6), slate, taper: 1)
  }

  sketch.block(stand, (0, 0), (29, 13), brick)
  for pane in -2..=2 {
    sketch.block(stand, (F32(pane) * 5.4, 7.6), (3.2, 3.4), lamp)
    if pane != 0 {
      sketch.block(stand, (F32(pane) * 5.4, 2.2), (3.2, 3.4), lamp)
    }
  }

  sketch.block(stand, (0, 0), (4.4, 6), doorway)
}

// The works at the head of a production line.
pub fn add_works(edit sketch: Sketch, at: Vec2) {
  stand = Stand { foot: at + vec2(0, 8), scale: 1.5 }
  sketch.block(stand, (2, -2), (34, 5), faded(ink, 0.5), rounding: 2.5)
  sketch.block(stand, (6, 14), (6, 26), dark_brick, taper: 0.35)
  sketch.block(stand, (6, 35), (4.4, 1.6), paper)
  sketch.block(stand, (0, 0), (24, 16), brick)
  sketch.block(stand, (0, 15.8), (28, 6), slate, taper: 0.5)
  sketch.block(stand, (0, 1), (12, 11), doorway, rounding: 3)
  sketch.disc(stand.at(0, 6), 16, faded(lamp, 0.5), blur: 28)
  sketch.block(stand, (0, 2), (8, 7), lamp, rounding: 2.5)
}
