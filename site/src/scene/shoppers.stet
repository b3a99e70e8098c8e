// The people around a shop. A few always come and go, a rush brings a pink crowd, and those who are
// owed crates stand in a red queue.
import math { pi }
import shading { Rgba, Vec2, direction, fract, random, sin, smoothstep, vec2 }
import ../map/atlas { Atlas, plaza_radius }
import ../rules/network { Place }
import ./palette { famine, ink, paint, paper, surge }
import ./sketch { Sketch, Stand, faded }

const regulars = 6
const walkers_per_rush = 12
const crates_per_queuer = 3
const queuers_per_row = 14
const longest_queue = 5 * queuers_per_row

const coat = paint(0x8fb0bd)

// `days` only paces the walking.
pub fn add_shoppers(edit sketch: Sketch, atlas: Atlas, shop: Place, rushes: Size, days: F32) {
  for k in 0..regulars + rushes * walkers_per_rush {
    is_rushing = k >= regulars
    seed = Int(shop) * 100 + k
    errand = fract(days * (if is_rushing { 0.3 } else { 0.11 }) + random(seed))
    away = (errand * 2 - 1).abs()
    foot = outside(atlas, shop, (fract(F32(seed) * 0.618) - 0.5) * 2.1, 5 + away * 42)
    bounce = vec2(0, -sin(errand * 70).abs())
    stand = Stand { foot: foot + bounce, opacity: smoothstep(1, 0.75, away) }
    add_person(edit sketch, stand, if is_rushing { surge } else { coat })
  }
}

pub fn add_queue(edit sketch: Sketch, atlas: Atlas, shop: Place, waiting: Int) {
  for k in 0..min(waiting.ceil_div(crates_per_queuer), longest_queue) {
    angle = 0.95 - F32(k % queuers_per_row) * 0.16
    foot = outside(atlas, shop, angle, 6 + F32(k / queuers_per_row) * 8)
    add_person(edit sketch, Stand { foot }, famine)
  }
}

// Ripples spread from a shop for as long as its rush lasts.
pub fn add_ripples(edit sketch: Sketch, center: Vec2, seconds: F32) {
  for k in 0..3 {
    age = fract(seconds * 0.6 + F32(k) / 3)
    sketch.circle(center, plaza_radius(:shop) + age * 46, 2.4, faded(surge, (1 - age) * (1 - age)))
  }
}

// A turning ring of dots, which invites the first click.
pub fn add_invitation(edit sketch: Sketch, center: Vec2, seconds: F32) {
  radius = plaza_radius(:shop) + 7 + sin(seconds * 3) * 3
  for k in 0..18 {
    sketch.disc(center + direction(F32(k) * pi / 9 + seconds * 0.4) * radius, 3, surge)
  }
}

// A spot this far outside the shop's plaza, on the side that's away from its road.
fn outside(atlas: Atlas, shop: Place, angle: F32, distance: F32) -> Vec2 {
  atlas.center(shop) + atlas.orient(direction(pi + angle)) * (plaza_radius(:shop) + distance)
}

fn add_person(edit sketch: Sketch, stand: Stand, color: Rgba) {
  sketch.block(stand, (1, -5), (7, 2.4), faded(ink, 0.5), rounding: 1.2)
  sketch.block(stand, (0, -4), (5, 7), color, rounding: 2)
  sketch.block(stand, (0, 3.2), (3.8, 3.8), color.mix(paper, 0.4), rounding: 1.9)
}
