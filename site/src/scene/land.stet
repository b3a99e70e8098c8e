// The countryside: fields, a river, woods and cottages. None of it affects the trade.
import shading { Rgb, Vec2, floor, fract, noise, random, sin, smoothstep, srgb, vec2 }
import ../map/atlas { Atlas, plaza_radius }
import ../rules/network { Place }
import ./palette { ink, lamp, paint }
import ./sketch { Sketch, Stand, faded }

const pasture = srgb(0x1b3438)
const barley = srgb(0x2a4440)
const hedge = srgb(0x162b30)
const bank = srgb(0x35504d)
const water = srgb(0x1b3d58)
const glint = srgb(0x3f7596)

pub fn color_at(atlas: Atlas, point: Vec2, time: F32, pixel: F32) -> Rgb {
  wide = atlas.orient(point)
  from_shore = atlas.river_distance(point) - 9 - noise(vec2(wide.x * 0.006, 3)) * 10
  ripple = smoothstep(0.68, 0.9, noise(vec2(wide.x * 0.05 + time * 0.5, wide.y * 0.45)))
  fields_at(wide)
    .mix(bank, smoothstep(3 + pixel, 3, from_shore))
    .mix(water.mix(glint, ripple * 0.6), smoothstep(pixel, 0, from_shore))
}

// A bent grid of fields, each with a crop of its own, and some of them plowed.
fn fields_at(point: Vec2) -> Rgb {
  bent = point.rotate(vec2(0.96, 0.28)) + vec2(sin(point.y * 0.009), sin(point.x * 0.006)) * 24
  row = floor(bent.y / 74)
  grid = vec2(bent.x / 118 + row * 0.37, bent.y / 74)
  crop = noise(grid.map(floor) * 7)
  inside = (vec2(0.5, 0.5) - (grid.map(fract) - 0.5).abs()) * vec2(118, 74)
  furrow = sin(if fract(crop * 9) < 0.5 { bent.x } else { bent.y }) * smoothstep(0.5, 0.6, crop)
  (pasture.mix(barley, crop * 0.8) * (1 + furrow * 0.07)).mix(
    hedge,
    smoothstep(2.2, 0.6, min(inside.x, inside.y)) * 0.8,
  )
}

// Woods and cottages, which run on past the map's edges and keep clear of everything on it.
pub fn scenery(atlas: Atlas) -> Sketch {
  roadside = Place.all.flat_map(place => atlas.course(place, 0).points())
  var spots = List.filled_by(5200, k => {
    atlas.from_wide(vec2(random(2 * k) * 2600 - 400, random(2 * k + 1) * 1400 - 280))
  })

  spots.sort_with((a, b) => a.y < b.y)
  var sketch = Sketch {}
  for k, foot in spots {
    is_wooded = noise(atlas.orient(foot) * 0.0075) > 0.62 + random(k) * 0.1
    if (not is_wooded and k % 45 != 0) or not is_clear(atlas, roadside, foot) { continue }
    stand = Stand { foot, scale: 0.8 + random(k + 7) * 0.5 }
    if is_wooded {
      add_tree(edit sketch, stand, random(k + 9))
    } else {
      add_cottage(edit sketch, stand)
    }
  }

  sketch
}

fn is_clear(atlas: Atlas, roadside: [Vec2], spot: Vec2) -> Bool {
  atlas.river_distance(spot) > 26
    and Place.all.all(
      place => (atlas.center(place) - spot).length() > plaza_radius(place.tier) + 52
    )
    and roadside.all(point => (point - spot).length() > 46)
}

fn add_tree(edit sketch: Sketch, stand: Stand, variety: F32) {
  leaves = paint(0x22504a).mix(paint(0x35634f), fract(variety * 7))
  sketch.block(stand, (2, -2), (14, 4), faded(ink, 0.35), rounding: 2)
  sketch.block(stand, (0, 0), (1.8, 5), paint(0x3a3630))
  if variety < 0.6 {
    sketch.block(stand, (0, 3), (13, 12), leaves.mix(ink, 0.25), taper: 1)
    sketch.block(stand, (0, 8.5), (10, 11), leaves, taper: 1)
  } else {
    sketch.block(stand, (0, 3.5), (13, 12), leaves.mix(ink, 0.25), rounding: 6)
    sketch.block(stand, (-1.2, 6.3), (9.5, 9), leaves, rounding: 4.5)
  }
}

fn add_cottage(edit sketch: Sketch, stand: Stand) {
  sketch.block(stand, (2, -2), (18, 4), faded(ink, 0.35), rounding: 2)
  sketch.block(stand, (0, 0), (11, 6), paint(0x55656a))
  sketch.block(stand, (0, 6), (14, 5), paint(0x5c4548), taper: 0.5)
  sketch.block(stand, (-2, 2), (2.2, 2.4), faded(lamp, 0.8))
}
