// The ring charts. A pen circles each site like the hand of a clock, and lays down a band on top of
// the last lap's. As in a tree, the band is thick in times of plenty and thin in times of want.
import gpu
import graphics { RenderPass }
import math { tau }
import shading { Quad, Rgba, Vec2, clamp, direction, exp, fract, mix, saturate, smoothstep }
import ../map/atlas { Atlas, hub_radius, plaza_radius }
import ../rules/economy { Economy }
import ../rules/history
import ../rules/network { Place }
import ./palette { paper, plaza, rim, stock_color }
import ./sketch { Sketch, faded }

const lap_days = 60
const laps = history.kept_days / lap_days

// Old bands are squeezed toward the hub over about this many days, so a chart never stops growing
// and still keeps to the size of its plaza.
const settling_days = 220

// Once squeezed, a full history of calm is about as thick as this many new bands.
const bands_in_plaza = 3.8

// The limits of a band's thickness, where 1 is calm.
const thinnest = 0.5
const thickest = 2.2

// `band` is the thickness of a new band in calm times. The site's levels begin at `first`.
pub data Ring { center: Vec2, hub: F32, band: F32, reach: F32, first: F32 }

// `levels` has each site's history in turn, newest first, which can be read as far back as
// `oldest`. `turn` is how far round the pens are, from 0 to 1. They trail the newest entry by `lag`
// days.
pub type Rings { rings: List<Ring>, levels: List<F32>, oldest: F32, turn: F32, lag: F32 }

pub fn Rings.new(atlas: Atlas, economy: Economy, phase: F32) -> Rings {
  var rings = List<Ring>(), levels = List<F32>()
  for place in Place.all {
    (hub, radius) = (hub_radius(place.tier), plaza_radius(place.tier))
    band = (radius - hub) / bands_in_plaza
    rings.push(Ring {
      center: atlas.center(place),
      hub,
      band,
      reach: hub + (radius - hub) * thickest,
      first: F32(levels.size),
    })

    usual_stock = F32(place.usual_stock())
    for day in reverse economy.history.days {
      levels.push(F32(day.net_stock[Int(place)]) / usual_stock)
    }
  }

  turn = (F32(economy.day % lap_days) + phase) / lap_days
  Rings { rings, levels, oldest: F32(economy.history.days.size - 3), turn, lag: 1 - phase }
}

// The oldest end of the spiral tapers away, so that it leaves no step in the bands above it.
fn Ring.thickness(self, level: F32, age: F32, oldest: F32) -> F32 {
  taper = smoothstep(0, 30, oldest - age)
  @band * clamp(0.6 + 0.4 * level, thinnest, thickest) * exp(-age / settling_days) * taper
}

fn Ring.level(self, levels: [F32], age: F32) -> F32 {
  newer = (@first + age.floor()).to_int_clamped(0, 65_535)
  mix(levels[newer], levels[newer + 1], fract(age))
}

pub fn Rings.draw(self, edit pass: RenderPass, pixel: F32) {
  (levels, oldest, turn, lag) = (gpu.Buffer.of(@levels), @oldest, @turn, @lag)
  pass.draw_quads(
    gpu.Buffer.of(@rings),
    :alpha,
    ring => Quad.square(ring.center, ring.reach),
    (fragment, ring) => {
      offset = fragment.position_2d() - ring.center
      behind_pen = fract(turn - offset.x.atan2(-offset.y) / tau) * lap_days

      // Climb out through the bands, from the oldest, to the one that this pixel is in.
      var height = offset.length() - ring.hub
      for lap in reverse 0..laps {
        age = behind_pen + F32(lap) * lap_days
        if height < 0 or age > oldest { continue }
        level = ring.level(levels.items(), age + lag)
        thickness = ring.thickness(level, age, oldest)
        if height < thickness { return band_color(level, age, height, thickness, pixel) }
        height -= thickness
      }

      none
    },
  )
}

// A band dims with age, and is darker on its inner side, which sets it off from the one below.
fn band_color(level: F32, age: F32, height: F32, thickness: F32, pixel: F32) -> Rgba {
  light = mix(0.3, 1, exp(-age / 110)) * mix(0.62, 1, height / thickness)
  from_edge = min(height, thickness - height) - thickness * 0.04
  wet_ink = smoothstep(1.2, 0, age) * 0.4
  plaza.rgb()
    .mix(stock_color(level), light)
    .mix(paper.rgb(), wet_ink)
    .with_alpha(saturate(from_edge / pixel))
}

// The pens, and a tick on each rim for every five days.
pub fn Rings.add_dials(self, edit sketch: Sketch) {
  hand = direction((@turn - 0.25) * tau)
  for place in Place.all {
    (ring, radius) = (@rings[Int(place)], plaza_radius(place.tier))
    for hour in 0..12 {
      outward = direction(F32(hour) / 12 * tau)
      sketch.line(ring.center + outward * (radius - 3), ring.center + outward * radius, 1, rim)
    }

    tip = ring.center + hand * @radius_at_pen(ring)
    sketch.line(ring.center + hand * ring.hub, tip, 1.2, faded(paper, 0.5))
    sketch.disc(tip, 7, stock_color(ring.level(@levels, @lag)).opaque(), blur: 14)
    sketch.disc(tip, 1.6 + radius * 0.008, paper)
  }
}

fn Rings.radius_at_pen(self, ring: Ring) -> F32 {
  var radius = ring.hub
  for lap in 0..laps {
    age = F32(lap) * lap_days
    if age <= @oldest {
      radius += ring.thickness(ring.level(@levels, age + @lag), age, @oldest)
    }
  }

  radius
}
