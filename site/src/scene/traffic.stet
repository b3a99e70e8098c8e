// Slips flutter up each road, and crates come down it.
import shading { direction, sin, smoothstep, vec2 }
import ../map/atlas { Course }
import ../playback { Traffic }
import ../rules/road { Grade }
import ./crates
import ./palette { ink, lamp, paint, paper, surge }
import ./sketch { Sketch, Stand, faded }

const cab = paint(0xd9e4e8)
const chassis = paint(0x71828e)
const handwriting = paint(0x5a6f8c)

fn fade_at_gates(progress: F32) -> F32 { smoothstep(0, 0.07, min(progress, 1 - progress)) }

pub fn add_traffic(
  edit sketch: Sketch,
  course: Course,
  grade: Grade,
  traffic: Traffic,
  usual: Int,
) {
  for slip in traffic.slips {
    if slip.crates > 0 {
      add_slip(edit sketch, course, slip.crates, usual, 1 - slip.ahead)
    }
  }

  for load in traffic.trucks {
    progress = 1 - load.ahead

    // A truck leans only partway into the bends, or a tall load would thrash about.
    across = (course.heading(1 - progress) + course.bearing() * 1.5).normalize_or_zero()
    stand = Stand { foot: course.at(1 - progress), across, opacity: fade_at_gates(progress) }
    if grade == :line {
      add_smoke(edit sketch, course, load.crates, progress)
    } else {
      add_truck(edit sketch, stand, crates.stack_width(load.crates))
    }

    crates.add_stack(edit sketch, Stand { ..stand, foot: stand.at(0, 3.5) }, load.crates)
  }
}

// A slip's area is in proportion to the order that's written on it, and it turns pink if that's
// well above the usual.
fn add_slip(edit sketch: Sketch, course: Course, order: Int, usual: Int, progress: F32) {
  scale = (F32(order) / 20).sqrt()
  color = paper.mix(surge, smoothstep(1.1, 1.5, F32(order) / F32(usual)))
  side = vec2(-course.bearing().y, course.bearing().x)
  stand = Stand {
    foot: course.at(progress) + side * (8 + scale * 4),
    across: direction(sin(progress * 15 + course.from.y) * 0.3),
    opacity: fade_at_gates(progress),
    scale,
  }

  sketch.block(stand, (0.8, -5.4), (7, 9), faded(ink, 0.6), rounding: 0.8)
  sketch.block(stand, (0, -4.5), (7, 9), color, rounding: 0.5)
  for line in 0..2 {
    sketch.block(stand, (0, 0.6 + F32(line) * 1.7), (4.4, 0.6), handwriting)
  }
}

fn add_truck(edit sketch: Sketch, stand: Stand, bed: F32) {
  front = -bed / 2 - 4
  sketch.disc(stand.at(front - 8, 2), 5, faded(lamp, 0.35 * stand.opacity), blur: 10)
  sketch.block(stand, (-2, 1), (bed + 5, 2.5), chassis)
  sketch.block(stand, (front, 1), (7, 9), cab, rounding: 1.8)
  sketch.block(stand, (front - 0.8, 5.4), (3.6, 3.2), handwriting, rounding: 0.8)
  for axle in [front + 0.5, bed / 2 - 3.5] {
    sketch.block(stand, (axle, -2.6), (5.2, 5.2), ink, rounding: 2.6)
    sketch.block(stand, (axle, -1), (2, 2), cab, rounding: 1)
  }
}

// Each batch on a production line has left its puffs of smoke above the works.
fn add_smoke(edit sketch: Sketch, course: Course, batch: Int, progress: F32) {
  for puff in 0..3 {
    age = progress - F32(puff) / 12
    if age <= 0 { continue }
    drift = vec2(9 + age * age * 26 + sin(age * 9) * 3, -54 - age * 70)
    size = F32(batch).sqrt() * (0.5 + age * 1.3)
    opacity = smoothstep(0, 0.05, age) * (1 - progress) * 0.4
    sketch.disc(course.to + drift, size, faded(cab, opacity), blur: size)
  }
}
