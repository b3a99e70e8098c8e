// The wires that share sales, and the one that's being drawn.
import shading { sin, vec2 }
import ../map/atlas { Atlas, Course, plaza_radius }
import ../map/target { Pull }
import ../rules/network { Place, route }
import ./palette { ink, paper, signal }
import ./sketch { Sketch, faded }

// Each day's figure crosses the wire as a spark.
pub fn add_wire(edit sketch: Sketch, wire: Course, phase: F32, is_lit: Bool = false) {
  add_cable(edit sketch, wire, if is_lit { 4 } else { 2.4 })
  sketch.disc(wire.at(phase), 11, signal, blur: 20)
  sketch.disc(wire.at(phase), 3.4, paper)
}

// The loose end follows the pointer, and the sites that it can be joined to are ringed.
pub fn add_pull(edit sketch: Sketch, atlas: Atlas, pull: Pull, seconds: F32) {
  for place in Place.all {
    if route(pull.from, place).is_empty() { continue }
    sketch.circle(atlas.center(place), plaza_radius(place.tier), 4 + sin(seconds * 6), signal)
  }

  from = atlas.gate(pull.from, pull.to)
  sag = vec2(0, (pull.to - from).length() * 0.1)
  add_cable(
    edit sketch,
    Course { from, toward: from.mix(pull.to, 0.5) + sag, to: pull.to, winding: 0 },
    2.4,
  )
}

fn add_cable(edit sketch: Sketch, cable: Course, width: F32) {
  points = cable.points()
  sketch.path(points, width + 2.4, faded(ink, 0.7))
  sketch.path(points, width, signal)
  for end in [cable.from, cable.to] {
    sketch.disc(end, 5, signal)
    sketch.disc(end, 2.4, ink)
  }
}
