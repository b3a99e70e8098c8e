import shading { Rgba }
import ../map/atlas { Course }
import ../rules/road { Grade }
import ./palette { ink, lamp, paint, paper }
import ./sketch { Sketch, faded }

data Surface { width: F32, color: Rgba, verge: Rgba, marking: Rgba }

table surface_of(grade: Grade) -> Surface {
  :track   => Surface { width: 8, color: paint(0x6a5d4a), verge: paint(0x363a34), marking: faded(ink, 0.2) }
  :paved   => Surface { width: 10, color: paint(0x59646e), verge: paint(0x27333a), marking: faded(paper, 0.5) }
  :highway => Surface { width: 14, color: paint(0x272e3a), verge: paint(0x8d9aa5), marking: lamp }
  :line    => Surface { width: 7, color: paint(0x1a222b), verge: paint(0x66737f), marking: paint(0x66737f) }
}

pub fn add_road(edit sketch: Sketch, course: Course, grade: Grade, is_lit: Bool = false) {
  (points, surface) = (course.points(), surface_of(grade))
  sketch.path(points, surface.width + 3, if is_lit { paper } else { surface.verge })
  sketch.path(points, surface.width, surface.color)
  for k in 1..points.size by 2 { sketch.line(points[k - 1], points[k], 1, surface.marking) }
}
