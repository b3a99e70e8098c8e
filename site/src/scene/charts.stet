// The strip along the bottom of the window, which is drawn in pixels. It has a chart of each
// stage's demand, all to one scale, and then today's five figures joined up as a whip.
import shading { Vec2, clamp, fract, mix, smoothstep, vec2 }
import ../map/lens { Lens }
import ../rules/history { History, Stage, recent_days }
import ../rules/network { Scope }
import ./palette { ink, paint, paper, rim, slump, surge }
import ./sketch { Shape, Sketch, faded }

const caption_height: F32 = 44
const leather = paint(0xf2b04e)
const handle = paint(0x9a5d24)

// The scale never closes in further than this, so that calm looks calm.
const least_range = 80

// How many crates above and below the usual the charts need room for.
pub fn range_of(history: History, scope: Scope) -> F32 {
  surges = Stage.all.flat_map(
    stage => history.surges(stage, scope) + history.untouched_surges(stage, scope)
  )
  F32(max(surges.map(crates => crates.abs()).max() else 0, least_range))
}

// `origin` is the left end of the line that marks usual demand.
data Axes { origin: Vec2, width: F32, half_height: F32, range: F32 }

fn Axes.new(lens: Lens, column: Int, range: F32) -> Axes {
  column_width = lens.window.x / F32(lens.chart_columns())
  margin = column_width * 0.06
  half_height = (lens.charts_height() - caption_height - 6) / 2
  origin = vec2(F32(column) * column_width + margin, lens.window.y - 6 - half_height)
  Axes { origin, width: column_width - 2 * margin, half_height, range }
}

fn Axes.at(self, along: F32, crates: F32) -> Vec2 {
  @origin + vec2(along * @width, -clamp(crates / @range, -1, 1) * @half_height)
}

pub fn strip(lens: Lens, history: History, scope: Scope, phase: F32, range: F32) -> Sketch {
  var sketch = Sketch {}
  half = vec2(lens.window.x, lens.charts_height()) / 2
  sketch.add(Shape { center: lens.window - half, half, color: ink })
  for stage in Stage.all {
    add_chart(edit sketch, Axes(lens, Int(stage), range), history, scope, stage, phase)
  }

  if lens.chart_columns() > Stage.all.size {
    add_whip(edit sketch, Axes(lens, Stage.all.size, range), history, scope, phase)
  }

  sketch
}

fn add_chart(
  edit sketch: Sketch,
  axes: Axes,
  history: History,
  scope: Scope,
  stage: Stage,
  phase: F32,
) {
  (real, untouched) = (history.surges(stage, scope), history.untouched_surges(stage, scope))
  sketch.line(axes.at(0, 0), axes.at(1, 0), 1, rim)
  for top in plotted(axes, real, phase) {
    rise = axes.origin.y - top.y
    if rise == 0 { continue }
    half = vec2(axes.width / recent_days + 0.5, rise.abs()) / 2
    sketch.add(Shape {
      center: top + vec2(0, rise / 2),
      half,
      color: if rise > 0 { surge } else { slump },
    })
  }

  if untouched != real {
    sketch.path(plotted(axes, untouched, phase), 1, faded(paper, 0.45))
  }
}

fn plotted(axes: Axes, surges: [Int], phase: F32) -> List<Vec2> {
  List.filled_by(
    surges.size,
    day => axes.at((F32(day + 1) - phase) / recent_days, F32(surges[day])),
  )
}

// The whip leaves a blur of where it has been for the last few days.
fn add_whip(edit sketch: Sketch, axes: Axes, history: History, scope: Scope, phase: F32) {
  for echo in reverse 1..9 {
    lash = lash_through(knots(axes, history, scope, 1 - phase + F32(echo) * 0.6))
    sketch.path(lash, 1, faded(leather, 0.3 / F32(echo)))
  }

  today = knots(axes, history, scope, 1 - phase)
  lash = lash_through(today)
  for k in 1..lash.size {
    sketch.line(lash[k - 1], lash[k], mix(5, 1.5, F32(k) / F32(lash.size)), leather)
  }

  sketch.line(axes.at(0.02, 0), today[0], 8, handle)
  for knot in today { sketch.disc(knot, 3.2, paper) }
}

// Where each stage's demand was, this many days ago.
fn knots(axes: Axes, history: History, scope: Scope, age: F32) -> List<Vec2> {
  newer = history.days.size - 1 - age.floor().to_int_clamped(0, recent_days)
  Stage.all.map(stage => {
    (after, before) =
      (history.days[newer].surge.at(stage, scope), history.days[newer - 1].surge.at(stage, scope))
    axes.at(F32(Int(stage) + 1) / F32(Stage.all.size), mix(F32(after), F32(before), fract(age)))
  })
}

fn lash_through(points: [Vec2]) -> List<Vec2> {
  var lash: List<Vec2> = [points[0]]
  for k in 1..points.size {
    for piece in 1..=8 {
      along = F32(piece) / 8
      lash.push(points[k - 1] + (points[k] - points[k - 1]) * vec2(along, smoothstep(0, 1, along)))
    }
  }

  lash
}
