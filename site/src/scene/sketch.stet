// A list of flat shapes, which the GPU draws in order with one call.
import gpu
import graphics { RenderPass }
import shading { Quad, Rgba, Vec2, saturate, vec2 }

// A box with round corners. `half` is half of its size, and `across` is the direction of its width.
// Its top is narrower than its bottom by the share `taper`, so a taper of 1 makes a triangle. With
// an `outline`, it's hollow.
pub data Shape {
  center: Vec2,
  half: Vec2,
  color: Rgba,
  across: Vec2 = vec2(1, 0),
  rounding: F32 = 0,
  taper: F32 = 0,
  outline: F32 = 0,
  blur: F32 = 0,
}

pub data Sketch { shapes: List<Shape> = [] }

pub fn Sketch.add(edit self, shape: Shape) { @shapes.push(shape) }

pub fn Sketch.disc(edit self, center: Vec2, radius: F32, color: Rgba, blur: F32 = 0) {
  @add(Shape { center, half: vec2(radius, radius), rounding: radius, color, blur })
}

pub fn Sketch.circle(edit self, center: Vec2, radius: F32, width: F32, color: Rgba) {
  @add(Shape { center, half: vec2(radius, radius), rounding: radius, color, outline: width })
}

pub fn Sketch.line(edit self, from: Vec2, to: Vec2, width: F32, color: Rgba) {
  @add(Shape {
    center: from.mix(to, 0.5),
    half: vec2((to - from).length() + width, width) / 2,
    across: (to - from).normalize() else vec2(1, 0),
    rounding: width / 2,
    color,
  })
}

pub fn Sketch.path(edit self, points: [Vec2], width: F32, color: Rgba) {
  for k in 1..points.size { @line(points[k - 1], points[k], width, color) }
}

// `pixel` is the size of one of the screen's pixels, in the camera's units.
pub fn draw(edit pass: RenderPass, shapes: gpu.Buffer<Shape>, pixel: F32) {
  pass.draw_quads(
    shapes,
    :alpha,
    shape => shape.quad(pixel),
    (fragment, shape) => shape.color_at(fragment.position_2d(), pixel),
  )
}

pub fn Sketch.draw(self, edit pass: RenderPass, pixel: F32) {
  draw(edit pass, gpu.Buffer.of(@shapes), pixel)
}

fn Shape.down(self) -> Vec2 { vec2(-@across.y, @across.x) }

fn Shape.quad(self, pixel: F32) -> Quad {
  reach = @half + (@outline + @blur) / 2 + pixel
  Quad { center: @center, across: @across * reach.x, down: @down() * reach.y }
}

fn Shape.color_at(self, point: Vec2, pixel: F32) -> Rgba {
  edge = @distance_to(point)
  distance = if @outline > 0 { edge.abs() - @outline / 2 } else { edge }
  cover = saturate(0.5 - distance / (pixel + @blur))
  @color.rgb().with_alpha(@color.a * (if @blur > 0 { cover * cover * cover } else { cover }))
}

// This is negative inside the shape.
fn Shape.distance_to(self, point: Vec2) -> F32 {
  local = vec2((point - @center).dot(@across), (point - @center).dot(@down()))
  beyond = local.abs() - @half + @rounding
  to_box = beyond.max(Vec2.zero()).length() + min(max(beyond.x, beyond.y), 0) - @rounding
  outward = vec2(2 * @half.y, -@half.x * @taper).normalize_or_zero()
  max(to_box, (vec2(local.x.abs(), local.y) - @half).dot(outward))
}

// A place to stand a small drawing, which has units of its own. Heights are measured upward.
pub data Stand { foot: Vec2, scale: F32 = 1, across: Vec2 = vec2(1, 0), opacity: F32 = 1 }

pub fn Stand.at(self, x: F32, height: F32) -> Vec2 {
  @foot + vec2(x, -height).rotate(@across) * @scale
}

// A block of this size, the middle of whose bottom edge is at `base`.
pub fn Sketch.block(
  edit self,
  stand: Stand,
  base: (F32, F32),
  size: (F32, F32),
  color: Rgba,
  rounding: F32 = 0,
  taper: F32 = 0,
) {
  @add(Shape {
    center: stand.at(base.0, base.1 + size.1 / 2),
    half: vec2(size.0, size.1) * (stand.scale / 2),
    across: stand.across,
    rounding: rounding * stand.scale,
    color: faded(color, stand.opacity),
    taper,
  })
}

pub fn faded(color: Rgba, opacity: F32) -> Rgba { color.rgb().with_alpha(color.a * opacity) }
