// Draws the world, from the ground up.
import browser
import gpu
import graphics
import shading { Camera2d, Vec2, exp, mix }
import ../map/atlas { Atlas, Course, plaza_radius, winding_of }
import ../map/lens { Lens }
import ../map/target { Pull, Target }
import ../playback { Playback }
import ../rules/economy { Economy }
import ../rules/network { Place, Scope }
import ./buildings
import ./charts
import ./crates
import ./land
import ./palette { ink, paper }
import ./rings { Rings }
import ./roads
import ./shoppers
import ./sketch { Shape, Sketch }
import ./traffic
import ./wires

// All that one frame shows.
pub data Instant {
  economy: read Economy,
  playback: read Playback,
  scope: Scope,
  target: Target?,
  pull: Pull?,
  invites_rush: Bool,
}

// This glides from yesterday's figure to today's, in step with the pen.
fn Instant.net_stock(self, place: Place) -> F32 {
  days = @economy.history.days
  (yesterday, today) = (days[days.size - 2], days[days.size - 1])
  mix(F32(yesterday.net_stock[Int(place)]), F32(today.net_stock[Int(place)]), @playback.phase)
}

// What the picture keeps from one frame to the next. Each road's winding eases toward its grade's,
// so that it's seen to straighten, and the charts ease between scales.
pub type Scene {
  atlas: Atlas,
  scenery: gpu.Buffer<Shape>,
  windings: List<F32>,
  chart_range: F32,
  time: F32 = 0,
}

pub fn Scene.new(atlas: Atlas, economy: Economy, scope: Scope) -> Scene {
  windings = Place.all.map(place => winding_of(economy.chain.at(place).road.grade))
  Scene {
    atlas,
    scenery: gpu.Buffer.of(land.scenery(atlas).shapes),
    windings,
    chart_range: charts.range_of(economy.history, scope),
  }
}

pub fn Scene.animate(edit self, economy: Economy, scope: Scope, seconds: F32) {
  @time += seconds
  @chart_range = mix(charts.range_of(economy.history, scope), @chart_range, exp(-4 * seconds))
  for place in Place.all {
    edit winding = @windings[Int(place)]
    winding = mix(winding_of(economy.chain.at(place).road.grade), winding, exp(-7 * seconds))
  }
}

pub fn Scene.draw(self, canvas: HTMLCanvasElement, lens: Lens, now: Instant) {
  frame = graphics.Frame.new(canvas)
  pixel = lens.camera().size.y / F32(frame.height)
  (atlas, time) = (@atlas, @time)
  rings = Rings(atlas, now.economy, now.playback.phase)
  frame.render_to_screen(ink.rgb(), (edit pass) => {
    pass.camera = lens.camera()
    pass.fill(fragment => land.color_at(atlas, fragment.position_2d(), time, pixel))
    sketch.draw(edit pass, @scenery, pixel)
    @ground(now).draw(edit pass, pixel)
    rings.draw(edit pass, pixel)
    @figures(now, rings).draw(edit pass, pixel)

    pass.camera = Camera2d { top_left: Vec2.zero(), size: lens.window }
    strip = charts.strip(lens, now.economy.history, now.scope, now.playback.phase, @chart_range)
    strip.draw(edit pass, pixel * lens.scale())
  })
}

fn Scene.course(self, buyer: Place) -> Course { @atlas.course(buyer, @windings[Int(buyer)]) }

// What lies under the ring charts.
fn Scene.ground(self, now: Instant) -> Sketch {
  var ground = Sketch {}
  for place in Place.all {
    buildings.add_aura(edit ground, @atlas, place, now.net_stock(place) / F32(place.usual_stock()))
  }

  for place in Place.all {
    grade = now.economy.chain.at(place).road.grade
    roads.add_road(edit ground, @course(place), grade, is_lit: now.target == :road(place))
  }

  for place in Place.all {
    buildings.add_plaza(edit ground, @atlas, place)
    buildings.add_building(edit ground, @atlas, place, is_shut: now.economy.is_shut(place))
    if now.economy.chain.at(place).has_new_habits() {
      buildings.add_mark(edit ground, @atlas, place)
    }
  }

  if now.target is some(:site(place)) {
    ground.circle(@atlas.center(place), plaza_radius(place.tier), 2, paper)
  }

  ground
}

// What stands over them.
fn Scene.figures(self, now: Instant, rings: Rings) -> Sketch {
  var figures = Sketch {}
  rings.add_dials(edit figures)
  for place in Place.all {
    crates.add_heap(edit figures, @atlas, place, now.net_stock(place))
  }

  for place in Place.all {
    (grade, moving) = (now.economy.chain.at(place).road.grade, now.playback.traffic_to(place))
    traffic.add_traffic(edit figures, @course(place), grade, moving, place.usual_trade())
    if place.tier == :factory { buildings.add_works(edit figures, @atlas.works(place)) }
    if place.tier == :shop { @add_public(edit figures, now, place) }
  }

  @add_wires(edit figures, now)
  figures
}

fn Scene.add_wires(self, edit figures: Sketch, now: Instant) {
  for buyer in Place.all {
    if not now.economy.chain.at(buyer).is_wired { continue }
    wires.add_wire(
      edit figures,
      @atlas.wire(buyer),
      now.playback.phase,
      is_lit: now.target == :wire(buyer),
    )
  }

  if now.pull is some(pull) { wires.add_pull(edit figures, @atlas, pull, @time) }
}

fn Scene.add_public(self, edit figures: Sketch, now: Instant, shop: Place) {
  rushes = now.economy.customers.rushes_at(shop)
  if now.invites_rush and shop == :corner_shop {
    shoppers.add_invitation(edit figures, @atlas.center(shop), @time)
  }

  if rushes > 0 {
    shoppers.add_ripples(edit figures, @atlas.center(shop), @time)
  }

  if not now.economy.is_shut(shop) {
    days = F32(now.economy.day) + now.playback.phase
    shoppers.add_shoppers(edit figures, @atlas, shop, rushes, days)
  }

  shoppers.add_queue(edit figures, @atlas, shop, now.economy.chain.at(shop).till.waiting)
}
