// Draws the world, from the ground up.
import browser
import gpu
import graphics
import shading { mix }
import ../map/atlas { Atlas, Course, winding_of }
import ../map/lens { Lens }
import ../rules/economy { Economy }
import ../rules/network { Place }
import ./buildings
import ./crates
import ./land
import ./palette
import ./rings { Rings }
import ./roads
import ./sketch { Shape, Sketch }
import ./traffic

// What the picture keeps from one frame to the next.
pub type Scene { atlas: Atlas, scenery: gpu.Buffer<Shape>, time: F32 = 0 }

pub fn Scene.new(atlas: Atlas) -> Scene {
  Scene { atlas, scenery: gpu.Buffer.of(land.scenery(atlas).shapes) }
}

pub fn Scene.animate(edit self, seconds: F32) { @time += seconds }

pub fn Scene.draw(self, canvas: HTMLCanvasElement, lens: Lens, economy: Economy, phase: F32) {
  frame = graphics.Frame.new(canvas)
  pixel = lens.camera().size.y / F32(frame.height)
  (atlas, time) = (@atlas, @time)
  rings = Rings(atlas, economy, phase)
  var figures = Sketch {}
  rings.add_dials(edit figures)
  @add_trade(edit figures, economy, phase)

  frame.render_to_screen(palette.ink.rgb(), (edit pass) => {
    pass.camera = lens.camera()
    pass.fill(fragment => land.color_at(atlas, fragment.position_2d(), time, pixel))
    sketch.draw(edit pass, @scenery, pixel)
    sketch.draw(edit pass, gpu.Buffer.of(@ground(economy, phase).shapes), pixel)
    rings.draw(edit pass, pixel)
    sketch.draw(edit pass, gpu.Buffer.of(figures.shapes), pixel)
  })
}

fn Scene.ground(self, economy: Economy, phase: F32) -> Sketch {
  var ground = Sketch {}
  for place in Place.all {
    level = net_stock_at(economy, place, phase) / F32(place.usual_stock())
    buildings.add_aura(edit ground, @atlas, place, level)
  }

  for place in Place.all {
    roads.add_road(edit ground, @course(economy, place), economy.chain.at(place).road.grade)
  }

  for place in Place.all {
    buildings.add_plaza(edit ground, @atlas, place)
    buildings.add_building(edit ground, @atlas, place)
  }

  ground
}

fn Scene.course(self, economy: Economy, buyer: Place) -> Course {
  @atlas.course(buyer, winding_of(economy.chain.at(buyer).road.grade))
}

fn Scene.add_trade(self, edit figures: Sketch, economy: Economy, phase: F32) {
  for place in Place.all {
    crates.add_heap(edit figures, @atlas, place, net_stock_at(economy, place, phase))
  }

  for place in Place.all {
    traffic.add_traffic(
      edit figures,
      @course(economy, place),
      economy.chain.at(place).road,
      place.usual_trade(),
      phase,
    )
    if place.tier == :factory { buildings.add_works(edit figures, @atlas.works(place)) }
  }
}

// This glides from yesterday's figure to today's, in step with the pen.
fn net_stock_at(economy: Economy, place: Place, phase: F32) -> F32 {
  days = economy.history.days
  (yesterday, today) = (days[days.size - 2], days[days.size - 1])
  mix(F32(yesterday.net_stock[Int(place)]), F32(today.net_stock[Int(place)]), phase)
}
