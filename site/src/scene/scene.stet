// Draws the world, from the ground up.
import browser
import gpu
import graphics
import ../map/atlas { Atlas, winding_of }
import ../map/lens { Lens }
import ../rules/economy { Economy }
import ../rules/network { Place }
import ./buildings
import ./land
import ./palette
import ./rings { Rings }
import ./roads
import ./sketch { Shape, Sketch }

// What the picture keeps from one frame to the next.
pub type Scene { atlas: Atlas, scenery: gpu.Buffer<Shape>, time: F32 = 0 }

pub fn Scene.new(atlas: Atlas) -> Scene {
  Scene { atlas, scenery: gpu.Buffer.of(land.scenery(atlas).shapes) }
}

pub fn Scene.animate(edit self, seconds: F32) { @time += seconds }

pub fn Scene.draw(self, canvas: HTMLCanvasElement, lens: Lens, economy: Economy, phase: F32) {
  frame = graphics.Frame.new(canvas)
  pixel = lens.camera().size.y / F32(frame.height)
  (atlas, time) = (@atlas, @time)
  rings = Rings(atlas, economy, phase)
  var figures = Sketch {}
  rings.add_dials(edit figures)

  frame.render_to_screen(palette.ink.rgb(), (edit pass) => {
    pass.camera = lens.camera()
    pass.fill(fragment => land.color_at(atlas, fragment.position_2d(), time, pixel))
    sketch.draw(edit pass, @scenery, pixel)
    sketch.draw(edit pass, gpu.Buffer.of(@ground(economy).shapes), pixel)
    rings.draw(edit pass, pixel)
    sketch.draw(edit pass, gpu.Buffer.of(figures.shapes), pixel)
  })
}

fn Scene.ground(self, economy: Economy) -> Sketch {
  var ground = Sketch {}
  for place in Place.all {
    grade = economy.chain.at(place).road.grade
    roads.add_road(edit ground, @atlas.course(place, winding_of(grade)), grade)
  }

  for place in Place.all {
    buildings.add_plaza(edit ground, @atlas, place)
    buildings.add_building(edit ground, @atlas, place)
  }

  ground
}
