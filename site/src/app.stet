// The page: it finds a GPU, and moves and draws the world on every frame.
import browser
import gpu
import graphics
import shading { vec2 }
import ./map/lens { Lens }
import ./scene/scene { Scene }
import ./session

var screen: HTMLCanvasElement? = none
var has_gpu: Bool? = none
var lens = Lens {}
live atlas = @lens.atlas()

// A browser may take its GPU away, as after a long sleep, and then have none for a while.
task find_gpu {
  loop {
    @has_gpu = await gpu.start()
    if @has_gpu == true {
      await gpu.lost()
      @has_gpu = none
    }

    await sleep(2s)
  }
}

task follow_window {
  loop {
    (width, height) = Window.size()
    @lens = Lens { window: vec2(F32(max(width, 1)), F32(max(height, 1))) }
    await Window.wait_for(["resize"])
  }
}

task play {
  run while @has_gpu == true and @screen is some(canvas)
  restart on @atlas

  var scene = Scene(@atlas), last_frame = await Window.next_frame()
  loop {
    now = await Window.next_frame()

    // A hidden tab gets no frames, so the gap is limited.
    seconds = F32(min(now - last_frame, 250.0) / 1000.0)
    last_frame = now
    session.pass_time(seconds)
    scene.animate(seconds)
    graphics.resize_to_display(canvas)
    scene.draw(canvas, @lens, session.economy, session.phase)
  }
}

view Page() {
  <main>
    <canvas
      role="img"
      aria-label="A map of shops, depots, warehouses and factories, joined by roads."
      on.mount={@screen = element}
    ></canvas>
    if @has_gpu == false {
      <p class="no-gpu" role="alert">"This page needs a browser with WebGPU."</p>
    }
  </main>
}
