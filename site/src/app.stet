// The page: it finds a GPU, and moves and draws the world on every frame.
import browser
import gpu
import graphics
import widgets/toasts
import widgets/tooltips
import ./commands
import ./hand
import ./lessons
import ./panels/bills { Bills }
import ./panels/books { Books }
import ./panels/captions { Captions, ScopeSwitch }
import ./panels/commentary { Commentary }
import ./panels/help { Help }
import ./panels/inspector { Inspector }
import ./panels/labels { Labels }
import ./panels/top_bar { TopBar }
import ./pointer
import ./scene/scene { Instant, Scene }
import ./session
import ./viewport

var screen: HTMLCanvasElement? = none
var has_gpu: Bool? = none
live atlas = viewport.lens.atlas()

// A browser may take its GPU away, as after a long sleep, and then have none for a while.
task find_gpu {
  loop {
    @has_gpu = await gpu.start()
    if @has_gpu == true {
      await gpu.lost()
      @has_gpu = none
    }

    await sleep(2s)
  }
}

task play {
  run while @has_gpu == true and @screen is some(canvas)
  restart on @atlas

  var scene = Scene(@atlas, session.economy, session.scope), last_frame = await Window.next_frame()
  loop {
    now = await Window.next_frame()

    // A hidden tab gets no frames, so the gap is limited.
    seconds = F32(min(now - last_frame, 250.0) / 1000.0)
    last_frame = now
    session.pass_time(seconds)
    scene.animate(session.economy, session.scope, seconds)
    graphics.resize_to_display(canvas)
    scene.draw(canvas, viewport.lens, Instant {
      economy: session.economy,
      playback: session.playback,
      scope: session.scope,
      target: hand.target,
      pull: hand.pull,
      invites_rush: lessons.current == :rush,
    })
  }
}

view Page() {
  <main
    class="dark"
    style.--header-height="{viewport.lens.header_height()}px"
    style.--advice-height="{viewport.lens.advice_height()}px"
    style.--bills-height="{viewport.lens.bills_height()}px"
    style.--charts-height="{viewport.lens.charts_height()}px"
    style.--sidebar-width="{viewport.lens.sidebar_width()}px"
    on.keydown={commands.press(event)}
    on.pointermove={pointer.move_on_page(event)}
    on.pointerover={hand.look_again()}
    on.pointerleave={pointer.leave_page(event)}
  >
    <canvas
      role="img"
      aria-label="A map of shops, depots, warehouses and factories, joined by roads."
      class.on-target={hand.target is not none}
      on.mount={@screen = element}
      on.pointerdown={pointer.press(event)}
      on.pointermove={pointer.move(event)}
      on.pointerup={pointer.lift(event)}
      on.pointercancel={pointer.cancel(event)}
      on.wheel={pointer.turn_wheel(event)}
    ></canvas>
    if @has_gpu == true { <Labels/> }
    <TopBar/>
    <Commentary/>
    <Captions/>
    <Bills/>
    <Books/>
    <ScopeSwitch/>
    if hand.pull is none { <Inspector/> }
    if @has_gpu == false {
      <p class="no-gpu" role="alert">"This page needs a browser with WebGPU."</p>
    }
    if commands.shows_help { <Help on.close={commands.set_help(false)}/> }
    <toasts.ToastList/>
    <tooltips.Tooltips/>
  </main>
}
