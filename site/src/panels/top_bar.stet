// The title, the ledger and the controls.
import icons { Icon }
import ../commands
import ../session { Speed }

pub view TopBar() {
  <header>
    <hgroup>
      <h1>"The Whip in the Warehouse"</h1>
      <p>"Day {session.economy.day.with_commas()}"</p>
    </hgroup>
    <Ledger/>
    <div class="stock-key"><span>"famine"</span><span>"calm"</span><span>"flood"</span></div>
    <Controls/>
  </header>
}

view Ledger() {
  chain = session.economy.chain

  <dl class="ledger">
    <div><dt>"crates made"</dt><dd>{chain.made.with_commas()}</dd></div>
    <div><dt>"stored"</dt><dd>{chain.stored().with_commas()}</dd></div>
    <div><dt>"traveling"</dt><dd>{chain.traveling().with_commas()}</dd></div>
    <div><dt>"sold"</dt><dd>{chain.sold().with_commas()}</dd></div>
  </dl>
}

view Controls() {
  <div class="controls">
    <label data-tip="Start a rush somewhere after a long calm">
      <input
        type="checkbox"
        role="switch"
        checked={session.economy.has_surprises}
        on.change={session.set_surprises(checked)}
      />
      "Surprises"
    </label>
    <div class="segmented" role="group" aria-label="Speed">
      for speed in Speed.all {
        <button
          class="small"
          aria-pressed={speed == session.speed}
          on.click={session.set_speed(speed)}
        >
          {speed.label}
        </button>
      }
    </div>
    <IconButton
      label={if session.is_paused { "Play" } else { "Pause" }}
      on.press={session.toggle_pause()}
    >
      <Icon name={if session.is_paused { icons.play } else { icons.pause }}/>
    </IconButton>
    <IconButton label="Start over" on.press={session.start_over()}>
      <Icon name={icons.rotate_ccw}/>
    </IconButton>
    <IconButton label="Help" on.press={commands.set_help(true)}>
      <Icon name={icons.info}/>
    </IconButton>
  </div>
}

view IconButton(label: Str, on.press, children: view()) {
  <button class="ghost icon small" aria-label={label} data-tip={label} on.click={on.press()}>
    children()
  </button>
}
