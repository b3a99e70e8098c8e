// The words over the charts that scene/charts.stet draws, and the switch that says whose they are.
import ../rules/history { Stage, swing }
import ../rules/network { Scope }
import ../session
import ../viewport

pub const meaning_of_swing: Text = "A swing is the busiest day less the quietest, in crates, over the last {history.recent_days} days."

pub view Captions() {
  <section class="captions" aria-label="Swings in daily demand">
    for stage in Stage.all { <Caption stage={stage}/> }
    if viewport.lens.chart_columns() > Stage.all.size {
      <div><h2>"The whip"</h2><p>"All five, as they stand today"</p></div>
    }
  </section>
}

view Caption(stage: Stage) {
  live real = swing(session.economy.history.surges(stage, session.scope))
  live untouched = swing(session.economy.history.untouched_surges(stage, session.scope))

  <div data-tip={meaning_of_swing} data-tip-side="top">
    <h2>{stage.title}</h2>
    <p>
      "Swing " <strong>"{@real}"</strong>
      if @untouched != @real {
        <span class="untouched">", or {@untouched} if left alone"</span>
      }
    </p>
  </div>
}

pub view ScopeSwitch() {
  <div class="scope" class.in-strip={not viewport.lens.has_sidebar()}>
    <span id="scope-title" class.sr-only={not viewport.lens.has_sidebar()}>"Charts"</span>
    <div class="segmented" role="group" aria-labelledby="scope-title">
      for scope in Scope.all {
        <button
          class="small"
          aria-pressed={scope == session.scope}
          on.click={session.set_scope(scope)}
        >
          {scope.title}
        </button>
      }
    </div>
  </div>
}
