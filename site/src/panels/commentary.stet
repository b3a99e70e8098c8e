// How far the latest rush has swollen, and what to try next.
import ../lessons
import ../session

pub view Commentary() {
  <div class="commentary">
    if session.economy.latest_ripple(session.scope) is some(ripple) {
      <p class="peaks">
        "Daily peaks since the rush at {ripple.shop.title}: customers "
        <strong>"+{ripple.extra_demand}"</strong>
        for peak in ripple.peaks {
          " → {peak.place.tier.name} " <strong>"+{peak.extra}"</strong>
        }
      </p>
    }
    <p class="advice" role="status">{lessons.advice_for(lessons.current)}</p>
  </div>
}
